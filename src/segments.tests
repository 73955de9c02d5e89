import ./queries { Nearby, Query }

fn segment_of(texts: [Text]) -> Segment {
  index(texts.map(text => Frozen.of(Passage { id: "P", text, applies_to: [] })))
}

// Returns each occurrence of the query's first clause as "passage:first-last".
fn found(texts: [Text], query: Query) -> Text {
  segment_of(texts)
    .find(query.clauses()[0])
    .map(it => "{it.passage}:{it.first}-{it.last}")
    .join(" ")
}

test "a phrase is its words in order, within one passage" {
  query = Query { phrases: ["main gear"] }
  expect found(["The MAIN gear, main-gear", "gear main", "main landing gear"], query)
    == "0:1-2 0:3-4"
  expect found(["main", "nose gear"], query) == ""
  expect found(["main gears"], query) == ""
}

test "a phrase may overlap itself" {
  expect found(["a a a b a a"], Query { phrases: ["a a"] }) == "0:0-1 0:1-2 0:4-5"
}

test "the last word of the longest passage is found" {
  text = "a ".repeat(passages.max_text_size / 2 - 1) + "b"
  expect found([text], Query { phrases: ["a b"] }) == "0:29998-29999"
}

test "nearby words come in any order, and a word that's too far off isn't part of the match" {
  query = Query { near: [Nearby { words: "brake wear", within: 2 }] }
  expect found(["wear of brake is no real wear", "brake is not wear"], query) == "0:0-0 0:2-2"
  expect found(["brake", "wear"], Query { near: [Nearby { words: "brake wear", within: 1 << 40 }] })
    == ""
}

test "a part number matches only the whole of another" {
  texts: List<Text> = [
    "Use MS20995C32.",
    "MS20995-C320 MS20995-C32-1 X-MS20995-C32",
    "(ms20995-c32)",
  ]
  expect found(texts, Query { parts: ["MS20995-C32"] }) == "0:1-1 2:0-1"
  expect found(texts, Query { parts: ["MS20995"] }) == ""
}

// ## Against a scan of each passage

// With only three words, random passages often match.
type Token = a | b | c
type Tokens = List<Token> where it.size >= 1

fn text_of(tokens: [Token]) -> Text { tokens.map(token => token.name).join(" ") }

test "the index finds the same phrases as a scan" (texts: List<List<Token>>, tokens: Tokens) {
  phrase = tokens.first_items(each(1..=3))
  var expected = List<Text>()
  for number, text in texts {
    for at in 0..text.size {
      if text[at..].first_items(phrase.size) == phrase {
        expected.push("{number}:{at}-{at + phrase.size - 1}")
      }
    }
  }

  expect found(texts.map(text => text_of(text)), Query { phrases: [text_of(phrase)] })
    == expected.join(" ")
}

type Slack = Int where 0 <= it <= 4

test "the index finds the same nearby words as a scan" (texts: List<List<Token>>, slack: Slack) {
  wanted = Token.all.first_items(each(2, 3))
  within = wanted.size - 1 + slack
  var expected = List<Text>()
  for number, text in texts {
    for at, token in text {
      is_in_group = any start in max(at - within, 0)..=at {
        wanted.all(other => text[start..].first_items(within + 1).has(other))
      }

      if wanted.has(token) and is_in_group { expected.push("{number}:{at}-{at}") }
    }
  }

  query = Query { near: [Nearby { words: text_of(wanted), within }] }
  expect found(texts.map(text => text_of(text)), query) == expected.join(" ")
}

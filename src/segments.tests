import ./queries { Query }

fn segment_of(texts: [Text]) -> Segment {
  index(texts.map(text => Frozen.of(Passage { id: "P", text, applies_to: [] })))
}

// Returns each occurrence of the query's first clause as "passage:first-last".
fn found(texts: [Text], query: Query) -> Text {
  segment_of(texts)
    .find(query.clauses()[0])
    .map(it => "{it.passage}:{it.first}-{it.last}")
    .join(" ")
}

test "a phrase is its words in order, within one passage" {
  query = Query { phrases: ["main gear"] }
  expect found(["The MAIN gear, main-gear", "gear main", "main landing gear"], query)
    == "0:1-2 0:3-4"
  expect found(["main", "nose gear"], query) == ""
  expect found(["main gears"], query) == ""
}

test "a phrase may overlap itself" {
  expect found(["a a a b a a"], Query { phrases: ["a a"] }) == "0:0-1 0:1-2 0:4-5"
}

test "the last word of the longest passage is found" {
  text = "a ".repeat(passages.max_text_size / 2 - 1) + "b"
  expect found([text], Query { phrases: ["a b"] }) == "0:29998-29999"
}

// ## Against a scan of each passage

// With only three words, random passages often match.
type Token = a | b | c
type Tokens = List<Token> where it.size >= 1

fn text_of(tokens: [Token]) -> Text { tokens.map(token => token.name).join(" ") }

test "the index finds the same phrases as a scan" (texts: List<List<Token>>, tokens: Tokens) {
  phrase = tokens.first_items(each(1..=3))
  var expected = List<Text>()
  for number, text in texts {
    for at in 0..text.size {
      if text[at..].first_items(phrase.size) == phrase {
        expected.push("{number}:{at}-{at + phrase.size - 1}")
      }
    }
  }

  expect found(texts.map(text => text_of(text)), Query { phrases: [text_of(phrase)] })
    == expected.join(" ")
}

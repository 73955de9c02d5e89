import ./plain_parts { Part, Symbol, scan, text_of }

fn terms(text: Str) -> Text { split(text.char_list()).map(word => word.term).join(" ") }

test terms {
  ""                              => ""
  " -- "                          => ""
  "Remove the O-ring (item 4)."   => "remove the o ring item 4"
  "2.5 psi, 1,500 lb, .032 in"    => "2.5 psi 1,500 lb .032 in"
  "Step 1. See fig.2, page...3"   => "step 1 see fig 2 page 3"
  "VÉRIN ve\u{301}rin Verschleiß" => "verin verin verschleiss"
  "\u{fb01}lter hy\u{ad}draulic"  => "filter hydraulic"
  "Ø½ 5 in²"                      => "o½ 5 in ²"
  "10¹\u{ad}²x xⁱ H₂O"            => "10 ¹² x xⁱ h₂o"
  "a \u{ad} \u{301} b\u{a0}c 🔧d" => "a b c d"
}

test "a word is the same whether its letters are stored whole or in pieces" (text: Text) {
  for sample in ["ガイド", "밸브", "тормозной", "vérin", text] {
    expect terms(unicode.nfd(sample)) == terms(unicode.nfc(sample))
  }
}

test "a word's place is counted in characters, however folding changes its size" {
  expect split("🔧 \u{fb01}t e\u{301}, ß".char_list()).map(word => (word.span.start, word.span.end))
    == [(2, 4), (5, 7), (9, 10)]
}

test "a run of raised digits is a word of its own after any text" (before: Text, after: Symbol) {
  digit = each("⁰¹²³⁴⁵⁶⁷⁸⁹".char_list())
  for letters in ["a", "5", "é", "½", "-"] {
    expect terms("{before}{letters}{digit}{digit}{letters}{after.text}")
      == "{terms(before + letters)} {digit}{digit} {terms(letters + after.text)}".trim()
  }
}

fn keys(text: Str) -> Text {
  chars = text.char_list()
  part_numbers(chars, split(chars)).map(part => part.key).join(" ")
}

test keys {
  "O-ring and/or seal"                      => ""
  "P/N MS20995-C32, or ms20995c32."         => "ms20995c32 ms20995c32"
  "AN3-4A AN34A"                            => "an3-4a an34a"
  "65-1234-1 65-123-41"                     => "65-1234-1 65-123-41"
  "M83248/1\u{2011}012 M83248/1\u{2013}012" => "m83248/1-012 m83248/1-012"
  "AN3 - 4, AN3--4, AN3\u{2014}4"           => "an3 4 an3 4 an3 4"
  "AN3/AN4/B AN3/B/C-4 P/N3 AN3/4A"         => "an3 an4b an3b c4 pn3 an3/4a"
  "AN3/B C4, AN3/B.4, AN3/Ø4"               => "an3b c4 an3 b4 an3 4"
  "AN3¹ ²AN4 AN5-³ ⁴-AN6 AN7/B⁵ m²"         => "an3 an4 an5 an6 an7b"
  "AN3-\n4A/AN-\r\n3-\u{200b}\n5A"          => "an3-4a an3-5a"
  "AN3/\n4 AN3\n-4 AN3-\r4 AN3-\n 4"        => "an3 4 an3 4 an3 4 an3 4"
  "AN3\u{ad}-4A AN3\u{301}-4A"              => "an3-4a an3-4a"
}

test "a part number knows its words" {
  chars = "Fit washer AN960-10-L here".char_list()
  expect part_numbers(chars, split(chars)) == [PartNumber { first: 2, last: 4, key: "an960-10l" }]
}

fn parts_of(symbols: [Symbol]) -> List<Part> {
  chars = text_of(symbols).char_list()
  found = split(chars)
  part_numbers(chars, found).map(part => Part {
    span: Span { start: found[part.first].span.start, end: found[part.last].span.end },
    key: part.key,
  })
}

test "every text of up to five characters has the same part numbers as a scan finds" {
  var texts: List<List<Symbol>> = [[]]
  for _ in 0..5 {
    texts = texts.flat_map(text => Symbol.all.map(symbol => text + [symbol]))
    for text in texts { expect parts_of(text) == scan(text) }
  }
}

// Each piece is a letter or a digit and what follows it, so most of the text is part numbers.
test "longer texts have the same part numbers as a scan finds" (pieces: List<(Bool, Symbol?)>) {
  var symbols = List<Symbol>()
  for (is_digit, after) in pieces {
    symbols.extend([if is_digit { :digit } else { :upper }, after else :slash])
  }

  expect parts_of(symbols) == scan(symbols)
}

// A soft hyphen, a zero-width space and joiner, a left-to-right mark, a word joiner, a variation
// selector and a byte order mark.
const invisibles = "\u{ad}\u{200b}\u{200d}\u{200e}\u{2060}\u{fe0f}\u{feff}"

// Puts `hidden(at)` before each character and after the last. That has to leave the same words and
// part numbers, each from the same first character to the same last one.
fn expect_same_reading(plain: [Char], hidden: fn(Int) -> Text) {
  var chars = hidden(0).char_list(), places = List<Size>()
  for at, char in plain {
    places.push(chars.size)
    chars.push(char)
    chars.append(hidden(at + 1).char_list())
  }

  expect split(chars) == split(plain).map(word => Word {
    span: Span { start: places[word.span.start], end: places[word.span.end - 1] + 1 },
    term: word.term,
  })

  expect part_numbers(chars, split(chars)) == part_numbers(plain, split(plain))
}

test "invisible characters change nothing, wherever they are among any three others" {
  invisible = each(invisibles.char_list())
  for a in Symbol.all {
    for b in Symbol.all {
      for c in Symbol.all {
        for gaps in 0..16 {
          expect_same_reading(
            text_of([a, b, c]).char_list(),
            at => "{invisible}".repeat((gaps >> at) & 1),
          )
        }
      }
    }
  }
}

test "runs of invisible characters change nothing in any text" (symbols: List<Symbol>, more: Text) {
  plain =
    (text_of(symbols) + more).char_list().filter(char => not unicode.is_default_ignorable(char))
  expect_same_reading(plain, _ => invisibles)
}

test "a word that's copied out of any text finds itself" (text: Text) {
  chars = text.char_list()
  for word in split(chars) {
    expect split(chars[word.span.start..word.span.end]).map(again => again.term) == [word.term]
  }
}

// ## Ways to type a value

// Types a text again by README.md's rules, using only characters that have one reading.
fn retyped(chars: [Char]) -> List<Char> {
  List.filled_by(chars.size, at => match (chars[..at], chars[at], chars[at + 1..]) {
    ([.., '1' | '６'], '·', ['1' | '６', ..]) => '.'
    (_, '·', _) => ';'
    (_, 'Ø' | 'ø', ['1' | '６', ..] | ['.', '1' | '６', ..]) => '⌀'
    (_, 'Ø' | 'ø', _) => 'o'
    ([.., '1' | '６'], 'º', _) => '°'
    (_, char, _) => char
  })
}

fn every_text(alphabet: Str, max_size: Size) -> List<List<Char>> {
  var texts: List<List<Char>> = [[]]
  for _ in 0..max_size {
    texts = [[]] + texts.flat_map(text => alphabet.char_list().map(char => text + [char]))
  }

  texts
}

test "however a point, a diameter sign or a degree sign is typed, a text is read the same" {
  for typed in every_text("a1６¹ .,-/·Øøº", 5) {
    plain = retyped(typed)
    expect split(typed) == split(plain)
    expect part_numbers(typed, split(typed)) == part_numbers(plain, split(plain))
  }
}

test "invisible characters don't change how those signs are read" {
  for typed in every_text("a1６.·Øº", 4) { expect_same_reading(typed, _ => invisibles) }
}

import ./plain_parts { Part, Symbol, scan, text_of }

fn terms(text: Str) -> Text { split(text.char_list()).map(word => word.term).join(" ") }

test terms {
  ""                              => ""
  " -- "                          => ""
  "Remove the O-ring (item 4)."   => "remove the o ring item 4"
  "2.5 psi, 1,500 lb, .032 in"    => "2.5 psi 1,500 lb .032 in"
  "Step 1. See fig.2, page...3"   => "step 1 see fig 2 page 3"
  "VÉRIN ve\u{301}rin Verschleiß" => "verin verin verschleiss"
  "\u{fb01}lter hy\u{ad}draulic"  => "filter hydraulic"
  "Ø½ 5 in²"                      => "o½ 5 in²"
  "a \u{ad} \u{301} b\u{a0}c 🔧d" => "a b c d"
}

test "a word's place is counted in characters, however folding changes its size" {
  expect split("🔧 \u{fb01}t e\u{301}, ß".char_list()).map(word => (word.span.start, word.span.end))
    == [(2, 4), (5, 7), (9, 10)]
}

fn keys(text: Str) -> Text {
  chars = text.char_list()
  part_numbers(chars, split(chars)).map(part => part.key).join(" ")
}

test keys {
  "O-ring and/or seal"                      => ""
  "P/N MS20995-C32, or ms20995c32."         => "ms20995c32 ms20995c32"
  "AN3-4A AN34A"                            => "an3-4a an34a"
  "65-1234-1 65-123-41"                     => "65-1234-1 65-123-41"
  "M83248/1\u{2011}012 M83248/1\u{2013}012" => "m83248/1-012 m83248/1-012"
  "AN3 - 4, AN3--4, AN3\u{2014}4"           => "an3 4 an3 4 an3 4"
  "AN3\u{ad}-4A AN3\u{301}-4A"              => "an3-4a an3-4a"
}

test "a part number knows its words" {
  chars = "Fit washer AN960-10-L here".char_list()
  expect part_numbers(chars, split(chars)) == [PartNumber { first: 2, last: 4, key: "an960-10l" }]
}

fn parts_of(symbols: [Symbol]) -> List<Part> {
  chars = text_of(symbols).char_list()
  found = split(chars)
  part_numbers(chars, found).map(part => Part {
    span: Span { start: found[part.first].span.start, end: found[part.last].span.end },
    key: part.key,
  })
}

test "every text of up to five characters has the same part numbers as a scan finds" {
  var texts: List<List<Symbol>> = [[]]
  for _ in 0..5 {
    texts = texts.flat_map(text => Symbol.all.map(symbol => text + [symbol]))
    for text in texts { expect parts_of(text) == scan(text) }
  }
}

test "a word that's copied out of any text finds itself" (text: Text) {
  chars = text.char_list()
  for word in split(chars) {
    expect split(chars[word.span.start..word.span.end]).map(again => again.term) == [word.term]
  }
}

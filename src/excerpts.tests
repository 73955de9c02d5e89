import ./passages { Group }
import ./plain_parts { Symbol, scan, text_of }
import ./queries { Nearby, Query }
import ./samples { Drawn, aircraft, drawn_revision, for_all, revision_of }

fn fragments_of(text: Str, query: Query, context: Context?) -> List<Fragment> {
  revision = revision_of([
    for_all("A", "brake"),
    for_all("B", "x"),
    for_all("C", "x brake"),
    for_all("D", text),
  ])
  excerpt(revision.value, aircraft(1), "D", query.clauses(), context).fragments
}

// Returns the fragments as a client would draw them, with brackets around each highlight.
fn drawn(text: Str, query: Query, context: Context? = none) -> Text {
  fragments_of(text, query, context)
    .map(fragment => {
      var chars = fragment.text.char_list()
      expect chars == text.char_list()[fragment.start..fragment.end]
      for span in reverse fragment.highlights {
        chars.insert(span.end, ']')
        chars.insert(span.start, '[')
      }

      chars.map(char => "{char}").join("")
    })
    .join(" | ")
}

// Returns each fragment's place in the passage, its text, and the places of its highlights.
fn placed(text: Str, query: Query, context: Context? = none) -> List<(Text, Text, Text)> {
  fragments_of(text, query, context).map(
    fragment => (
      "{fragment.start}-{fragment.end}",
      fragment.text,
      fragment.highlights.map(span => "{span.start}-{span.end}").join(" "),
    )
  )
}

test "only what matched is highlighted, and not the same word elsewhere" {
  expect drawn("Main  gear, nose gear.", Query { phrases: ["main gear"] })
    == "[Main  gear], nose gear."
  expect drawn("Wear of brake is no real wear", Query {
    near: [Nearby { words: "brake wear", within: 2 }],
  }) == "[Wear] of [brake] is no real wear"

  expect drawn("AN3-4A-1, not (an3\u{2011}4a).", Query { parts: ["AN3-4A"] })
    == "AN3-4A-1, not ([an3\u{2011}4a])."
  expect drawn("2.5 psi or 5 psi", Query { phrases: ["5 psi"] }) == "2.5 psi or [5 psi]"
}

test "highlights stay in place after characters of any size" {
  expect drawn("🔧 Ø5 ±1° \u{fb01}lter İ cafe\u{301}!", Query { words: "filter CAFÉ" })
    == "🔧 Ø5 ±1° [\u{fb01}lter] İ [cafe\u{301}]!"
}

test "a character that can't be seen doesn't cut a part number or a number short" {
  expect drawn("AN3-4A-\u{ad}1 or AN3-\u{200b}4A", Query { parts: ["AN3-4A"] })
    == "AN3-4A-\u{ad}1 or [AN3-\u{200b}4A]"
  expect drawn("2\u{2060}.\u{2060}5 psi or 5 psi", Query { phrases: ["5 psi"] })
    == "2\u{2060}.\u{2060}5 psi or [5 psi]"
}

test "matches that overlap make one highlight" {
  expect drawn("main gear door, door", Query { words: "gear", phrases: ["main gear", "gear door"] })
    == "[main gear door], door"
}

test "fragments have the words around each match, and join where they overlap" {
  text = "(Pump one two three four pump five pump.)"
  expect drawn(text, Query { words: "pump" }, 0) == "([Pump] | [pump] | [pump].)"
  expect drawn(text, Query { words: "pump" }, 1) == "([Pump] one | four [pump] five [pump].)"
  expect drawn(text, Query { words: "pump" }, 3)
    == "([Pump] one two three four [pump] five [pump].)"
}

test "a fragment shows the whole of a part number" {
  text = "Install bolt AN3-4A-1 with a washer."
  expect placed(text, Query { words: "bolt" }, each(1, 2))
    == [("0-21", "Install bolt AN3-4A-1", "8-12")]
  expect placed(text, Query { words: "AN3-4A" }, 0) == [("13-21", "AN3-4A-1", "0-6")]
}

test "a fragment shows a value with its sign, and a fraction with its whole number" {
  expect placed("Do not operate below -40 °C.", Query { words: "C" }, 1)
    == [("21-28", "-40 °C.", "5-6")]
  expect placed("Use a 1 1/2 inch socket.", Query { words: "socket" }, 2)
    == [("6-24", "1 1/2 inch socket.", "11-17")]
}

test "fragments that run on into each other are merged, and their highlights don't grow" {
  expect placed("Fit nut/bolt/nut, then the nut.", Query { words: "nut" }, 0)
    == [("4-17", "nut/bolt/nut,", "0-3 9-12"), ("27-31", "nut.", "0-3")]
}

test "a fragment stops at any other white space, and leaves it out" {
  query = Query { words: "2" }
  expect drawn("1 1\t2\u{a0}3\n4 in", query, 0) == "1 1\t[2]\u{a0}3\n4"
  expect drawn("１ ２ ３ in", query, 0) == "１ [２] ３"
  expect drawn("1  2\r\n3", query, 0) == "[2]"
  expect drawn("1, 2\u{a0}in", query, 0) == "[2]"
  expect drawn("1 -2° 3", query, 0) == "-[2]°"
  expect drawn(" 2 ", query, 0) == "[2]"
}

// Each of these would say something else if only a part of it were shown.
table Value     | text: Str {
  plain         | "bolt"
  signed        | "-40"
  typeset       | "\u{2212}\u{2060}40°C"
  tolerance     | "(±.005)"
  fraction      | "1 1/2"
  thousands     | "1\u{202f}500"
  hidden_mark   | "3\u{200e} \u{200b}3/4"
  part          | "AN3-4A-1"
  wrapped       | "AN5-\n6A"
  wrapped_twice | "MS20995-\r\nC32-\n1"
  slash_sheet   | "M83248/1\u{2011}012,"
}

type FewWords = Int where 0 <= it <= 4

test "whatever is searched for, fragments are made of whole values" (
  values: List<Value>,
  context: FewWords,
) {
  var text = "", places = List<Span>()
  for at, value in values.first_items(8) {
    start = text.char_count()
    places.push(Span { start, end: start + value.text.char_count() })
    text.add(value.text + [" ", "\n", " \t"][at % 3])
  }

  for word in words.split(text.char_list()) {
    for fragment in fragments_of(text, Query { words: word.term }, context) {
      for place in places {
        expect not place.start < fragment.start < place.end
        expect not place.start < fragment.end < place.end
      }
    }
  }
}

test "a highlight falls on the word, whatever is around it" (before: Text, after: Text) {
  word = "Q{(before + after).size}{"z".repeat((before + after).size)}"  // It's too long for either.
  expect drawn("{before} {word} {after}", Query { words: word }) == "{before} [{word}] {after}"
}

test "a part number is highlighted wherever a scan finds it, in any spelling" (
  pieces: List<(Symbol, Symbol?)>,
) {
  // Each piece has a digit, so that most of the text is part numbers.
  var symbols = List<Symbol>()
  for (before, after) in pieces.first_items(12) {
    symbols.extend([before, :digit, after else :space])
  }

  parts = scan(symbols)
  for wanted in parts {
    var expected = symbols.map(symbol => copy symbol.text)
    for part in parts.filter(part => part.key == wanted.key) {
      expected[part.span.start].insert(0, "[")
      expected[part.span.end - 1].add("]")
    }

    spelling = text_of(symbols[wanted.span.start..wanted.span.end])
    expect drawn(text_of(symbols), Query { parts: [spelling] }) == expected.join("")
  }
}

test "part numbers that are listed with a slash are each found, and others keep theirs" {
  text = "Install AN3-4A/AN3-5A with M83248/1-012 and AN4-6/B."
  for (part, highlight) in [
    ("AN3-4A", "8-14"),
    ("AN3-5A", "15-21"),
    ("M83248/1-012", "27-39"),
    ("AN4-6/B", "44-51"),
  ] {
    expect placed(text, Query { parts: [part] }) == [("0-52", text, highlight)]
  }

  expect placed(text, Query { parts: [each("M83248", "AN4-6")] }) fails Refusal {
    code: :no_match,
    ..,
  }
}

test "a footnote's mark doesn't hide a part number, and a unit's power is still found" {
  text = "Install bolt AN4-5¹ over 5 m² of tape."
  query = each(Query { parts: ["AN4-5"] }, Query { words: "AN4-5" })
  expect placed(text, query) == [("0-38", text, "13-18")]
  expect placed(text, Query { parts: ["AN4-51"] }) fails Refusal { code: :no_match, .. }
  expect placed(text, Query { words: "m²" }) == [("0-38", text, "27-29")]
}

test "a part number goes on over a line break straight after its hyphen" {
  (line_break, end) = each(("\n", 20), ("\r\n", 21))
  text = "Install bolt AN5-{line_break}6A now."
  expect placed(text, Query { parts: ["AN5-6A"] }) == [("0-{end + 5}", text, "13-{end}")]
  expect placed(text, Query { parts: ["AN5"] }) fails Refusal { code: :no_match, .. }
  expect placed(text, Query { words: "bolt" }, 1)
    == [("0-{end}", "Install bolt AN5-{line_break}6A", "8-12")]
}

test "a part number ends at a blank line, or at a space after its hyphen" {
  text = "Install bolt AN5-{each("\n\n", " \n")}6A now."
  expect placed(text, Query { parts: ["AN5"] }) == [("0-26", text, "13-16")]
  expect placed(text, Query { parts: ["AN5-6A"] }) fails Refusal { code: :no_match, .. }
}

test "there's no excerpt of a passage that a search wouldn't return" {
  late = Passage { ..for_all("LATE", "brake"), applies_to: [Group { first_serial: 2 }] }
  revision = revision_of([late, for_all("OTHER", "brake")])
  clauses = Query { words: "brake wear" }.clauses()
  expect excerpt(revision.value, aircraft(1), "LATE", clauses, none) fails Refusal {
    code: :not_applicable,
    ..,
  }

  expect excerpt(revision.value, aircraft(1), "OTHER", clauses, none) fails Refusal {
    code: :no_match,
    ..,
  }

  expect excerpt(revision.value, aircraft(1), "MISSING", clauses, none) fails Refusal {
    code: :unknown_passage,
    ..,
  }
}

test "an excerpt has the warnings that a scan finds, however tasks are mixed" (
  contents: List<Drawn>,
  is_late: Bool,
) {
  revision = drawn_revision(contents)
  plane = aircraft(if is_late { 2 } else { 1 })
  for at, passage in contents {
    if passage.is_late and not is_late { continue }
    found = excerpt(revision.value, plane, "{at}", Query { words: "the" }.clauses(), 0)
    expect found.fragments.map(fragment => fragment.text)
      == [if passage.is_a(:warning) { passage.text(at) } else { "The" }]

    expected = passage.place.map(((task, _)) => {
      var warnings = List<Warning>()
      for i, earlier in contents[..at] {
        if earlier.is_in(task) and earlier.is_a(:warning) and (is_late or not earlier.is_late) {
          warnings.push(Warning { id: "{i}", text: earlier.text(i) })
        }
      }

      warnings
    })

    expect found.warnings == expected
  }
}

test "a whole passage's highlights are those of its excerpt, or none if it has no excerpt" (
  values: List<Value>,
) {
  text = values.map(value => value.text).join(" ")
  query = each(
    Query { words: "bolt 40" },
    Query { words: "1", phrases: ["1 2", "1 1"] },
    Query { near: [Nearby { words: "bolt 1", within: 3 }] },
    Query { words: "AN5", parts: ["AN5-6A"] },
  )
  expected = fragments_of(text, query, none).flat_map(fragment => fragment.highlights) catch e {
    expect e.code is :no_match
    []
  }

  expect highlights(Frozen.of(for_all("A", text)), query.clauses()) == expected
}

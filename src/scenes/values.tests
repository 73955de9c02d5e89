// The ways to type a value or a part number, and which of them a search finds.
import json
import server/scenarios
import ../main { with_server }
import ./client {
  before_and_after_restart, call, excerpt, excerpt_args, in_task, outcome, part_query, passage,
  phrase_query, place, publish, read_result, read_task, result_of, search, search_args,
  set_aircraft, unmodified, words_query,
}

with scenarios

// Each passage is an id and a text, and applies to the aircraft A.
fn with_texts(texts: [(Str, Str)], scenario: fn()) {
  with_server(() => {
    expect set_aircraft("A", unmodified) == "ok"
    publish(1, texts.map(((id, text)) => passage(id, text)))
    scenario()
  })
}

// Returns the fragments of A's excerpt, as JSON.
fn fragments_in(id: Str, query: Str, context: Int? = none) -> Text {
  json.parse(result_of(excerpt(excerpt_args("A", id, query, context)))).at("fragments").json()
}

test "a raised decimal point is read as a point, before and after a restart" {
  texts = [
    ("V1", "Inflate to 2·5 psi."),
    ("V2", "Inflate to 2.5 psi."),
    ("V3", "Inflate to 5 psi."),
    ("V4", "Torque to 40 N·m."),
  ]
  with_texts(texts, () => {
    before_and_after_restart(() => {
      expect search("A", phrase_query("5 psi")) == "V3"
      for phrase in ["2.5 psi", "2·5 psi"] {
        expect search("A", phrase_query(phrase)) == "V1 V2"
        expect fragments_in("V1", phrase_query(phrase))
          == `[{"start":0,"end":19,"text":"Inflate to 2·5 psi.","highlights":[{"start":11,"end":18}]}]`
      }

      expect search("A", phrase_query("N m")) == "V4"
    })
  })
}

test "Ø before a number is read as a diameter sign, before and after a restart" {
  texts = [("D1", "Drill a Ø6 mm hole."), ("D2", "Ream to Ø.250 in."), ("D3", "Built in Øresund.")]
  with_texts(texts, () => {
    before_and_after_restart(() => {
      for phrase in ["6 mm", "Ø6 mm", "ø6 mm", "⌀6 mm"] {
        expect search("A", phrase_query(phrase)) == "D1"
        expect fragments_in("D1", phrase_query(phrase), context: 0)
          == `[{"start":8,"end":13,"text":"Ø6 mm","highlights":[{"start":1,"end":5}]}]`
      }

      for (words, found) in [(".250", "D2"), ("250", ""), ("Øresund", "D3"), ("resund", "")] {
        expect search("A", words_query(words)) == found
      }
    })
  })
}

test "an ordinal mark after a number is read as a degree sign, before and after a restart" {
  texts = [("C1", "Cure at 40\u{ba}C."), ("C2", "Cure at 40\u{b0}C.")]
  with_texts(texts, () => {
    before_and_after_restart(() => {
      for (words, end) in [("40", 10), ("40\u{b0}C", 12), ("40\u{ba}C", 12)] {
        expect search("A", words_query(words)) == "C1 C2"
        for (id, text) in texts {
          expect fragments_in(id, words_query(words))
            == `[{"start":0,"end":13,"text":"TEXT","highlights":[{"start":8,"end":END}]}]`
              .replace("TEXT", text)
              .replace("END", "{end}")
        }
      }
    })
  })
}

test "those signs are read the same way in a task that's picked up, and in nearby words" {
  with_server(() => {
    expect set_aircraft("A", unmodified) == "ok"
    publish(1, [
      in_task("T", "warning", "W", "Keep below 2·5 psi."),
      in_task("T", "step", "S1", "Drill Ø6 mm."),
      in_task("T", "step", "S2", "Set 2.5 psi at 40\u{ba}C."),
    ])

    expect read_task("A", "T", place("S2") + `,"query":{"phrases":["2.5 psi"]}`) == [
      `{"id":1,"passage":{"id":"W","kind":"warning","text":"Keep below 2·5 psi.","highlights":[{"start":11,"end":18}]}}`,
      `{"id":1,"passage":{"id":"S2","kind":"step","text":"Set 2.5 psi at 40ºC.","highlights":[{"start":4,"end":11}]}}`,
      read_result(1, 2),
    ]

    expect search("A", `{"near":[{"words":"2·5 40","within":3}]}`) == "S2"
    same_word_twice = search_args("A", `{"near":[{"words":"2·5 2.5","within":3}]}`)
    expect outcome(call("mechanic", "search", same_word_twice)) == "bad_request"
  })
}

test "a raised point in a part number is read as a point" {
  with_texts([("K", "Fit AN3·4 now"), ("L", "Fit AN3.4 now"), ("M", "Fit AN34 now")], () => {
    expect search("A", part_query("AN3.4")) == "K L"
    expect search("A", part_query("AN3·4")) == "K L"
    expect search("A", part_query("AN34")) == "M"
  })
}

// Nobody wants these answers. If one changes, correct README.md.
test "searches miss or misread what README.md says that they do" {
  missed = [
    ("hydrau-\nlic", words_query("hydraulic")),
    ("CO₂", words_query("CO2")),
    (".015", words_query("0.015")),
    ("Torque . . . .40 Nm", words_query("40")),
    ("Clearance.......005 in", words_query(".005")),
    ("65-1234-1/65-1234-2", part_query("65-1234-1")),
    ("65-1234-1/65-1234-2", part_query("65-1234-2")),
    ("P/N.AN3-4A", part_query("AN3-4A")),
    ("AN4-5①", part_query("AN4-5")),
  ]
  with_server(() => {
    expect set_aircraft("A", unmodified) == "ok"
    for at, (text, query) in missed {
      publish(at, [passage("P", text)])
      expect search("A", query) == ""
    }

    publish(missed.size, [passage("P", "２.５ psi")])
    expect search("A", phrase_query("5 psi")) == "P"
  })
}

import ./samples { aircraft }

fn passage_for(take groups: List<Group>) -> Passage {
  Passage { id: "P", text: "", applies_to: groups }
}

test "a range includes both of its ends, and may have no upper one" {
  passage = passage_for([Group { first_serial: 9 }, Group { first_serial: 3, last_serial: 5 }])
  serials: List<Serial> = [0, 2, 3, 5, 6, 8, 9, Int.max_value()]
  expect serials.filter(serial => passage.is_applicable(Configuration(aircraft(serial))))
    == [3, 5, 9, Int.max_value()]
}

test "a group's conditions all have to hold, and only within its own range" {
  passage = passage_for([
    Group { first_serial: 1, last_serial: 9, installed: ["A", "B"], not_installed: ["C"] },
    Group { first_serial: 10 },
  ])
  expect passage.is_applicable(Configuration(aircraft(5, ["A", "B"])))
  expect passage.is_applicable(Configuration(aircraft(5, ["D", "B", "A"])))
  expect not passage.is_applicable(Configuration(aircraft(5, ["A"])))
  expect not passage.is_applicable(Configuration(aircraft(5, ["A", "B", "C"])))
  expect not passage.is_applicable(Configuration(aircraft(0, ["A", "B"])))
  expect passage.is_applicable(Configuration(aircraft(10, ["C"])))
}

test "conditions that no aircraft could meet are a mistake" {
  expect passage_for([Group { first_serial: 4, last_serial: 4 }]).mistake() is none
  expect passage_for([]).mistake() is not none

  impossible = each(
    Group { first_serial: 5, last_serial: 4 },
    Group { first_serial: 1, installed: ["A", "B"], not_installed: ["B"] },
  )
  expect passage_for([Group { first_serial: 1 }, impossible]).mistake() is not none
}

// ## Spellings

table Separator | text: Str {
  nothing       | ""
  hyphen        | "-"
  dot           | "."
  slash         | "/"
  underscore    | "_"
}

// The modification is "SB", 32, `inner`, 1 and "A". The other separators only change its spelling.
data Spelling { inner: Separator, others: [Separator; 5] }

fn Spelling.name(self) -> Name {
  [a, b, c, d, e] = @others
  "{a.text}S{b.text}B{c.text}32{@inner.text}1{d.text}A{e.text}"
}

test "only a separator between two digits tells modifications apart" (a: Spelling, b: Spelling) {
  is_same = a.inner == b.inner
  plane = aircraft(1, [a.name()])
  after = Group { first_serial: 1, installed: [b.name()] }
  before = Group { first_serial: 1, not_installed: [b.name()] }
  expect passage_for([after]).is_applicable(Configuration(plane)) == is_same
  expect passage_for([before]).is_applicable(Configuration(plane)) == not is_same

  both = Group { ..before, installed: [a.name()] }
  expect (passage_for([both]).mistake() is not none) == is_same
}

// Compares the server with a plain model of the library, through changes and crashes.
import json
import server/scenarios
import ../main { with_server }
import ./client {
  aircraft_record, begin, call, excerpt, excerpt_args, heading, index, listed_revisions, load,
  lose_power_and_restart, passage, reconnect_editor, result_of, search_args, set_aircraft, total_of,
  words_query,
}

with scenarios

// There are two of each, and one name is the start of the other.
table Model | title: Str {
  small     | "DHC8"
  large     | "DHC8-400"
}

table Manual | title: Str {
  main       | "AMM"
  supplement | "AMM-2"
}

table Plane | title: Str {
  first     | "C-FAA"
  second    | "C-FAAA"
}

data Record { model: Model, is_late: Bool, is_modified: Bool }

table Group | json: Str {
  whole     | `{"first_serial":1}`
  early     | `{"first_serial":1,"last_serial":7}`
  late      | `{"first_serial":8}`
  before    | `{"first_serial":1,"not_installed":["SB-1"]}`
  after     | `{"first_serial":1,"installed":["SB-1"]}`
}

table is_in(group: Group, is_late: Bool, is_modified: Bool) -> Bool {
  :whole  | _     | _     => true
  :early  | false | _     => true
  :late   | true  | _     => true
  :before | _     | false => true
  :after  | _     | true  => true
  _       | _     | _     => false
}

data Edition { number: Int, groups: List<Group> }
type Groups = List<Group> where it.size <= 4
type Action = set(Plane, Record) | revise(Model, Manual, Groups) | abandon(Model, Manual) | crash
type Actions = List<Action> where it.size <= 6

type PlainLibrary {
  records: Map<Plane, Record> = Map(),
  editions: Map<(Model, Manual), Edition> = Map(),
  last_number: Int = 0,
}

// Every manual uses the same ids, so only its text tells which one a passage is from.
fn text_in(model: Model, manual: Manual, number: Int, at: Int) -> Text {
  "Brake {at} in {model.title} {manual.title} {number}"
}

fn load_edition(model: Model, manual: Manual, edition: Edition) {
  args = heading(edition.number, edition.groups.size, model.title, manual.title)
  expect begin("editor", args) == "ok"
  for at, group in edition.groups {
    text = text_in(model, manual, edition.number, at)
    expect load("editor", [passage("P{at}", text, group.json)]) == "ok"
  }
}

// Takes the action on the server too.
fn PlainLibrary.act(edit self, action: Action) {
  @last_number += 1
  match action {
    :set(plane, record) => {
      aircraft = aircraft_record(
        if record.is_modified { ["SB-1"] } else { [] },
        serial: if record.is_late { 8 } else { 7 },
        model: record.model.title,
      )
      expect set_aircraft(plane.title, aircraft) == "ok"
      @records[plane] = record
    }
    :revise(model, manual, groups) => {
      edition = Edition { number: @last_number, groups }
      load_edition(model, manual, edition)
      expect index("editor") == "ok"
      @editions[(model, manual)] = edition
    }
    :abandon(model, manual) => load_edition(model, manual, Edition { number: 99, groups: [:whole] })
    :crash => {
      lose_power_and_restart()
      reconnect_editor()
    }
  }
}

// Returns the text of each passage that applies to a plane.
fn PlainLibrary.texts_for(self, record: Record) -> List<Text> {
  var texts = List<Text>()
  for manual in Manual.all {
    edition = @editions.get((record.model, manual)) else continue
    for at, group in edition.groups {
      if is_in(group, record.is_late, record.is_modified) {
        texts.push(text_in(record.model, manual, edition.number, at))
      }
    }
  }

  texts
}

// Searches for brakes, and returns the text of each hit's excerpt.
fn texts_found_for(plane: Plane) -> List<Text> {
  lines = call("mechanic", "search", search_args(plane.title, `{"words":"brake"}`))
  expect total_of(lines) == lines.size - 1
  lines[..lines.size - 1].map(line => {
    reply = json.parse(line)
    args = excerpt_args(
      plane.title,
      reply.at("hit").at("passage").text(),
      words_query("brake"),
      manual: reply.at("hit").at("manual").text(),
      revision: reply.at("hit").at("revision").int(),
    )
    sent = json.parse(result_of(excerpt(args)))
    sent.at("fragments").list(f: fragment => fragment.at("text").text()).join("|")
  })
}

test "searches and excerpts agree with a plain library after every change" (actions: Actions) {
  set_time_limit(120s)
  with_server(() => {
    var library = PlainLibrary {}
    library.act(:revise(:small, :main, copy Group.all[1..]))
    library.act(:revise(:large, :supplement, [:after, :early]))
    library.act(:set(:first, Record { model: :small, is_late: false, is_modified: false }))
    library.act(:set(:second, Record { model: :large, is_late: true, is_modified: true }))
    expect listed_revisions() == [1]

    for action in actions + [:crash] {
      library.act(action)
      for plane, record in library.records {
        expect texts_found_for(plane).sorted() == library.texts_for(record).sorted()
      }
    }
  })
}

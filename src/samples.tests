// Small manuals for the other tests.
import ./drafts { Heading, Manuscript }
import ./fleet { Aircraft, Name, Serial }
import ./passages { Group, Kind, Passage }
import ./revisions { Revision }
import ./segments

pub fn aircraft(serial: Serial, modifications: [Name] = []) -> Aircraft {
  Aircraft { model: "DHC8", serial, modifications: Set.of(modifications) }
}

pub fn for_all(id: Name, text: Str) -> Passage {
  Passage { id, text, applies_to: [Group { first_serial: 0 }] }
}

// Each segment has only two passages, so that even a small revision has several.
pub fn revision_of(contents: [Passage]) -> Frozen<Revision> {
  heading = Heading { model: "DHC8", manual: "AMM", revision: 1, passage_count: contents.size }
  batches = contents.chunks(2).map(pair => segments.Batch(pair.map(passage => Frozen.of(passage))))
  Frozen.of(revisions.index(Manuscript(heading, batches), _ => {}))
}

// ## Passages of tasks, for a test to draw

// One name is the start of the others, and only one of those goes on with a hyphen.
pub table Task | number: Str {
  chapter      | "32-41"
  inside       | "32-41-01"
  beside       | "32-410"
}

// A passage says "brake" or "seal", and is for all aircraft or only for serial numbers from 2 on.
pub data Drawn { place: (Task, Kind?)?, is_late: Bool, is_brake: Bool }

pub fn Drawn.is_in(self, task: Task) -> Bool { @place is some((own, _)) and own == task }

pub fn Drawn.is_a(self, kind: Kind) -> Bool {
  @place is some((_, own)) and (own else :step) == kind
}

pub fn Drawn.text(self, at: Int) -> Text { "The {if @is_brake { "brake" } else { "seal" }} {at}." }

// Each passage's id is its position.
pub fn drawn_revision(drawn: [Drawn]) -> Frozen<Revision> {
  revision_of(List.filled_by(drawn.size, at => Passage {
    id: "{at}",
    text: drawn[at].text(at),
    applies_to: [Group { first_serial: if drawn[at].is_late { 2 } else { 1 } }],
    task: drawn[at].place.map(place => Name(place.0.number)),
    kind: if drawn[at].place is some((_, kind)) { kind } else { none },
  }))
}

// Small manuals for the other tests.
import ./drafts { Heading, Manuscript }
import ./fleet { Aircraft, Name, Serial }
import ./passages { Effectivity, Passage }
import ./revisions { Revision }
import ./segments

pub fn aircraft(serial: Serial, modifications: [Name] = []) -> Aircraft {
  Aircraft { model: "DHC8", serial, modifications: Set.of(modifications) }
}

pub fn for_all(id: Name, text: Str) -> Passage {
  Passage { id, text, applies_to: [Effectivity { first_serial: 0 }] }
}

// Each segment has only two passages, so that even a small revision has several.
pub fn revision_of(contents: [Passage]) -> Frozen<Revision> {
  heading = Heading { model: "DHC8", manual: "AMM", revision: 1, passage_count: contents.size }
  batches = contents.chunks(2).map(pair => segments.Batch(pair.map(passage => Frozen.of(passage))))
  Frozen.of(revisions.index(Manuscript(heading, batches), _ => {}))
}

// A revision that's ready to search. It never changes once it's built, so a search that holds one
// is unaffected by whatever is published meanwhile.
import cores
import ./drafts { Heading, Manuscript }
import ./passages { Passage }
import ./refusal { Refusal }
import ./segments { Batch, Segment }

pub type Revision { pub readonly heading: Heading, pub readonly segments: List<Frozen<Segment>> }
  // No revision exists with only some of its passages.
  claim @segments.sum(segment => segment.passages.size) == @heading.passage_count

pub spec fn Revision.batches(self) -> [Batch] { @segments.map(segment => segment.passages) }

pub spec fn passages_of(parts: [Frozen<Segment>]) -> [Frozen<Passage>] {
  parts.flat_map(segment => segment.passages)
}

pub spec fn Revision.is_index_of(self, manuscript: Manuscript) -> Bool {
  @heading == manuscript.heading and @batches() == manuscript.batches
}

pub spec fn Revision.holds(self, passage: Frozen<Passage>) -> Bool {
  any segment in @segments { segment.passages.has(passage) }
}

// Builds the index on a helper thread, so that other calls go on. After each segment it gives
// `report` the number of passages done so far, and `report` can stop it by failing.
pub fn index(manuscript: Manuscript, report: fn(Int) fails Refusal) -> Revision fails Refusal {
  claim if succeeds { result.is_index_of(manuscript) }

  var indexed = List<Frozen<Segment>>(), passage_count = 0
  for done, batch in manuscript.batches {
    invariant indexed.map(segment => segment.passages) == manuscript.batches[..done]
    invariant indexed.sum(segment => segment.passages.size)
      == manuscript.batches[..done].sum(earlier => earlier.size)

    segment = cores.compute(() => Frozen.of(segments.index(batch))) else fail refusal.interrupted()
    indexed.push(segment)
    passage_count += batch.size
    report(passage_count)
  }

  Revision { heading: manuscript.heading, segments: indexed }
}

// A revision whose passages are still being loaded.
import json { Json }
import ./fleet { Name }
import ./passages { Passage }
import ./refusal { Refusal }
import ./segments { Batch }

// Sizes are those of the passages as JSON.
pub const max_revision_size = 64 << 20
const batch_size = 256 << 10

pub type RevisionNumber = Int where it >= 0
pub type PassageCount = Int where 0 <= it <= 250_000

// Says which revision this is. Each model has its own manuals, so two may both have an "AMM".
pub data Heading is Json {
  model: Name,
  manual: Name,
  revision: RevisionNumber,
  passage_count: PassageCount,
}

// All of a revision's passages, in the batches that they're indexed and saved in.
pub type Manuscript { pub readonly heading: Heading, pub readonly batches: List<Batch> }
  claim @batches.sum(batch => batch.size) == @heading.passage_count

pub fn Manuscript.new(heading: Heading, take batches: List<Batch>) -> Manuscript fails Refusal {
  count = batches.sum(batch => batch.size)
  if count != heading.passage_count {
    fail Refusal(:incomplete, "{count} of {heading.passage_count} passages have been loaded")
  }

  Manuscript { heading, batches }
}

pub type Draft {
  heading: Heading,
  batches: List<Batch> = [],
  ids: Set<Name> = Set(),
  size: Int = 0,
  last_batch_size: Int = 0,
}

pub fn Draft.new(heading: Heading) -> Draft { Draft { heading } }

pub fn Draft.passage_count(self) -> Size { @ids.size }

// Adds all of the passages, or none of them.
pub fn Draft.add(edit self, take more: List<Passage>) fails Refusal {
  claim if fails { identical(self, old self) }

  @check_passages(more)
  sizes = more.map(passage => json.encode(passage).size)
  if @size + sizes.sum() > max_revision_size {
    fail Refusal(:bad_request, "a revision can't be over {max_revision_size >> 20} MiB")
  }

  for at, passage in take more { @push(passage, sizes[at]) }
}

fn Draft.check_passages(self, more: [Passage]) fails Refusal {
  if @passage_count() + more.size > @heading.passage_count {
    fail Refusal(:bad_request, "the revision was begun with {@heading.passage_count} passages")
  }

  var new_ids = Set<Name>()
  for passage in more {
    if passage.mistake() is some(mistake) { fail Refusal(:bad_request, "{passage.id}: {mistake}") }
    if @ids.has(passage.id) or not new_ids.add(passage.id) {
      fail Refusal(:bad_request, "{passage.id}: another passage has this id")
    }
  }
}

fn Draft.push(edit self, take passage: Passage, size: Size) {
  has_room = @batches.last() is some(last)
    and last.size < segments.max_passages
    and @last_batch_size < batch_size
  if not has_room {
    @batches.push([])
    @last_batch_size = 0
  }

  @ids.add(passage.id)
  @size += size
  @last_batch_size += size
  @batches[@batches.size - 1].push(Frozen.of(passage))
}

pub fn Draft.manuscript(self) -> Manuscript fails Refusal { Manuscript(@heading, @batches) }

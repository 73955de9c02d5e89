// A revision whose passages are still being loaded.
import json { Json }
import ./fleet { Name }
import ./passages { Passage }
import ./refusal { Refusal }
import ./segments { Batch }

// Sizes are those of the passages as JSON.
pub const max_revision_size = 64 << 20
const batch_size = 256 << 10

const max_warnings_per_task = 250

pub type RevisionNumber = Int where it >= 0
pub type PassageCount = Int where 0 <= it <= 250_000

// Says which revision this is. Each model has its own manuals, so two may both have an "AMM".
pub data Heading is Json {
  model: Name,
  manual: Name,
  revision: RevisionNumber,
  passage_count: PassageCount,
}

// Says which manual this is a revision of.
pub fn Heading.key(self) -> (Name, Name) { (@model, @manual) }

// The passages of some batches, in order.
pub spec fn passages_in(batches: [Batch]) -> [Passage] {
  batches.flat_map(batch => batch.map(passage => passage.value))
}

// All of a revision's passages, in the batches that they're indexed and saved in.
pub type Manuscript { pub readonly heading: Heading, pub readonly batches: List<Batch> }
  claim @batches.sum(batch => batch.size) == @heading.passage_count

pub fn Manuscript.new(heading: Heading, take batches: List<Batch>) -> Manuscript fails Refusal {
  claim succeeds == (batches.sum(batch => batch.size) == heading.passage_count)
  claim if succeeds { result.heading == heading and result.batches == batches }

  count = batches.sum(batch => batch.size)
  if count != heading.passage_count {
    fail Refusal(:incomplete, "{count} of {heading.passage_count} passages have been loaded")
  }

  Manuscript { heading, batches }
}

pub type Draft {
  pub readonly heading: Heading,
  batches: List<Batch> = [],
  ids: Set<Name> = Set(),
  warning_counts: Map<Name, Int> = Map(),  // by task
  size: Int = 0,
  last_batch_size: Int = 0,
}
  claim @ids.size == @passages().size
  claim every passage in @passages() { @ids.has(passage.id) }
  claim have_different_ids(@passages())

spec fn have_different_ids(contents: [Passage]) -> Bool {
  every j in 0..contents.size {
    every i in 0..j { contents[i].id != contents[j].id }
  }
}

pub spec fn Draft.passages(self) -> [Passage] { passages_in(@batches) }

pub fn Draft.new(heading: Heading) -> Draft {
  claim result.heading == heading and result.passages().is_empty()

  Draft { heading }
}

pub fn Draft.passage_count(self) -> Size { @ids.size }

// Returns the draft with these passages at its end. It uses this one up, so a load that's refused
// leaves no draft to go on with.
pub fn Draft.with_load(take self, take more: List<Passage>) -> Draft fails Refusal {
  claim if succeeds {
    result.heading == old @heading and result.passages() == (old self).passages() + more
  }

  // The order of these checks decides which of several faults an editor is told of.
  @check_passages(more)
  @count_warnings(more)
  sizes = more.map(passage => json.encode(passage).size)
  if @size + sizes.sum() > max_revision_size {
    fail Refusal(:bad_request, "a revision can't be over {max_revision_size >> 20} MiB")
  }

  for at, passage in take more {
    invariant every i in at..(old more).size { not @ids.has((old more)[i].id) }

    @push(passage, sizes[at])
  }

  self
}

fn Draft.check_passages(self, more: [Passage]) fails Refusal {
  claim if succeeds {
    have_different_ids(more) and more.all(passage => not @ids.has(passage.id))
  }

  if @passage_count() + more.size > @heading.passage_count {
    fail Refusal(:bad_request, "the revision was begun with {@heading.passage_count} passages")
  }

  var new_ids = Set<Name>()
  for at, passage in more {
    invariant every i in 0..at { new_ids.has(more[i].id) and not @ids.has(more[i].id) }
    invariant have_different_ids(more[..at])

    if passage.mistake() is some(mistake) { fail Refusal(:bad_request, "{passage.id}: {mistake}") }
    if @ids.has(passage.id) or not new_ids.add(passage.id) {
      fail Refusal(:bad_request, "{passage.id}: another passage has this id")
    }
  }
}

fn Draft.count_warnings(edit self, more: [Passage]) fails Refusal {
  for passage in more {
    if passage.kind == :warning and passage.task is some(task) {
      edit count = @warning_counts.get_or_insert(task, 0)
      count += 1
      if count > max_warnings_per_task {
        fail Refusal(
          :bad_request,
          "{passage.id}: a task can't have over {max_warnings_per_task} warnings",
        )
      }
    }
  }
}

fn Draft.push(edit self, take passage: Passage, size: Size) {
  proved require not @ids.has(passage.id)
  claim every id: Name { @ids.has(id) == (id == passage.id or (old @ids).has(id)) }
  claim @passages() == (old self).passages() + [passage]

  has_room = @batches.last() is some(last)
    and last.size < segments.max_passages
    and @last_batch_size < batch_size
  if not has_room {
    @batches.push([])
    @last_batch_size = 0
  }

  @ids.add(passage.id)
  @size += size
  @last_batch_size += size
  @batches[@batches.size - 1].push(Frozen.of(passage))
}

pub fn Draft.manuscript(self) -> Manuscript fails Refusal {
  claim succeeds == (@passages().size == @heading.passage_count)
  claim if succeeds {
    result.heading == @heading and passages_in(result.batches) == @passages()
  }

  Manuscript(@heading, @batches)
}

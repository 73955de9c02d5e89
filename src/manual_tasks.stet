// A manual's tasks. Each is the passages of one revision that name it, in the order loaded.
import json { Json }
import ./fleet { Aircraft, Configuration, Name }
import ./passages { Kind, Passage, is_meant_for }
import ./refusal { Refusal }
import ./revisions { Revision, passages_of }
import ./segments { Batch }

// Whether a passage is a title or a warning of this task, for this aircraft.
spec fn is_given_as(kind: Kind, passage: Passage, task: Name, aircraft: Aircraft) -> Bool {
  passage.task == task and passage.kind == kind and is_meant_for(passage, aircraft)
}

// ## Titles

// The text of the task's first title among these passages that applies to the aircraft.
pub spec fn title_in(contents: [Frozen<Passage>], task: Name, aircraft: Aircraft) -> Text? {
  contents.filter(passage => is_given_as(:title, passage, task, aircraft)).first()?.text
}

// Returns the title of each of these tasks that has one. It goes through the revision only once,
// since a task may have thousands of hits, and thousands of titles for other aircraft.
pub fn titles(revision: Revision, wanted: Set<Name>, aircraft: Aircraft) -> Map<Name, Text> {
  claim every task in wanted {
    result.get(task) == title_in(passages_of(revision.segments), task, aircraft)
  }

  var found = Map<Name, Text>()
  if wanted.is_empty() { return found }

  configuration = Configuration(aircraft)
  for done, segment in revision.segments {
    invariant every task in wanted {
      found.get(task) == title_in(passages_of(revision.segments[..done]), task, aircraft)
    }

    spec earlier = passages_of(revision.segments[..done])
    for number, passage in segment.passages {
      invariant every task in wanted {
        found.get(task) == title_in(earlier + segment.passages[..number], task, aircraft)
      }

      if passage.kind == :title
          and passage.task is some(task)
          and wanted.has(task)
          and not found.has(task)
          and passage.is_applicable(configuration) {
        found[task] = passage.text
      }
    }
  }

  found
}

// ## Warnings

pub data Warning is Json { id: Name, text: Text }

// The task's warnings among these passages that apply to the aircraft, whole and in order.
pub spec fn warnings_in(contents: [Frozen<Passage>], task: Name, aircraft: Aircraft) -> [Warning] {
  contents
    .filter(passage => is_given_as(:warning, passage, task, aircraft))
    .map(passage => Warning { id: passage.id, text: passage.text })
}

// Returns the task's warnings that come before passage `number` of segment `at`.
pub fn warnings_before(
  revision: Revision,
  at: Size,
  number: Size,
  task: Name,
  aircraft: Aircraft,
) -> List<Warning> {
  require at < revision.segments.size and number < revision.segments[at].passages.size
  claim result == warnings_in(
    passages_of(revision.segments[..at]) + revision.segments[at].passages[..number],
    task,
    aircraft,
  )

  configuration = Configuration(aircraft)
  var warnings = List<Warning>()
  for done, segment in revision.segments[..at] {
    invariant warnings == warnings_in(passages_of(revision.segments[..done]), task, aircraft)

    warnings.append(find_warnings(segment.passages, task, configuration))
  }

  warnings + find_warnings(revision.segments[at].passages[..number], task, configuration)
}

fn find_warnings(
  contents: [Frozen<Passage>],
  task: Name,
  configuration: Configuration,
) -> List<Warning> {
  claim result == warnings_in(contents, task, configuration.aircraft)

  contents
    .filter(it => it.kind == :warning and it.task == task and it.is_applicable(configuration))
    .map(passage => Warning { id: passage.id, text: passage.text })
}

// ## Reading

// The task's passages among these that apply to the aircraft, in order.
pub spec fn task_in(
  contents: [Frozen<Passage>],
  task: Name,
  aircraft: Aircraft,
) -> [Frozen<Passage>] {
  contents.filter(passage => passage.task == task and is_meant_for(passage, aircraft))
}

pub spec fn joined(batches: [Batch]) -> [Frozen<Passage>] { batches.flat_map(batch => batch) }

pub spec fn is_whole_task(
  batches: [Batch],
  revision: Revision,
  task: Name,
  aircraft: Aircraft,
) -> Bool {
  joined(batches) == task_in(passages_of(revision.segments), task, aircraft)
}

// Returns the task's passages that apply. They stay in their segments' batches, so that a task of
// any size can be sent a little at a time.
pub fn select(revision: Revision, task: Name, aircraft: Aircraft) -> List<Batch> fails Refusal {
  require revision.heading.model == aircraft.model
  claim succeeds == not task_in(passages_of(revision.segments), task, aircraft).is_empty()
  claim if succeeds { is_whole_task(result, revision, task, aircraft) }

  configuration = Configuration(aircraft)
  var batches = List<Batch>()
  for done, segment in revision.segments {
    invariant joined(batches) == task_in(passages_of(revision.segments[..done]), task, aircraft)
    invariant batches.is_empty() == joined(batches).is_empty()

    batch = segment.passages.filter(it => it.task == task and it.is_applicable(configuration))
    if not batch.is_empty() { batches.push(batch) }
  }

  if not batches.is_empty() { return batches }
  if revision.segments.any(segment => segment.passages.any(passage => passage.task == task)) {
    fail Refusal(:not_applicable, "nothing in {task} applies to this aircraft")
  }

  fail Refusal(:unknown_task, "this revision has no task {task}")
}

// Whoever gets a step has had each earlier warning that's meant for them: with it in an excerpt,
// and ahead of it in a task that's read, even if the reading stops there.
pub proof fn no_step_comes_without_a_warning(
  contents: [Frozen<Passage>],
  warning: Size,
  step: Size,
  task: Name,
  aircraft: Aircraft,
) {
  require warning < step < contents.size
  require contents[warning].task == task and contents[step].task == task
  require contents[warning].kind == :warning
  require is_meant_for(contents[warning], aircraft) and is_meant_for(contents[step], aircraft)
  claim any shown in warnings_in(contents[..step], task, aircraft) {
    shown.id == contents[warning].id and shown.text == contents[warning].text
  }

  spec ahead = task_in(contents[..step], task, aircraft)
  claim ahead.has(contents[warning])
  claim task_in(contents, task, aircraft)
    == ahead + [contents[step]] + task_in(contents[step + 1..], task, aircraft)
}

// ## Picking up

spec fn is_step(passage: Passage) -> Bool { (passage.kind else :step) == :step }

spec fn only_warnings(contents: [Frozen<Passage>]) -> [Frozen<Passage>] {
  contents.filter(passage => passage.kind == :warning)
}

// What's sent to someone who has had `done` of a task, and has `rest` to go.
spec fn picked_up(done: [Frozen<Passage>], rest: [Frozen<Passage>]) -> [Frozen<Passage>] {
  if rest.any(passage => is_step(passage)) { only_warnings(done) + rest } else { rest }
}

// Whether these are what a reader gets of a task, from its top or from the passage with this id.
pub spec fn is_task_from(
  batches: [Batch],
  revision: Revision,
  task: Name,
  aircraft: Aircraft,
  from: Name?,
) -> Bool {
  id = from else return is_whole_task(batches, revision, task, aircraft)
  whole = task_in(passages_of(revision.segments), task, aircraft)
  whole.find_where(passage => passage.id == id) is some(at)
    and joined(batches) == picked_up(whole[..at], whole[at..])
}

// Returns the task's passages that apply, from the one with this id on. If there's a step among
// them, the earlier warnings come first, since they still cover it.
pub fn pick_up(revision: Revision, task: Name, aircraft: Aircraft, id: Name) -> List<Batch>
    fails Refusal {
  require revision.heading.model == aircraft.model
  claim succeeds == task_in(passages_of(revision.segments), task, aircraft).any(it => it.id == id)
  claim if succeeds { is_task_from(result, revision, task, aircraft, id) }

  (done, rest) =
    split_before(select(revision, task, aircraft), id) else fail why_not_found(revision, task, id)
  has_step = rest.any(batch => batch.any(passage => passage.kind_in_task() == :step))
  prove has_step == joined(rest).any(passage => is_step(passage))
  if has_step { keep_warnings(done) + rest } else { rest }
}

fn keep_warnings(batches: [Batch]) -> List<Batch> {
  claim joined(result) == only_warnings(joined(batches))

  var kept = List<Batch>()
  for done, batch in batches {
    invariant joined(kept) == only_warnings(joined(batches[..done]))

    warnings = batch.filter(passage => passage.kind == :warning)
    if not warnings.is_empty() { kept.push(warnings) }
  }

  kept
}

// Returns the passages before the one with this id, and those from it on.
fn split_before(batches: [Batch], id: Name) -> (List<Batch>, List<Batch>)? {
  claim match joined(batches).find_where(passage => passage.id == id) {
    some(at) => result is some((done, rest))
      and joined(done) == joined(batches)[..at]
      and joined(rest) == joined(batches)[at..]
    none => result is none
  }

  for at, batch in batches {
    invariant not joined(batches[..at]).any(passage => passage.id == id)

    number = batch.find_where(passage => passage.id == id) else continue
    return (batches[..at] + [Batch(batch[..number])], [Batch(batch[number..])] + batches[at + 1..])
  }

  none
}

fn why_not_found(revision: Revision, task: Name, id: Name) -> Refusal {
  if revision.segments.any(segment => segment.passages.any(it => it.id == id and it.task == task)) {
    Refusal(:not_applicable, "{id} doesn't apply to this aircraft")
  } else {
    Refusal(:unknown_passage, "{task} has no passage {id}")
  }
}

// Wherever a task is picked up, a step that's sent isn't one that's done, and has had the same
// warnings ahead of it as if the task were read from its top, even if the reading stops there.
pub proof fn picking_up_skips_no_warning(
  done: [Frozen<Passage>],
  rest: [Frozen<Passage>],
  step: Size,
) {
  spec sent = picked_up(done, rest)

  require step < sent.size and is_step(sent[step])

  spec in_rest = step - (sent.size - rest.size)
  claim in_rest >= 0 and rest[in_rest] == sent[step]
  claim only_warnings(sent[..step]) == only_warnings(done + rest[..in_rest])

  prove sent[..step] == only_warnings(done) + rest[..in_rest]
}

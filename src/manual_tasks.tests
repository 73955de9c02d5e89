import ./samples { Drawn, Task, aircraft, drawn_revision }

test "a task has the passages that a scan finds, or is refused for the right reason" (
  contents: List<Drawn>,
  task: Task,
  is_late: Bool,
) {
  var expected = List<Text>()
  for at, passage in contents {
    if passage.is_in(task) and (is_late or not passage.is_late) { expected.push("{at}") }
  }

  plane = aircraft(if is_late { 2 } else { 1 })
  batches = select(drawn_revision(contents).value, Name(task.number), plane) catch e {
    is_known = contents.any(passage => passage.is_in(task))
    expect expected.is_empty() and e.code == if is_known { :not_applicable } else { :unknown_task }
    return
  }

  expect not expected.is_empty()
  expect batches.flat_map(batch => batch.map(passage => "{passage.id}")) == expected
}

// Returns the ids that a reader gets from position `place` on, or else the code of the refusal.
fn plainly_picked_up(contents: [Drawn], task: Task, is_late: Bool, place: Size) -> List<Text> {
  if not contents.any(passage => passage.is_in(task)) { return ["unknown_task"] }

  var mine = List<Int>()
  for at, passage in contents {
    if passage.is_in(task) and (is_late or not passage.is_late) { mine.push(at) }
  }

  if mine.is_empty() { return ["not_applicable"] }
  if contents.get(place)?.is_in(task) != true { return ["unknown_passage"] }
  if not mine.has(place) { return ["not_applicable"] }

  steps = mine.filter(at => at >= place and contents[at].is_a(:step))
  mine
    .filter(at => at >= place or (contents[at].is_a(:warning) and steps.any(step => at < step)))
    .map(at => "{at}")
}

test "a task is picked up at any place as a scan says, or is refused for the right reason" (
  contents: List<Drawn>,
  task: Task,
  is_late: Bool,
) {
  revision = drawn_revision(contents)
  plane = aircraft(if is_late { 2 } else { 1 })
  for place in 0..=contents.size {
    expected = plainly_picked_up(contents, task, is_late, place)
    batches = pick_up(revision.value, Name(task.number), plane, "{place}") catch e {
      expect expected == [e.code.name]
      continue
    }

    expect batches.flat_map(batch => batch.map(passage => "{passage.id}")) == expected
  }
}

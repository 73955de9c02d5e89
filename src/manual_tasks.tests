import ./samples { Drawn, Task, aircraft, drawn_revision }

test "a task has the passages that a scan finds, or is refused for the right reason" (
  contents: List<Drawn>,
  task: Task,
  is_late: Bool,
) {
  var expected = List<Text>()
  for at, passage in contents {
    if passage.is_in(task) and (is_late or not passage.is_late) { expected.push("{at}") }
  }

  plane = aircraft(if is_late { 2 } else { 1 })
  batches = select(drawn_revision(contents).value, Name(task.number), plane) catch e {
    is_known = contents.any(passage => passage.is_in(task))
    expect expected.is_empty() and e.code == if is_known { :not_applicable } else { :unknown_task }
    return
  }

  expect not expected.is_empty()
  expect batches.flat_map(batch => batch.map(passage => "{passage.id}")) == expected
}

// One connection's open calls, and the stage that each has reached. Their jobs run side by side and
// add replies to an Output, but only the connection's own task writes that to the socket, so lines
// are never mixed.
must only panic explicitly  // A panic in a shared value would end the whole server.

import tasks
import ./drafts { Manuscript }
import ./output { Output }
import ./protocol { CallId, GetExcerpt, ReadTask, Reply, Search }
import ./refusal

pub const max_open_calls = 8

pub type Work =
  | search(Search)
  | excerpt(GetExcerpt)
  | read_task(ReadTask)
  | index(Frozen<Manuscript>)

pub data Job { id: CallId, work: Work }

// Indexing ends in either `canceled` or `publishing`, whichever is asked for first.
type Stage = reading | indexing | publishing | canceled

pub shared port Calls = OpenCalls {
  changes,
  is_open,
  is_over_limit,
  is_idle,
  has_output,
  open,
  next_job,
  has_room,
  line_up_for_room,
  add_notice,
  finish,
  take_output,
  is_canceled,
  cancel,
  cancel_indexing,
  start_publishing,
}

pub type OpenCalls {
  changed: tasks.Notify,
  stages: Map<CallId, Stage> = Map(),
  unstarted_jobs: Deque<Job> = Deque(),
  output: Output = Output(),
}
  // Until a call is over, it can't be revived once it's canceled, or canceled once it's publishing.
  claim every method {
    every id, stage in old @stages {
      if stage is :canceled | :publishing { (@stages.get(id) else stage) == stage }
    }
  }
  // Only its last reply ends a call, so a cancel isn't forgotten before then.
  claim every method except [finish] {
    every id, _ in old @stages { @stages.has(id) }
  }
  // There's no other way to add a reply, or to lose one.
  claim every method except [add_line, add_notice, finish, take_output] {
    @output.text == old @output.text
  }

pub fn new() -> OpenCalls { OpenCalls { changed: tasks.Notify.new() } }

// Every change wakes this.
pub fn OpenCalls.changes(self) -> tasks.Notify { @changed }

pub fn OpenCalls.is_open(self, id: CallId) -> Bool { @stages.has(id) }
pub fn OpenCalls.is_over_limit(self) -> Bool { @stages.size > max_open_calls }
pub fn OpenCalls.is_idle(self) -> Bool { @stages.is_empty() and @output.text.is_empty() }
pub fn OpenCalls.has_output(self) -> Bool { not @output.text.is_empty() }

// The id mustn't be that of an open call.
pub fn OpenCalls.open(edit self, take job: Job) {
  if @stages.has(job.id) { panic("the connection refuses an id that's in use") }
  @stages[job.id] = if job.work is :index(_) { :indexing } else { :reading }
  @unstarted_jobs.push_back(job)
  @changed.wake_all()
}

pub fn OpenCalls.next_job(edit self) -> Job? { @unstarted_jobs.pop_front() }

// ## Replies
// output.stet says when each may go.

// Waits until a call may add a reply of this size, which it then has to do at once. Returns false
// if it's interrupted. Most replies have room already, and lining up for each would slow a stream
// by 10%.
pub fn wait_for_room(id: CallId, size: Size) -> Bool {
  Calls.has_room(id, size) or wait_in_line(id, size)
}

// The same, but the call holds its place even if there's room, so other jobs may run before it adds
// the reply.
pub fn wait_in_line(id: CallId, size: Size) -> Bool {
  Calls.line_up_for_room(id)
  Calls.changes().wait_until(forever, () => Calls.has_room(id, size))
}

pub fn OpenCalls.has_room(self, id: CallId, size: Size) -> Bool {
  @output.has_room(id, size, @stages.size)
}

pub fn OpenCalls.line_up_for_room(edit self, id: CallId) { @output.line_up_for_room(id) }

fn OpenCalls.add_line(edit self, id: CallId, line: Str) {
  @output.add(id, line, @stages.size)
  @changed.wake_all()
}

pub fn OpenCalls.add_notice(edit self, id: CallId, line: Str) {
  // No hit, passage or progress notice follows a cancel, and no other is lost.
  claim @output.text
    == if (old self).is_canceled(id) { old @output.text } else { old @output.text + line }

  if @is_canceled(id) { return }
  @add_line(id, line)
}

// Adds a call's last reply. A call that's answered at once needn't have been opened.
pub fn OpenCalls.finish(edit self, id: CallId, line: Str) {
  // A canceled call ends with the error `canceled`, whatever its job came up with.
  claim if (old self).is_canceled(id) {
    @output.text == old @output.text + Reply.error(refusal.canceled()).to_line(id)
  } else {
    @output.text == old @output.text + line
  }

  claim not @is_open(id)
  claim every other: CallId {
    other == id or @stages.get(other) == (old @stages).get(other)
  }

  @add_line(id, if @is_canceled(id) { Reply.error(refusal.canceled()).to_line(id) } else { line })
  _ = @stages.swap_remove(id)
}

pub fn OpenCalls.take_output(edit self) -> Text {
  claim result == old @output.text and @output.text.is_empty()

  @changed.wake_all()
  @output.take_text()
}

// ## Canceling

pub fn OpenCalls.is_canceled(self, id: CallId) -> Bool { @stages.get(id) is some(:canceled) }

// Returns false if it's too late, or there's no such call.
pub fn OpenCalls.cancel(edit self, id: CallId) -> Bool {
  claim result == ((old @stages).get(id) is some(stage) and stage != :publishing)
  claim result == @is_canceled(id)
  claim every other: CallId {
    other == id or @stages.get(other) == (old @stages).get(other)
  }

  if @stages.get(id) is none | some(:publishing) { return false }
  @stages[id] = :canceled
  @changed.wake_all()
  true
}

pub fn OpenCalls.cancel_indexing(edit self) {
  claim every id, stage in old @stages {
    @stages.get(id) == if stage is :indexing { Stage.canceled } else { stage }
  }

  ids = @stages.keys()
  for done, id in ids {
    invariant every other, stage in old @stages {
      is_due = stage is :indexing and ids[..done].has(other)
      @stages.get(other) == if is_due { Stage.canceled } else { stage }
    }

    if @stages.get(id) is some(:indexing) { _ = @cancel(id) }
  }
}

// The point of no return. It returns false if the call was canceled first.
pub fn OpenCalls.start_publishing(edit self, id: CallId) -> Bool {
  claim result == ((old @stages).get(id) is some(:indexing))
  claim if result { @stages.get(id) is some(:publishing) }

  if @stages.get(id) is not some(:indexing) { return false }
  @stages[id] = :publishing
  true
}

// One connection's open calls, and the replies that it has yet to send. Its jobs run side by side,
// but only the connection's own task writes to the socket, so lines are never mixed.
must only panic explicitly  // A panic in a shared value would end the whole server.

import tasks
import ./drafts { Manuscript }
import ./protocol { CallId, GetExcerpt, ReadTask, Reply, Search }
import ./refusal

pub const max_open_calls = 8

// The open calls have equal shares of the output, so a long one can't shut out a short one. Even if
// the others have filled it, a call still gets `min_share`. A reply may be larger than any share,
// so one in each output may overflow, and the calls take turns at that. The rest wait for the
// client.
const shared_output_size = 28 << 10
const min_share = 4 << 10

pub type Work =
  | search(Search)
  | excerpt(GetExcerpt)
  | read_task(ReadTask)
  | index(Frozen<Manuscript>)

pub data Job { id: CallId, work: Work }

// Indexing ends in either `canceled` or `publishing`, whichever is asked for first.
type Stage = reading | indexing | publishing | canceled

pub shared port Calls = OpenCalls {
  changes,
  is_open,
  is_over_limit,
  is_idle,
  has_output,
  open,
  next_job,
  has_room,
  join_queue,
  add_notice,
  finish,
  take_output,
  is_canceled,
  cancel,
  cancel_indexing,
  start_publishing,
}

pub type OpenCalls {
  changed: tasks.Notify,
  stages: Map<CallId, Stage> = Map(),
  waiting: Deque<Job> = Deque(),
  output: Text = "",
  added: Map<CallId, Int> = Map(),  // how much of the output is each call's
  has_overflowed: Bool = false,
  queue: List<CallId> = [],  // the calls that are waiting for room, from the longest wait
}
  claim every _, size in @added { 0 <= size <= @output.size }
  // Until a call is over, it can't be revived once it's canceled, or canceled once it's publishing.
  claim every method {
    every id, stage in old @stages {
      if stage is :canceled | :publishing { (@stages.get(id) else stage) == stage }
    }
  }
  // Only its last reply ends a call, so a cancel isn't forgotten before then.
  claim every method except [finish] {
    every id, _ in old @stages { @stages.has(id) }
  }
  // There's no other way to add a reply, or to lose one.
  claim every method except [add_line, add_notice, finish, take_output] { @output == old @output }

pub fn new() -> OpenCalls { OpenCalls { changed: tasks.Notify.new() } }

// Every change wakes this.
pub fn OpenCalls.changes(self) -> tasks.Notify { @changed }

pub fn OpenCalls.is_open(self, id: CallId) -> Bool { @stages.has(id) }
pub fn OpenCalls.is_over_limit(self) -> Bool { @stages.size > max_open_calls }
pub fn OpenCalls.is_idle(self) -> Bool { @stages.is_empty() and @output.is_empty() }
pub fn OpenCalls.has_output(self) -> Bool { not @output.is_empty() }

// The id mustn't be that of an open call.
pub fn OpenCalls.open(edit self, take job: Job) {
  if @stages.has(job.id) { panic("the connection refuses an id that's in use") }
  @stages[job.id] = if job.work is :index(_) { :indexing } else { :reading }
  @waiting.push_back(job)
  @changed.wake_all()
}

pub fn OpenCalls.next_job(edit self) -> Job? { @waiting.pop_front() }

// ## Replies

// Whether a call may now add a reply of this size.
pub fn OpenCalls.has_room(self, id: CallId, size: Size) -> Bool {
  @fits_share(id, size) or (not @has_overflowed and (@queue.first() else id) == id)
}

fn OpenCalls.fits_share(self, id: CallId, size: Size) -> Bool {
  share = if @output.size < shared_output_size - size {
    max(shared_output_size / max(@stages.size, 1), min_share)
  } else {
    min_share
  }

  (@added.get(id) else 0) <= share - size
}

// The call keeps its place until it adds a reply.
pub fn OpenCalls.join_queue(edit self, id: CallId) { @queue.push_unique(id) }

fn OpenCalls.add_line(edit self, id: CallId, line: Str) {
  if not @fits_share(id, line.size) { @has_overflowed = true }
  @output.add(line)
  @added.get_or_insert(id, 0) += line.size
  @queue.retain(other => other != id)
  @changed.wake_all()
}

pub fn OpenCalls.add_notice(edit self, id: CallId, line: Str) {
  // No hit, passage or progress notice follows a cancel, and no other is lost.
  claim @output == if (old self).is_canceled(id) { old @output } else { old @output + line }

  if @is_canceled(id) { return }
  @add_line(id, line)
}

// Adds a call's last reply. A call that's answered at once needn't have been opened.
pub fn OpenCalls.finish(edit self, id: CallId, line: Str) {
  // A canceled call ends with the error `canceled`, whatever its job came up with.
  claim if (old self).is_canceled(id) {
    @output == old @output + Reply.error(refusal.canceled()).to_line(id)
  } else {
    @output == old @output + line
  }

  claim not @is_open(id)
  claim every other: CallId {
    other == id or @stages.get(other) == (old @stages).get(other)
  }

  @add_line(id, if @is_canceled(id) { Reply.error(refusal.canceled()).to_line(id) } else { line })
  _ = @stages.swap_remove(id)
}

pub fn OpenCalls.take_output(edit self) -> Text {
  claim result == old @output and @output.is_empty()

  @added.clear()
  @has_overflowed = false
  @changed.wake_all()
  replace(edit @output, "")
}

// ## Canceling

pub fn OpenCalls.is_canceled(self, id: CallId) -> Bool { @stages.get(id) is some(:canceled) }

// Returns false if it's too late, or there's no such call.
pub fn OpenCalls.cancel(edit self, id: CallId) -> Bool {
  claim result == ((old @stages).get(id) is some(stage) and stage != :publishing)
  claim result == @is_canceled(id)
  claim every other: CallId {
    other == id or @stages.get(other) == (old @stages).get(other)
  }

  if @stages.get(id) is none | some(:publishing) { return false }
  @stages[id] = :canceled
  @changed.wake_all()
  true
}

pub fn OpenCalls.cancel_indexing(edit self) {
  claim every id, stage in old @stages {
    @stages.get(id) == if stage is :indexing { Stage.canceled } else { stage }
  }

  ids = @stages.keys()
  for done, id in ids {
    invariant every other, stage in old @stages {
      is_due = stage is :indexing and ids[..done].has(other)
      @stages.get(other) == if is_due { Stage.canceled } else { stage }
    }

    if @stages.get(id) is some(:indexing) { _ = @cancel(id) }
  }
}

// The point of no return. It returns false if the call was canceled first.
pub fn OpenCalls.start_publishing(edit self, id: CallId) -> Bool {
  claim result == ((old @stages).get(id) is some(:indexing))
  claim if result { @stages.get(id) is some(:publishing) }

  if @stages.get(id) is not some(:indexing) { return false }
  @stages[id] = :publishing
  true
}

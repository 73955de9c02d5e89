// One connection's open calls, and the replies that it has yet to send. Its jobs run side by side,
// but only the connection's own task writes to the socket, so lines are never mixed.
must only panic explicitly  // A panic in a shared value would end the whole server.

import tasks
import ./drafts { Manuscript }
import ./protocol { CallId, GetExcerpt, Search }

const max_open_calls = 8
const max_output_size = 64 << 10  // Past this, a stream waits for its client to catch up.

pub type Work = search(Search) | excerpt(GetExcerpt) | index(Frozen<Manuscript>)
pub data Job { id: CallId, work: Work }

pub shared port Calls = OpenCalls {
  changes,
  is_open,
  is_full,
  is_idle,
  has_output,
  has_room,
  open,
  next_job,
  add_notice,
  finish,
  take_output,
}

pub type OpenCalls {
  changed: tasks.Notify,
  ids: Set<CallId> = Set(),
  waiting: Deque<Job> = Deque(),
  output: Text = "",
}

pub fn new() -> OpenCalls { OpenCalls { changed: tasks.Notify.new() } }

// Every change wakes this.
pub fn OpenCalls.changes(self) -> tasks.Notify { @changed }

pub fn OpenCalls.is_open(self, id: CallId) -> Bool { @ids.has(id) }
pub fn OpenCalls.is_full(self) -> Bool { @ids.size >= max_open_calls }
pub fn OpenCalls.is_idle(self) -> Bool { @ids.is_empty() and @output.is_empty() }
pub fn OpenCalls.has_output(self) -> Bool { not @output.is_empty() }
pub fn OpenCalls.has_room(self) -> Bool { @output.size < max_output_size }

pub fn OpenCalls.open(edit self, take job: Job) {
  @ids.add(job.id)
  @waiting.push_back(job)
  @changed.wake_all()
}

pub fn OpenCalls.next_job(edit self) -> Job? { @waiting.pop_front() }

pub fn OpenCalls.add_notice(edit self, line: Str) {
  @output.add(line)
  @changed.wake_all()
}

// Adds a call's last reply. A call that's answered at once needn't have been opened.
pub fn OpenCalls.finish(edit self, id: CallId, line: Str) {
  @ids.swap_remove(id)
  @output.add(line)
  @changed.wake_all()
}

pub fn OpenCalls.take_output(edit self) -> Text {
  @changed.wake_all()
  replace(edit @output, "")
}

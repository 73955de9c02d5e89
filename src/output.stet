// The replies that a connection has yet to send, and the rules for when each may go. They keep a
// long call from shutting out a short one, and keep little in memory for a client who has stalled.
//
// 1. A job waits for room before each of its replies, even its last. Only a call that's answered at
//    once, or has been canceled or stopped, ends without waiting.
// 2. A reply has room if it fits in what's left of its call's share. The shares are equal.
// 3. A reply may be larger than any share, and is never split. So one reply in each output may
//    overflow, and that turn goes to the call that has waited longest.
// 4. The connection takes the whole output whenever it can send, except during a burst of calls.
//    That renews the shares and the turn.
must only panic explicitly  // This is part of a shared value, where a panic would end the server.

import ./calls { max_open_calls }
import ./protocol { CallId }

// What a stalled client may have waiting, apart from the reply that overflows.
const max_size = 64 << 10

// A call gets this much even if the others have filled the output, so a few small replies always go
// out with the next one.
const min_share = 4 << 10

// This is the 28 KiB that's left once every call has had its `min_share`. That's nine calls, since
// a connection is only over its limit after it has opened one too many.
const shared_size = max_size - (max_open_calls + 1) * min_share

pub type Output {
  pub readonly text: Text = "",
  sizes: Map<CallId, Int> = Map(),  // how much of the text is each call's
  has_overflowed: Bool = false,
  calls_awaiting_room: List<CallId> = [],  // from the longest wait to the shortest
}
  claim every _, size in @sizes { 0 <= size <= @text.size }

pub fn Output.new() -> Output { Output {} }

// Whether a call may now add a reply of this size.
pub fn Output.has_room(self, id: CallId, size: Size, open_count: Size) -> Bool {
  is_its_turn = (@calls_awaiting_room.first() else id) == id
  @fits_share(id, size, open_count) or (not @has_overflowed and is_its_turn)
}

// The call keeps its place until it adds a reply, so no other takes its turn meanwhile.
pub fn Output.line_up_for_room(edit self, id: CallId) {
  claim @text == old @text

  @calls_awaiting_room.push_unique(id)
}

fn Output.fits_share(self, id: CallId, size: Size, open_count: Size) -> Bool {
  share = if @text.size < shared_size - size {
    max(shared_size / max(open_count, 1), min_share)
  } else {
    min_share
  }

  (@sizes.get(id) else 0) <= share - size
}

pub fn Output.add(edit self, id: CallId, line: Str, open_count: Size) {
  claim @text == old @text + line

  if not @fits_share(id, line.size, open_count) { @has_overflowed = true }
  @text.add(line)
  @sizes.get_or_insert(id, 0) += line.size
  @calls_awaiting_room.retain(other => other != id)
}

pub fn Output.take_text(edit self) -> Text {
  claim result == old @text and @text.is_empty()

  @sizes.clear()
  @has_overflowed = false
  replace(edit @text, "")
}

// Whether the connection should read its next line before it takes the output. Calls that arrive
// together are opened together, or the last would wait for an output to be read for each of the
// others. `opened` is how many it has opened in a row since it last took the output.
pub fn is_in_burst(opened: Int, unread: [u8]) -> Bool {
  0 < opened < max_open_calls and unread.has('\n')
}

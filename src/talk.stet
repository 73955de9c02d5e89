// Handles one connection: it reads calls and writes replies, while the connection's jobs run.
import net
import tasks
import server/config
import server/listener
import ./calls { Calls, Job }
import ./jobs
import ./output
import ./protocol { Reply }
import ./refusal { Refusal }
import ./session { Session }

const max_line_size = 64 << 10
const max_editor_line_size = 1 << 20

pub const options: listener.Options = listener.Options {
  idle_timeout: 10m,
  request_read_timeout: 2m,
  shutdown_timeout: 4s,
  files_per_connection: 0,
  memory_per_connection: 256 << 10,
}

pub fn handle_connection(edit connection: listener.Connection, editors: config.Tokens) {
  with Calls = calls.new() {
    tasks.cancel_when(() => converse(edit connection, editors), jobs.run_all)
  }
}

fn converse(edit connection: listener.Connection, editors: config.Tokens) {
  var client = Session(connection.socket, editors)
  var opened = 0  // calls in a row, since output was last sent
  loop {
    if not output.is_in_burst(opened, connection.buffered()) or Calls.is_over_limit() {
      connection.send(Calls.take_output())
      opened = 0
    }

    if Calls.is_idle() { connection.mark_idle() }  // A shutdown only waits for open calls.

    // A client that's only at the limit is still read, since its next line may be a cancel.
    if Calls.is_over_limit() {
      wait_for_output(edit connection)
      continue
    }

    max_size = if client.is_editor { max_editor_line_size } else { max_line_size }
    line = connection.read_line_or(
      max_size,
      Calls.changes(),
      () => Calls.has_output(),
    ) catch :closed {
      return finish_open_calls(edit connection)
    }

    match handle_line(edit client, line else continue) {
      :answered => opened = 0
      :opened => opened += 1
      :hang_up(last_line) => return connection.send(Calls.take_output() + last_line)
    }
  }
}

// A client may close its sending side and go on reading, so its searches are answered. But it may
// also have been interrupted, so nothing more is published for it.
fn finish_open_calls(edit connection: listener.Connection) {
  Calls.cancel_indexing()
  while not Calls.is_idle() {
    wait_for_output(edit connection)
    connection.send(Calls.take_output())
  }
}

fn wait_for_output(edit connection: listener.Connection) {
  connection.flush()
  if not Calls.changes().wait_until(forever, () => Calls.has_output()) {
    fail listener.EndReason.aborted
  }
}

type Next = answered | opened | hang_up(last_line: Text)

fn handle_line(edit client: Session, line: [u8]) -> Next {
  // A call that's answered at once never ends one that's still open.
  claim before Calls.finish(id, _) { last Calls.is_open(id) returned false }

  // The client may be speaking another protocol, so its later lines mustn't run as calls.
  envelope = protocol.parse_envelope(line) catch e { return :hang_up(Reply.error(e).to_line(none)) }

  // An error under this id would pass for the end of the earlier call.
  id = envelope.id
  if Calls.is_open(id) {
    return :hang_up(Reply.error(Refusal(:bad_request, "call {id} is still open")).to_line(none))
  }

  answer = client.answer(envelope) catch e {
    if e.code is :forbidden { return :hang_up(Reply.error(e).to_line(id)) }
    Calls.finish(id, Reply.error(e).to_line(id))
    return :answered
  }

  match take answer {
    :now(result) => {
      Calls.finish(id, Reply.result(result).to_line(id))
      :answered
    }
    :later(work) => {
      Calls.open(Job { id, work })
      :opened
    }
  }
}

pub fn send_goodbye(socket: net.Conn, reason: listener.EndReason) {
  refusal = match reason {
    :full => Refusal(:unavailable, "the server is full")
    :draining => Refusal(:unavailable, "the server is shutting down")
    :too_long => Refusal(:bad_request, "the line is too long")
    :idle | :stopped(_) | :closed | :aborted => return
  }

  _ = Net.write(socket, Reply.error(refusal).to_line(none))
}

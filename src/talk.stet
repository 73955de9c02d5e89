// Handles one connection: it reads each call, and sends the reply.
import net
import server/listener
import ./protocol { Call, Reply, Result }
import ./refusal { Refusal }
import ./state { database }

const max_line_size = 64 << 10

pub const options: listener.Options = listener.Options {
  idle_timeout: 10m,
  request_read_timeout: 2m,
  shutdown_timeout: 4s,
  files_per_connection: 0,
  memory_per_connection: 256 << 10,
}

pub fn handle_connection(edit connection: listener.Connection) {
  loop {
    connection.mark_idle()  // A shutdown doesn't wait for a connection that is between calls.
    line = connection.read_line(max_line_size)

    // The client may be speaking another protocol, so its later lines mustn't run as calls.
    envelope = protocol.parse_envelope(line) catch refusal {
      return connection.send(Reply.error(refusal).to_line(none))
    }

    reply = Reply.result(answer(envelope.parse_call())) catch refusal { Reply.error(refusal) }
    connection.send(reply.to_line(envelope.id))
  }
}

fn answer(call: Call) -> Result fails Refusal {
  match call {
    :set_aircraft(args) => {
      state.set_aircraft(args.name, args.aircraft)
      :done
    }
    :get_aircraft(args) => :aircraft(database.state().aircraft(args.name))
  }
}

pub fn send_goodbye(socket: net.Conn, reason: listener.EndReason) {
  refusal = match reason {
    :full => Refusal(:unavailable, "the server is full")
    :draining => Refusal(:unavailable, "the server is shutting down")
    :too_long => Refusal(:bad_request, "the line is too long")
    :idle | :stopped(_) | :closed | :aborted => return
  }

  _ = Net.write(socket, Reply.error(refusal).to_line(none))
}

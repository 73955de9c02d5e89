// Handles one connection: it reads each call, and sends the reply.
import net
import server/auth_throttle
import server/config
import server/listener
import ./drafts { Draft }
import ./jobs
import ./protocol { Call, Reply, Result }
import ./refusal { Refusal }
import ./state { database }

const max_line_size = 64 << 10
const max_editor_line_size = 1 << 20

pub const options: listener.Options = listener.Options {
  idle_timeout: 10m,
  request_read_timeout: 2m,
  shutdown_timeout: 4s,
  files_per_connection: 0,
  memory_per_connection: 256 << 10,
}

// What the server remembers about a client between its calls.
type Session {
  socket: net.ConnId,
  editors: read config.Tokens,
  is_editor: Bool = false,
  draft: Draft? = none,
}

pub fn handle_connection(edit connection: listener.Connection, editors: config.Tokens) {
  var session = Session { socket: connection.socket, editors }
  loop {
    connection.mark_idle()  // A shutdown doesn't wait for a connection that is between calls.
    line =
      connection.read_line(if session.is_editor { max_editor_line_size } else { max_line_size })

    // The client may be speaking another protocol, so its later lines mustn't run as calls.
    envelope = protocol.parse_envelope(line) catch refusal {
      return connection.send(Reply.error(refusal).to_line(none))
    }

    var notices = ""
    reply = Reply.result(
      session.answer(envelope.parse_call(), notice => notices.add(notice.to_line(envelope.id)))
    ) catch refusal {
      Reply.error(refusal)
    }

    connection.send(notices + reply.to_line(envelope.id))
    if reply is :error(Refusal { code: :forbidden, .. }) { return }
  }
}

fn Session.answer(edit self, call: Call, notify: fn(Reply)) -> Result fails Refusal {
  if call.needs_editor() and not @is_editor { fail Refusal(:forbidden, "sign in first") }

  match call {
    :sign_in(args) => {
      @sign_in(args.token)
      :done
    }
    :set_aircraft(args) => {
      state.set_aircraft(args.name, args.aircraft)
      :done
    }
    :get_aircraft(args) => :aircraft(database.state().aircraft(args.name))
    :list_manuals(args) =>
      :manuals(database.state().revisions_for(args.model).map(revision => revision.heading))
    :begin(heading) => {
      @draft = none  // If this is refused, the loads that follow mustn't go to an earlier draft.
      database.state().check_is_newer(heading)
      @draft = Draft(heading)
      :done
    }
    :load(args) => {
      edit draft = @draft else fail no_draft()
      if not config.has_memory_for_growth() { fail refusal.out_of_memory() }
      draft.add(args.passages)
      :loaded(draft.passage_count())
    }
    :index(_) => {
      manuscript = (@draft else fail no_draft()).manuscript()
      @draft = none
      jobs.run_index(manuscript, notify)
    }
    :search(args) => jobs.run_search(args, notify)
    :excerpt(args) => jobs.run_excerpt(args)
  }
}

fn no_draft() -> Refusal { Refusal(:no_draft, "no revision has been begun") }

fn Session.sign_in(edit self, token: Str) fails Refusal {
  match auth_throttle.verify_token_text(@socket, token, @editors) {
    :valid(_) => @is_editor = true
    :invalid => fail Refusal(:forbidden, "the token is wrong")
    :try_later => fail Refusal(:forbidden, "there have been too many wrong tokens")
  }
}

pub fn send_goodbye(socket: net.Conn, reason: listener.EndReason) {
  refusal = match reason {
    :full => Refusal(:unavailable, "the server is full")
    :draining => Refusal(:unavailable, "the server is shutting down")
    :too_long => Refusal(:bad_request, "the line is too long")
    :idle | :stopped(_) | :closed | :aborted => return
  }

  _ = Net.write(socket, Reply.error(refusal).to_line(none))
}

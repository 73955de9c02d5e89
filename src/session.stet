// What the server remembers about a client between its calls, and the calls that are answered at
// once. Those take effect in the order that they were sent.
import net
import server/auth_throttle
import server/config
import ./calls { Calls, Work }
import ./drafts { Draft, passages_in }
import ./memory
import ./protocol { Envelope, Result }
import ./refusal { Refusal }
import ./state { database }

pub type Session {
  socket: net.ConnId,
  editors: read config.Tokens,
  pub readonly is_editor: Bool = false,
  draft: Draft? = none,
}
  claim @is_editor or @draft is none

pub fn Session.new(socket: net.ConnId, editors: config.Tokens) -> Session {
  Session { socket, editors }
}

pub type Answer = now(Result) | later(Work)

pub fn Session.answer(edit self, envelope: Envelope) -> Answer fails Refusal {
  // A client may have sent more loads before it sees a refusal. Those mustn't go to an earlier
  // draft, or get ahead of the passages that were refused.
  claim if envelope.call is "begin" | "load" and fails { @draft is none }
  claim if envelope.call == "index" { @draft is none or fails Refusal { code: :incomplete, .. } }

  // A draft starts empty, only a load adds to it, and `index` gets just what was loaded.
  claim if succeeds and envelope.parse_call() returns asked {
    match asked {
      :begin(heading) =>
        @draft is some(draft) and draft.heading == heading and draft.passages().is_empty()
      :load(args) => old @draft is some(earlier)
        and @draft is some(draft)
        and draft.heading == earlier.heading
        and draft.passages() == earlier.passages() + args.passages
      :index(_) => old @draft is some(draft)
        and result is :later(:index(manuscript))
        and manuscript.heading == draft.heading
        and passages_in(manuscript.batches) == draft.passages()
      else => identical(@draft, old @draft)
    }
  }

  // No other refusal touches the draft, so an `index` that's `incomplete` can be tried again.
  claim if fails and envelope.call is not "begin" | "load" | "index" {
    identical(@draft, old @draft)
  }

  claim if fails Refusal { code: :incomplete, .. } and envelope.call == "index" {
    identical(@draft, old @draft)
  }

  // Only an editor changes an aircraft or gets a draft indexed, and only a token makes an editor.
  claim before state.set_aircraft(name, aircraft) {
    old @is_editor
      and envelope.parse_call() returns :set_aircraft(args)
      and name == args.name
      and aircraft == args.aircraft
  }

  claim old @is_editor or not @is_editor or auth_throttle.verify_token_text returned :valid(_)
  claim if succeeds and result is :later(:index(_)) { old @is_editor }

  // A record is saved before it's confirmed, and a job gets the arguments that were sent.
  claim if succeeds and envelope.parse_call() returns asked {
    match asked {
      :set_aircraft(_) => state.set_aircraft returned _
      :search(args) => result is :later(:search(passed)) and passed == args
      :excerpt(args) => result is :later(:excerpt(passed)) and passed == args
      :read_task(args) => result is :later(:read_task(passed)) and passed == args
      else => true
    }
  }

  // A client is only told that it has canceled a call if it has.
  claim if succeeds and result is :now(:canceled(was_in_time)) {
    envelope.parse_call() returns :cancel(args) and Calls.cancel(id: args.id) returned was_in_time
  }

  // This is the only place where a draft leaves the session. It's gone unless the call puts one
  // back below, so any refusal drops it, even for wrong arguments.
  call_name = envelope.call_name()
  taken = if call_name.takes_draft { @draft.take() } else { none }

  call = envelope.parse_call()
  if call_name.needs_editor and not @is_editor { fail Refusal(:forbidden, "sign in first") }

  match take call {
    :sign_in(args) => {
      @sign_in(args.token)
      :now(:done)
    }
    :set_aircraft(args) => {
      state.set_aircraft(args.name, args.aircraft)
      :now(:done)
    }
    :get_aircraft(args) => :now(:aircraft(database.state().aircraft(args.name)))
    :list_manuals(args) =>
      :now(:manuals(database.state().revisions_for(args.model).map(revision => revision.heading)))
    :begin(heading) => {
      database.state().check_is_newer(heading)
      @draft = Draft(heading)
      :now(:done)
    }
    :load(args) => {
      earlier = taken else fail no_draft()
      memory.check_room_to_grow()
      draft = earlier.with_load(args.passages)
      count = draft.passage_count()
      @draft = draft
      :now(:loaded(count))
    }
    :index(_) => {
      draft = taken else fail no_draft()
      manuscript = draft.manuscript() catch incomplete {
        @draft = draft  // The rest of its passages can still be loaded.
        fail incomplete
      }

      :later(:index(Frozen.of(manuscript)))
    }
    :search(args) => :later(:search(args))
    :excerpt(args) => :later(:excerpt(args))
    :read_task(args) => :later(:read_task(args))
    :cancel(args) => :now(:canceled(Calls.cancel(args.id)))
  }
}

fn no_draft() -> Refusal { Refusal(:no_draft, "no revision has been begun") }

fn Session.sign_in(edit self, token: Str) fails Refusal {
  match auth_throttle.verify_token_text(@socket, token, @editors) {
    :valid(_) => @is_editor = true
    :invalid => fail Refusal(:forbidden, "the token is wrong")
    :try_later => fail Refusal(:forbidden, "there have been too many wrong tokens")
  }
}

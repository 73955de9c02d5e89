// The messages on the wire, each of which is one line of JSON. README.md describes them.
import json { Json }
import ./drafts { Heading, RevisionNumber }
import ./excerpts { Context, Fragment }
import ./fleet { Aircraft, Name }
import ./manual_tasks { Warning }
import ./passages { Kind, Passage }
import ./queries { Query }
import ./refusal { Refusal }
import ./spans { Span }

// ## Calls
// A field that may be left out has to be an optional. With a default instead, null would be
// refused.

// The client picks an id for each call, and every message about that call carries it.
pub type CallId = Int

pub data Envelope is Json { id: CallId, call: Text, args: json.RawJson? }

pub data SignIn is Json { token: Text }
pub data SetAircraft is Json { name: Name, aircraft: Aircraft }
pub data GetAircraft is Json { name: Name }
pub data ListManuals is Json { model: Name }
pub data Load is Json { passages: List<Passage> }
pub data Cancel is Json { id: CallId }
data NoArgs is Json {}

pub type HitLimit = Int where 0 <= it <= 10_000

pub data Search is Json {
  aircraft: Name,
  manual: Name?,
  task: Name?,
  query: Query,
  limit: HitLimit?,
}

pub fn Search.max_hits(self) -> HitLimit { @limit else 20 }

// `manual`, `revision` and `passage` come from a hit.
pub data GetExcerpt is Json {
  aircraft: Name,
  manual: Name,
  revision: RevisionNumber,
  passage: Name,
  query: Query,
  context: Context?,
}

// With no `revision`, it reads the current one. `from` is the id of the passage to pick up at.
pub data ReadTask is Json {
  aircraft: Name,
  manual: Name,
  task: Name,
  revision: RevisionNumber?,
  from: Name?,
  query: Query?,
}

pub type Call =
  | sign_in(SignIn)
  | set_aircraft(SetAircraft)
  | get_aircraft(GetAircraft)
  | list_manuals(ListManuals)
  | begin(Heading)
  | load(Load)
  | index(NoArgs)
  | search(Search)
  | excerpt(GetExcerpt)
  | read_task(ReadTask)
  | cancel(Cancel)

// What's known of a call from its name alone, even if its arguments turn out to be wrong.
pub table CallName | needs_editor: Bool | takes_draft: Bool {
  sign_in          | false              | false
  set_aircraft     | true               | false
  get_aircraft     | false              | false
  list_manuals     | false              | false
  begin            | true               | true
  load             | true               | true
  index            | true               | true
  search           | false              | false
  excerpt          | false              | false
  read_task        | false              | false
  cancel           | false              | false
}

pub fn parse_envelope(line: [u8]) -> Envelope fails Refusal { decode<Envelope>(line) }

pub fn Envelope.call_name(self) -> CallName fails Refusal {
  CallName.from_name(@call) else fail Refusal(:bad_request, "there's no such call")
}

pub fn Envelope.parse_call(self) -> Call fails Refusal {
  written = @args?.text() else "null"
  args = if written == "null" { "\{}" } else { written }
  match @call_name() {
    :sign_in => :sign_in(decode<SignIn>(args))
    // allow(mass-assignment): an editor sets the whole of an aircraft's record.
    :set_aircraft => :set_aircraft(decode<SetAircraft>(args))
    :get_aircraft => :get_aircraft(decode<GetAircraft>(args))
    :list_manuals => :list_manuals(decode<ListManuals>(args))
    :begin => :begin(decode<Heading>(args))
    // allow(mass-assignment): an editor writes the whole of a passage.
    :load => :load(decode<Load>(args))
    :index => :index(decode<NoArgs>(args))
    :search => :search(decode<Search>(args))
    :excerpt => :excerpt(decode<GetExcerpt>(args))
    :read_task => :read_task(decode<ReadTask>(args))
    :cancel => :cancel(decode<Cancel>(args))
  }
}

// An unknown field is refused, since skipping a misspelled one could drop a condition.
fn decode<T: Json + Owned>(source: [u8]) -> T fails Refusal {
  json.decode_strict<T>(source) catch e { fail Refusal(:bad_request, e.public_message()) }
}

// ## Replies

// A call ends with exactly one result or one error. Its other replies come before that.
pub type Reply =
  | progress(Progress)
  | hit(SentHit)
  | passage(TaskPassage)
  | result(Result)
  | error(Refusal)

pub data Progress is Json { indexed: Int, total: Int }

// A `search.Hit`, which here names its revision and its passage instead of holding them.
pub data SentHit is Json {
  manual: Name,
  revision: RevisionNumber,
  passage: Name,
  score: F64,
  task: Name?,
  kind: Kind?,
  title: Text?,
}

pub data SearchSummary is Json { total: Size, searched: List<Heading> }

// An `excerpts.Excerpt`, without the passage that it was cut from.
pub data SentExcerpt is Json { fragments: List<Fragment>, warnings: List<Warning>? }

pub data TaskPassage is Json { id: Name, kind: Kind, text: Text, highlights: List<Span> }
pub data TaskSummary is Json { revision: RevisionNumber, total: Size }

pub type Result =
  | done
  | aircraft(Aircraft)
  | manuals(List<Heading>)
  | loaded(Size)
  | published(Heading)
  | searched(SearchSummary)
  | excerpt(SentExcerpt)
  | task(TaskSummary)
  | canceled(Bool)

fn Result.to_json(self) -> Text {
  match self {
    :done => "\{}"
    :aircraft(aircraft) => json.encode(aircraft)
    :manuals(headings) => json.object().put("manuals", headings).finish()
    :loaded(count) => json.object().put("loaded", count).finish()
    :published(heading) => json.encode(heading)
    :searched(summary) => json.encode(summary)
    :excerpt(excerpt) => json.encode(excerpt)
    :task(summary) => json.encode(summary)
    :canceled(was_in_time) => json.object().put("canceled", was_in_time).finish()
  }
}

// Without an id, the reply is about the whole connection.
pub fn Reply.to_line(self, id: CallId?) -> Text {
  (kind, body) = match self {
    :progress(progress) => ("progress", json.encode(progress))
    :hit(hit) => ("hit", json.encode(hit))
    :passage(passage) => ("passage", json.encode(passage))
    :result(result) => ("result", result.to_json())
    :error(refusal) => ("error", json.encode(refusal))
  }

  "\{\"id\":{json.encode(id)},\"{kind}\":{body}}\n"
}

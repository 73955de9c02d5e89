// A client for the scenes. It writes and reads the JSON itself, and shares no code with the server.
// Unless a connection is named, changes go over "editor" and other calls over "mechanic".
import json
import server/scenarios { close, power_loss, start, wait, write_bytes }

// ## Writing a call

pub fn request(id: Int, name: Str, args: Str) -> Text {
  "\{\"id\":{id},\"call\":\"{name}\",\"args\":{args}}\n"
}

pub const token = "a-token-for-the-tests"

pub fn aircraft_record(modifications: [Str] = [], serial: Int = 7, model: Str = "DHC8") -> Text {
  json.object()
    .put("model", model)
    .put("serial", serial)
    .put("modifications", modifications)
    .finish()
}

pub const modified: Text = aircraft_record(["SB-1"])
pub const unmodified: Text = aircraft_record()

pub fn heading(
  revision: Int,
  passage_count: Int,
  model: Str = "DHC8",
  manual: Str = "AMM",
) -> Text {
  json.object()
    .put("model", model)
    .put("manual", manual)
    .put("revision", revision)
    .put("passage_count", passage_count)
    .finish()
}

pub const for_all = `{"first_serial":1}`
pub const before_sb = `{"first_serial":1,"not_installed":["SB-32-1"]}`
pub const after_sb = `{"first_serial":1,"installed":["SB-32-1"]}`

pub fn passage(id: Str, text: Str, applies_to: Str = for_all) -> Text {
  "\{\"id\":\"{id}\",\"text\":{json.quote(text)},\"applies_to\":[{applies_to}]}"
}

// With an empty `kind`, that field is left out.
pub fn in_task(task: Str, kind: Str, id: Str, text: Str, applies_to: Str = for_all) -> Text {
  fields = "\"task\":\"{task}\"," + if kind.is_empty() { "" } else { "\"kind\":\"{kind}\"," }
  "\{" + fields + passage(id, text, applies_to).trim_prefix("\{")
}

pub fn load_args(passages: [Text]) -> Text { "\{\"passages\":[{passages.join(",")}]}" }

pub fn phrase_query(phrase: Str) -> Text { "\{\"phrases\":[{json.quote(phrase)}]}" }
pub fn part_query(part: Str) -> Text { "\{\"parts\":[{json.quote(part)}]}" }
pub fn words_query(words: Str) -> Text { "\{\"words\":{json.quote(words)}}" }

pub fn search_args(aircraft: Str, query: Str, limit: Int = 10_000) -> Text {
  "\{\"aircraft\":\"{aircraft}\",\"limit\":{limit},\"query\":{query}}"
}

// With no `context`, that field is left out.
pub fn excerpt_args(
  aircraft: Str,
  id: Str,
  query: Str,
  context: Int? = none,
  manual: Str = "AMM",
  revision: Int = 1,
) -> Text {
  args = json.object()
    .put("aircraft", aircraft)
    .put("manual", manual)
    .put("revision", revision)
    .put("passage", id)
    .raw("query", query)
  if context is some(words) { args.put("context", words).finish() } else { args.finish() }
}

// `more` is any further arguments, each with a comma before it.
pub fn read_args(aircraft: Str, task: Str, more: Str = "") -> Text {
  "\{\"aircraft\":\"{aircraft}\",\"manual\":\"AMM\",\"task\":\"{task}\"{more}}"
}

// The further arguments that pick a task up at this passage.
pub fn place(id: Str, revision: Int = 1) -> Text { ",\"revision\":{revision},\"from\":\"{id}\"" }

// An index, a cancel of it or of any other call 1, and the two answers that the cancel can get.
pub const index_call = `{"id":1,"call":"index"}` + "\n"
pub const cancel_call = `{"id":2,"call":"cancel","args":{"id":1}}` + "\n"
pub const in_time = `{"id":2,"result":{"canceled":true}}`
pub const too_late = `{"id":2,"result":{"canceled":false}}`

// ## Reading its replies

pub fn lines_in(received: [u8]) -> List<Text> {
  received.utf8_lossy().lines().map(line => copy line)
}

pub fn replies_to(id: Int, lines: [Text]) -> List<Text> {
  lines.filter(line => json.parse(line).at("id").opt_int() == id)
}

// Returns "ok" or the error's code for a call's last message, and "silence" if there was none.
pub fn outcome(lines: [Text]) -> Text {
  message = json.parse(lines.last() else return "silence")
  if message.at("result").has_value() { return "ok" }
  message.at("error").at("code").opt_text() else "silence"
}

pub fn hit_ids(lines: [Text]) -> List<Text> {
  lines.filter_map(line => json.parse(line).at("hit").at("passage").opt_text())
}

pub fn passage_ids(lines: [Text]) -> List<Text> {
  lines.filter_map(line => json.parse(line).at("passage").at("id").opt_text())
}

// Returns the result of a call that has no other replies, as JSON.
pub fn result_of(lines: [Text]) -> Text { json.parse(lines[0]).at("result").json() }

pub fn total_of(lines: [Text]) -> Int {
  json.parse(lines[lines.size - 1]).at("result").at("total").int()
}

pub fn read_result(revision: Int, total: Int) -> Text {
  "\{\"id\":1,\"result\":\{\"revision\":{revision},\"total\":{total}}}"
}

// ## Making a call

// Sends text on the named connection, which stays open, and returns the lines that come back.
pub fn send(connection: Str, text: Str) -> List<Text> {
  lines_in(write_bytes(connection, text, 10s).bytes())
}

pub fn call(connection: Str, name: Str, args: Str) -> List<Text> {
  send(connection, request(1, name, args))
}

pub fn sign_in(connection: Str) {
  expect outcome(call(connection, "sign_in", "\{\"token\":\"{token}\"}")) == "ok"
}

pub fn set_aircraft(name: Str, aircraft: Str) -> Text {
  outcome(call("editor", "set_aircraft", "\{\"name\":\"{name}\",\"aircraft\":{aircraft}}"))
}

pub fn get_aircraft(name: Str) -> List<Text> {
  call("mechanic", "get_aircraft", "\{\"name\":\"{name}\"}")
}

// Like `set_aircraft`, these three return their call's `outcome`.
pub fn begin(connection: Str, args: Str) -> Text { outcome(call(connection, "begin", args)) }

pub fn load(connection: Str, passages: [Text]) -> Text {
  outcome(call(connection, "load", load_args(passages)))
}

pub fn index(connection: Str) -> Text { outcome(call(connection, "index", "\{}")) }

// Begins a revision of the DHC8's AMM and loads it, ready to be indexed.
pub fn prepare(connection: Str, revision: Int, passages: [Text]) {
  prepare_in_loads(connection, revision, [copy passages])
}

pub fn prepare_in_loads(connection: Str, revision: Int, loads: [List<Text>]) {
  count = loads.sum(passages => passages.size)
  expect begin(connection, heading(revision, count)) == "ok"
  for passages in loads { expect load(connection, passages) == "ok" }
}

pub fn publish(revision: Int, passages: [Text]) {
  publish_manual("DHC8", "AMM", revision, passages)
}

pub fn publish_manual(model: Str, manual: Str, revision: Int, passages: [Text]) {
  expect begin("editor", heading(revision, passages.size, model, manual)) == "ok"
  expect load("editor", passages) == "ok"
  expect index("editor") == "ok"
}

pub fn listed_revisions() -> List<Int> {
  listing = json.parse(call("mechanic", "list_manuals", `{"model":"DHC8"}`)[0])
  listing.at("result").at("manuals").list(f: manual => manual.at("revision").int())
}

// Returns the ids of the hits, in order of rank.
pub fn search(aircraft: Str, query: Str) -> Text {
  lines = call("mechanic", "search", search_args(aircraft, query))
  expect outcome(lines) == "ok"
  hit_ids(lines).join(" ")
}

pub fn excerpt(args: Str) -> List<Text> { call("mechanic", "excerpt", args) }

pub fn read_task(aircraft: Str, task: Str, more: Str = "") -> List<Text> {
  call("mechanic", "read_task", read_args(aircraft, task, more))
}

// ## Stalling

// A client on the connection "slow" that has stopped reading, perhaps in the middle of a line.
pub data StalledReader { received: List<u8> }

// Sends these calls, and then reads nothing for `pause`, so that their replies back up.
pub fn stall(calls: Str, pause: Duration = 1s) -> StalledReader {
  reader = StalledReader { received: write_bytes("slow", calls, 0s).bytes() }
  wait(pause)
  reader
}

// Sends any further calls and reads on. Returns all of the replies, even those from before it
// stalled.
pub fn StalledReader.resume(self, calls: Str = "") -> List<Text> {
  lines_in(concat([@received, write_bytes("slow", calls, 10s).bytes()]))
}

// ## Restarting

pub fn lose_power_and_restart() {
  power_loss()
  close("mechanic")  // Its next call connects to the new process.
  start([])
}

// An editor needs this after a restart.
pub fn reconnect_editor() {
  close("editor")
  sign_in("editor")
}

// Runs `checks` twice, and restarts the server after each run.
pub fn before_and_after_restart(checks: fn()) {
  for _ in 0..2 {
    checks()
    lose_power_and_restart()
  }
}

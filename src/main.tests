// These tests run the real main on a simulated network, disk and clock.
import json
import server/scenarios { checkpoint, power_loss, send_sigterm, set_disk_fault, start, write_bytes }

with scenarios

const token = "a-token-for-the-tests"

// Starts the server, with an editor signed in on the connection "editor".
fn with_server(scenario: fn()) {
  scenarios.run(main, settings: ["--listen", "127.0.0.1:8090", "EDITOR_TOKENS=eve:{token}"], () => {
    sign_in("editor")
    scenario()
  })
}

fn request(id: Int, name: Str, args: Str) -> Text {
  "\{\"id\":{id},\"call\":\"{name}\",\"args\":{args}}\n"
}

// Sends text on the named connection, which stays open, and returns the lines that come back.
fn send(connection: Str, text: Str) -> List<Text> {
  write_bytes(connection, text, 10s).bytes().utf8_lossy().lines().map(line => copy line)
}

fn call(connection: Str, name: Str, args: Str) -> List<Text> {
  send(connection, request(1, name, args))
}

// Returns "ok" or the error's code for a call's last message, and "silence" if there was none.
fn outcome(lines: [Text]) -> Text {
  message = json.parse(lines.last() else return "silence")
  if message.at("result").has_value() { return "ok" }
  message.at("error").at("code").opt_text() else "silence"
}

fn sign_in(connection: Str) {
  expect outcome(call(connection, "sign_in", "\{\"token\":\"{token}\"}")) == "ok"
}

// ## Aircraft

const modified = `{"model":"DHC8","serial":7,"modifications":["SB-1"]}`

fn set_aircraft(name: Str, aircraft: Str) -> Text {
  outcome(call("editor", "set_aircraft", "\{\"name\":\"{name}\",\"aircraft\":{aircraft}}"))
}

test "an aircraft is kept through a power failure" {
  with_server(() => {
    expect set_aircraft("C-FAAA", modified) == "ok"
    power_loss()
    start([])
    expect call("mechanic", "get_aircraft", `{"name":"C-FAAA"}`)
      == ["\{\"id\":1,\"result\":{modified}}"]
    expect outcome(call("mechanic", "get_aircraft", `{"name":"C-FBBB"}`)) == "unknown_aircraft"
  })
}

test "an aircraft whose record could be misread is refused" {
  with_server(() => {
    for aircraft in [
      `{"model":"DHC8","serial":7}`,
      `{"model":"DHC8","serial":7,"modifications":["sb-1"]}`,
      `{"model":"DHC8","serial":7,"modifications":["SB-1 "]}`,
      `{"model":"DHC8","serial":7,"modifications":[],"mods":["SB-1"]}`,
      `{"model":"DHC8","serial":7,"serial":8,"modifications":[]}`,
      `{"model":"DHC8","serial":-1,"modifications":[]}`,
    ] {
      expect set_aircraft("C-FAAA", aircraft) == "bad_request"
    }
  })
}

test "an aircraft that can't be saved isn't seen" {
  with_server(() => {
    expect set_aircraft("C-FBBB", modified) == "ok"
    set_disk_fault(:full)
    expect set_aircraft("C-FAAA", modified) == "unavailable"
    expect outcome(call("mechanic", "get_aircraft", `{"name":"C-FAAA"}`)) == "unknown_aircraft"
  })
}

// ## Connections

test "only an editor can change the library, and anyone else who tries is disconnected" {
  with_server(() => {
    change = request(2, "set_aircraft", "\{\"name\":\"C-FAAA\",\"aircraft\":{modified}}")
    first = each(change, request(1, "sign_in", `{"token":"a guess"}`))
    reply = write_bytes("stranger", first + change, 1s)
    expect reply.bytes().utf8_lossy().lines().map(line => outcome([line])) == ["forbidden"]
    expect reply.is_closed()
    expect outcome(call("mechanic", "get_aircraft", `{"name":"C-FAAA"}`)) == "unknown_aircraft"
  })
}

test "an unknown call is refused, and a line that isn't a call closes the connection" {
  with_server(() => {
    expect outcome(call("mechanic", "fly", "\{}")) == "bad_request"

    reply = write_bytes("mechanic", "hello\n" + request(2, "get_aircraft", `{"name":"A"}`), 1s)
    expect reply.bytes().utf8_lossy().lines().size == 1
    expect reply.bytes().starts_with(`{"id":null,"error":{"code":"bad_request"`)
    expect reply.is_closed()
  })
}

test "a shutdown doesn't wait for an idle client" {
  with_server(() => {
    expect set_aircraft("C-FAAA", modified) == "ok"
    since = checkpoint()
    send_sigterm()
    expect since.exit_codes() == [0]
    expect checkpoint().at - since.at < 1000
  })
}

// What a connection accepts, who may use it for what, and when it's closed.
import server/scenarios { checkpoint, count_writes_containing, wait, write_bytes }
import ../main { with_server }
import ./client {
  begin, call, get_aircraft, heading, hit_ids, lines_in, load, modified, outcome, passage, prepare,
  publish, request, search, set_aircraft, sign_in, token, total_of, unmodified,
}
import ./libraries { long, search_for_brakes, with_revision_pending }

with scenarios

test "a connection is closed after ten minutes of silence" {
  with_server(() => {
    wait(9m)
    expect not write_bytes("editor", "", 1s).is_closed()
    wait(1m)
    expect write_bytes("editor", "", 1s).is_closed()
  })
}

test "using the id of an open call closes the connection" {
  with_revision_pending(long, () => {
    reply = write_bytes("editor", request(1, "index", "\{}") + search_for_brakes(1), 10s)
    expect reply.bytes().utf8_lossy().contains(`{"id":null,"error":{"code":"bad_request"`)
    expect reply.is_closed()
  })
}

test "only an editor may send a long line" {
  with_server(() => {
    padded = `{"model":"DHC8"}`.pad_end(70_000)
    expect outcome(call("editor", "list_manuals", padded)) == "ok"
    expect call("mechanic", "list_manuals", padded)
      == [`{"id":null,"error":{"code":"bad_request","message":"the line is too long"}}`]
  })
}

test "only an editor can change the library, and anyone else who tries is disconnected" {
  with_server(() => {
    change = request(2, "set_aircraft", "\{\"name\":\"C-FAAA\",\"aircraft\":{modified}}")
    first =
      each(change, request(1, "begin", heading(1, 0)), request(1, "sign_in", `{"token":"a guess"}`))
    reply = write_bytes("stranger", first + change, 1s)
    expect lines_in(reply.bytes()).map(line => outcome([line])) == ["forbidden"]
    expect reply.is_closed()
    expect outcome(get_aircraft("C-FAAA")) == "unknown_aircraft"
  })
}

test "a token is never repeated in a reply, the log or the saved data" {
  with_server(() => {
    since = checkpoint()
    sign_in("other editor")
    expect set_aircraft("C-FAAA", modified) == "ok"
    for (args, refusal) in [
      (`"TOKEN"`, "bad_request"),
      (`{"token":["TOKEN"]}`, "bad_request"),
      (`{"token":"TOKEN-mistyped"}`, "forbidden"),
    ] {
      lines = call("stranger", "sign_in", args.replace("TOKEN", token))
      expect outcome(lines) == refusal and not lines[0].contains(token)
    }

    expect since.places_reached(token) == [] and count_writes_containing(token) == 0
    expect count_writes_containing("SB-1") > 0
  })
}

test "an unknown call is refused, and a line that isn't a call closes the connection" {
  with_server(() => {
    expect outcome(call("mechanic", "fly", "\{}")) == "bad_request"

    reply = write_bytes("mechanic", "hello\n" + request(2, "get_aircraft", `{"name":"A"}`), 1s)
    expect lines_in(reply.bytes()).size == 1
    expect reply.bytes().starts_with(`{"id":null,"error":{"code":"bad_request"`)
    expect reply.is_closed()
  })
}

// ## Null

test "a field that may be left out may be null" {
  with_server(() => {
    expect set_aircraft("A", unmodified) == "ok"
    count = each(1, 25)
    group = `{"first_serial":1,"installed":null,"not_installed":null}`
    prepare("editor", 1, List.filled_by(count, i => passage("S{i}", "Torque the bolt.", group)))
    expect outcome(call("editor", "index", "null")) == "ok"

    query = `{"words":"bolt","phrases":null,"near":null,"parts":null}`
    lines = call("mechanic", "search", "\{\"aircraft\":\"A\",\"query\":{query},\"limit\":null}")
    expect hit_ids(lines) == List.filled_by(min(count, 20), i => "S{i}")
    expect total_of(lines) == count
    expect search("A", `{"words":null,"phrases":["the bolt"]}`).starts_with("S0")
  })
}

test "a required field or an unknown one can't be null" {
  with_server(() => {
    expect set_aircraft("A", unmodified) == "ok"
    publish(1, [passage("S", "Torque the bolt.")])
    for args in [
      `{"aircraft":"A","query":{"words":null}}`,
      `{"aircraft":null,"query":{"words":"bolt"}}`,
      `{"aircraft":"A","query":{"words":"bolt"},"limt":null}`,
      `{"aircraft":"A","query":{"words":"bolt","phrases":[null]}}`,
    ] {
      expect outcome(call("mechanic", "search", args)) == "bad_request"
    }

    expect set_aircraft("A", `{"model":"DHC8","serial":7,"modifications":null}`) == "bad_request"
    for group in [`{"first_serial":null}`, `{"first_serial":1,"instaled":null}`] {
      expect begin("editor", heading(2, 1)) == "ok"
      expect load("editor", [passage("S", "Torque the bolt.", group)]) == "bad_request"
    }
  })
}

// A scene is a test that runs the real main on a simulated network, disk and clock. Those of
// starting and stopping are here, and the rest are in scenes/, by subject.
import server/scenarios { checkpoint, send_sigterm, set_disk_fault }
import ./passages { Group, Passage }
import ./samples
import ./scenes/client {
  aircraft_record, heading, index, modified, search, send, set_aircraft, sign_in, token,
}
import ./scenes/libraries { long, with_revision_pending }

with scenarios

const settings: [Str] = ["--listen", "127.0.0.1:8090", "EDITOR_TOKENS=eve:{token}"]

// Starts the server, with an editor signed in on the connection "editor".
pub fn with_server(scenario: fn()) {
  scenarios.run(main, settings: settings, () => {
    sign_in("editor")
    scenario()
  })
}

// ## Data from an earlier release

// Saves a group that has one spelling installed and another not installed. An earlier release could
// do that, though `load` now refuses it.
fn save_both_spellings() {
  both = Group { first_serial: 1, installed: ["SB32-1"], not_installed: ["SB-32-1"] }
  revision = samples.revision_of([
    Passage { id: "BOTH", text: "bolt", applies_to: [both] },
    Passage { id: "LATE", text: "bolt", applies_to: [both, Group { first_serial: 8 }] },
    samples.for_all("ALL", "bolt"),
  ])

  with saved_state.Store = database.open_in("data", state.options) {
    with Restored = restored.Indexes {} { state.publish(revision) }
  }
}

fn main_after_saving_both_spellings() -> u8 {
  save_both_spellings() catch e { panic("couldn't save the earlier data: {e}") }
  main()
}

test "a saved group with both spellings includes no aircraft, and its manual is still searched" {
  scenarios.run(main_after_saving_both_spellings, settings: settings, () => {
    sign_in("editor")
    spellings: List<List<Str>> = [[], ["SB32-1"], ["SB-32-1"], ["SB32-1", "SB-32-1"]]
    for modifications in spellings {
      expect set_aircraft("C-FAAA", aircraft_record(modifications)) == "ok"
      expect search("C-FAAA", `{"words":"bolt"}`) == "ALL"
      expect set_aircraft("C-FAAA", aircraft_record(modifications, serial: 8)) == "ok"
      expect search("C-FAAA", `{"words":"bolt"}`) == "LATE ALL"
    }
  })
}

// ## Shutting down

test "a shutdown waits for a revision that's being saved" {
  with_revision_pending(long, () => {
    set_disk_fault(:slow(1s))
    expect index("editor") == "silence"
    send_sigterm()
    expect send("editor", "") == [
      "\{\"id\":1,\"result\":{heading(3, 7)}}",
      `{"id":null,"error":{"code":"unavailable","message":"the server is shutting down"}}`,
    ]
  })
}

test "a shutdown doesn't wait for an idle client" {
  with_server(() => {
    expect set_aircraft("C-FAAA", modified) == "ok"
    since = checkpoint()
    send_sigterm()
    expect since.exit_codes() == [0]
    expect checkpoint().at - since.at < 1000
  })
}

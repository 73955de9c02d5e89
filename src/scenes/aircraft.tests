// An aircraft's record, and the names in it.
import server/scenarios { set_disk_fault }
import ../main { with_server }
import ./client {
  aircraft_record, before_and_after_restart, excerpt, excerpt_args, get_aircraft,
  lose_power_and_restart, modified, outcome, passage, publish, result_of, search, set_aircraft,
  words_query,
}
import ./libraries { bolt_excerpt_args, with_brake_manual }

with scenarios

test "an aircraft is kept through a power failure" {
  with_server(() => {
    expect set_aircraft("C-FAAA", modified) == "ok"
    expect outcome(get_aircraft("C-FBBB")) == "unknown_aircraft"

    lose_power_and_restart()
    expect get_aircraft("C-FAAA") == ["\{\"id\":1,\"result\":{modified}}"]
  })
}

test "an aircraft whose record could be misread is refused" {
  with_server(() => {
    for aircraft in [
      `{"model":"DHC8","serial":7}`,
      `{"model":"DHC8","serial":7,"modifications":["sb-1"]}`,
      `{"model":"DHC8","serial":7,"modifications":["SB-1 "]}`,
      `{"model":"DHC8","serial":7,"modifications":[],"mods":["SB-1"]}`,
      `{"model":"DHC8","serial":7,"serial":8,"modifications":[]}`,
      `{"model":"DHC8","serial":-1,"modifications":[]}`,
    ] {
      expect set_aircraft("C-FAAA", aircraft) == "bad_request"
    }
  })
}

test "an aircraft that can't be saved isn't seen" {
  with_server(() => {
    expect set_aircraft("C-FBBB", modified) == "ok"
    set_disk_fault(:full)
    expect set_aircraft("C-FAAA", modified) == "unavailable"
    expect outcome(get_aircraft("C-FAAA")) == "unknown_aircraft"
  })
}

// ## Spellings of a modification

test "a modification is known by either spelling, and a record keeps the one that was sent" {
  with_server(() => {
    expect set_aircraft("C-FAAA", aircraft_record(["SB32-1"])) == "ok"
    expect set_aircraft("C-FBBB", aircraft_record(["SB-3-21", "SB-321", "SB-32.1"])) == "ok"
    publish(1, [
      passage("PRE", "Torque the bolt.", `{"first_serial":1,"not_installed":["SB-32-1"]}`),
      passage("POST", "Torque the bolt.", `{"first_serial":1,"installed":["SB_32-1"]}`),
    ])

    before_and_after_restart(() => {
      expect search("C-FAAA", `{"words":"bolt"}`) == "POST"
      expect outcome(excerpt(excerpt_args("C-FAAA", "PRE", words_query("bolt"))))
        == "not_applicable"
      expect outcome(excerpt(excerpt_args("C-FAAA", "POST", words_query("bolt")))) == "ok"
      expect get_aircraft("C-FAAA") == ["\{\"id\":1,\"result\":{aircraft_record(["SB32-1"])}}"]
      expect search("C-FBBB", `{"words":"bolt"}`) == "PRE"
    })
  })
}

test "a record can't repeat a spelling, but keeps two spellings in the order that they were sent" {
  with_server(() => {
    expect set_aircraft("B", aircraft_record(["SB-2", "SB-1", "SB-2"])) == "bad_request"
    expect outcome(get_aircraft("B")) == "unknown_aircraft"

    record = aircraft_record(["SB-2", "SB-1", "SB2"])
    expect set_aircraft("B", record) == "ok"
    before_and_after_restart(() => { expect result_of(get_aircraft("B")) == record })
  })
}

test "no other kind of name has two spellings" {
  with_brake_manual(() => {
    expect outcome(get_aircraft("CFAAA")) == "unknown_aircraft"
    for (args, refusal) in [
      (bolt_excerpt_args(manual: "A-MM"), "unknown_manual"),
      (bolt_excerpt_args(id: "BE-FORE"), "unknown_passage"),
    ] {
      expect outcome(excerpt(args)) == refusal
    }

    expect set_aircraft("C-FBBB", aircraft_record(model: "DHC-8")) == "ok"
    expect outcome(excerpt(bolt_excerpt_args())) == "unknown_manual"
  })
}

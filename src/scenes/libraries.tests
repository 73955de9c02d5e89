// The libraries that scenes start from. Each `with_` function starts the server and fills it.
import ../main { with_server }
import ./client {
  after_sb, aircraft_record, before_sb, excerpt_args, in_task, index, modified, passage, prepare,
  prepare_in_loads, publish, request, search_args, set_aircraft, unmodified,
}

// ## Small manuals

// C-FAAA has had SB-1, C-FBBB hasn't, and C-FCCC was built later.
pub fn with_brake_manual(scenario: fn()) {
  with_server(() => {
    expect set_aircraft("C-FAAA", modified) == "ok"
    expect set_aircraft("C-FBBB", unmodified) == "ok"
    expect set_aircraft("C-FCCC", aircraft_record(serial: 101)) == "ok"
    publish(1, [
      passage(
        "BEFORE",
        "Torque the brake bolt AN6-12A to 40 Nm.",
        `{"first_serial":1,"last_serial":100,"not_installed":["SB-1"]}`,
      ),
      passage(
        "AFTER",
        "Torque the brake bolt NAS6606-12 to 55 Nm.",
        `{"first_serial":1,"last_serial":100,"installed":["SB-1"]},{"first_serial":101}`,
      ),
      passage("WEAR", "Measure the wear of each brake."),
    ])
    scenario()
  })
}

pub fn bolt_excerpt_args(id: Str = "BEFORE", manual: Str = "AMM") -> Text {
  excerpt_args("C-FBBB", id, `{"parts":["an6-12a"]}`, context: 1, manual: manual)
}

// POST has had SB-32-1, PRE hasn't, and LATE was built later.
pub fn with_brake_task(scenario: fn()) {
  with_server(() => {
    expect set_aircraft("PRE", unmodified) == "ok"
    expect set_aircraft("POST", aircraft_record(["SB32-1"])) == "ok"
    expect set_aircraft("LATE", aircraft_record(serial: 200)) == "ok"
    prepare_in_loads("editor", 1, [
      [
        in_task("32-41-01", "title", "T1", "Steel brake installation", before_sb),
        in_task("32-41-01", "title", "T2", "Carbon brake installation", after_sb),
        in_task("32-41-01", "warning", "W1", "Do not work on the brake under pressure."),
        in_task("32-41-01", "", "S1", "Fit the brake on the axle."),
        passage("X", "Brake wear limits."),
      ],
      [
        in_task("32-41-01", "warning", "W2", "Do not breathe carbon dust.", after_sb),
        in_task("32-41-01", "step", "S2", "Torque the bolt to 40 Nm.", before_sb),
        in_task("32-41-01", "step", "S3", "Torque the bolt to 55 Nm.", after_sb),
        in_task("32-41-01", "warning", "W3", "Keep clear of the wheel."),
        in_task("32-410", "step", "S4", "Torque the valve cap.", `{"first_serial":100}`),
      ],
    ])
    expect index("editor") == "ok"
    scenario()
  })
}

pub fn strut_passages() -> List<Text> {
  [
    in_task("12-10-01", "title", "T1", "Strut servicing"),
    in_task("12-10-01", "step", "S1", "Clean the valve."),
    in_task("12-10-01", "step", "S2", "Remove the valve cap."),
    passage("X", "Valve limits."),
    in_task("12-10-01", "step", "S3", "Connect the short hose.", before_sb),
    in_task("12-10-01", "step", "S4", "Connect the long hose.", after_sb),
    in_task("12-10-02", "step", "C1", "Wipe the strut."),
    in_task("12-10-02", "step", "C2", "Close the door."),
    in_task("12-10-01", "warning", "W1", "Use only dry nitrogen."),
    in_task("12-10-01", "step", "S5", "Open the valve."),
  ]
}

pub fn with_strut_task(scenario: fn()) {
  with_server(() => {
    expect set_aircraft("PRE", unmodified) == "ok"
    expect set_aircraft("POST", aircraft_record(["SB32-1"])) == "ok"
    publish(1, strut_passages())
    scenario()
  })
}

// ## Numbered passages

// Five long passages fill a segment. Short ones let a simulation try more orders of its tasks.
pub const long = 55_000
pub const short = 10

// Passages that say "brake", and have their revision in their ids.
pub fn numbered(revision: Int, count: Size, text_size: Size) -> List<Text> {
  List.filled_by(count, i => passage("R{revision}-{i}", "brake".pad_end(text_size)))
}

// A warning and then steps, all for before SB-32-1, with the ids of `numbered`.
pub fn numbered_task(revision: Int, count: Size, text_size: Size) -> List<Text> {
  List.filled_by(
    count,
    i => in_task(
      "32-41-01",
      if i == 0 { "warning" } else { "step" },
      "R{revision}-{i}",
      "brake".pad_end(text_size),
      before_sb,
    ),
  )
}

// The ids of `numbered`.
pub fn numbered_ids(revision: Int, count: Size) -> List<Text> {
  List.filled_by(count, i => "R{revision}-{i}")
}

pub fn search_for_brakes(id: Int) -> Text {
  request(id, "search", search_args("C-FAAA", `{"words":"brake"}`))
}

// Revision 2 is current, and the editor has loaded revision 3.
pub fn with_revision_pending(text_size: Size, scenario: fn()) {
  with_server(() => {
    expect set_aircraft("C-FAAA", modified) == "ok"
    publish(2, numbered(2, 6, text_size))
    prepare("editor", 3, numbered(3, 7, text_size))
    scenario()
  })
}

// A passage of a manual, and the rule for which aircraft it applies to.
import format
import json { Json }
import ./fleet { Aircraft, Configuration, Name, Serial, is_listed, modification_key }

pub const max_text_size = 60_000
const max_title_size = 200
const max_warning_size = 4000

pub type PassageText = Text where it.size <= max_text_size, "can't be over 60,000 bytes"

// A group of aircraft, such as "serial numbers 1 to 120, after SB-1 and before SB-2". Both ends of
// the range are included, and with no `last_serial` it takes in all later aircraft.
pub data Group {
  first_serial: Serial,
  last_serial: Serial? = none,
  installed: List<Name> = [],
  not_installed: List<Name> = [],
}

// A group in JSON. A client may send null for either list, which a strict reader only takes for an
// optional. Making Group's own lists optional would change the saved data.
data SentGroup is Json {
  first_serial: Serial,
  last_serial: Serial?,
  installed: List<Name>?,
  not_installed: List<Name>?,
}

pub Group is Json {
  fn get_from<I: format.Reader of json.In>(edit input: I, depth: format.Levels) -> Group? {
    sent = try SentGroup.get_from(edit input, depth)
    Group {
      first_serial: sent.first_serial,
      last_serial: sent.last_serial,
      installed: sent.installed else [],
      not_installed: sent.not_installed else [],
    }
  }

  // Both lists are always written, since a revision's size counts them.
  fn put_to(self, edit out: json.Out, depth: format.Levels) {
    Group { first_serial, last_serial, installed, not_installed } = self
    SentGroup { first_serial, last_serial, installed, not_installed }.put_to(edit out, depth)
  }
}

pub type Kind = title | warning | step

// `kind` is as it was loaded, so a step may have none. Giving it a default would add to the size of
// every passage, and hide a `kind` that came without a `task`.
pub data Passage is Json {
  id: Name,
  text: PassageText,
  applies_to: List<Group>,
  task: Name? = none,
  kind: Kind? = none,
}

// A passage that's in no task has no kind.
pub fn Passage.kind_in_task(self) -> Kind? {
  if @task is none { none } else { @kind else :step }
}

fn Group.includes(self, configuration: Configuration) -> Bool {
  serial = configuration.aircraft.serial
  if serial < @first_serial { return false }
  if @last_serial is some(last) and serial > last { return false }

  @installed.all(name => configuration.has(name))
    and not @not_installed.any(name => configuration.has(name))
}

// The rule in the words of the requirements, for claims to refer to.
pub spec fn is_meant_for(passage: Passage, aircraft: Aircraft) -> Bool {
  any group in passage.applies_to {
    group.first_serial <= aircraft.serial <= (group.last_serial else aircraft.serial)
      and every name in group.installed { aircraft.has_installed(name) }
      and every name in group.not_installed { not aircraft.has_installed(name) }
  }
}

// The aircraft has to be of the model that the passage's manual is for.
pub fn Passage.is_applicable(self, configuration: Configuration) -> Bool {
  claim result == is_meant_for(self, configuration.aircraft)

  @applies_to.any(group => group.includes(configuration))
}

// No mechanic gets both the instruction for before a modification and the one for after it,
// however each of them spells it.
pub proof fn before_and_after_never_meet(
  before: Passage,
  after: Passage,
  modification: Name,
  aircraft: Aircraft,
) {
  require every group in before.applies_to { is_listed(modification, group.not_installed) }
  require every group in after.applies_to { is_listed(modification, group.installed) }
  claim not (before.is_applicable(Configuration(aircraft))
    and after.is_applicable(Configuration(aircraft)))
}

// Spelling modifications another way, in a record or in a passage, never changes who gets it.
pub proof fn spelling_never_matters(
  passage: Passage,
  aircraft: Aircraft,
  respelled_passage: Passage,
  respelled_aircraft: Aircraft,
) {
  require respelled_aircraft.serial == aircraft.serial
  require every name: Name {
    respelled_aircraft.has_installed(name) == aircraft.has_installed(name)
  }

  require respelled_passage.applies_to.size == passage.applies_to.size
  require every at, group in passage.applies_to {
    is_same_group(group, respelled_passage.applies_to[at])
  }

  claim respelled_passage.is_applicable(Configuration(respelled_aircraft))
    == passage.is_applicable(Configuration(aircraft))

  prove is_meant_for(respelled_passage, respelled_aircraft)
    == is_meant_for(respelled_passage, aircraft)
  prove is_meant_for(respelled_passage, aircraft) == is_meant_for(passage, aircraft)
}

spec fn is_same_group(a: Group, b: Group) -> Bool {
  a.first_serial == b.first_serial
    and a.last_serial == b.last_serial
    and are_same_modifications(a.installed, b.installed)
    and are_same_modifications(a.not_installed, b.not_installed)
}

spec fn are_same_modifications(a: [Name], b: [Name]) -> Bool {
  every name in a { is_listed(name, b) } and every name in b { is_listed(name, a) }
}

// An instruction for early aircraft never reaches a later one, however that has been modified.
pub proof fn later_aircraft_are_left_out(passage: Passage, aircraft: Aircraft) {
  require every group in passage.applies_to {
    group.last_serial is some(last) and last < aircraft.serial
  }

  claim not passage.is_applicable(Configuration(aircraft))
}

// Whether the passage's task has this name, or begins with it and a hyphen.
pub spec fn is_covered_by(passage: Passage, name: Name) -> Bool {
  passage.task is some(task)
    and task.bytes.starts_with(name.bytes)
    and (task.size == name.size or task.get(name.size) == '-')
}

pub fn Passage.is_under(self, name: Name) -> Bool {
  claim result == is_covered_by(self, name)

  task = @task else return false
  task.strip_prefix(name) is some(rest) and (rest.is_empty() or rest.starts_with("-"))
}

// Returns what's wrong with a passage.
pub fn Passage.mistake(self) -> Str? {
  if @kind is not none and @task is none { return "it has a kind but no task" }
  if @kind == :title and @text.size > max_title_size { return "a title can't be over 200 bytes" }
  if @kind == :warning and @text.size > max_warning_size {
    return "a warning can't be over 4,000 bytes"
  }

  // Each of these would hide it from aircraft that its author must have meant it for.
  if @applies_to.is_empty() { return "it applies to no aircraft" }
  for group in @applies_to {
    if group.last_serial is some(last) and last < group.first_serial {
      return "a range of serial numbers ends before it begins"
    }

    installed = Set.of(group.installed.map(name => modification_key(name)))
    if group.not_installed.any(name => installed.has(modification_key(name))) {
      return "a modification has to be both installed and not installed"
    }
  }

  none
}

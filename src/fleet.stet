// What the library knows about an aircraft.
import json { Json }

const name_characters = ascii_set("ABCDEFGHIJKLMNOPQRSTUVWXYZ0123456789-./_")

// The name of an aircraft, a model, a modification, a manual, a task or a passage. Lower case and
// spaces are refused, because "sb-12" would otherwise pass for a modification other than "SB-12".
pub type Name = Text
  where 1 <= it.size <= 64 and it.bytes.all(byte => name_characters.has(byte)),
    "must be 1 to 64 of A-Z, 0-9 and -./_"

pub type Serial = Int where it >= 0

// A serial number only identifies an aircraft within its model. A modification that isn't listed
// isn't installed.
pub data Aircraft is Json { model: Name, serial: Serial, modifications: Set<Name> }

// Two names are the same modification if they have the same key, which leaves out each of `-./_`
// that's next to a letter. No other kind of name has more than one spelling.
pub fn modification_key(name: Name) -> Text {
  var key = ""
  for at, byte in name.bytes {
    is_by_letter = name.get(at - 1)?.is_letter() == true or name.get(at + 1)?.is_letter() == true
    if byte.is_letter() or byte.is_digit() or not is_by_letter { key.push(byte) }
  }

  key
}

test modification_key {
  "SB32-1"     => "SB32-1"
  "SB-32-1"    => "SB32-1"
  "SB_32-1"    => "SB32-1"
  "S.B./32-1A" => "SB/32-1A"
  "_MOD/8-A."  => "MOD8A"
  "SB-3-21"    => "SB3-21"
  "SB-321"     => "SB321"
  "SB-32.1"    => "SB32.1"
  "-1_2/"      => "-1_2/"
}

pub spec fn is_listed(modification: Name, names: [Name]) -> Bool {
  any name in names { modification_key(name) == modification_key(modification) }
}

pub spec fn Aircraft.has_installed(self, modification: Name) -> Bool {
  any name in @modifications { modification_key(name) == modification_key(modification) }
}

// An aircraft that's ready to be compared with many passages, since its keys are worked out once.
pub type Configuration { pub readonly aircraft: read Aircraft, keys: Set<Text> }
  claim every key: Text {
    @keys.has(key) == any name in @aircraft.modifications { modification_key(name) == key }
  }

pub fn Configuration.new(aircraft: Aircraft) -> Configuration {
  claim identical(result.aircraft, aircraft)

  Configuration {
    aircraft,
    keys: Set.of(aircraft.modifications.map(name => modification_key(name))),
  }
}

pub fn Configuration.has(self, modification: Name) -> Bool {
  claim result == @aircraft.has_installed(modification)

  @keys.has(modification_key(modification))
}

// What the library knows about an aircraft.
import json { Json }

const name_characters = ascii_set("ABCDEFGHIJKLMNOPQRSTUVWXYZ0123456789-./_")

// The name of an aircraft, a model, a modification, a manual or a passage. Lower case and spaces
// are refused, because "sb-12" would otherwise pass for a modification other than "SB-12".
pub type Name = Text
  where 1 <= it.size <= 64 and it.bytes.all(byte => name_characters.has(byte)),
    "must be 1 to 64 of A-Z, 0-9 and -./_"

pub type Serial = Int where it >= 0

// A serial number only identifies an aircraft within its model. A modification that isn't listed
// isn't installed.
pub data Aircraft is Json { model: Name, serial: Serial, modifications: Set<Name> }

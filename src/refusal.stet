// Why a call failed, as its client is told.
import json { Json }

pub type Code =
  | bad_request  // The line isn't a call, or its arguments are wrong.
  | forbidden    // The token is wrong, or the call needs one.
  | unknown_aircraft
  | incomplete       // Some of the revision's passages haven't been loaded.
  | unavailable      // The server is short of memory, disk or connections. Nothing was changed.
  | outcome_unknown  // A save was cut short, so the change may or may not have been made.

pub data Refusal is Json { code: Code, message: Text }

pub fn Refusal.new(code: Code, take message: Text) -> Refusal { Refusal { code, message } }

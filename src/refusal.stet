// Why a call failed, as its client is told.
import json { Json }

pub type Code =
  | bad_request  // The line isn't a call, or its arguments are wrong.
  | forbidden    // The token is wrong, or the call needs one.
  | unknown_aircraft
  | unknown_manual
  | superseded  // The revision that was named isn't the manual's current one.
  | unknown_passage
  | unknown_task
  | not_applicable   // The passage, or the whole task, isn't for this aircraft.
  | no_match         // The passage doesn't match the query.
  | no_draft         // The call has to follow `begin`.
  | not_newer        // The manual already has this revision, or a later one.
  | incomplete       // Some of the revision's passages haven't been loaded.
  | canceled         // The call was canceled, and changed nothing.
  | unavailable      // The server is short of memory, disk or connections. Nothing was changed.
  | outcome_unknown  // A save was cut short, so the change may or may not have been made.
  | internal         // A bug or a lack of memory stopped the call, at some unknown point.

pub data Refusal is Json { code: Code, message: Text }

pub fn Refusal.new(code: Code, take message: Text) -> Refusal { Refusal { code, message } }

// For when a wait or a helper thread gives no answer.
pub fn interrupted() -> Refusal {
  Refusal(:unavailable, "the server is overloaded or stopping")
}

pub fn canceled() -> Refusal {
  claim result.code is :canceled

  Refusal(:canceled, "the call was canceled")
}

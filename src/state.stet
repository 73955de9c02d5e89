// The library's saved data.
import error
import server/rules
import server/saved_state
import server/store
import ./fleet { Aircraft, Name }
import ./refusal { Refusal }

pub type State { fleet: store.Table<Name, Aircraft> = store.Table() }

pub State is store.Tables

pub State is saved_state.Stored {
  fn rules(_before: State, _after: State, edit _tx: saved_state.Tx) {}
}

pub const database = saved_state.Database<State>.new()

// ## Aircraft

pub fn State.aircraft(self, name: Name) -> Aircraft fails Refusal {
  @fleet.get(name) else fail Refusal(:unknown_aircraft, "there's no aircraft named {name}")
}

pub fn set_aircraft(name: Name, aircraft: Aircraft) fails Refusal {
  database.change(rules.no_caller(), (state, _) => state.fleet.put(name, aircraft)) catch e {
    fail refusal_for(e)
  }
}

fn refusal_for(failure: error.Error) -> Refusal {
  Log.line("can't save a change: {failure}")
  if failure.had_no_effect() {
    Refusal(:unavailable, "the change couldn't be saved")
  } else {
    Refusal(:outcome_unknown, "the change may or may not have been saved")
  }
}

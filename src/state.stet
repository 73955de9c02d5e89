// The library's saved data.
import error
import server/rules
import server/saved_state
import server/store
import ./drafts { Heading, Manuscript, PassageCount, RevisionNumber }
import ./fleet { Aircraft, Name }
import ./refusal { Refusal }
import ./restored { ManualKey, Restored }
import ./revisions { Revision }
import ./segments { Batch }

data SavedManual { revision: RevisionNumber, passage_count: PassageCount }
data SavedBatch { passages: Batch }

// The indexes aren't saved. They're built again at each start, so they can't disagree with a later
// release about what a word is. A new revision's index is kept in the State all the same, so that
// one change swaps a manual's passages and its index together.
pub type State {
  fleet: store.Table<Name, Aircraft> = store.Table(),
  manuals: store.Table<ManualKey, SavedManual> = store.Table(),
  batches: store.Table<(Name, Name, Int), SavedBatch> = store.Table(),
  indexed: store.Table<ManualKey, Frozen<Revision>, store.Unsaved> = store.Table(),
}

pub State is store.Tables

pub State is saved_state.Stored {
  fn rules(before: State, after: State, edit tx: saved_state.Tx) {
    only_forward = after.manuals.all_changes(
      before.manuals,
      (_, earlier, later) => later is some(new) and new.revision > (earlier?.revision else -1),
    )
    tx.guard_rule("a manual never goes back to an earlier revision", only_forward)
  }
}

pub const database = saved_state.Database<State>.new()

// One change has to hold a whole revision.
pub const options = saved_state.Options { max_change_bytes: 2 * drafts.max_revision_size }

// ## Aircraft

pub fn State.aircraft(self, name: Name) -> Aircraft fails Refusal {
  @fleet.get(name) else fail Refusal(:unknown_aircraft, "there's no aircraft named {name}")
}

pub fn set_aircraft(name: Name, aircraft: Aircraft) fails Refusal {
  database.change(rules.no_caller(), (state, _) => state.fleet.put(name, aircraft)) catch e {
    fail refusal_for(e)
  }
}

// ## Manuals

// Returns the current revision of each of a model's manuals, in order of name. Don't wait
// between getting the State and calling this, or an index that it needs may have been forgotten.
pub fn State.revisions_for(self, model: Name) -> List<Frozen<Revision>> {
  @manuals.all().under(model).keys().map(key => {
    @indexed.get(key) else Restored.get(key) else panic("every saved manual has an index")
  })
}

// Returns the named aircraft and its model's manuals, or only the one that's named.
pub fn State.library_for(
  self,
  aircraft_name: Name,
  manual: Name?,
) -> (Aircraft, List<Frozen<Revision>>) fails Refusal {
  aircraft = @aircraft(aircraft_name)
  library = @revisions_for(aircraft.model)
    .filter(revision => manual is none or revision.heading.manual == manual)
  if library.is_empty() {
    fail Refusal(:unknown_manual, "there's no {manual else "manual"} for the {aircraft.model}")
  }

  (aircraft, library)
}

pub fn State.check_is_newer(self, heading: Heading) fails Refusal {
  current = @manuals.get((heading.model, heading.manual)) else return
  if heading.revision <= current.revision {
    fail Refusal(:not_newer, "{heading.manual} is already at revision {current.revision}")
  }
}

fn State.replace_manual(edit self, revision: Frozen<Revision>) fails Refusal {
  @check_is_newer(revision.heading)

  Heading { model, manual, revision: number, passage_count } = revision.heading
  for key in @batches.all().under((model, manual)).keys() { @batches.remove(key) }
  for at, segment in revision.segments {
    @batches.insert((model, manual, at), SavedBatch { passages: segment.passages })
  }

  @manuals.put((model, manual), SavedManual { revision: number, passage_count })
  @indexed.put((model, manual), revision)
}

// Saves a revision in place of the manual's current one. Searches see it once it's on disk.
pub fn publish(revision: Frozen<Revision>) fails Refusal {
  database.change(
    rules.no_caller(),
    (state, _) => state.replace_manual(revision),
  ) catch error.Error(e) {
    fail refusal_for(e)
  }

  Restored.forget((revision.heading.model, revision.heading.manual))
}

fn State.saved_manuscript(self, key: ManualKey, saved: SavedManual) -> Manuscript fails Refusal {
  Manuscript(
    Heading {
      model: key.0,
      manual: key.1,
      revision: saved.revision,
      passage_count: saved.passage_count,
    },
    @batches.all().under(key).values().map(batch => batch.passages),
  )
}

// Returns what `Restored` starts with.
pub fn index_saved_manuals() -> restored.Indexes fails Refusal {
  var indexes = restored.Indexes {}
  for (key, saved) in database.state().manuals.all().to_list() {
    manuscript = database.state().saved_manuscript(key, saved)
    indexes.revisions[key] = Frozen.of(revisions.index(manuscript, _ => {}))
  }

  indexes
}

// ## Failures

fn refusal_for(failure: error.Error) -> Refusal {
  Log.line("can't save a change: {failure}")
  if failure.had_no_effect() {
    Refusal(:unavailable, "the change couldn't be saved")
  } else {
    Refusal(:outcome_unknown, "the change may or may not have been saved")
  }
}

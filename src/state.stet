// The library's saved data.
import error
import server/rules
import server/saved_state
import server/store
import ./drafts { Heading, Manuscript, PassageCount, RevisionNumber }
import ./fleet { Aircraft, Name }
import ./refusal { Refusal }
import ./restored { ManualKey, Restored }
import ./revisions { Revision }
import ./segments { Batch }

data SavedManual { revision: RevisionNumber, passage_count: PassageCount }
data SavedBatch { passages: Batch }

fn SavedManual.heading(self, key: ManualKey) -> Heading {
  Heading { model: key.0, manual: key.1, revision: @revision, passage_count: @passage_count }
}

// The indexes aren't saved. They're built again at each start, so they can't disagree with a later
// release about what a word is. A new revision's index is kept in the State all the same, so that
// one change swaps a manual's passages and its index together.
pub type State {
  fleet: store.Table<Name, Aircraft> = store.Table(),
  manuals: store.Table<ManualKey, SavedManual> = store.Table(),
  batches: store.Table<(Name, Name, Int), SavedBatch> = store.Table(),
  indexed: store.Table<ManualKey, Frozen<Revision>, store.Unsaved> = store.Table(),
}

pub State is store.Tables

pub State is saved_state.Stored {
  fn rules(before: State, after: State, edit tx: saved_state.Tx) {
    only_forward = after.manuals.all_changes(
      before.manuals,
      (_, earlier, later) => later is some(new) and new.revision > (earlier?.revision else -1),
    )
    kept_only_forward =
      tx.keeps_rule("a manual never goes back to an earlier revision", only_forward)
    proved require kept_only_forward

    if not tx.skips_proof {
      proved require if before.has_whole_manuals() { after.has_whole_manuals() }
      proved require after.only_revises(before)
    }
  }
}

spec fn State.saved_heading(self, key: ManualKey) -> Heading? {
  @manuals.row(key).map(saved => saved.heading(key))
}

spec fn State.saved_batch(self, key: ManualKey, at: Int) -> Batch? {
  @batches.row((key.0, key.1, at))?.passages
}

// Whether a manual is saved with this heading and these batches, and no others.
spec fn State.has_saved(self, heading: Heading, batches: [Batch]) -> Bool {
  key = heading.key()
  @saved_heading(key) == heading and every at: Int { @saved_batch(key, at) == batches.get(at) }
}

// Each manual is saved with as many passages as its heading says, so a restart can read it back.
spec fn State.has_whole_manuals(self) -> Bool {
  every key: ManualKey {
    if @saved_heading(key) is some(heading) {
      any batches: List<Batch> { @has_all_of(heading, batches) }
    }
  }
}

spec fn State.has_all_of(self, heading: Heading, batches: [Batch]) -> Bool {
  @has_saved(heading, batches) and batches.sum(batch => batch.size) == heading.passage_count
}

spec fn State.agrees_on(self, before: State, key: ManualKey) -> Bool {
  @manuals.row(key) == before.manuals.row(key)
    and every at: Int { @saved_batch(key, at) == before.saved_batch(key, at) }
}

proof fn saving_keeps_manuals_whole(before: State, after: State, revision: Revision) {
  require after.has_saved(revision.heading, revision.batches())
  require every other: ManualKey {
    other == revision.heading.key() or after.agrees_on(before, other)
  }

  claim if before.has_whole_manuals() { after.has_whole_manuals() }

  // The revision's own batches are the ones that make its manual whole.
  prove after.has_all_of(revision.heading, revision.batches())
}

pub proof fn new_state_has_whole_manuals() { claim State {}.has_whole_manuals() }

// A manual's passages only change along with its revision, and no aircraft is removed.
spec fn State.only_revises(self, before: State) -> Bool {
  every key: ManualKey {
    if @saved_heading(key) == before.saved_heading(key) {
      every at: Int { @saved_batch(key, at) == before.saved_batch(key, at) }
    }
  }
    and every name: Name {
      before.fleet.row(name) is none or @fleet.row(name) is not none
    }
}

pub const database = saved_state.Database<State>.new()

// One change has to hold a whole revision.
pub const options = saved_state.Options { max_change_bytes: 2 * drafts.max_revision_size }

// ## Aircraft

pub fn State.aircraft(self, name: Name) -> Aircraft fails Refusal {
  claim if succeeds { identical(@fleet.row(name), some(result)) } else { @fleet.row(name) is none }

  @fleet.get(name) else fail Refusal(:unknown_aircraft, "there's no aircraft named {name}")
}

fn State.put_aircraft(edit self, name: Name, aircraft: Aircraft) {
  claim @fleet.row(name) == aircraft and @fleet.differs_only_at(old @fleet, name)

  @fleet.put(name, aircraft)
}

pub fn set_aircraft(name: Name, aircraft: Aircraft) fails Refusal {
  claim if succeeds { saved_state.Database.change returned _ }
  claim if succeeds { State.put_aircraft(name: name, aircraft: aircraft) called }

  database.change(rules.no_caller(), (state, _) => state.put_aircraft(name, aircraft)) catch e {
    fail refusal_for(e)
  }
}

// ## Manuals

// Returns the current revision of each of a model's manuals, in order of name. Don't wait
// between getting the State and calling this, or an index that it needs may have been forgotten.
pub fn State.revisions_for(self, model: Name) -> List<Frozen<Revision>> {
  claim @is_library(result, model, none)

  @manuals.all().under(model).to_list().map(((key, saved)) => @index_for(saved.heading(key)))
}

// A proof can't follow the rows of `indexed`, since a Segment's claims call the word splitter. So
// this checks that it has the right one.
fn State.index_for(self, heading: Heading) -> Frozen<Revision> {
  claim result.heading == heading

  revision = @indexed.get(heading.key())
    else Restored.get(heading.key())
    else panic("every saved manual has an index")
  if revision.heading != heading { panic("a manual's index is of its current revision") }
  revision
}

// Whether `library` has the current revision of each of a model's manuals once, and nothing else.
// With a `manual`, it has only that one.
spec fn State.is_library(self, library: [Frozen<Revision>], model: Name, manual: Name?) -> Bool {
  every revision in library {
    revision.heading.model == model and @saved_heading(revision.heading.key()) == revision.heading
  }
    and every name: Name {
      library.any(revision => revision.heading.manual == name)
        == (@manuals.row((model, name)) is not none and (manual else name) == name)
    }
    and library.all_distinct(revision => revision.heading.manual)
}

// Whether this is the named aircraft's own record, along with the revisions to search for it.
pub spec fn State.is_library_for(
  self,
  aircraft_name: Name,
  manual: Name?,
  aircraft: Aircraft,
  library: [Frozen<Revision>],
) -> Bool {
  identical(@fleet.row(aircraft_name), some(aircraft))
    and @is_library(library, aircraft.model, manual)
}

// Returns the named aircraft and its model's manuals, or only the one that's named.
pub fn State.library_for(
  self,
  aircraft_name: Name,
  manual: Name?,
) -> (Aircraft, List<Frozen<Revision>>) fails Refusal {
  claim if succeeds { @is_library_for(aircraft_name, manual, result.0, result.1) }

  // It's only refused if there's no such aircraft, or nothing to search.
  claim succeeds
    == (@fleet.row(aircraft_name) is some(record) and any name: Name {
      @manuals.row((record.model, name)) is not none and (manual else name) == name
    })

  aircraft = @aircraft(aircraft_name)
  library = @revisions_for(aircraft.model)
    .filter(revision => manual is none or revision.heading.manual == manual)
  if library.is_empty() {
    fail Refusal(:unknown_manual, "there's no {manual else "manual"} for the {aircraft.model}")
  }

  (aircraft, library)
}

pub fn State.check_is_newer(self, heading: Heading) fails Refusal {
  current = @manuals.get(heading.key()) else return
  if heading.revision <= current.revision {
    fail Refusal(:not_newer, "{heading.manual} is already at revision {current.revision}")
  }
}

fn State.replace_manual(edit self, revision: Frozen<Revision>) fails Refusal {
  spec key = revision.heading.key()
  claim succeeds == (revision.heading.revision > ((old @manuals).row(key)?.revision else -1))
  claim if succeeds { @has_saved(revision.heading, revision.batches()) }
  claim if (old self).has_whole_manuals() { @has_whole_manuals() }

  // Nothing else changes, and a refusal changes nothing at all.
  claim identical(@fleet, old @fleet) and (succeeds or identical(@indexed, old @indexed))
  claim every other: ManualKey {
    if other != key or fails { @agrees_on(old self, other) }
  }

  @check_is_newer(revision.heading)

  Heading { model, manual, revision: number, passage_count } = revision.heading
  outdated = @batches.all().under((model, manual)).keys()
  for done, batch_key in outdated {
    invariant every other: (Name, Name, Int) {
      @batches.row(other)
        == if outdated[..done].has(other) { none } else { (old @batches).row(other) }
    }

    @batches.remove(batch_key)
  }

  for at, segment in revision.segments {
    invariant every other: (Name, Name, Int) {
      @batches.row(other)?.passages
        == if (other.0, other.1) == key {
          revision.batches()[..at].get(other.2)
        } else {
          (old @batches).row(other)?.passages
        }
    }

    @batches.insert((model, manual, at), SavedBatch { passages: segment.passages })
  }

  @manuals.put((model, manual), SavedManual { revision: number, passage_count })
  @indexed.put((model, manual), revision)

  // The manual that was just saved is whole, and the others are untouched.
  proof saving_keeps_manuals_whole(old self, self, revision)
}

// Saves a revision in place of the manual's current one. Searches see it once it's on disk.
pub fn publish(revision: Frozen<Revision>) fails Refusal {
  claim saved_state.Database.change.calls.size <= 1
  claim if succeeds { saved_state.Database.change returned _ }
  claim if succeeds { State.replace_manual(revision: revision) returned _ }

  database.change(
    rules.no_caller(),
    (state, _) => state.replace_manual(revision),
  ) catch error.Error(e) {
    fail refusal_for(e)
  }

  Restored.forget(revision.heading.key())
}

// ## Starting again

fn State.saved_manuscript(self, heading: Heading) -> Manuscript fails Refusal {
  // What was saved is read back unchanged.
  claim every saved: Manuscript {
    if @has_saved(heading, saved.batches) and saved.heading == heading {
      succeeds and result == saved
    }
  }

  claim if succeeds { result.heading == heading }

  var batches = List<Batch>()
  while @batches.get((heading.model, heading.manual, batches.size)) is some(batch) {
    invariant every at, earlier in batches { @saved_batch(heading.key(), at) == earlier }

    batches.push(batch.passages)
  }

  Manuscript(heading, batches)
}

fn State.saved_manuscripts(self) -> List<Manuscript> fails Refusal {
  claim if succeeds {
    every saved: Manuscript {
      if @has_saved(saved.heading, saved.batches) { result.has(saved) }
    }
  }

  claim if succeeds { result.all_distinct(manuscript => manuscript.heading.key()) }

  @manuals.all().to_list().map(((key, saved)) => @saved_manuscript(saved.heading(key)))
}

// Returns what `Restored` starts with.
pub fn index_saved_manuals() -> restored.Indexes fails Refusal {
  // Each manual is indexed with just the passages that were saved.
  claim if succeeds {
    any State.saved_manuscripts returned manuscripts {
      every saved in manuscripts {
        result.revisions.get(saved.heading.key()) is some(revision) and revision.is_index_of(saved)
      }
    }
  }

  manuscripts = database.state().saved_manuscripts()
  var indexes = restored.Indexes {}
  for done, manuscript in manuscripts {
    invariant every saved in manuscripts[..done] {
      indexes.revisions.get(saved.heading.key()) is some(revision) and revision.is_index_of(saved)
    }

    indexes.revisions[manuscript.heading.key()] = Frozen.of(revisions.index(manuscript, _ => {}))
  }

  indexes
}

// ## Failures

fn refusal_for(failure: error.Error) -> Refusal {
  Log.line("can't save a change: {failure}")
  if failure.had_no_effect() {
    Refusal(:unavailable, "the change couldn't be saved")
  } else {
    Refusal(:outcome_unknown, "the change may or may not have been saved")
  }
}

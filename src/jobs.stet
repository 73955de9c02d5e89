// The calls that may take a while. Their heavy work runs on helper threads.
import cores
import tasks
import ./calls { Calls, Job }
import ./drafts { Manuscript }
import ./excerpts
import ./memory
import ./protocol { CallId, Found, GetExcerpt, Progress, Reply, Result, Search, Summary }
import ./refusal { Refusal }
import ./revisions
import ./search
import ./state { database }

// Runs a connection's jobs as they arrive, until it's canceled.
pub fn run_all() {
  tasks.workers(() => Calls.changes().wait_for_item(() => Calls.next_job()), job => run(job))
}

fn run(job: Job) {
  // A job's replies all go to its own call, and it sends nothing after the last.
  claim before Calls.add_notice(id, _) { id == job.id and not Calls.finish called }
  claim before Calls.finish(id, _) { id == job.id }
  claim Calls.finish.calls.size == 1

  line = tasks.cancel_when(
    () => tasks.isolated(() => last_reply(job).to_line(job.id)),
    () => {
      _ = Calls.changes().wait_until(forever, () => Calls.is_canceled(job.id))
    },
  ) catch tasks.StopReport(_) {
    Reply.error(Refusal(:internal, "the call was stopped")).to_line(job.id)
  }

  Calls.finish(job.id, line)
}

fn last_reply(job: Job) -> Reply {
  Reply.result(match job.work {
    :search(args) => run_search(job.id, args)
    :excerpt(args) => run_excerpt(args)
    :index(manuscript) => run_index(job.id, manuscript.value)
  }) catch e {
    Reply.error(e)
  }
}

// Sends a hit or a progress notice, as soon as the client has kept up with the earlier ones.
fn notify(id: CallId, notice: Reply) fails Refusal {
  if not Calls.changes().wait_until(forever, () => Calls.has_room()) { fail refusal.interrupted() }
  Calls.add_notice(id, notice.to_line(id))
}

fn run_search(id: CallId, args: Search) -> Result fails Refusal {
  clauses = args.query.clauses()

  // This is the search's only look at the state, so the aircraft and all the revisions are from
  // one moment, however long its hits take to send.
  (aircraft, library) = database.state().library_for(args.aircraft, args.manual)
  ranking = cores.compute(() => search.rank(library, aircraft, clauses, args.limit))
    else fail refusal.interrupted()

  searched = library.map(revision => revision.heading)
  for hit in ranking.hits {
    heading = searched[hit.manual]
    notify(id, :hit(Found {
      manual: heading.manual,
      revision: heading.revision,
      passage: hit.passage.id,
      score: hit.score,
    }))
  }

  :searched(Summary { total: ranking.total, searched })
}

fn run_excerpt(args: GetExcerpt) -> Result fails Refusal {
  clauses = args.query.clauses()
  (aircraft, library) = database.state().library_for(args.aircraft, args.manual)
  revision = library[0]
  if revision.heading.revision != args.revision {
    fail Refusal(:superseded, "{args.manual} is at revision {revision.heading.revision}")
  }

  excerpt = cores.compute(
    () => excerpts.excerpt(revision.value, aircraft, args.passage, clauses, args.context)
  ) else fail refusal.interrupted()

  :fragments(excerpt.fragments)
}

fn run_index(id: CallId, manuscript: Manuscript) -> Result fails Refusal {
  // Only a call that's past canceling changes the library, and only to a whole revision.
  claim before state.publish(published) {
    Calls.start_publishing(id: id) returned true and published.is_index_of(manuscript)
  }

  // An editor is only told that a revision is published once it's on disk.
  claim if succeeds {
    state.publish returned _ and result is :published(heading) and heading == manuscript.heading
  }

  total = manuscript.heading.passage_count
  revision = revisions.index(manuscript, indexed => {
    memory.check_room_to_grow()
    notify(id, :progress(Progress { indexed, total }))

    // Give the connection a turn, so that a cancel that has already arrived is read in time.
    if not tasks.yield_now() { fail refusal.interrupted() }
  })

  if not Calls.start_publishing(id) { fail refusal.canceled() }
  state.publish(Frozen.of(revision))
  :published(manuscript.heading)
}

// The calls that may take a while. Their heavy work runs on helper threads.
import cores
import tasks
import server/saved_state
import ./calls { Calls, Job, wait_for_room, wait_in_line }
import ./drafts { Manuscript, RevisionNumber }
import ./excerpts { are_highlights_of }
import ./fleet { Aircraft, Name }
import ./manual_tasks { is_task_from, joined }
import ./memory
import ./passages { Passage }
import ./protocol {
  CallId, SentExcerpt, SentHit, GetExcerpt, Progress, ReadTask, Reply, Result, Search,
  SearchSummary, TaskPassage, TaskSummary,
}
import ./queries { Clauses }
import ./refusal { Refusal }
import ./revisions { Revision }
import ./search { Ranking, have_their_titles, wanted_from }
import ./segments { Batch }
import ./state { State, database }

// Runs a connection's jobs as they arrive, until it's canceled.
pub fn run_all() {
  tasks.workers(() => Calls.changes().wait_for_item(() => Calls.next_job()), job => run(job))
}

fn run(job: Job) {
  // A job's replies all go to its own call, and it sends nothing after the last.
  claim before Calls.add_notice(id, _) { id == job.id and not Calls.finish called }
  claim before Calls.finish(id, _) { id == job.id }
  claim Calls.finish.calls.size == 1

  line = tasks.cancel_when(
    () => tasks.isolated(() => {
      last_line = last_reply(job).to_line(job.id)
      _ = wait_in_line(job.id, last_line.size)  // Even a call that's interrupted has to end.
      last_line
    }),
    () => {
      _ = Calls.changes().wait_until(forever, () => Calls.is_canceled(job.id))
    },
  ) catch tasks.StopReport(_) {
    Reply.error(Refusal(:internal, "the call was stopped")).to_line(job.id)
  }

  Calls.finish(job.id, line)
}

fn last_reply(job: Job) -> Reply {
  Reply.result(match job.work {
    :search(args) => run_search(job.id, args)
    :excerpt(args) => run_excerpt(args)
    :read_task(args) => run_read_task(job.id, args)
    :index(manuscript) => run_index(job.id, manuscript.value)
  }) catch e {
    Reply.error(e)
  }
}

// Sends a reply that isn't a call's last, as soon as the client has kept up with the earlier ones.
fn notify(id: CallId, take notice: Reply) fails Refusal {
  claim before Calls.add_notice(to, line) { to == id and line == (old notice).to_line(id) }
  claim Calls.add_notice.calls.size == if succeeds { 1 } else { 0 }

  next_line = notice.to_line(id)
  _ = take notice  // A stalled call holds just one copy.
  if not wait_for_room(id, next_line.size) { fail refusal.interrupted() }
  Calls.add_notice(id, next_line)
}

spec fn has_looked_up(
  aircraft_name: Name,
  manual: Name?,
  aircraft: Aircraft,
  library: [Frozen<Revision>],
) -> Bool {
  any saved_state.Database<State>.state(_) returned saved {
    saved.is_library_for(aircraft_name, manual, aircraft, library)
  }
}

fn run_search(id: CallId, args: Search) -> Result fails Refusal {
  // Its hits are the ranking for the named aircraft's own record, in the current revisions of its
  // model's manuals, and so are its total and the revisions that it names.
  claim before send_hits(to, library, ranking) {
    to == id
      and any State.library_for returned found {
        has_looked_up(args.aircraft, args.manual, found.0, library)
          and ranking.only_applies_to(found.0, library)
          and have_their_titles(ranking.hits, found.0, library)
          and ranking.is_complete(
            wanted_from(library, found.0, args.query.clauses(), args.task),
            args.limit else 20,
          )
      }
  }

  claim if succeeds {
    any send_hits returned summary { result is :searched(sent) and sent == summary }
  }

  claim saved_state.Database.state.calls.size <= 1 and send_hits.calls.size <= 1
  claim never uses notify except [send_hits]

  clauses = args.query.clauses()

  // This is the search's only look at the state, so the aircraft and all the revisions are from
  // one moment, however long its hits take to send.
  (aircraft, library) = database.state().library_for(args.aircraft, args.manual)
  :searched(
    send_hits(id, library, rank_on_helper(library, aircraft, clauses, args.max_hits(), args.task))
  )
}

fn rank_on_helper(
  library: [Frozen<Revision>],
  aircraft: Aircraft,
  clauses: Clauses,
  limit: Size,
  task: Name?,
) -> Ranking fails Refusal {
  claim if succeeds { result.only_applies_to(aircraft, library) }
  claim if succeeds { have_their_titles(result.hits, aircraft, library) }
  claim if succeeds {
    result.is_complete(wanted_from(library, aircraft, clauses, task), limit)
  }

  cores.compute(() => search.rank(library, aircraft, clauses, limit, task))
    else fail refusal.interrupted()
}

fn send_hits(id: CallId, library: [Frozen<Revision>], ranking: Ranking) -> SearchSummary
    fails Refusal {
  // It sends the hits in order, each under its own manual and revision, and no others.
  claim before notify(to, notice) {
    to == id
      and ranking.hits.get(notify.calls.size) is some(hit)
      and library.get(hit.manual) is some(revision)
      and notice is :hit(sent)
      and sent.manual == revision.heading.manual
      and sent.revision == revision.heading.revision
      and sent.passage == hit.passage.id
      and identical(sent.score, hit.score)
      and sent.task == hit.passage.task
      and sent.kind == hit.passage.kind_in_task()
      and sent.title == hit.title
  }

  claim if succeeds {
    notify.calls.size == ranking.hits.size
      and notify never failed
      and result.total == ranking.total
      and result.searched == library.map(revision => revision.heading)
  }

  searched = library.map(revision => revision.heading)
  for hit in ranking.hits {
    heading = searched[hit.manual]
    notify(id, :hit(SentHit {
      manual: heading.manual,
      revision: heading.revision,
      passage: hit.passage.id,
      score: hit.score,
      task: hit.passage.task,
      kind: hit.passage.kind_in_task(),
      title: hit.title,
    }))
  }

  SearchSummary { total: ranking.total, searched }
}

fn run_excerpt(args: GetExcerpt) -> Result fails Refusal {
  // It's cut for the named aircraft's own record, from the named revision while that's current.
  claim before excerpts.excerpt(revision, aircraft, passage, asked, context) {
    args.query.clauses() returns asked
      and passage == args.passage
      and context == args.context
      and revision.heading.revision == args.revision
      and any State.library_for returned found {
        has_looked_up(args.aircraft, args.manual, aircraft, found.1)
          and found.1.first() is some(current)
          and identical(current.value, revision)
      }
  }

  claim if succeeds {
    any excerpts.excerpt returned excerpt {
      result is :excerpt(sent)
        and sent.fragments == excerpt.fragments
        and sent.warnings == excerpt.warnings
    }
  }

  clauses = args.query.clauses()
  (aircraft, revision) = look_up_manual(args.aircraft, args.manual, args.revision)
  excerpt = cores.compute(
    () => excerpts.excerpt(revision.value, aircraft, args.passage, clauses, args.context)
  ) else fail refusal.interrupted()

  :excerpt(SentExcerpt { fragments: excerpt.fragments, warnings: excerpt.warnings })
}

// Returns the named aircraft's record and the named manual's current revision, which has to be the
// one that's `asked` for, if any is.
fn look_up_manual(
  aircraft_name: Name,
  manual: Name,
  asked: RevisionNumber?,
) -> (Aircraft, Frozen<Revision>) fails Refusal {
  (aircraft, library) = database.state().library_for(aircraft_name, manual)

  // Only a manual's current revision is kept, and `library_for` has refused a manual that has none.
  [revision] = library else panic("a manual that's named has just one revision")
  heading = revision.heading
  if asked is some(number) and number != heading.revision {
    fail Refusal(:superseded, "{heading.manual} is at revision {heading.revision}")
  }

  (aircraft, revision)
}

fn run_read_task(id: CallId, args: ReadTask) -> Result fails Refusal {
  // It sends all of the task that applies to the named aircraft's own record, from the manual's
  // current revision, and only if that's the one that was asked for. With `from`, it sends the rest
  // of the task from that very passage, or else nothing.
  claim before send_task(to, batches, _) {
    to == id
      and any State.library_for returned found {
        has_looked_up(args.aircraft, args.manual, found.0, found.1)
          and found.1.first() is some(current)
          and (args.revision else current.heading.revision) == current.heading.revision
          and is_task_from(batches, current.value, args.task, found.0, args.from)
      }
  }

  // An id is never looked up in a revision that the caller didn't name.
  claim before send_task(_, _, _) { args.from is none or args.revision is not none }

  claim before send_task(_, _, asked) {
    match args.query {
      some(query) => query.clauses() returns parsed and asked == parsed
      none => asked is none
    }
  }

  // The result follows all of those passages, and names that revision.
  claim if succeeds {
    result is :task(summary)
      and any send_task returned total { summary.total == total }
      and every State.library_for returned found {
        found.1.first() is some(current) and summary.revision == current.heading.revision
      }
  }

  claim saved_state.Database.state.calls.size <= 1 and send_task.calls.size <= 1
  claim never uses notify except [send_task]

  if args.from is not none and args.revision is none {
    fail Refusal(:bad_request, "`from` needs the `revision` that its id is from")
  }

  clauses = args.query.map(query => query.clauses())

  // As in a search, this is the only look at the state.
  (aircraft, revision) = look_up_manual(args.aircraft, args.manual, args.revision)
  total = send_task(id, select_on_helper(revision, args.task, aircraft, args.from), clauses)
  :task(TaskSummary { revision: revision.heading.revision, total })
}

fn select_on_helper(
  revision: Frozen<Revision>,
  task: Name,
  aircraft: Aircraft,
  from: Name?,
) -> List<Batch> fails Refusal {
  claim if succeeds { is_task_from(result, revision.value, task, aircraft, from) }

  cores.compute(() => match from {
    some(id) => manual_tasks.pick_up(revision.value, task, aircraft, id)
    none => manual_tasks.select(revision.value, task, aircraft)
  }) else fail refusal.interrupted()
}

// Returns how many passages it sent.
fn send_task(id: CallId, batches: [Batch], clauses: Clauses?) -> Size fails Refusal {
  // It sends the passages whole and in order, and stops at the first that it can't. So however it
  // ends, no step has gone ahead of a warning.
  claim before notify(to, notice) {
    to == id
      and notify never failed
      and joined(batches).get(notify.calls.size) is some(passage)
      and notice is :passage(sent)
      and is_reply_for(sent, passage, clauses)
  }

  claim if succeeds {
    result == joined(batches).size and notify.calls.size == result and notify never failed
  }

  var total: Size = 0
  for batch in batches {
    replies = cores.compute(() => batch.map(passage => reply_for(passage, clauses)))
      else fail refusal.interrupted()
    for reply in take replies { notify(id, :passage(reply)) }
    total += batch.size
  }

  total
}

spec fn is_reply_for(sent: TaskPassage, passage: Passage, clauses: Clauses?) -> Bool {
  sent.id == passage.id
    and sent.kind == (passage.kind else :step)
    and sent.text == passage.text
    and match clauses {
      some(asked) => are_highlights_of(sent.highlights, passage.text, asked)
      none => sent.highlights.is_empty()
    }
}

fn reply_for(passage: Frozen<Passage>, clauses: Clauses?) -> TaskPassage {
  claim is_reply_for(result, passage, clauses)

  kind = passage.kind_in_task() else panic("only the passages of a task are read")
  highlights = clauses.map(asked => excerpts.highlights(passage, asked)) else []
  TaskPassage { id: passage.id, kind, text: passage.text, highlights }
}

fn run_index(id: CallId, manuscript: Manuscript) -> Result fails Refusal {
  // Only a call that's past canceling changes the library, and only to a whole revision.
  claim before state.publish(published) {
    Calls.start_publishing(id: id) returned true and published.is_index_of(manuscript)
  }

  // An editor is only told that a revision is published once it's on disk.
  claim if succeeds {
    state.publish returned _ and result is :published(heading) and heading == manuscript.heading
  }

  // A refusal never follows a save that worked.
  claim succeeds or not state.publish returned _

  total = manuscript.heading.passage_count
  revision = revisions.index(manuscript, indexed => {
    memory.check_room_to_grow()
    notify(id, :progress(Progress { indexed, total }))
  })

  // Give the connection a turn, so that a cancel that has already arrived is read in time. A
  // yield isn't enough, since the connection lets other tasks go first between two lines.
  if tasks.sleep(1ms) is not :woke { fail refusal.interrupted() }
  if not Calls.start_publishing(id) { fail refusal.canceled() }
  state.publish(Frozen.of(revision))
  :published(manuscript.heading)
}

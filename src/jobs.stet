// The calls that may take a while. Their heavy work runs on helper threads.
import cores
import ./drafts { Manuscript }
import ./excerpts
import ./protocol { Found, GetExcerpt, Progress, Reply, Result, Search, Summary }
import ./refusal { Refusal }
import ./revisions
import ./search
import ./state { database }

pub fn run_search(args: Search, notify: fn(Reply)) -> Result fails Refusal {
  clauses = args.query.clauses()

  // This is the search's only look at the state, so the aircraft and all the revisions are from
  // one moment, however long its hits take to send.
  (aircraft, library) = database.state().library_for(args.aircraft, args.manual)
  ranking = cores.compute(() => search.rank(library, aircraft, clauses, args.limit))
    else fail refusal.interrupted()

  searched = library.map(revision => revision.heading)
  for hit in ranking.hits {
    heading = searched[hit.manual]
    notify(:hit(Found {
      manual: heading.manual,
      revision: heading.revision,
      passage: hit.passage.id,
      score: hit.score,
    }))
  }

  :searched(Summary { total: ranking.total, searched })
}

pub fn run_excerpt(args: GetExcerpt) -> Result fails Refusal {
  clauses = args.query.clauses()
  (aircraft, library) = database.state().library_for(args.aircraft, args.manual)
  revision = library[0]
  if revision.heading.revision != args.revision {
    fail Refusal(:superseded, "{args.manual} is at revision {revision.heading.revision}")
  }

  excerpt = cores.compute(
    () => excerpts.excerpt(revision.value, aircraft, args.passage, clauses, args.context)
  ) else fail refusal.interrupted()

  :fragments(excerpt.fragments)
}

pub fn run_index(manuscript: Manuscript, notify: fn(Reply)) -> Result fails Refusal {
  total = manuscript.heading.passage_count
  revision = revisions.index(manuscript, indexed => notify(:progress(Progress { indexed, total })))
  state.publish(Frozen.of(revision))
  :published(manuscript.heading)
}

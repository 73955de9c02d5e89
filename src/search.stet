// Finds the passages that apply to an aircraft and match a query, and ranks them by BM25.
part search/scores

import ./fleet { Aircraft, Configuration, Name }
import ./manual_tasks { title_in }
import ./matching { matches, matches_all }
import ./passages { Passage, is_covered_by, is_meant_for }
import ./queries { Clause, Clauses }
import ./revisions { Revision, passages_of }
import ./segments { Segment, is_in_passage }

// `manual` is a position in the list of revisions that was searched, and `title` is that of the
// passage's task.
pub data Hit { manual: Size, passage: Frozen<Passage>, score: F64, title: Text? = none }

// The best hits come first, and ties stay in the manuals' own order. `total` also counts the hits
// that were over the limit.
pub data Ranking { hits: List<Hit>, total: Size }

// A `task` narrows what's found, and doesn't change a score.
pub fn rank(
  library: [Frozen<Revision>],
  aircraft: Aircraft,
  clauses: Clauses,
  limit: Size,
  task: Name? = none,
) -> Ranking {
  require library.all(revision => revision.heading.model == aircraft.model)
  claim result.only_applies_to(aircraft, library)
  claim result.is_complete(wanted_from(library, aircraft, clauses, task), limit)
  claim have_their_titles(result.hits, aircraft, library)

  var hits = find_hits(library, aircraft, clauses, task)
  spec unsorted = hits
  total = hits.size
  hits.sort_by(hit => -hit.score)
  prove is_permutation(entries_of(hits), entries_of(unsorted))
  hits.truncate(limit)
  Ranking { hits: with_titles(hits, library, aircraft), total }
}

fn with_titles(hits: [Hit], library: [Frozen<Revision>], aircraft: Aircraft) -> List<Hit> {
  proved require every hit in hits { hit.manual < library.size }
  claim entries_of(result) == entries_of(hits) and have_their_titles(result, aircraft, library)

  var wanted = List.filled(library.size, Set<Name>())
  for done, hit in hits {
    invariant wanted.size == library.size and every earlier in hits[..done] {
      if earlier.passage.task is some(task) { wanted[earlier.manual].has(task) }
    }

    if hit.passage.task is some(task) { wanted[hit.manual].add(task) }
  }

  titles = List.filled_by(
    library.size,
    manual => manual_tasks.titles(library[manual].value, wanted[manual], aircraft),
  )

  hits.map(hit => Hit {
    ..hit,
    title: if hit.passage.task is some(task) { titles[hit.manual].get(task) } else { none },
  })
}

fn find_hits(
  library: [Frozen<Revision>],
  aircraft: Aircraft,
  clauses: Clauses,
  task: Name?,
) -> List<Hit> {
  claim entries_of(result) == wanted_from(library, aircraft, clauses, task)
  claim Ranking { hits: result, total: 0 }.only_applies_to(aircraft, library)

  scores = score_passages(library, clauses)
  configuration = Configuration(aircraft)
  var hits = List<Hit>(), at = 0
  for manual, revision in library {
    invariant at == all_passages(library[..manual]).size
    invariant entries_of(hits) == wanted_from(library[..manual], aircraft, clauses, task)
    invariant Ranking { hits, total: 0 }.only_applies_to(aircraft, library)

    spec earlier = entries_of(hits)
    spec first = at
    prove all_passages(library)
      == all_passages(library[..manual])
        + passages_of(revision.segments)
        + all_passages(library[manual + 1..])
    for done, segment in revision.segments {
      invariant at == first + passages_of(revision.segments[..done]).size
      invariant entries_of(hits)
        == earlier
          + wanted_in(passages_of(revision.segments[..done]), manual, aircraft, clauses, task)
      invariant Ranking { hits, total: 0 }.only_applies_to(aircraft, library)

      spec before = entries_of(hits)
      spec start = at
      prove passages_of(revision.segments)
        == passages_of(revision.segments[..done])
          + segment.passages
          + passages_of(revision.segments[done + 1..])
      prove every number, passage in segment.passages {
        all_passages(library).get(start + number) == passage
      }

      for number, passage in segment.passages {
        invariant at == start + number
        invariant entries_of(hits)
          == before + wanted_in(segment.passages[..number], manual, aircraft, clauses, task)
        invariant Ranking { hits, total: 0 }.only_applies_to(aircraft, library)

        if scores[at] is some(score)
            and (task.map(name => passage.is_under(name)) else true)
            and passage.is_applicable(configuration) {
          hits.push(Hit { manual, passage, score })
        }

        at += 1
      }
    }
  }

  hits
}

// ## What a ranking has to be

// Each hit is for this aircraft, and is in the revision that it names.
pub spec fn Ranking.only_applies_to(self, aircraft: Aircraft, library: [Frozen<Revision>]) -> Bool {
  every hit in @hits {
    is_meant_for(hit.passage, aircraft)
      and hit.manual < library.size
      and library[hit.manual].holds(hit.passage)
  }
}

// A hit's title is the first in its own revision and task that's for this aircraft.
pub spec fn have_their_titles(
  hits: [Hit],
  aircraft: Aircraft,
  library: [Frozen<Revision>],
) -> Bool {
  every hit in hits {
    library.get(hit.manual) is some(revision) and match hit.passage.task {
      some(task) => hit.title == title_in(passages_of(revision.segments), task, aircraft)
      none => hit.title is none
    }
  }
}

// It counts all of the wanted passages, and has as many of them as the limit allows, none twice.
pub spec fn Ranking.is_complete(self, wanted: [Entry], limit: Int) -> Bool {
  @total == wanted.size
    and @hits.size == min(limit, wanted.size)
    and every entry in entries_of(@hits) {
      entries_of(@hits).count_of(entry) <= wanted.count_of(entry)
    }
    and (wanted.size > limit or is_permutation(entries_of(@hits), wanted))
}

// A passage, and which of the revisions it's from.
pub spec data Entry { manual: Int, passage: Frozen<Passage> }

pub spec fn entries_of(hits: [Hit]) -> [Entry] {
  hits.map(hit => Entry { manual: hit.manual, passage: hit.passage })
}

// The passages that apply to the aircraft and match all of the clauses, under `task` if there's
// one.
pub spec fn wanted_from(
  library: [Frozen<Revision>],
  aircraft: Aircraft,
  clauses: [Clause],
  task: Name?,
) -> [Entry] {
  revision = library.last() else return []
  manual = library.size - 1
  wanted_from(library[..manual], aircraft, clauses, task)
    + wanted_in(passages_of(revision.segments), manual, aircraft, clauses, task)
}

spec fn wanted_in(
  contents: [Frozen<Passage>],
  manual: Int,
  aircraft: Aircraft,
  clauses: [Clause],
  task: Name?,
) -> [Entry] {
  contents
    .filter(
      passage => is_meant_for(passage, aircraft)
        and matches_all(passage.text, clauses)
        and if task is some(name) { is_covered_by(passage, name) }
    )
    .map(passage => Entry { manual, passage })
}

spec fn all_passages(library: [Frozen<Revision>]) -> [Frozen<Passage>] {
  library.flat_map(revision => passages_of(revision.segments))
}

// Finds the passages that apply to an aircraft and match a query, and ranks them by BM25.
import ./fleet { Aircraft }
import ./passages { Passage, is_meant_for }
import ./queries { Clause, Clauses }
import ./revisions { Revision }

// BM25's usual settings, which it calls k1 and b.
const saturation = 1.2
const length_penalty = 0.75

// `manual` is a position in the list of revisions that was searched.
pub data Hit { manual: Size, passage: Frozen<Passage>, score: F64 }

// The best hits come first, and ties stay in the manuals' own order. `total` also counts the hits
// that were over the limit.
pub data Ranking { hits: List<Hit>, total: Size }

// Each hit is for this aircraft, and is in the revision that it names.
pub spec fn Ranking.only_applies_to(self, aircraft: Aircraft, library: [Frozen<Revision>]) -> Bool {
  every hit in @hits {
    is_meant_for(hit.passage, aircraft)
      and hit.manual < library.size
      and library[hit.manual].holds(hit.passage)
  }
}

pub fn rank(
  library: [Frozen<Revision>],
  aircraft: Aircraft,
  clauses: Clauses,
  limit: Size,
) -> Ranking {
  require library.all(revision => revision.heading.model == aircraft.model)
  claim result.only_applies_to(aircraft, library)

  scores = score_passages(library, clauses)
  var hits = List<Hit>(), at = 0
  for manual, revision in library {
    for segment in revision.segments {
      for passage in segment.passages {
        if scores[at] is some(score) and passage.is_applicable(aircraft) {
          hits.push(Hit { manual, passage, score })
        }

        at += 1
      }
    }
  }

  total = hits.size
  hits.sort_by(hit => -hit.score)
  hits.truncate(limit)
  Ranking { hits, total }
}

// Returns a score for each of the library's passages in order, or none if it misses a clause.
fn score_passages(library: [Frozen<Revision>], clauses: Clauses) -> List<F64?> {
  var lengths = List<u16>()
  for revision in library {
    for segment in revision.segments { lengths.extend(segment.word_counts) }
  }

  mean_length = F64(lengths.sum(length => Int(length))) / F64(lengths.size)
  var scores = List<F64?>.filled(lengths.size, 0.0)
  for clause in clauses {
    counts = count_occurrences(library, clause)
    weight = rarity(counts.count(count => count > 0), counts.size)
    for at, count in counts {
      scores[at] = if count > 0 and scores[at] is some(score) {
        score + weight * strength(count, F64(lengths[at]) / mean_length)
      } else {
        none
      }
    }
  }

  scores
}

fn count_occurrences(library: [Frozen<Revision>], clause: Clause) -> List<u16> {
  var counts = List<u16>()
  for revision in library {
    for segment in revision.segments {
      first = counts.size
      counts.grow_by(segment.passages.size, 0)
      for occurrence in segment.find(clause) { counts[first + occurrence.passage] += 1 }
    }
  }

  counts
}

fn rarity(matching: Int, passage_count: Int) -> F64 {
  (1.0 + (F64(passage_count - matching) + 0.5) / (F64(matching) + 0.5)).ln()
}

// Each further occurrence adds less, and counts for less in a long passage.
fn strength(occurrences: u16, relative_length: F64) -> F64 {
  damping = saturation * (1.0 - length_penalty + length_penalty * relative_length)
  F64(occurrences) * (saturation + 1.0) / (F64(occurrences) + damping)
}

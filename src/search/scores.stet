// Scores the passages that match a query by BM25, whether or not they apply.
part of search

// BM25's usual settings, which it calls k1 and b.
const saturation = 1.2
const length_penalty = 0.75

// Returns a score for each of the library's passages in order, or none if it misses a clause.
fn score_passages(library: [Frozen<Revision>], clauses: Clauses) -> List<F64?> {
  claim every at, passage in all_passages(library) {
    at < result.size and (result[at] is not none) == matches_all(passage.text, clauses)
  }

  var lengths = List<u16>()
  for revision in library {
    for segment in revision.segments { lengths.extend(segment.word_counts) }
  }

  mean_length = F64(lengths.sum(length => Int(length))) / F64(lengths.size)
  var scores = List<F64?>.filled(lengths.size, 0.0)
  for done, clause in clauses {
    invariant scores.size == lengths.size
      and (done == 0 or all_passages(library).size <= scores.size)
    invariant every at, passage in all_passages(library) {
      at >= scores.size or (scores[at] is not none) == matches_all(passage.text, clauses[..done])
    }

    counts = count_occurrences(library, clause)
    weight = rarity(counts.count(count => count > 0), counts.size)
    spec before = scores
    for at, count in counts {
      invariant scores.size == before.size and at <= scores.size

      scores[at] = if count > 0 and scores[at] is some(score) {
        score + weight * strength(count, F64(lengths[at]) / mean_length)
      } else {
        none
      }
    }
  }

  scores
}

fn count_occurrences(library: [Frozen<Revision>], clause: Clause) -> List<u16> {
  claim marks_matches(result, all_passages(library), clause)

  var counts = List<u16>()
  for manual, revision in library {
    invariant marks_matches(counts, all_passages(library[..manual]), clause)

    for done, segment in revision.segments {
      invariant marks_matches(
        counts,
        all_passages(library[..manual]) + passages_of(revision.segments[..done]),
        clause,
      )

      counts.extend(count_in_segment(segment.value, clause))
    }
  }

  counts
}

fn count_in_segment(segment: Segment, clause: Clause) -> List<u16> {
  claim marks_matches(result, segment.passages, clause)

  var counts = List.filled(segment.passages.size, u16(0))
  occurrences = segment.find(clause)
  prove every number, passage in segment.passages {
    matches(passage.text, clause) == is_in_passage(occurrences, number)
  } by {
    segments.found_where_matched(occurrences, passage.text, u16(number), clause)
  }

  for occurrence in occurrences { counts[occurrence.passage] += 1 }

  counts
}

spec fn marks_matches(counts: [u16], contents: [Frozen<Passage>], clause: Clause) -> Bool {
  counts.size == contents.size
    and every at, passage in contents { (counts[at] > 0) == matches(passage.text, clause) }
}

fn rarity(matching: Int, passage_count: Int) -> F64 {
  (1.0 + (F64(passage_count - matching) + 0.5) / (F64(matching) + 0.5)).ln()
}

// Each further occurrence adds less, and counts for less in a long passage.
fn strength(occurrences: u16, relative_length: F64) -> F64 {
  damping = saturation * (1.0 - length_penalty + length_penalty * relative_length)
  F64(occurrences) * (saturation + 1.0) / (F64(occurrences) + damping)
}

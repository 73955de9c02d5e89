// Finds words that are close together, in any order.
part of segments

// An occurrence of a clause's term number `term`.
data Sighting { occurrence: Occurrence, term: Size }

// Returns each single word that's part of a close enough group of all the terms.
fn Segment.find_near(self, terms: Terms, within: Size) -> List<Occurrence> {
  claim every found: Occurrence {
    result.has(found)
      == (found.passage < @passages.size
        and found.first == found.last
        and is_near(@passages[found.passage].text, terms, within, found.first))
  }

  var sightings = List<Sighting>()
  for number, term in terms {
    invariant are_sightings(sightings, @passages, terms[..number])

    occurrences = @find_word(term)
    if occurrences.is_empty() { return [] }

    spec earlier = sightings
    for done, occurrence in occurrences {
      invariant every seen: Sighting {
        sightings.has(seen)
          == (earlier.has(seen)
            or (seen.term == number and occurrences[..done].has(seen.occurrence)))
      }

      sightings.push(Sighting { occurrence, term: number })
    }
  }

  sightings.sort_by_int(sighting => sighting.occurrence.order())
  found = close_groups(sightings, terms.size, within)
  prove every word: Occurrence {
    is_in_group(sightings, sightings.size, terms.size, within, word)
      == (word.passage < @passages.size
        and word.first == word.last
        and is_near(@passages[word.passage].text, terms, within, word.first))
  } by {
    grouped_word_is_near(sightings, @passages, terms, within, word)
    near_word_is_grouped(sightings, @passages, terms, within, word)
  }

  found
}

fn close_groups(sightings: [Sighting], term_count: Size, within: Size) -> List<Occurrence> {
  proved require is_sorted(sightings)
  claim every word: Occurrence {
    result.has(word) == is_in_group(sightings, sightings.size, term_count, within, word)
  }

  // The window `start..end` slides over the sightings, and is always as wide as `within` allows.
  var found = List<Occurrence>(), end: Size = 0, found_up_to: Size = 0
  var counts = List.filled(term_count, 0), missing_terms: Int = term_count
  for start, leftmost in sightings {
    invariant every at in start..end { is_in_window(sightings, within, start, at) }
    invariant missing_terms == counts.count(count => count == 0)
    invariant every at in start..found_up_to { found.has(sightings[at].occurrence) }
    invariant every word: Occurrence {
      found.has(word) == is_in_group(sightings, start, term_count, within, word)
    }

    while sightings.get(end) is some(next)
        and next.occurrence.is_within(within, leftmost.occurrence) {
      invariant every at in start..end { is_in_window(sightings, within, start, at) }
      invariant are_counts(counts, sightings[start..end]) and counts.size == term_count
      invariant missing_terms == counts.count(count => count == 0)

      if counts[next.term] == 0 { missing_terms -= 1 }
      counts[next.term] += 1
      end += 1
    }

    // The window now has every sighting that's close enough, so its counts say which terms are
    // near.
    prove every at in 0..sightings.size {
      is_in_window(sightings, within, start, at) == (start <= at < end)
    }

    prove every term in 0..term_count {
      (counts[term] > 0) == has_term_in_window(sightings, within, start, term)
    }

    if missing_terms == 0 {
      spec earlier = found
      spec first_new = max(start, found_up_to)
      for at in max(start, found_up_to)..end {
        invariant every word: Occurrence {
          found.has(word)
            == (earlier.has(word) or any i in first_new..at { sightings[i].occurrence == word })
        }

        found.push(sightings[at].occurrence)
      }

      found_up_to = end
    }

    counts[leftmost.term] -= 1
    if counts[leftmost.term] == 0 { missing_terms += 1 }
  }

  found
}

fn Occurrence.is_within(self, distance: Size, earlier: Occurrence) -> Bool {
  @passage == earlier.passage and Int(@first) - earlier.first <= distance
}

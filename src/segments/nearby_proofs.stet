// Why the window that slides over sightings finds just the words that `is_near` describes.
part of segments

spec fn are_sightings(sightings: [Sighting], batch: [Frozen<Passage>], terms: [Text]) -> Bool {
  every seen: Sighting {
    word = seen.occurrence
    sightings.has(seen)
      == (seen.term < terms.size
        and word.passage < batch.size
        and word.first == word.last
        and has_term(batch[word.passage].text, word.first, terms[seen.term]))
  }
}

spec fn is_sorted(sightings: [Sighting]) -> Bool {
  every j in 0..sightings.size {
    every i in 0..j {
      sightings[i].occurrence.order() <= sightings[j].occurrence.order()
    }
  }
}

spec fn are_counts(counts: [Int], window: [Sighting]) -> Bool {
  every term, count in counts { count == window.count(seen => seen.term == term) }
}

// Whether sighting number `at` is in the window that begins with number `start`.
spec fn is_in_window(sightings: [Sighting], within: Size, start: Int, at: Int) -> Bool {
  0 <= start <= at < sightings.size
    and sightings[at].occurrence.is_within(within, sightings[start].occurrence)
}

spec fn has_term_in_window(sightings: [Sighting], within: Size, start: Int, term: Int) -> Bool {
  any at in 0..sightings.size {
    is_in_window(sightings, within, start, at) and sightings[at].term == term
  }
}

spec fn has_all_terms(sightings: [Sighting], term_count: Int, within: Size, start: Int) -> Bool {
  every term in 0..term_count { has_term_in_window(sightings, within, start, term) }
}

// Whether a word is in one of the first `window_count` windows, and that has all of the terms.
spec fn is_in_group(
  sightings: [Sighting],
  window_count: Int,
  term_count: Int,
  within: Size,
  word: Occurrence,
) -> Bool {
  any start in 0..window_count {
    has_all_terms(sightings, term_count, within, start) and any at in 0..sightings.size {
      is_in_window(sightings, within, start, at) and sightings[at].occurrence == word
    }
  }
}

proof fn grouped_word_is_near(
  sightings: [Sighting],
  batch: [Frozen<Passage>],
  terms: [Text],
  within: Size,
  word: Occurrence,
) {
  require is_sorted(sightings) and are_sightings(sightings, batch, terms)
  claim if is_in_group(sightings, sightings.size, terms.size, within, word) {
    word.passage < batch.size
      and word.first == word.last
      and is_near(batch[word.passage].text, terms, within, word.first)
  }

  prove every start, leftmost in sightings {
    if has_all_terms(sightings, terms.size, within, start) {
      has_all(
        batch[leftmost.occurrence.passage].text,
        terms,
        leftmost.occurrence.first,
        leftmost.occurrence.first + within,
      )
    }
  }
}

proof fn near_word_is_grouped(
  sightings: [Sighting],
  batch: [Frozen<Passage>],
  terms: [Text],
  within: Size,
  word: Occurrence,
) {
  require is_sorted(sightings) and are_sightings(sightings, batch, terms)
  require every passage in batch { words_in(passage.text).size < 1 << 16 }
  claim if word.passage < batch.size
      and word.first == word.last
      and is_near(batch[word.passage].text, terms, within, word.first) {
    is_in_group(sightings, sightings.size, terms.size, within, word)
  }

  if word.passage < batch.size and word.first == word.last {
    text = batch[word.passage].text
    prove every first in word.first - within..=word.first {
      if has_all(text, terms, first, first + within)
          and any term in terms { has_term(text, word.first, term) } {
        is_in_group(sightings, sightings.size, terms.size, within, word)
      }
    } by {
      stretch_is_in_window(sightings, batch, terms, within, word, first)
    }
  }
}

// The window that begins at a stretch's first sighting takes in all of the others.
proof fn stretch_is_in_window(
  sightings: [Sighting],
  batch: [Frozen<Passage>],
  terms: [Text],
  within: Size,
  word: Occurrence,
  first: Int,
) {
  require is_sorted(sightings) and are_sightings(sightings, batch, terms)
  require every passage in batch { words_in(passage.text).size < 1 << 16 }
  require word.passage < batch.size and word.first == word.last
  require first <= word.first <= first + within
  require has_all(batch[word.passage].text, terms, first, first + within)
  require any term in terms { has_term(batch[word.passage].text, word.first, term) }
  claim is_in_group(sightings, sightings.size, terms.size, within, word)

  text = batch[word.passage].text
  prove every term in 0..terms.size {
    every at in first..=first + within {
      if has_term(text, at, terms[term]) {
        sightings.has(Sighting {
          occurrence: Occurrence { ..word, first: u16(at), last: u16(at) },
          term,
        })
      }
    }
  }

  start = sightings.find_where(
    seen => seen.occurrence.passage == word.passage and seen.occurrence.first >= first
  ) else 0

  prove has_all_terms(sightings, terms.size, within, start)
}

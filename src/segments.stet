// The word-position index. A revision is indexed in segments of a few hundred passages, so that
// there's a place between any two to report progress or to stop.
import ./passages { Passage }
import ./queries { Clause, Terms }
import ./words

pub const max_passages = 2048

pub type Batch = List<Frozen<Passage>> where it.size <= max_passages

// A match in the segment's passage number `passage`, from word `first` through word `last`. A
// passage has no more words than bytes, so these numbers fit. Every list of occurrences is in order
// of passage and then of first word.
pub data Occurrence { passage: u16, first: u16, last: u16 }

pub type Segment {
  pub readonly passages: Batch,
  pub readonly word_counts: List<u16>,
  terms: Map<Text, List<Occurrence>>,
  parts: Map<Text, List<Occurrence>>,
}

pub fn index(batch: Batch) -> Segment {
  claim result.passages == batch

  var word_counts = List<u16>()
  var terms = Map<Text, List<Occurrence>>(), parts = Map<Text, List<Occurrence>>()
  for number, passage in batch {
    chars = passage.text.char_list()
    passage_words = words.split(chars)
    word_counts.push(u16(passage_words.size))
    for at, word in passage_words {
      terms.get_or_insert(word.term, [])
        .push(Occurrence { passage: u16(number), first: u16(at), last: u16(at) })
    }

    for part in words.part_numbers(chars, passage_words) {
      parts.get_or_insert(part.key, [])
        .push(Occurrence { passage: u16(number), first: u16(part.first), last: u16(part.last) })
    }
  }

  Segment { passages: batch, word_counts, terms, parts }
}

pub fn Segment.find(self, clause: Clause) -> List<Occurrence> {
  match clause {
    :phrase(terms) => @find_phrase(terms)
    :near(terms, within) => @find_near(terms, within)
    :part(key) => @parts.get(key) else []
  }
}

fn Segment.find_phrase(self, terms: Terms) -> List<Occurrence> {
  var found = copy @terms.get(terms[0]) else return []
  for term in terms[1..] { found = followed_by(found, @terms.get(term) else return []) }

  found
}

// Keeps the phrases that one of `next_words` comes straight after, and makes them a word longer.
fn followed_by(phrases: [Occurrence], next_words: [Occurrence]) -> List<Occurrence> {
  var longer = List<Occurrence>(), at: Size = 0
  for phrase in phrases {
    wanted = Occurrence { passage: phrase.passage, first: phrase.last + 1, last: phrase.last + 1 }
    while at < next_words.size and next_words[at].order() < wanted.order() { at += 1 }

    if next_words.get(at) == wanted { longer.push(Occurrence { ..phrase, last: wanted.last }) }
  }

  longer
}

// An occurrence of a clause's term number `term`.
data Sighting { occurrence: Occurrence, term: Size }

// Returns each single word that's part of a close enough group of all the terms.
fn Segment.find_near(self, terms: Terms, within: Size) -> List<Occurrence> {
  var sightings = List<Sighting>()
  for number, term in terms {
    for occurrence in @terms.get(term) else return [] {
      sightings.push(Sighting { occurrence, term: number })
    }
  }

  sightings.sort_by_int(sighting => sighting.occurrence.order())

  // The window `start..end` slides over the sightings, and is always as wide as `within` allows.
  var found = List<Occurrence>(), end: Size = 0, found_up_to: Size = 0
  var counts = List.filled(terms.size, 0), missing_terms: Int = terms.size
  for start, leftmost in sightings {
    while sightings.get(end) is some(next)
        and next.occurrence.is_within(within, leftmost.occurrence) {
      if counts[next.term] == 0 { missing_terms -= 1 }
      counts[next.term] += 1
      end += 1
    }

    if missing_terms == 0 {
      for at in max(start, found_up_to)..end { found.push(sightings[at].occurrence) }
      found_up_to = end
    }

    counts[leftmost.term] -= 1
    if counts[leftmost.term] == 0 { missing_terms += 1 }
  }

  found
}

fn Occurrence.is_within(self, distance: Size, earlier: Occurrence) -> Bool {
  @passage == earlier.passage and Int(@first) - earlier.first <= distance
}

fn Occurrence.order(self) -> Int { (Int(@passage) << 16) + @first }

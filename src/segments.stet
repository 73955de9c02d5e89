// The word-position index. A revision is indexed in segments of a few hundred passages, so that
// there's a place between any two to report progress or to stop.
part segments/postings, segments/phrases, segments/nearby, segments/nearby_proofs

import ./matching { has_all, has_term, is_match, is_near, is_part, is_phrase, parts_in, words_in }
import ./passages { Passage }
import ./queries { Clause, Terms }
import ./words { PartNumber, Word }

pub const max_passages = 2048

pub type Batch = List<Frozen<Passage>> where it.size <= max_passages

// A match in the segment's passage number `passage`, from word `first` through word `last`. A
// passage has no more words than bytes, so these numbers fit. Every list of occurrences is in order
// of passage and then of first word.
pub data Occurrence { passage: u16, first: u16, last: u16 }

fn Occurrence.order(self) -> Int { (Int(@passage) << 16) + @first }

pub type Segment {
  pub readonly passages: Batch,
  pub readonly word_counts: List<u16>,
  terms: Map<Text, List<Occurrence>>,
  parts: Map<Text, List<Occurrence>>,
}
  claim @word_counts.size == @passages.size
  claim every number, count in @word_counts { count == words_in(@passages[number].text).size }
  // The index lists every word and part number of every passage, and nothing else.
  claim lists_words_of(@terms, @passages) and is_in_order(@terms)
  claim lists_parts_of(@parts, @passages)

pub fn index(batch: Batch) -> Segment {
  claim result.passages == batch

  var word_counts = List<u16>(), terms = Postings(), parts = Postings()
  for number, passage in batch {
    invariant lists_words_of(terms, batch[..number]) and is_in_order(terms)
    invariant lists_parts_of(parts, batch[..number])

    chars = passage.text.char_list()
    passage_words = words.split(chars)
    part_numbers = words.part_numbers(chars, passage_words)
    prove passage_words == words_in(passage.text)
    prove part_numbers == parts_in(passage.text)
    word_counts.push(u16(passage_words.size))
    add_words(edit terms, u16(number), passage_words)
    add_parts(edit parts, u16(number), part_numbers)
  }

  Segment { passages: batch, word_counts, terms, parts }
}

// ## Finding

pub fn Segment.find(self, clause: Clause) -> List<Occurrence> {
  // It finds every match in the segment's passages, and nothing else.
  claim every found: Occurrence {
    result.has(found)
      == (found.passage < @passages.size
        and is_match(@passages[found.passage].text, clause, found.first, found.last))
  }

  match clause {
    :phrase(terms) => @find_phrase(terms)
    :near(terms, within) => @find_near(terms, within)
    :part(key) => @parts.get(key) else []
  }
}

// Whether the passage numbered `number` has one of these occurrences.
pub spec fn is_in_passage(occurrences: [Occurrence], number: Int) -> Bool {
  any found in occurrences { found.passage == number }
}

pub proof fn found_where_matched(
  occurrences: [Occurrence],
  text: Str,
  number: u16,
  clause: Clause,
) {
  require every found: Occurrence {
    found.passage != number
      or occurrences.has(found) == is_match(text, clause, found.first, found.last)
  }

  claim matching.matches(text, clause) == is_in_passage(occurrences, number)

  prove every first: u16 {
    every last: u16 {
      is_match(text, clause, first, last)
        == occurrences.has(Occurrence { passage: number, first, last })
    }
  }
}

fn Segment.find_word(self, term: Text) -> [Occurrence] {
  claim result == listed(@terms, term)

  // This follows from the Segment's claims, but the proofs that start from a word need it said.
  claim every number, passage in @passages {
    every at in 0..words_in(passage.text).size {
      word = Occurrence { passage: u16(number), first: u16(at), last: u16(at) }
      result.has(word) == has_term(passage.text, at, term)
    }
  }

  if @terms.get(term) is some(found) { found } else { [] }
}

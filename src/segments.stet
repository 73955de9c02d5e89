// The word-position index. A revision is indexed in segments of a few hundred passages, so that
// there's a place between any two to report progress or to stop.
import ./passages { Passage }
import ./queries { Clause, Terms }
import ./words

pub const max_passages = 2048

pub type Batch = List<Frozen<Passage>> where it.size <= max_passages

// A match in the segment's passage number `passage`, from word `first` through word `last`. A
// passage has no more words than bytes, so these numbers fit. Every list of occurrences is in order
// of passage and then of first word.
pub data Occurrence { passage: u16, first: u16, last: u16 }

pub type Segment {
  pub readonly passages: Batch,
  pub readonly word_counts: List<u16>,
  terms: Map<Text, List<Occurrence>>,
}

pub fn index(batch: Batch) -> Segment {
  claim result.passages == batch

  var word_counts = List<u16>(), terms = Map<Text, List<Occurrence>>()
  for number, passage in batch {
    passage_words = words.split(passage.text.char_list())
    word_counts.push(u16(passage_words.size))
    for at, word in passage_words {
      terms.get_or_insert(word.term, [])
        .push(Occurrence { passage: u16(number), first: u16(at), last: u16(at) })
    }
  }

  Segment { passages: batch, word_counts, terms }
}

pub fn Segment.find(self, clause: Clause) -> List<Occurrence> {
  match clause {
    :phrase(terms) => @find_phrase(terms)
  }
}

fn Segment.find_phrase(self, terms: Terms) -> List<Occurrence> {
  var found = copy @terms.get(terms[0]) else return []
  for term in terms[1..] { found = followed_by(found, @terms.get(term) else return []) }

  found
}

// Keeps the phrases that one of `next_words` comes straight after, and makes them a word longer.
fn followed_by(phrases: [Occurrence], next_words: [Occurrence]) -> List<Occurrence> {
  var longer = List<Occurrence>(), at: Size = 0
  for phrase in phrases {
    wanted = Occurrence { passage: phrase.passage, first: phrase.last + 1, last: phrase.last + 1 }
    while at < next_words.size and next_words[at].order() < wanted.order() { at += 1 }

    if next_words.get(at) == wanted { longer.push(Occurrence { ..phrase, last: wanted.last }) }
  }

  longer
}

fn Occurrence.order(self) -> Int { (Int(@passage) << 16) + @first }

// Finds words that follow one another.
part of segments

fn Segment.find_phrase(self, terms: Terms) -> List<Occurrence> {
  claim are_phrases(result, @passages, terms)

  var found = copy @find_word(terms[0])
  for length in 1..terms.size {
    invariant are_phrases(found, @passages, terms[..length]) and is_ascending(found)

    found = followed_by(found, @find_word(terms[length]))
  }

  found
}

spec fn are_phrases(list: [Occurrence], batch: [Frozen<Passage>], terms: [Text]) -> Bool {
  every found: Occurrence {
    list.has(found)
      == (found.passage < batch.size
        and is_phrase(batch[found.passage].text, terms, found.first, found.last))
  }
}

// Keeps the phrases that one of `next_words` comes straight after, and makes them a word longer.
fn followed_by(phrases: [Occurrence], next_words: [Occurrence]) -> List<Occurrence> {
  proved require is_ascending(phrases) and is_ascending(next_words)
  proved require every word in next_words { word.first == word.last }
  proved require every a in phrases {
    every b in phrases { a.last - a.first == b.last - b.first }
  }

  claim is_ascending(result) and are_extended(result, phrases, next_words)

  var longer = List<Occurrence>(), at: Size = 0
  for done, phrase in phrases {
    invariant is_ascending(longer) and are_extended(longer, phrases[..done], next_words)
    invariant at <= next_words.size
    invariant every later in phrases[done..] {
      every passed in next_words[..at] { passed.order() <= later.end_order() }
    }

    wanted = Occurrence { passage: phrase.passage, first: phrase.last + 1, last: phrase.last + 1 }
    while at < next_words.size and next_words[at].order() < wanted.order() { at += 1 }

    if next_words.get(at) == wanted { longer.push(Occurrence { ..phrase, last: wanted.last }) }
  }

  longer
}

spec fn are_extended(
  longer: [Occurrence],
  phrases: [Occurrence],
  next_words: [Occurrence],
) -> Bool {
  every found: Occurrence {
    longer.has(found)
      == (found.last > 0
        and phrases.has(Occurrence { ..found, last: u16(found.last - 1) })
        and next_words.has(Occurrence { ..found, first: found.last }))
  }
}

spec fn Occurrence.end_order(self) -> Int { (Int(@passage) << 16) + @last }

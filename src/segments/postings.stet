// The lists of where each word or part number occurs.
part of segments

type Postings = Map<Text, List<Occurrence>>

spec fn listed(postings: Postings, key: Text) -> [Occurrence] { postings.get(key) else [] }

spec fn lists_words_of(postings: Postings, batch: [Frozen<Passage>]) -> Bool {
  every term: Text {
    every found: Occurrence {
      listed(postings, term).has(found)
        == (found.passage < batch.size
          and found.first == found.last
          and has_term(batch[found.passage].text, found.first, term))
    }
  }
}

spec fn lists_parts_of(postings: Postings, batch: [Frozen<Passage>]) -> Bool {
  every key: Text {
    every found: Occurrence {
      listed(postings, key).has(found)
        == (found.passage < batch.size
          and is_part(batch[found.passage].text, key, found.first, found.last))
    }
  }
}

spec fn is_in_order(postings: Postings) -> Bool {
  every key: Text { is_ascending(listed(postings, key)) }
}

spec fn is_ascending(list: [Occurrence]) -> Bool {
  every j in 0..list.size {
    every i in 0..j { list[i].order() < list[j].order() }
  }
}

fn add_words(edit postings: Postings, passage: u16, passage_words: [Word]) {
  proved require is_in_order(postings)
  proved require every term: Text {
    every found in listed(postings, term) { found.passage < passage }
  }

  claim is_in_order(postings) and has_added_words(old postings, postings, passage, passage_words)

  for at, word in passage_words {
    invariant has_added_words(old postings, postings, passage, passage_words[..at])

    add(edit postings, word.term, Occurrence { passage, first: u16(at), last: u16(at) })
  }
}

spec fn has_added_words(before: Postings, after: Postings, passage: u16, added: [Word]) -> Bool {
  every term: Text {
    every found: Occurrence {
      is_new = found.passage == passage
        and found.first == found.last
        and found.first < added.size
        and added[found.first].term == term
      listed(after, term).has(found) == (listed(before, term).has(found) or is_new)
    }
  }
}

fn add_parts(edit postings: Postings, passage: u16, part_numbers: [PartNumber]) {
  claim has_added_parts(old postings, postings, passage, part_numbers)

  for part in part_numbers {
    add(edit postings, part.key, Occurrence {
      passage,
      first: u16(part.first),
      last: u16(part.last),
    })
  }
}

spec fn has_added_parts(
  before: Postings,
  after: Postings,
  passage: u16,
  added: [PartNumber],
) -> Bool {
  every key: Text {
    every found: Occurrence {
      is_new = found.passage == passage and any part in added {
        part.key == key and part.first == found.first and part.last == found.last
      }

      listed(after, key).has(found) == (listed(before, key).has(found) or is_new)
    }
  }
}

fn add(edit postings: Postings, key: Text, occurrence: Occurrence) {
  claim listed(postings, key) == listed(old postings, key) + [occurrence]
  claim every other: Text {
    other == key or listed(postings, other) == listed(old postings, other)
  }

  postings.get_or_insert(key, []).push(occurrence)
}

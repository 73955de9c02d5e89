// What it means for a text to match a query, for claims to refer to. Nothing here uses an index.
import ./queries { Clause }
import ./words { PartNumber, Word }

pub spec fn words_in(text: Str) -> [Word] {
  opaque
  try_words(text) else []
}

pub spec fn parts_in(text: Str) -> [PartNumber] {
  opaque
  try_parts(text) else []
}

// To a proof, these are none if the splitting panics or runs out of memory.
fn try_words(text: Str) -> List<Word>? { words.split(text.char_list()) }

fn try_parts(text: Str) -> List<PartNumber>? {
  chars = text.char_list()
  words.part_numbers(chars, words.split(chars))
}

pub spec fn matches_all(text: Str, clauses: [Clause]) -> Bool {
  every clause in clauses { matches(text, clause) }
}

// A passage has no more words than bytes, so their numbers fit in a u16.
pub spec fn matches(text: Str, clause: Clause) -> Bool {
  any first: u16 {
    any last: u16 { is_match(text, clause, first, last) }
  }
}

// Whether the text's character number `at` is part of a match for one of the clauses, or is in or
// between the `context` words on each side of one.
pub spec fn is_around_match(text: Str, clauses: [Clause], context: Int, at: Int) -> Bool {
  any first: u16 {
    any last: u16 {
      is_match_of_any(text, clauses, first, last)
        and is_in_words(text, first - context, last + context, at)
    }
  }
}

// Whether character `at` is around a match, or can be reached from there without meeting a break.
pub spec fn is_in_fragment(text: Str, clauses: [Clause], context: Int, at: Int) -> Bool {
  any from in 0..text.char_list().size {
    is_around_match(text, clauses, context, from) and has_no_break(text, from, at)
  }
}

// This is about the way from one character to another, not counting the first.
pub spec fn has_no_break(text: Str, from: Int, to: Int) -> Bool {
  every at in 0..text.char_list().size {
    if from < at <= to or to <= at < from { not is_break(text, at) }
  }
}

// A break is white space, unless it's inside a part number or is all that parts two digits.
pub spec fn is_break(text: Str, at: Int) -> Bool {
  chars = text.char_list()
  0 <= at < chars.size
    and chars[at].is_space()
    and not any part in parts_in(text) { is_in_words(text, part.first, part.last, at) }
    and not words.is_between_digits(chars, at)
}

pub spec fn is_match_of_any(text: Str, clauses: [Clause], first: Int, last: Int) -> Bool {
  any clause in clauses { is_match(text, clause, first, last) }
}

// Where there's no such word, the stretch runs on to that end of the text.
pub spec fn is_in_words(text: Str, first: Int, last: Int, at: Int) -> Bool {
  (words_in(text).get(first)?.span.start else 0) <= at
    and at < (words_in(text).get(last)?.span.end else text.char_list().size)
}

// Whether one part number has both the character `at` and the one before it.
pub spec fn cuts_part(text: Str, at: Int) -> Bool {
  any part in parts_in(text) {
    is_in_words(text, part.first, part.last, at - 1)
      and is_in_words(text, part.first, part.last, at)
  }
}

// Whether the text's word number `at` is this term.
pub spec fn has_term(text: Str, at: Int, term: Text) -> Bool {
  0 <= at < words_in(text).size and words_in(text)[at].term == term
}

// Whether the text's words `first` through `last` are a match for the clause.
pub spec fn is_match(text: Str, clause: Clause, first: Int, last: Int) -> Bool {
  match clause {
    :phrase(terms) => is_phrase(text, terms, first, last)
    :near(terms, within) => first == last and is_near(text, terms, within, first)
    :part(key) => is_part(text, key, first, last)
  }
}

pub spec fn is_phrase(text: Str, terms: [Text], first: Int, last: Int) -> Bool {
  last == first + terms.size - 1 and every i, term in terms { has_term(text, first + i, term) }
}

// Whether word `at` is one of the terms, and lies in a short enough stretch that has them all.
pub spec fn is_near(text: Str, terms: [Text], within: Int, at: Int) -> Bool {
  any term in terms { has_term(text, at, term) }
    and any start in at - within..=at { has_all(text, terms, start, start + within) }
}

pub spec fn has_all(text: Str, terms: [Text], first: Int, last: Int) -> Bool {
  every term in terms {
    any at in first..=last { has_term(text, at, term) }
  }
}

pub spec fn is_part(text: Str, key: Text, first: Int, last: Int) -> Bool {
  any part in parts_in(text) {
    part.key == key and part.first == first and part.last == last
  }
}

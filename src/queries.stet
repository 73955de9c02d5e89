// What a mechanic asks for.
import json { Json }
import unicode
import ./refusal { Refusal }
import ./words

const max_words = 64

// A query as it's sent. A passage has to match all of it.
pub data Query is Json {
  words: Text? = none,
  phrases: List<Text>? = none,
  near: List<Nearby>? = none,
  parts: List<Text>? = none,
}

// All of the words, in any order, with the last no more than `within` words after the first.
pub data Nearby is Json { words: Text, within: Size }

pub type Terms = List<Text> where it.size >= 1

// A single word is a phrase of one term.
pub type Clause = phrase(Terms) | near(terms: Terms, within: Size) | part(key: Text)

fn Clause.word_count(self) -> Size {
  match self {
    :phrase(terms) | :near(terms, _) => terms.size
    :part(_) => 1
  }
}

pub type Clauses = List<Clause> where it.size >= 1

pub fn Query.clauses(self) -> Clauses fails Refusal {
  var clauses = List<Clause>()

  // Something typed without a space, such as "O-ring", has to be found together.
  for typed in unicode.words(@words else "") {
    if Terms.of(terms_of(typed)) is some(terms) { clauses.push(:phrase(terms)) }
  }

  for phrase in @phrases else [] {
    terms = Terms.of(terms_of(phrase)) else fail Refusal(:bad_request, "a phrase has no words")
    clauses.push(:phrase(terms))
  }

  for nearby in @near else [] { clauses.push(nearby.clause()) }
  for part in @parts else [] { clauses.push(part_clause(part)) }

  if clauses.sum(clause => clause.word_count()) > max_words {
    fail Refusal(:bad_request, "a query can't have over {max_words} words")
  }

  Clauses.of(clauses) else fail Refusal(:bad_request, "the query has no words")
}

fn Nearby.clause(self) -> Clause fails Refusal {
  terms = terms_of(@words)
  if terms.size < 2 or Set.of(terms).size < terms.size {
    fail Refusal(:bad_request, "nearby words have to be two or more, and all different")
  }

  if @within < terms.size - 1 {
    fail Refusal(:bad_request, "{terms.size} words can't be within {@within} of each other")
  }

  :near(terms, @within)
}

fn part_clause(text: Str) -> Clause fails Refusal {
  chars = text.char_list()
  part_words = words.split(chars)
  if words.part_numbers(chars, part_words) is [part]
      and part.last - part.first + 1 == part_words.size {
    return :part(part.key)
  }

  fail Refusal(
    :bad_request,
    "each of the parts has to be one part number, with a digit and no spaces",
  )
}

fn terms_of(text: Str) -> List<Text> { words.split(text.char_list()).map(word => word.term) }

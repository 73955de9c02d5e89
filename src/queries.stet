// What a mechanic asks for.
import json { Json }
import unicode
import ./refusal { Refusal }
import ./words

const max_words = 64

// A query as it's sent. A passage has to match all of it.
pub data Query is Json { words: Text = "", phrases: List<Text> = [] }

pub type Terms = List<Text> where it.size >= 1

// A single word is a phrase of one term.
pub type Clause = phrase(Terms)

fn Clause.word_count(self) -> Size {
  match self {
    :phrase(terms) => terms.size
  }
}

pub type Clauses = List<Clause> where it.size >= 1

pub fn Query.clauses(self) -> Clauses fails Refusal {
  var clauses = List<Clause>()

  // Something typed without a space, such as "O-ring", has to be found together.
  for typed in unicode.words(@words) {
    if Terms.of(terms_of(typed)) is some(terms) { clauses.push(:phrase(terms)) }
  }

  for phrase in @phrases {
    terms = Terms.of(terms_of(phrase)) else fail Refusal(:bad_request, "a phrase has no words")
    clauses.push(:phrase(terms))
  }

  if clauses.sum(clause => clause.word_count()) > max_words {
    fail Refusal(:bad_request, "a query can't have over {max_words} words")
  }

  Clauses.of(clauses) else fail Refusal(:bad_request, "the query has no words")
}

fn terms_of(text: Str) -> List<Text> { words.split(text.char_list()).map(word => word.term) }

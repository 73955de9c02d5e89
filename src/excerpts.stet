// Cuts out the parts of a passage around a query's matches, and highlights them.
import json { Json }
import ./fleet { Aircraft, Name }
import ./passages { Passage, is_meant_for }
import ./queries { Clauses }
import ./refusal { Refusal }
import ./revisions { Revision }
import ./segments { Occurrence }
import ./spans { Span, is_covered }
import ./words { Word }

// How many words to show on each side of a match.
pub type Context = Int where 0 <= it <= 100

// `start` and `end` place the fragment in its passage. Its highlights count from its own start.
pub data Fragment is Json { start: Size, end: Size, text: Text, highlights: List<Span> }

pub data Excerpt { passage: Frozen<Passage>, fragments: List<Fragment> }

// With no `context`, the whole passage is one fragment.
pub fn excerpt(
  revision: Revision,
  aircraft: Aircraft,
  id: Name,
  clauses: Clauses,
  context: Context?,
) -> Excerpt fails Refusal {
  require revision.heading.model == aircraft.model
  claim if succeeds { is_meant_for(result.passage, aircraft) }
  claim if succeeds { result.passage.id == id and revision.holds(result.passage) }

  for segment in revision.segments {
    number = segment.passages.find_where(passage => passage.id == id) else continue
    passage = segment.passages[number]
    if not passage.is_applicable(aircraft) {
      fail Refusal(:not_applicable, "{id} doesn't apply to this aircraft")
    }

    var matches = List<Occurrence>()
    for clause in clauses {
      found = segment.find(clause).filter(occurrence => occurrence.passage == number)
      if found.is_empty() { fail Refusal(:no_match, "{id} doesn't match the query") }
      matches.append(found)
    }

    return Excerpt { passage, fragments: fragments_around(passage.text, matches, context) }
  }

  fail Refusal(:unknown_passage, "this revision has no passage {id}")
}

fn fragments_around(text: Str, matches: [Occurrence], context: Context?) -> List<Fragment> {
  chars = text.char_list()
  text_words = words.split(chars)
  matched = matches.map(it => Span {
    start: text_words[it.first].span.start,
    end: text_words[it.last].span.end,
  })

  shown: List<Span> = match context {
    none => [Span { start: 0, end: chars.size }]
    some(count) => matches.map(it => with_context(it, count, text_words, chars.size))
  }

  cut(chars, matched, shown)
}

// If there are fewer than `count` words on a side, this runs on to that end of the text.
fn with_context(found: Occurrence, count: Context, text_words: [Word], text_size: Size) -> Span {
  Span {
    start: text_words.get(Int(found.first) - count)?.span.start else 0,
    end: text_words.get(Int(found.last) + count)?.span.end else text_size,
  }
}

// Spans that overlap are merged, both as fragments and as highlights.
fn cut(chars: [Char], matched: [Span], shown: [Span]) -> List<Fragment> {
  // The fragments are just what's to be shown, unaltered.
  claim every at in 0..chars.size {
    is_covered(shown, at) == any fragment in result { fragment.start <= at < fragment.end }
  }

  claim every fragment in result {
    fragment.text.char_list() == chars[fragment.start..fragment.end]
  }

  // A character of a fragment is highlighted exactly when it's part of a match.
  claim every fragment in result {
    every at in 0..fragment.end - fragment.start {
      is_covered(fragment.highlights, at) == is_covered(matched, fragment.start + at)
    }
  }

  claim every fragment in result {
    every span in fragment.highlights { span.start < span.end <= fragment.end - fragment.start }
  }

  is_matched = spans.mark(chars.size, matched)
  spans.runs(spans.mark(chars.size, shown)).map(run => Fragment {
    start: run.start,
    end: run.end,
    text: Text.from_chars(chars[run.start..run.end]),
    highlights: spans.runs(is_matched[run.start..run.end]),
  })
}

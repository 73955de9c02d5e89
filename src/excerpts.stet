// Cuts out the parts of a passage around a query's matches, and highlights them.
import json { Json }
import ./fleet { Aircraft, Configuration, Name }
import ./manual_tasks { Warning, warnings_in }
import ./matching {
  cuts_part, has_no_break, is_around_match, is_break, is_in_fragment, is_in_words, is_match_of_any,
  matches_all, parts_in, words_in,
}
import ./passages { Passage, is_meant_for }
import ./queries { Clause, Clauses }
import ./refusal { Refusal }
import ./revisions { Revision, passages_of }
import ./segments { Occurrence, Segment }
import ./spans { Span, is_covered }
import ./words { Word }

// How many words to show on each side of a match.
pub type Context = Int where 0 <= it <= 100

// `start` and `end` place the fragment in its passage. Its highlights count from its own start.
pub data Fragment is Json { start: Size, end: Size, text: Text, highlights: List<Span> }

// Only a passage in a task has `warnings`.
pub data Excerpt { passage: Frozen<Passage>, fragments: List<Fragment>, warnings: List<Warning>? }

// With no `context`, the whole passage is one fragment. So is a warning, which could otherwise lose
// its "Do not".
pub fn excerpt(
  revision: Revision,
  aircraft: Aircraft,
  id: Name,
  clauses: Clauses,
  context: Context?,
) -> Excerpt fails Refusal {
  require revision.heading.model == aircraft.model
  claim if succeeds { is_meant_for(result.passage, aircraft) }
  claim if succeeds { result.passage.id == id and revision.holds(result.passage) }
  claim if succeeds { matches_all(result.passage.text, clauses) }
  claim if succeeds {
    are_fragments_of(
      result.fragments,
      result.passage.text,
      clauses,
      if result.passage.kind == :warning { none } else { context },
    )
  }

  claim if succeeds { show_values_whole(result.fragments, result.passage.text) }
  claim if succeeds {
    result.has_its_warnings(passages_of(revision.segments), aircraft)
  }

  // It's only refused if there's no such passage, or a search wouldn't return it.
  claim if fails {
    every segment in revision.segments { not segment.passages.any(passage => passage.id == id) }
      or any segment in revision.segments {
        any passage in segment.passages {
          passage.id == id
            and not (is_meant_for(passage, aircraft) and matches_all(passage.text, clauses))
        }
      }
  }

  for at, segment in revision.segments {
    number = segment.passages.find_where(passage => passage.id == id) else continue
    passage = segment.passages[number]
    if not passage.is_applicable(Configuration(aircraft)) {
      fail Refusal(:not_applicable, "{id} doesn't apply to this aircraft")
    }

    matches = find_matches(segment.value, u16(number), clauses)
      else fail Refusal(:no_match, "{id} doesn't match the query")
    shown_context = if passage.kind == :warning { none } else { context }
    return Excerpt {
      passage,
      fragments: fragments_around(passage.text, matches, shown_context, proof_only(clauses)),
      warnings: passage.task.map(
        task => manual_tasks.warnings_before(revision, at, number, task, aircraft)
      ),
    }
  }

  fail Refusal(:unknown_passage, "this revision has no passage {id}")
}

// Whether it has just those warnings of its passage's task that come before it and apply.
spec fn Excerpt.has_its_warnings(self, contents: [Frozen<Passage>], aircraft: Aircraft) -> Bool {
  task = @passage.task else return @warnings is none
  @warnings is some(warnings) and any at in 0..contents.size {
    contents[at] == @passage and warnings == warnings_in(contents[..at], task, aircraft)
  }
}

spec fn are_fragments_of(
  fragments: [Fragment],
  text: Str,
  clauses: [Clause],
  context: Context?,
) -> Bool {
  chars = text.char_list()

  // They show the matches with their context up to a break, or else the whole text, and no more.
  every at in 0..chars.size {
    is_shown(fragments, at)
      == (context is none or is_in_fragment(text, clauses, context else 0, at))
  }
    // Their text is unaltered, and a character is highlighted exactly when it's part of a match.
    and every fragment in fragments {
      fragment.start <= fragment.end <= chars.size
        and fragment.text.char_list() == chars[fragment.start..fragment.end]
        and every span in fragment.highlights {
          span.start < span.end <= fragment.end - fragment.start
        }
        and every at in 0..fragment.end - fragment.start {
          is_covered(fragment.highlights, at)
            == is_around_match(text, clauses, 0, fragment.start + at)
        }
    }
    // They're in order, and any that would overlap are merged.
    and every i in 1..fragments.size { fragments[i - 1].end < fragments[i].start }
    // No match is cut short or left out.
    and every at in 0..chars.size {
      is_shown(fragments, at) or not is_around_match(text, clauses, 0, at)
    }
}

// No fragment leaves out a character that touches it, such as the sign of -40, or begins or ends
// inside a part number.
spec fn show_values_whole(fragments: [Fragment], text: Str) -> Bool {
  every fragment in fragments {
    (text.char_list().get(fragment.start - 1) else ' ').is_space()
      and (text.char_list().get(fragment.end) else ' ').is_space()
      and not cuts_part(text, fragment.start)
      and not cuts_part(text, fragment.end)
  }
}

spec fn is_shown(fragments: [Fragment], at: Int) -> Bool {
  any fragment in fragments { fragment.start <= at < fragment.end }
}

// Returns the highlights of a whole passage, which has none unless it matches all of the clauses.
pub fn highlights(passage: Frozen<Passage>, clauses: Clauses) -> List<Span> {
  claim are_highlights_of(result, passage.text, clauses)

  // The passage is indexed on its own. Its segment can only be searched as a whole, which would be
  // done again for each of the segment's passages.
  matches = find_matches(segments.index([passage]), 0, clauses) else return []
  chars = passage.text.char_list()
  matched = spans_of(matches, passage.text, words.split(chars), proof_only(clauses))
  spans.runs(spans.mark(chars.size, matched))
}

// They cover just the matches of a text that has them all, in order, and any that touch are merged.
pub spec fn are_highlights_of(found: [Span], text: Str, clauses: [Clause]) -> Bool {
  every span in found { span.start < span.end <= text.char_list().size }
    and every i in 1..found.size { found[i - 1].end < found[i].start }
    and if matches_all(text, clauses) {
      every at in 0..text.char_list().size {
        is_covered(found, at) == is_around_match(text, clauses, 0, at)
      }
    } else {
      found.is_empty()
    }
}

// Returns all of the matches in one passage, or none if it misses a clause.
fn find_matches(segment: Segment, number: u16, clauses: Clauses) -> List<Occurrence>? {
  proved require number < segment.passages.size
  spec text = segment.passages[number].text
  claim (result is not none) == matches_all(text, clauses)
  claim if result is some(all) { are_matches(all, text, clauses) }

  var matches = List<Occurrence>()
  for done, clause in clauses {
    invariant matches_all(text, clauses[..done]) and are_matches(matches, text, clauses[..done])

    occurrences = segment.find(clause)
    proof segments.found_where_matched(occurrences, text, number, clause)
    found = occurrences.filter(occurrence => occurrence.passage == number)
    if found.is_empty() { return none }
    prove every first: u16 {
      every last: u16 {
        matching.is_match(text, clause, first, last)
          == found.has(Occurrence { passage: number, first, last })
      }
    }

    matches.append(found)
  }

  matches
}

spec fn are_matches(matches: [Occurrence], text: Str, clauses: [Clause]) -> Bool {
  every first: u16 {
    every last: u16 {
      is_match_of_any(text, clauses, first, last)
        == any it in matches { it.first == first and it.last == last }
    }
  }
}

fn fragments_around(
  text: Str,
  matches: [Occurrence],
  context: Context?,
  clauses: ProofOnly<List<Clause>>,
) -> List<Fragment> {
  proved require are_matches(matches, text, clauses)
  claim are_fragments_of(result, text, clauses, context)
  claim show_values_whole(result, text)

  chars = text.char_list()
  text_words = words.split(chars)
  prove text_words == words_in(text)
  matched = spans_of(matches, text, text_words, clauses)
  shown: List<Span> = match context {
    none => [Span { start: 0, end: chars.size }]
    some(count) => matches.map(it => with_context(it, count, text_words, chars.size))
  }

  spec width = context else 0
  prove every at in 0..chars.size {
    is_covered(shown, at)
      == (context is none
        or any it in matches { is_in_words(text, it.first - width, it.last + width, at) })
  }

  prove every at in 0..chars.size {
    is_covered(shown, at) == (context is none or is_around_match(text, clauses, width, at))
  }

  prove every at in 0..chars.size { is_covered(shown, at) or not is_covered(matched, at) }

  is_wanted = run_on_to_breaks(chars, text_words, shown, proof_only(text))
  prove every at in 0..chars.size {
    is_wanted[at] == (context is none or is_in_fragment(text, clauses, width, at))
  }

  cut(chars, matched, is_wanted)
}

// Returns the characters of each match.
fn spans_of(
  matches: [Occurrence],
  text: Str,
  text_words: [Word],
  clauses: ProofOnly<List<Clause>>,
) -> List<Span> {
  proved require text_words == words_in(text) and are_matches(matches, text, clauses)
  claim every at in 0..text.char_list().size {
    is_covered(result, at) == is_around_match(text, clauses, 0, at)
  }

  matches.map(it => Span {
    start: text_words[it.first].span.start,
    end: text_words[it.last].span.end,
  })
}

// Returns whether each character is in one of the spans, once those have run on to a break.
fn run_on_to_breaks(
  chars: [Char],
  text_words: [Word],
  shown: [Span],
  text: ProofOnly<Text>,
) -> List<Bool> {
  proved require chars == text.char_list() and text_words == words_in(text)
  claim result.size == chars.size
  claim every at in 0..chars.size {
    result[at]
      == any from in 0..chars.size { is_covered(shown, from) and has_no_break(text, from, at) }
  }

  claim every at in 0..chars.size { result[at] or not is_covered(shown, at) }
  claim every at in 1..chars.size {
    if result[at - 1] and not result[at] { chars[at].is_space() and not cuts_part(text, at) }
  }

  claim every at in 1..chars.size {
    if result[at] and not result[at - 1] { chars[at - 1].is_space() and not cuts_part(text, at) }
  }

  part_numbers = words.part_numbers(chars, text_words)
  prove part_numbers == parts_in(text)
  is_in_part = spans.mark(chars.size, part_numbers.map(part => Span {
    start: text_words[part.first].span.start,
    end: text_words[part.last].span.end,
  }))

  breaks = List.filled_by(
    chars.size,
    at => chars[at].is_space() and not is_in_part[at] and not words.is_between_digits(chars, at),
  )

  prove every at in 0..chars.size { breaks[at] == is_break(text, at) }
  prove every from in 0..chars.size {
    every to in 0..chars.size {
      spans.has_no_stop(breaks, from, to) == has_no_break(text, from, to)
    }
  }

  spans.run_on(spans.mark(chars.size, shown), breaks)
}

// If there are fewer than `count` words on a side, this runs on to that end of the text.
fn with_context(found: Occurrence, count: Context, text_words: [Word], text_size: Size) -> Span {
  Span {
    start: text_words.get(Int(found.first) - count)?.span.start else 0,
    end: text_words.get(Int(found.last) + count)?.span.end else text_size,
  }
}

// Spans that overlap are merged, both as fragments and as highlights.
fn cut(chars: [Char], matched: [Span], is_wanted: [Bool]) -> List<Fragment> {
  require is_wanted.size == chars.size

  // The fragments are just what's to be shown, unaltered.
  claim every at in 0..chars.size { is_wanted[at] == is_shown(result, at) }

  claim every fragment in result {
    fragment.start <= fragment.end <= chars.size
      and fragment.text.char_list() == chars[fragment.start..fragment.end]
  }

  // They're in order, and each has all of its stretch.
  claim every i in 1..result.size { result[i - 1].end < result[i].start }
  claim every fragment in result {
    fragment.start < fragment.end
      and is_wanted.get(fragment.start - 1) != true
      and is_wanted.get(fragment.end) != true
  }

  // A character of a fragment is highlighted exactly when it's part of a match.
  claim every fragment in result {
    every at in 0..fragment.end - fragment.start {
      is_covered(fragment.highlights, at) == is_covered(matched, fragment.start + at)
    }
  }

  claim every fragment in result {
    every span in fragment.highlights { span.start < span.end <= fragment.end - fragment.start }
  }

  is_matched = spans.mark(chars.size, matched)
  spans.runs(is_wanted).map(run => Fragment {
    start: run.start,
    end: run.end,
    text: Text.from_chars(chars[run.start..run.end]),
    highlights: spans.runs(is_matched[run.start..run.end]),
  })
}

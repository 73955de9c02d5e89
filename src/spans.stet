// Stretches of a text, counted in characters (Unicode code points).
import json { Json }

// The characters from `start` up to, but not including, `end`.
pub data Span is Json { start: Size, end: Size }

pub spec fn is_covered(spans: [Span], at: Int) -> Bool {
  any span in spans { span.start <= at < span.end }
}

// Returns whether each character of a text is in any of the spans.
pub fn mark(size: Size, spans: [Span]) -> List<Bool> {
  claim result.size == size
  claim every at in 0..size { result[at] == is_covered(spans, at) }

  var is_marked = List.filled(size, false)
  for span in spans { is_marked[span.start..span.end].fill(true) }

  is_marked
}

// Lets each marked stretch run on both ways, up to a stop or an end of the text.
pub fn run_on(is_marked: [Bool], is_stop: [Bool]) -> List<Bool> {
  require is_stop.size == is_marked.size
  spec size = is_marked.size
  claim result.size == size
  claim every at in 0..size { result[at] == is_reached(is_marked, is_stop, size, at) }

  // A stretch only ends at a stop.
  claim every at in 1..size {
    if result[at - 1] and not result[at] { is_stop[at] }
  }

  claim every at in 1..size {
    if result[at] and not result[at - 1] { is_stop[at - 1] }
  }

  var longer = copy is_marked
  for next in 1..longer.size {
    // This pass adds what's reached from the left, and the next what's reached from the right.
    invariant longer.size == size and every at in 0..size {
      longer[at]
        == if at < next { is_reached(is_marked, is_stop, at + 1, at) } else { is_marked[at] }
    }

    if longer[next - 1] and not is_stop[next] { longer[next] = true }
  }

  for next in reverse 1..longer.size {
    invariant longer.size == size and every at in 0..size {
      longer[at] == is_reached(is_marked, is_stop, if at < next - 1 { at + 1 } else { size }, at)
    }

    if longer[next] and not is_stop[next - 1] { longer[next - 1] = true }
  }

  longer
}

// Whether `at` can be reached from a marked character that's before `end`.
spec fn is_reached(is_marked: [Bool], is_stop: [Bool], end: Int, at: Int) -> Bool {
  any from in 0..end {
    is_marked.get(from) == true and has_no_stop(is_stop, from, at)
  }
}

// Whether there's no stop on the way from one character to another, not counting the first.
pub spec fn has_no_stop(is_stop: [Bool], from: Int, to: Int) -> Bool {
  every at in 0..is_stop.size {
    if from < at <= to or to <= at < from { not is_stop[at] }
  }
}

// Returns the longest stretches of marked characters, in order.
pub fn runs(is_marked: [Bool]) -> List<Span> {
  claim every at in 0..is_marked.size { is_covered(result, at) == is_marked[at] }
  claim every span in result { span.start < span.end <= is_marked.size }
  claim every i in 1..result.size { result[i - 1].end < result[i].start }
  claim every span in result {
    is_marked.get(span.start - 1) != true and is_marked.get(span.end) != true
  }

  var found = List<Span>(), start: Size = 0
  for at in 0..is_marked.size {
    invariant start <= at
      and is_marked.get(start - 1) != true
      and every i in start..at { is_marked[i] }
    invariant every span in found { span.start < span.end < start }
    invariant every i in 0..start { is_covered(found, i) == is_marked[i] }

    if is_marked[at] { continue }
    if start < at { found.push(Span { start, end: at }) }
    start = at + 1
  }

  if start < is_marked.size { found.push(Span { start, end: is_marked.size }) }
  found
}

test runs {
  []                               => []
  [false]                          => []
  [true, true]                     => [Span { start: 0, end: 2 }]
  [false, true, false, true, true] => [Span { start: 1, end: 2 }, Span { start: 3, end: 5 }]
}

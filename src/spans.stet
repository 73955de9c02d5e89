// Stretches of a text, counted in characters (Unicode code points).
import json { Json }

// The characters from `start` up to, but not including, `end`.
pub data Span is Json { start: Size, end: Size }

pub spec fn is_covered(spans: [Span], at: Int) -> Bool {
  any span in spans { span.start <= at < span.end }
}

// Returns whether each character of a text is in any of the spans.
pub fn mark(size: Size, spans: [Span]) -> List<Bool> {
  claim result.size == size
  claim every at in 0..size { result[at] == is_covered(spans, at) }

  var is_marked = List.filled(size, false)
  for span in spans { is_marked[span.start..span.end].fill(true) }

  is_marked
}

// Returns the longest stretches of marked characters, in order.
pub fn runs(is_marked: [Bool]) -> List<Span> {
  claim every at in 0..is_marked.size { is_covered(result, at) == is_marked[at] }
  claim every span in result { span.start < span.end <= is_marked.size }
  claim every i in 1..result.size { result[i - 1].end < result[i].start }

  var found = List<Span>(), start: Size = 0
  for at in 0..is_marked.size {
    if is_marked[at] { continue }
    if start < at { found.push(Span { start, end: at }) }
    start = at + 1
  }

  if start < is_marked.size { found.push(Span { start, end: is_marked.size }) }
  found
}

test runs {
  []                               => []
  [false]                          => []
  [true, true]                     => [Span { start: 0, end: 2 }]
  [false, true, false, true, true] => [Span { start: 1, end: 2 }, Span { start: 3, end: 5 }]
}

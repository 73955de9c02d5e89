// Finds part numbers one character at a time, by the rules in README.md and NOTES.md, and with no
// notion of a word.
import ./spans { Span }

// With so few characters, a text often has one part number in two spellings.
pub table Symbol  | text: Str {
  lower           | "a"
  upper           | "A"
  digit           | "1"
  raised          | "¹"
  hyphen          | "-"
  en_dash         | "\u{2013}"
  slash           | "/"
  dot             | "."
  comma           | ","
  space           | " "
  line_feed       | "\n"
  carriage_return | "\r"
}

pub fn text_of(symbols: [Symbol]) -> Text { symbols.map(symbol => symbol.text).join("") }

pub data Part { span: Span, key: Text }

// Returns where the next character is, passing a line break if it comes straight after a hyphen.
fn next(symbols: [Symbol], at: Int) -> Int {
  match symbols[at..] {
    [:hyphen | :en_dash, :line_feed, ..] => at + 2
    [:hyphen | :en_dash, :carriage_return, :line_feed, ..] => at + 3
    else => at + 1
  }
}

fn is_between_digits(symbols: [Symbol], at: Int) -> Bool {
  symbols.get(at - 1) is some(:digit) and symbols.get(next(symbols, at)) is some(:digit)
}

// A letter, a digit that isn't raised, or the comma or point of a number.
fn is_solid(symbols: [Symbol], at: Int) -> Bool {
  match symbols.get(at) {
    some(:lower | :upper | :digit) => true
    some(:comma) => is_between_digits(symbols, at)
    some(:dot) => symbols.get(at + 1) is some(:digit)
      and symbols.get(at - 1) is not some(:lower | :upper | :raised | :dot)
    else => false
  }
}

fn is_joiner(symbols: [Symbol], at: Int) -> Bool {
  symbols.get(at) is some(:hyphen | :en_dash | :slash | :dot)
    and is_solid(symbols, at - 1)
    and is_solid(symbols, next(symbols, at))
}

// Whether this is a slash, and what follows up to the next slash or the end of the number begins
// with a letter and has a digit.
fn is_before_another(symbols: [Symbol], at: Size) -> Bool {
  var end = at + 1
  while is_solid(symbols, end) or (is_joiner(symbols, end) and symbols[end] is not :slash) {
    end = next(symbols, end)
  }

  symbols[at..end] is [:slash, :lower | :upper, ..] and symbols[at..end].has(:digit)
}

pub fn scan(symbols: [Symbol]) -> List<Part> {
  var found = List<Part>(), start: Size = 0, at: Size = 0, key = ""
  while at <= symbols.size {
    if is_solid(symbols, at) {
      key.add(symbols[at].text.lower_ascii())
    } else if is_joiner(symbols, at)
        and not (key.contains("1") and is_before_another(symbols, at)) {
      if is_between_digits(symbols, at) { key.add(symbols[at].text.replace("\u{2013}", "-")) }
    } else {
      if key.contains("1") { found.push(Part { span: Span { start, end: at }, key }) }
      start = next(symbols, at)
      key = ""
    }

    at = next(symbols, at)
  }

  found
}

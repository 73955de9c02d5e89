// Splits text into words and part numbers. Passages and queries both go through here, so they
// always agree on what a word is.
import text_search
import unicode
import ./spans { Span }

// Typesetting leaves soft hyphens, zero-width spaces and the like in a text. A mechanic can't see
// them, so the text is read as if they weren't there.
fn is_visible(char: Char) -> Bool { Int(char) < 128 or not unicode.is_default_ignorable(char) }

fn visible_before(chars: [Char], at: Size) -> Char? { chars[..at].last_where(is_visible) }
fn visible_after(chars: [Char], at: Size) -> Char? { chars[at + 1..].first_where(is_visible) }

// There are two meanings of "digit". A sign is read by the digits of any script, such as the ６ of
// "Ø６". But only ASCII's hold a number together over a point or a comma, so "２.５" is two words.
// Using one test for both would change what searches find.
fn is_any_script_digit(char: Char?) -> Bool { char is some(digit) and unicode.is_digit(digit) }
fn is_ascii_digit(char: Char?) -> Bool { char is some('0'..='9') }

// Whether character `at` is all there is to see between two digits, as the space in "1 1/2" is.
pub fn is_between_digits(chars: [Char], at: Size) -> Bool {
  is_any_script_digit(visible_before(chars, at)) and is_any_script_digit(visible_after(chars, at))
}

// Returns what character `at` stands for. Some manuals print a decimal point raised, and the signs
// for a diameter and a degree are often typed as the letters that look like them.
//
// It's `inline` because it's run on every character that's indexed. As a call, it made indexing 9%
// slower.
inline fn read_at(chars: [Char], at: Size) -> Char {
  match chars[at] {
    '·' if is_between_digits(chars, at) => '.'
    'Ø' | 'ø' if is_before_number(chars, at) => '⌀'
    'º' if is_any_script_digit(visible_before(chars, at)) => '°'
    char => char
  }
}

// Whether a digit comes straight after character `at`, or a point and then a digit.
fn is_before_number(chars: [Char], at: Size) -> Bool {
  skipped = chars[at + 1..].find_where(is_visible) else return false
  next = at + 1 + skipped
  is_any_script_digit(if chars[next] == '.' { visible_after(chars, next) } else { chars[next] })
}

// A word's `term` is what it's looked up by.
pub data Word { span: Span, term: Text }

// Whether the words are all within the text, and each ends before the next begins. Two can only
// touch if one of them is raised.
pub spec fn are_in_order(words: [Word], chars: [Char]) -> Bool {
  every word in words { word.span.start < word.span.end <= chars.size }
    and every j in 0..words.size {
      every i in 0..j {
        words[i].span.end < words[j].span.start
          or (words[i].span.end == words[j].span.start
            and (is_raised(words[i], chars) or is_raised(words[j], chars)))
      }
    }
}

// A word is a run of characters of one class, so "m²" is two words.
type CharClass = gap | ordinary | raised

fn is_raised_digit(char: Char) -> Bool { char is '⁰' | '¹' | '²' | '³' | '⁴'..='⁹' }

fn is_raised(word: Word, chars: [Char]) -> Bool { is_raised_digit(chars[word.span.start]) }

pub fn split(chars: [Char]) -> List<Word> {
  claim are_in_order(result, chars)
  claim every word in result { word.term == term_for(chars[word.span.start..word.span.end]) }

  var found = List<Word>(), start: Size = 0, class: CharClass = :gap
  for at in 0..chars.size {
    invariant are_in_order(found, chars)
      and (start < at or (at == 0 and start == 0 and class == :gap))
    invariant class != :raised or is_raised_digit(chars[start])
    invariant every word in found {
      word.span.end < start
        or (word.span.end == start and (class != :ordinary or is_raised(word, chars)))
    }

    next = class_of(chars, at, previous: class)
    if next == class { continue }
    if class != :gap { found.push(word_in(chars, Span { start, end: at })) }
    start = at
    class = next
  }

  if class != :gap { found.push(word_in(chars, Span { start, end: chars.size })) }
  found
}

// Leaves out any invisible characters at the end of the run.
fn word_in(chars: [Char], run: Span) -> Word {
  claim run.start == result.span.start < result.span.end <= run.end
  claim result.term == term_for(chars[result.span.start..result.span.end])

  last = chars[run.start..run.end].find_last_where(is_visible)
    else panic("a word begins with a visible character")
  span = Span { start: run.start, end: run.start + last + 1 }
  Word { span, term: term_for(chars[span.start..span.end]) }
}

// A number keeps its point and its commas, so that "5 psi" isn't found in "2.5 psi" or ".5 psi".
fn class_of(chars: [Char], at: Size, previous: CharClass) -> CharClass {
  char = read_at(chars, at)
  match char {
    'a'..='z' | 'A'..='Z' | '0'..='9' => :ordinary
    ' ' => :gap
    ',' | '.' => {
      // The neighbors needn't go through `read_at`. It never makes or changes a digit, and only
      // makes a point between two digits, which one that's next to this character can't be.
      before = visible_before(chars, at)
      starts_number = char == '.' and previous == :gap and before != '.'
      is_in_number =
        is_ascii_digit(visible_after(chars, at)) and (is_ascii_digit(before) or starts_number)
      if is_in_number { :ordinary } else { :gap }
    }
    _ if not is_visible(char) => previous
    _ if is_raised_digit(char) => :raised
    else => match unicode.category(char) {
      :decimal_number | :letter_number | :other_number => :ordinary
      :nonspacing_mark | :spacing_mark | :enclosing_mark => previous
      else => if unicode.is_letter(char) { :ordinary } else { :gap }
    }
  }
}

// Drops case and accents, and the ligatures and invisible characters that text from a PDF has.
//
// It doesn't need the word's surroundings, since `split` has already used those. A raised point is
// only left in a word if it's a decimal point, and an Ø or an º only if it's a letter.
fn term_for(word: [Char]) -> Text {
  var term = ""
  for char in word {
    if is_visible(char) {
      term.push_char(if char == '·' { '.' } else { char.lower_ascii() })
    }
  }

  if term.is_ascii() { term } else { text_search.fold(unicode.fold_full(unicode.nfc(term))) }
}

// ## Part numbers

// A part number runs from word `first` through word `last`, and is looked up by its `key`.
pub data PartNumber { first: Size, last: Size, key: Text }

// Finds each whole run of words that are joined by single hyphens, slashes or dots, and have a
// digit among them. A key keeps a joiner only between two digits: MS20995-C32 and MS20995C32 are
// one part, but AN3-4A and AN34A are two.
pub fn part_numbers(chars: [Char], words: [Word]) -> List<PartNumber> {
  var found = List<PartNumber>(), first: Size = 0, key = "", has_digit = false
  for at, word in words {
    key.add(word.term)
    has_digit = has_digit or word.has_digit()
    if joiner_after(chars, words, at) is some(joiner)
        and not (joiner == '/' and has_digit and begins_another(chars, words, at + 1)) {
      // This looks at the terms, since a digit in the text may have an accent after it.
      joins_digits = word.term.bytes.last()?.is_digit() == true
        and words[at + 1].term.bytes.first()?.is_digit() == true
      if joins_digits { key.push_char(joiner) }
      continue
    }

    if has_digit { found.push(PartNumber { first, last: at, key }) }
    first = at + 1
    key.clear()
    has_digit = false
  }

  found
}

fn Word.has_digit(self) -> Bool { @term.bytes.any(byte => byte.is_digit()) }

// Whether what follows a slash, up to the next slash or the end of the number, begins with a letter
// and has a digit. So AN3-4A/AN3-5A is two part numbers, but M83248/1-012 and AN3-4A/B are one
// each.
fn begins_another(chars: [Char], words: [Word], first: Size) -> Bool {
  var last = first
  while joiner_after(chars, words, last) is some('-' | '.') { last += 1 }

  unicode.is_letter(chars[words[first].span.start])
    and words[first..last + 1].any(word => word.has_digit())
}

// Returns what joins word `at` to the next one. Nothing joins a raised one, such as a footnote's
// mark.
fn joiner_after(chars: [Char], words: [Word], at: Size) -> Char? {
  next = try words.get(at + 1)
  joiner = try joiner_in(chars, Span { start: words[at].span.end, end: next.span.start })
  if is_raised(words[at], chars) or is_raised(next, chars) { none } else { joiner }
}

// Returns the joiner, if that's all there is to see between two words. A hyphen may also have one
// line break after it.
fn joiner_in(chars: [Char], gap: Span) -> Char? {
  between = chars[gap.start..gap.end]
  joiner = try as_joiner(read_at(chars, gap.start + try between.find_where(is_visible)))
  match between.filter(is_visible) {
    [_] => joiner
    [_, '\n'] | [_, '\r', '\n'] if joiner == '-' => joiner
    else => none
  }
}

// Typesetting turns a hyphen into any of several dashes, up to an en dash, or into a minus sign.
fn as_joiner(char: Char) -> Char? {
  match char {
    '-' | '\u{2010}'..='\u{2013}' | '\u{2212}' => '-'
    '/' | '.' => char
    else => none
  }
}

// Reads the words of one line: its keyword, and then an equation, a time or a title.

import unicode
import /src/runbook { Minutes, Takes, TimeOfDay, Window }
import ./lines { Line }

// Returns the rest of the text if it begins with the keyword, which may be several words.
pub fn after_keyword(text: Str, keyword: Str) -> Str? {
  var rest = text
  for word in keyword.words() {
    rest = try rest.strip_prefix(word)
    if rest.get(0) is some(next) and not next.is_space() { return none }
    rest = rest.trim_start()
  }

  rest
}

// Reads `NAME = VALUE or VALUE …`, which has at least one value.
pub fn parse_equation(line: Line, text: Str) -> (Text, List<Text>) {
  claim if succeeds { result.1.size > 0 }

  malformed = line.error("expected `NAME = VALUE` or `NAME = VALUE or VALUE`, each a single word")
  seen = as_seen(text)
  (left, some(right)) = seen.cut('=') else fail malformed
  [name] = left.words().list() else fail malformed
  words = right.words().list()
  if right.has('=') or words.size % 2 == 0 { fail malformed }

  var values = List<Text>()
  for index, word in words {
    is_separator = index % 2 == 1
    if (word == "or") != is_separator { fail malformed }
    if not is_separator { values.push(word) }
  }

  (name, values)
}

// The second of two equal values is probably a slip for another, which would go unchecked.
pub fn refuse_repeats(line: Line, values: [Text]) {
  var given = Set<Text>()
  for value in values {
    if given.has(value) { fail line.error("the value `{value}` is given twice") }
    given.add(value)
  }
}

// Text as a person sees it. Names and values are compared byte by byte, so two that look the same
// mustn't differ by a kind of space, an invisible character or the encoding of an accent.
fn as_seen(text: Str) -> Text {
  var seen = ""
  for c in text.chars {
    if not unicode.is_default_ignorable(c) {
      seen.push_char(if c.is_space() { ' ' } else { c })
    }
  }

  unicode.nfc(seen)
}

pub fn parse_window(line: Line, text: Str) -> Window {
  malformed = line.error("expected `window HH:MM to HH:MM`, with times from 00:00 to 23:59")
  [first, "to", second] = text.words().list() else fail malformed
  opens = parse_time(first) else fail malformed
  closes = parse_time(second) else fail malformed
  if opens == closes { fail line.error("the window's two times have to differ") }
  Window { opens, closes, line: line.number }
}

fn parse_time(text: Str) -> TimeOfDay? {
  (left, some(right)) = text.cut(':') else return none
  if left.size != 2 or right.size != 2 { return none }
  hour = try left.parse_digits(10)
  minute = try right.parse_digits(10)
  if hour < 24 and minute < 60 { TimeOfDay.of(hour * 60 + minute) } else { none }
}

pub fn parse_takes(line: Line, text: Str) -> Takes {
  malformed = line.error("expected `takes N min`, with a whole number from 0 to 1440")
  [digits, "min"] = text.words().list() else fail malformed
  number = digits.parse_digits(10) else fail malformed
  minutes = Minutes.of(number) else fail malformed
  Takes { minutes, line: line.number }
}

pub fn parse_title(line: Line, title: Str) -> Text {
  if title.is_empty() { fail line.error("expected a title after `{line.text}`") }
  title
}

// A clause in an action's title would be ignored, though its author relies on it.
pub fn parse_action_title(line: Line, title: Str) -> Text {
  if clause_in(title) is some(keyword) {
    fail line.error("the title has a `{keyword}` clause, which belongs on a line of its own")
  }

  parse_title(line, title)
}

const clause_keywords: List<Text> = ["needs", "sets", "checks", "leaves"]

// The keyword of the first clause in a title, which is a keyword and one word before an `=`.
fn clause_in(title: Str) -> Text? {
  seen = as_seen(title)
  (head, some(_)) = seen.cut_last('=') else return none
  for left in head.split('=') {
    [.., word, _] = left.words().list() else continue
    (_, keyword) =
      unicode.split_suffix_where(word, c => unicode.is_letter(c) or unicode.is_digit(c))
    if clause_keywords.has(keyword) { return keyword }
  }

  none
}

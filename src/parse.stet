// Reads the runbook language, which README.md describes. A runbook is read in two passes: its lines
// are nested by their indentation, and then each is given its meaning.

import unicode
import ./accounted {
  action_has, is_blank_or_comment, is_in_order, is_timed, needs_come_first, runbook_has, step_has,
}
import ./runbook {
  Action, Assignment, Fact, FactId, Minutes, Need, Runbook, Source, Step, Takes, TimeOfDay, Window,
}

pub data SyntaxError { line: Int?, message: Text }

// A line that isn't blank or a comment. `text` doesn't include the indentation.
type Line { number: Int, indent: Str, text: Str }

spec fn is_ascending(lines: [Line]) -> Bool {
  every later in 0..lines.size {
    every earlier in 0..later { lines[earlier].number < lines[later].number }
  }
}

// A line, and the lines that are indented under it. The head has to line up with `first_sibling`.
type Block { head: Line, body: [Line], first_sibling: Line }

type FactIds = Map<Text, FactId>

// The line at which an action first sets each fact, among those of its lines that have been read.
type FirstSets = Map<FactId, Int>

spec fn lists_changes(first_sets: FirstSets, action: Action) -> Bool {
  every change in action.sets { first_sets.has(change.fact) }
}

pub fn parse(text: Str) -> Runbook {
  // No line is skipped: each one ends up in the runbook, or else the runbook is refused.
  claim if succeeds {
    every index, whole in text.lines() {
      content = whole.trim_start().trim()
      is_blank_or_comment(content) or runbook_has(result, index + 1, content)
    }
  }

  // With a window, no action's time is left out of account.
  claim if succeeds and result.window is not none {
    every step in result.steps { is_timed(step) }
  }

  // No action needs or checks something below its own change to it, so the review is right to
  // judge those lines as the action begins.
  claim if succeeds {
    every step in result.steps { is_in_order(step) }
  }

  (lines, unreadable) = significant_lines(text)
  book = parse_lines(lines)
  if unreadable is some(error) { fail error }

  // Either mistake would let a runbook pass with nothing checked.
  if book.steps.is_empty() {
    fail SyntaxError { line: none, message: "there are no steps" }
  }

  if not book.facts.any(fact => fact.is_protected) {
    fail SyntaxError {
      line: none,
      message: "no fact is protected: add a line such as `protect service = up`",
    }
  }

  if book.window is not none {
    for step in book.steps { refuse_missing_takes(step) }
  }

  book
}

fn refuse_missing_takes(step: Step) {
  claim succeeds == is_timed(step)

  untimed = ([step.action] + step.undos + step.cleanups).filter(action => action.takes is none)
  if untimed.min_by(action => action.line) is some(first) {
    fail SyntaxError {
      line: first.line,
      message: "there is a window, so this needs a line such as `takes 5 min` under it",
    }
  }
}

fn parse_lines(lines: [Line]) -> Runbook {
  claim if succeeds {
    every line in lines { runbook_has(result, line.number, line.text) }
  }

  claim if succeeds and is_ascending(lines) {
    every step in result.steps { is_in_order(step) }
  }

  var book = Runbook {}, ids = FactIds()
  all = blocks(lines)
  for at, block in all {
    invariant every done in all[..at] {
      runbook_has(book, done.head.number, done.head.text)
        and every line in done.body { runbook_has(book, line.number, line.text) }
    }

    invariant if is_ascending(lines) {
      every step in book.steps { is_in_order(step) }
    }

    block.refuse_misalignment()
    line = block.head
    if line.after("step") is some(title) {
      book.steps.push(parse_step(block, title, book.steps.size + 1, ids, book.window is not none))
      continue
    }

    if line.after("runbook") is some(title) {
      if book.title is not none { fail line.error("the runbook already has a title") }
      book.title = parse_title(line, title)
    } else if line.after("window") is some(times) {
      if book.window is not none { fail line.error("the runbook already has a window") }
      book.window = parse_window(line, times)
    } else {
      fact = parse_fact(line, book.facts.size)
      if ids.has(fact.name) { fail line.error("`{fact.name}` is declared twice") }
      ids[fact.name] = book.facts.size
      book.facts.push(fact)
    }

    if not book.steps.is_empty() { fail line.error("this has to come before the first step") }
    block.refuse_body()
  }

  book
}

// Stops at a line that has a control character, and returns that mistake too. The caller reports
// it unless there's an earlier one.
fn significant_lines(text: Str) -> (List<Line>, SyntaxError?) {
  claim if result.1 is none {
    every index, whole in text.lines() {
      content = whole.trim_start().trim()
      is_blank_or_comment(content)
        or any line in result.0 { line.number == index + 1 and line.text == content }
    }
  }

  claim is_ascending(result.0)

  var lines = List<Line>()
  for index, whole in text.lines() {
    rest = whole.trim_start()
    line = Line { number: index + 1, indent: whole[..whole.size - rest.size], text: rest.trim() }

    // Such a character could make a person read the line differently from the checker.
    for c in whole.chars {
      if c != '\t' and c.is_unsafe_to_print() {
        return (lines, line.error("there is a control character, U+{Int(c).hex(4).upper_ascii()}"))
      }
    }

    if not (line.text.is_empty() or line.text.starts_with("#")) { lines.push(line) }
  }

  (lines, none)
}

// Splits lines into blocks. A line is a head unless it's indented further than the first. One that
// doesn't line up is only refused when its turn comes, so that an earlier mistake is found first.
fn blocks(lines: [Line]) -> List<Block> {
  claim every line in lines {
    any block in result { block.head == line or block.body.has(line) }
  }

  claim if is_ascending(lines) {
    (every block in result { is_ascending(block.body) })
      and every at in 1..result.size { result[at - 1].head.number < result[at].head.number }
  }

  var found = List<Block>(), start = 0
  for index in 0..lines.size {
    invariant every at in 0..start {
      any block in found { block.head == lines[at] or block.body.has(lines[at]) }
    }

    invariant if is_ascending(lines) {
      (every block in found { is_ascending(block.body) })
        and (every at in 1..found.size { found[at - 1].head.number < found[at].head.number })
        and if start < lines.size and found.size > 0 {
          found[found.size - 1].head.number < lines[start].number
        }
    }

    if index + 1 == lines.size or not lines[index + 1].is_deeper_than(lines[0]) {
      body = lines[start + 1..index + 1]
      found.push(Block { head: lines[start], body, first_sibling: lines[0] })
      start = index + 1
    }
  }

  found
}

fn Line.is_deeper_than(self, other: Line) -> Bool {
  @indent.starts_with(other.indent) and @indent != other.indent
}

fn Block.refuse_misalignment(self) {
  if @head.indent != @first_sibling.indent {
    fail @head.error("its indentation doesn't line up with line {@first_sibling.number}")
  }
}

fn Block.refuse_body(self) {
  if @body.first() is some(line) {
    fail line.error("nothing can be indented under line {@head.number}")
  }
}

fn Line.error(self, take message: Text) -> SyntaxError { SyntaxError { line: @number, message } }

// Returns the rest of the text if it begins with the keyword, which may be several words.
pub fn after_keyword(text: Str, keyword: Str) -> Str? {
  var rest = text
  for word in keyword.words() {
    rest = try rest.strip_prefix(word)
    if rest.get(0) is some(next) and not next.is_space() { return none }
    rest = rest.trim_start()
  }

  rest
}

fn Line.after(self, keyword: Str) -> Str? { after_keyword(@text, keyword) }

fn Line.is_just(self, keyword: Str) -> Bool { @after(keyword) == "" }

fn parse_window(line: Line, text: Str) -> Window {
  malformed = line.error("expected `window HH:MM to HH:MM`, with times from 00:00 to 23:59")
  [first, "to", second] = text.words().list() else fail malformed
  opens = parse_time(first) else fail malformed
  closes = parse_time(second) else fail malformed
  if opens == closes { fail line.error("the window's two times have to differ") }
  Window { opens, closes, line: line.number }
}

fn parse_time(text: Str) -> TimeOfDay? {
  (left, some(right)) = text.cut(':') else return none
  if left.size != 2 or right.size != 2 { return none }
  hour = try left.parse_digits(10)
  minute = try right.parse_digits(10)
  if hour < 24 and minute < 60 { TimeOfDay.of(hour * 60 + minute) } else { none }
}

fn parse_takes(line: Line, text: Str) -> Takes {
  malformed = line.error("expected `takes N min`, with a whole number from 0 to 1440")
  [digits, "min"] = text.words().list() else fail malformed
  number = digits.parse_digits(10) else fail malformed
  minutes = Minutes.of(number) else fail malformed
  Takes { minutes, line: line.number }
}

fn parse_fact(line: Line, id: FactId) -> Fact {
  claim if succeeds { result.start[0].line == line.number }

  protected = line.after("protect")
  rest = protected
    else line.after("fact")
    else fail line.error("expected `runbook`, `window`, `protect`, `fact` or `step`")
  (name, values) = parse_equation(line, rest)
  if protected is not none and values.size > 1 {
    fail line.error("a protected fact has to start with one known value")
  }

  refuse_repeats(line, values)
  start = values.map(value => Assignment { fact: id, value, line: line.number, source: :start })
  Fact { name, is_protected: protected is not none, start }
}

fn parse_step(block: Block, title: Str, number: Int, ids: FactIds, has_window: Bool) -> Step {
  claim if succeeds {
    result.action.line == block.head.number
      and every line in block.body { step_has(result, line.number, line.text) }
  }

  claim if succeeds and is_ascending(block.body) { is_in_order(result) }

  var step = Step { action: new_action(block.head, title) }, first_sets = FirstSets()
  all = blocks(block.body)
  for at, inner in all {
    invariant every done in all[..at] {
      step_has(step, done.head.number, done.head.text)
        and every line in done.body { step_has(step, line.number, line.text) }
    }

    invariant lists_changes(first_sets, step.action)
    invariant if is_ascending(block.body) {
      is_in_order(step)
        and if all.get(at) is some(next) {
          (every need in step.action.needs { need.line < next.head.number })
            and every check in step.checks { check.line < next.head.number }
        }
    }

    inner.refuse_misalignment()
    line = inner.head
    if line.after("undo") is some(undo) {
      step.undos.push(parse_rollback_action(inner, undo, number, ids, has_window))
      continue
    }

    if line.after("on failure") is some(cleanup) {
      step.cleanups.push(parse_rollback_action(inner, cleanup, number, ids, has_window))
      continue
    }

    if line.is_just("atomic") {
      step.is_atomic = true
    } else if line.is_just("point of no return") {
      step.is_announced = true
    } else if line.after("checks") is some(rest) {
      check = parse_assignment(line, rest, :check(number), ids)
      refuse_if_set_above(line, check.fact, first_sets)
      if step.checks.any(earlier => earlier.fact == check.fact) {
        fail line.error("the step already checks this fact")
      }

      step.checks.push(check)
    } else if line.after("leaves") is some(rest) {
      left = parse_assignments(line, rest, :failure(number), ids)
      refuse_repeats(line, left.map(change => change.value))
      step.leaves.append(left)
    } else if not add_clause(
      edit step.action,
      edit first_sets,
      line,
      :step(number),
      ids,
      has_window,
    ) {
      fail line.error(
        "expected `needs`, `sets`, `checks`, `leaves`, `takes`, `undo`, `on failure`, "
          + "or by itself `atomic` or `point of no return`"
      )
    }

    inner.refuse_body()
  }

  step
}

fn parse_rollback_action(
  block: Block,
  title: Str,
  step_number: Int,
  ids: FactIds,
  has_window: Bool,
) -> Action {
  claim if succeeds {
    result.line == block.head.number
      and every line in block.body { action_has(result, line.number) }
  }

  claim if succeeds and is_ascending(block.body) { needs_come_first(result) }

  var action = new_action(block.head, title), first_sets = FirstSets()
  all = blocks(block.body)
  for at, inner in all {
    invariant every done in all[..at] {
      action_has(action, done.head.number) and done.body.size == 0
    }

    invariant if is_ascending(block.body) {
      needs_come_first(action)
        and if all.get(at) is some(next) {
          every need in action.needs { need.line < next.head.number }
        }
    }

    inner.refuse_misalignment()
    line = inner.head
    if not add_clause(edit action, edit first_sets, line, :rollback(step_number), ids, has_window) {
      fail line.error("expected `needs`, `sets` or `takes` in a rollback action")
    }

    inner.refuse_body()
  }

  action
}

fn new_action(line: Line, title: Str) -> Action {
  if clause_in(title) is some(keyword) {
    fail line.error("the title has a `{keyword}` clause, which belongs on a line of its own")
  }

  Action { title: parse_title(line, title), line: line.number }
}

const clause_keywords: List<Text> = ["needs", "sets", "checks", "leaves"]

// The keyword of the first clause in a title, which is a keyword and one word before an `=`.
fn clause_in(title: Str) -> Text? {
  seen = as_seen(title)
  (head, some(_)) = seen.cut_last('=') else return none
  for left in head.split('=') {
    [.., word, _] = left.words().list() else continue
    (_, keyword) =
      unicode.split_suffix_where(word, c => unicode.is_letter(c) or unicode.is_digit(c))
    if clause_keywords.has(keyword) { return keyword }
  }

  none
}

fn parse_title(line: Line, title: Str) -> Text {
  if title.is_empty() { fail line.error("expected a title after `{line.text}`") }
  title
}

// Adds a `needs`, `sets` or `takes` line to an action. Returns false if the line is none of those.
fn add_clause(
  edit action: Action,
  edit first_sets: FirstSets,
  line: Line,
  source: Source,
  ids: FactIds,
  has_window: Bool,
) -> Bool {
  claim action.line == old action.line
  claim every number: Int {
    if action_has(old action, number) { action_has(action, number) }
  }

  claim if succeeds and result { action_has(action, line.number) }

  // Whatever is added comes from this line, and a need is only added for a fact that's unchanged.
  claim if lists_changes(old first_sets, old action) { lists_changes(first_sets, action) }
  claim every change in action.sets { (old action.sets).has(change) or change.line == line.number }
  claim every need in action.needs {
    (old action.needs).has(need) or (need.line == line.number and not first_sets.has(need.fact))
  }

  if line.after("needs") is some(rest) {
    (name, values) = parse_equation(line, rest)
    fact = find_fact(line, name, ids)
    refuse_repeats(line, values)
    refuse_if_set_above(line, fact, first_sets)
    action.needs.push(Need { fact, values, line: line.number })
    return true
  }

  if line.after("takes") is some(rest) {
    if not has_window {
      fail line.error("`takes` needs a `window` line before the first step")
    }

    if action.takes is not none { fail line.error("line {action.line} already has a `takes`") }
    action.takes = parse_takes(line, rest)
    return true
  }

  rest = line.after("sets") else return false
  change = parse_assignment(line, rest, source, ids)
  if not first_sets.has(change.fact) { first_sets[change.fact] = line.number }
  action.sets.push(change)
  true
}

// Needs and checks are judged as their action begins, but a technician works from the top.
fn refuse_if_set_above(line: Line, fact: FactId, first_sets: FirstSets) {
  if first_sets.get(fact) is some(above) {
    fail line.error(
      "this fact is already set by line {above}: "
        + "move this line above it, or into a later step or action"
    )
  }
}

fn parse_assignment(line: Line, text: Str, source: Source, ids: FactIds) -> Assignment {
  [assignment] =
    parse_assignments(line, text, source, ids) else fail line.error("expected just one value")

  assignment
}

fn parse_assignments(line: Line, text: Str, source: Source, ids: FactIds) -> List<Assignment> {
  claim if succeeds { result.size > 0 and result[0].line == line.number }

  (name, values) = parse_equation(line, text)
  fact = find_fact(line, name, ids)
  values.map(value => Assignment { fact, value, line: line.number, source })
}

fn find_fact(line: Line, name: Str, ids: FactIds) -> FactId {
  ids.get(name) else fail line.error("`{name}` isn't declared by `fact` or `protect`")
}

// The second of two equal values is probably a slip for another, which would go unchecked.
fn refuse_repeats(line: Line, values: [Text]) {
  var given = Set<Text>()
  for value in values {
    if given.has(value) { fail line.error("the value `{value}` is given twice") }
    given.add(value)
  }
}

// Reads `NAME = VALUE or VALUE …`, which has at least one value.
fn parse_equation(line: Line, text: Str) -> (Text, List<Text>) {
  claim if succeeds { result.1.size > 0 }

  malformed = line.error("expected `NAME = VALUE` or `NAME = VALUE or VALUE`, each a single word")
  seen = as_seen(text)
  (left, some(right)) = seen.cut('=') else fail malformed
  [name] = left.words().list() else fail malformed
  words = right.words().list()
  if right.has('=') or words.size % 2 == 0 { fail malformed }

  var values = List<Text>()
  for index, word in words {
    is_separator = index % 2 == 1
    if (word == "or") != is_separator { fail malformed }
    if not is_separator { values.push(word) }
  }

  (name, values)
}

// Text as a person sees it. Names and values are compared byte by byte, so two that look the same
// mustn't differ by a kind of space, an invisible character or the encoding of an accent.
fn as_seen(text: Str) -> Text {
  var seen = ""
  for c in text.chars {
    if not unicode.is_default_ignorable(c) {
      seen.push_char(if c.is_space() { ' ' } else { c })
    }
  }

  unicode.nfc(seen)
}

// Reads the runbook language, which README.md describes. A runbook is read in two passes: its lines
// are nested by their indentation, and then each is given its meaning. This file has the lines at
// the top level, and the mistakes that only show in the whole runbook.

import ./parse/accounted { is_blank_or_comment, runbook_has }
import ./parse/lines { Line, SyntaxError, blocks, is_ascending, significant_lines }
import ./parse/steps { FactIds, Scope, parse_step }
import ./parse/times_and_order { is_in_order, is_timed }
import ./parse/words { after_keyword, parse_equation, parse_title, parse_window, refuse_repeats }
import ./runbook { Assignment, Fact, FactId, Runbook, Step }

pub fn parse(text: Str) -> Runbook {
  // No line is skipped: each one ends up in the runbook, or else the runbook is refused.
  claim if succeeds {
    every index, whole in text.lines() {
      content = whole.trim_start().trim()
      is_blank_or_comment(content) or runbook_has(result, index + 1, content)
    }
  }

  // With a window, no action's time is left out of account.
  claim if succeeds and result.window is not none {
    every step in result.steps { is_timed(step) }
  }

  // No action needs or checks something below its own change to it, so the review is right to
  // judge those lines as the action begins.
  claim if succeeds {
    every step in result.steps { is_in_order(step) }
  }

  (lines, unreadable) = significant_lines(text)
  book = parse_lines(lines)
  if unreadable is some(error) { fail error }

  // Either mistake would let a runbook pass with nothing checked.
  if book.steps.is_empty() {
    fail SyntaxError { line: none, message: "there are no steps" }
  }

  if not book.facts.any(fact => fact.is_protected) {
    fail SyntaxError {
      line: none,
      message: "no fact is protected: add a line such as `protect service = up`",
    }
  }

  if book.window is not none {
    for step in book.steps { refuse_missing_takes(step) }
  }

  book
}

fn refuse_missing_takes(step: Step) {
  claim succeeds == is_timed(step)

  untimed = ([step.action] + step.undos + step.cleanups).filter(action => action.takes is none)
  if untimed.min_by(action => action.line) is some(first) {
    fail SyntaxError {
      line: first.line,
      message: "there is a window, so this needs a line such as `takes 5 min` under it",
    }
  }
}

fn parse_lines(lines: [Line]) -> Runbook {
  claim if succeeds {
    every line in lines { runbook_has(result, line.number, line.text) }
  }

  claim if succeeds and is_ascending(lines) {
    every step in result.steps { is_in_order(step) }
  }

  var book = Runbook {}, ids = FactIds()
  all = blocks(lines)
  for at, block in all {
    invariant every done in all[..at] {
      runbook_has(book, done.head.number, done.head.text)
        and every line in done.body { runbook_has(book, line.number, line.text) }
    }

    invariant if is_ascending(lines) {
      every step in book.steps { is_in_order(step) }
    }

    block.refuse_misalignment()
    line = block.head
    if after_keyword(line.text, "step") is some(title) {
      scope = Scope { ids, has_window: book.window is not none, step_number: book.steps.size + 1 }
      book.steps.push(parse_step(block, title, scope))
      continue
    }

    if after_keyword(line.text, "runbook") is some(title) {
      if book.title is not none { fail line.error("the runbook already has a title") }
      book.title = parse_title(line, title)
    } else if after_keyword(line.text, "window") is some(times) {
      if book.window is not none { fail line.error("the runbook already has a window") }
      book.window = parse_window(line, times)
    } else {
      fact = parse_fact(line, book.facts.size)
      if ids.has(fact.name) { fail line.error("`{fact.name}` is declared twice") }
      ids[fact.name] = book.facts.size
      book.facts.push(fact)
    }

    if not book.steps.is_empty() { fail line.error("this has to come before the first step") }
    block.refuse_body()
  }

  book
}

fn parse_fact(line: Line, id: FactId) -> Fact {
  claim if succeeds { result.start[0].line == line.number }

  protected = after_keyword(line.text, "protect")
  rest = protected
    else after_keyword(line.text, "fact")
    else fail line.error("expected `runbook`, `window`, `protect`, `fact` or `step`")
  (name, values) = parse_equation(line, rest)
  if protected is not none and values.size > 1 {
    fail line.error("a protected fact has to start with one known value")
  }

  refuse_repeats(line, values)
  start = values.map(value => Assignment { fact: id, value, line: line.number, source: :start })
  Fact { name, is_protected: protected is not none, start }
}

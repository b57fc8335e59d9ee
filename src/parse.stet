// Reads the runbook language, which README.md describes. A runbook is read in two passes: its lines
// are nested by their indentation, and then each is given its meaning.

import ./parse/accounted { action_has, is_blank_or_comment, runbook_has, step_has }
import ./parse/lines { Block, Line, SyntaxError, blocks, is_ascending, significant_lines }
import ./parse/times_and_order { is_in_order, is_timed, needs_come_first }
import ./parse/words {
  after_keyword, parse_action_title, parse_equation, parse_takes, parse_title, parse_window,
  refuse_repeats,
}
import ./runbook { Action, Assignment, Fact, FactId, Need, Runbook, Source, Step }

type FactIds = Map<Text, FactId>

// The line at which an action first sets each fact, among those of its lines that have been read.
type FirstSets = Map<FactId, Int>

spec fn lists_changes(first_sets: FirstSets, action: Action) -> Bool {
  every change in action.sets { first_sets.has(change.fact) }
}

pub fn parse(text: Str) -> Runbook {
  // No line is skipped: each one ends up in the runbook, or else the runbook is refused.
  claim if succeeds {
    every index, whole in text.lines() {
      content = whole.trim_start().trim()
      is_blank_or_comment(content) or runbook_has(result, index + 1, content)
    }
  }

  // With a window, no action's time is left out of account.
  claim if succeeds and result.window is not none {
    every step in result.steps { is_timed(step) }
  }

  // No action needs or checks something below its own change to it, so the review is right to
  // judge those lines as the action begins.
  claim if succeeds {
    every step in result.steps { is_in_order(step) }
  }

  (lines, unreadable) = significant_lines(text)
  book = parse_lines(lines)
  if unreadable is some(error) { fail error }

  // Either mistake would let a runbook pass with nothing checked.
  if book.steps.is_empty() {
    fail SyntaxError { line: none, message: "there are no steps" }
  }

  if not book.facts.any(fact => fact.is_protected) {
    fail SyntaxError {
      line: none,
      message: "no fact is protected: add a line such as `protect service = up`",
    }
  }

  if book.window is not none {
    for step in book.steps { refuse_missing_takes(step) }
  }

  book
}

fn refuse_missing_takes(step: Step) {
  claim succeeds == is_timed(step)

  untimed = ([step.action] + step.undos + step.cleanups).filter(action => action.takes is none)
  if untimed.min_by(action => action.line) is some(first) {
    fail SyntaxError {
      line: first.line,
      message: "there is a window, so this needs a line such as `takes 5 min` under it",
    }
  }
}

fn parse_lines(lines: [Line]) -> Runbook {
  claim if succeeds {
    every line in lines { runbook_has(result, line.number, line.text) }
  }

  claim if succeeds and is_ascending(lines) {
    every step in result.steps { is_in_order(step) }
  }

  var book = Runbook {}, ids = FactIds()
  all = blocks(lines)
  for at, block in all {
    invariant every done in all[..at] {
      runbook_has(book, done.head.number, done.head.text)
        and every line in done.body { runbook_has(book, line.number, line.text) }
    }

    invariant if is_ascending(lines) {
      every step in book.steps { is_in_order(step) }
    }

    block.refuse_misalignment()
    line = block.head
    if after_keyword(line.text, "step") is some(title) {
      book.steps.push(parse_step(block, title, book.steps.size + 1, ids, book.window is not none))
      continue
    }

    if after_keyword(line.text, "runbook") is some(title) {
      if book.title is not none { fail line.error("the runbook already has a title") }
      book.title = parse_title(line, title)
    } else if after_keyword(line.text, "window") is some(times) {
      if book.window is not none { fail line.error("the runbook already has a window") }
      book.window = parse_window(line, times)
    } else {
      fact = parse_fact(line, book.facts.size)
      if ids.has(fact.name) { fail line.error("`{fact.name}` is declared twice") }
      ids[fact.name] = book.facts.size
      book.facts.push(fact)
    }

    if not book.steps.is_empty() { fail line.error("this has to come before the first step") }
    block.refuse_body()
  }

  book
}

fn parse_fact(line: Line, id: FactId) -> Fact {
  claim if succeeds { result.start[0].line == line.number }

  protected = after_keyword(line.text, "protect")
  rest = protected
    else after_keyword(line.text, "fact")
    else fail line.error("expected `runbook`, `window`, `protect`, `fact` or `step`")
  (name, values) = parse_equation(line, rest)
  if protected is not none and values.size > 1 {
    fail line.error("a protected fact has to start with one known value")
  }

  refuse_repeats(line, values)
  start = values.map(value => Assignment { fact: id, value, line: line.number, source: :start })
  Fact { name, is_protected: protected is not none, start }
}

fn parse_step(block: Block, title: Str, number: Int, ids: FactIds, has_window: Bool) -> Step {
  claim if succeeds {
    result.action.line == block.head.number
      and every line in block.body { step_has(result, line.number, line.text) }
  }

  claim if succeeds and is_ascending(block.body) { is_in_order(result) }

  var step = Step { action: new_action(block.head, title) }, first_sets = FirstSets()
  all = blocks(block.body)
  for at, inner in all {
    invariant every done in all[..at] {
      step_has(step, done.head.number, done.head.text)
        and every line in done.body { step_has(step, line.number, line.text) }
    }

    invariant lists_changes(first_sets, step.action)
    invariant if is_ascending(block.body) {
      is_in_order(step)
        and if all.get(at) is some(next) {
          (every need in step.action.needs { need.line < next.head.number })
            and every check in step.checks { check.line < next.head.number }
        }
    }

    inner.refuse_misalignment()
    line = inner.head
    if after_keyword(line.text, "undo") is some(undo) {
      step.undos.push(parse_rollback_action(inner, undo, number, ids, has_window))
      continue
    }

    if after_keyword(line.text, "on failure") is some(cleanup) {
      step.cleanups.push(parse_rollback_action(inner, cleanup, number, ids, has_window))
      continue
    }

    if after_keyword(line.text, "atomic") == "" {
      step.is_atomic = true
    } else if after_keyword(line.text, "point of no return") == "" {
      step.is_announced = true
    } else if after_keyword(line.text, "checks") is some(rest) {
      check = parse_assignment(line, rest, :check(number), ids)
      refuse_if_set_above(line, check.fact, first_sets)
      if step.checks.any(earlier => earlier.fact == check.fact) {
        fail line.error("the step already checks this fact")
      }

      step.checks.push(check)
    } else if after_keyword(line.text, "leaves") is some(rest) {
      left = parse_assignments(line, rest, :failure(number), ids)
      refuse_repeats(line, left.map(change => change.value))
      step.leaves.append(left)
    } else if not add_clause(
      edit step.action,
      edit first_sets,
      line,
      :step(number),
      ids,
      has_window,
    ) {
      fail line.error(
        "expected `needs`, `sets`, `checks`, `leaves`, `takes`, `undo`, `on failure`, "
          + "or by itself `atomic` or `point of no return`"
      )
    }

    inner.refuse_body()
  }

  step
}

fn parse_rollback_action(
  block: Block,
  title: Str,
  step_number: Int,
  ids: FactIds,
  has_window: Bool,
) -> Action {
  claim if succeeds {
    result.line == block.head.number
      and every line in block.body { action_has(result, line.number) }
  }

  claim if succeeds and is_ascending(block.body) { needs_come_first(result) }

  var action = new_action(block.head, title), first_sets = FirstSets()
  all = blocks(block.body)
  for at, inner in all {
    invariant every done in all[..at] {
      action_has(action, done.head.number) and done.body.size == 0
    }

    invariant if is_ascending(block.body) {
      needs_come_first(action)
        and if all.get(at) is some(next) {
          every need in action.needs { need.line < next.head.number }
        }
    }

    inner.refuse_misalignment()
    line = inner.head
    if not add_clause(edit action, edit first_sets, line, :rollback(step_number), ids, has_window) {
      fail line.error("expected `needs`, `sets` or `takes` in a rollback action")
    }

    inner.refuse_body()
  }

  action
}

fn new_action(line: Line, title: Str) -> Action {
  Action { title: parse_action_title(line, title), line: line.number }
}

// Adds a `needs`, `sets` or `takes` line to an action. Returns false if the line is none of those.
fn add_clause(
  edit action: Action,
  edit first_sets: FirstSets,
  line: Line,
  source: Source,
  ids: FactIds,
  has_window: Bool,
) -> Bool {
  claim action.line == old action.line
  claim every number: Int {
    if action_has(old action, number) { action_has(action, number) }
  }

  claim if succeeds and result { action_has(action, line.number) }

  // Whatever is added comes from this line, and a need is only added for a fact that's unchanged.
  claim if lists_changes(old first_sets, old action) { lists_changes(first_sets, action) }
  claim every change in action.sets { (old action.sets).has(change) or change.line == line.number }
  claim every need in action.needs {
    (old action.needs).has(need) or (need.line == line.number and not first_sets.has(need.fact))
  }

  if after_keyword(line.text, "needs") is some(rest) {
    (name, values) = parse_equation(line, rest)
    fact = find_fact(line, name, ids)
    refuse_repeats(line, values)
    refuse_if_set_above(line, fact, first_sets)
    action.needs.push(Need { fact, values, line: line.number })
    return true
  }

  if after_keyword(line.text, "takes") is some(rest) {
    if not has_window {
      fail line.error("`takes` needs a `window` line before the first step")
    }

    if action.takes is not none { fail line.error("line {action.line} already has a `takes`") }
    action.takes = parse_takes(line, rest)
    return true
  }

  rest = after_keyword(line.text, "sets") else return false
  change = parse_assignment(line, rest, source, ids)
  if not first_sets.has(change.fact) { first_sets[change.fact] = line.number }
  action.sets.push(change)
  true
}

// Needs and checks are judged as their action begins, but a technician works from the top.
fn refuse_if_set_above(line: Line, fact: FactId, first_sets: FirstSets) {
  if first_sets.get(fact) is some(above) {
    fail line.error(
      "this fact is already set by line {above}: "
        + "move this line above it, or into a later step or action"
    )
  }
}

fn parse_assignment(line: Line, text: Str, source: Source, ids: FactIds) -> Assignment {
  [assignment] =
    parse_assignments(line, text, source, ids) else fail line.error("expected just one value")

  assignment
}

fn parse_assignments(line: Line, text: Str, source: Source, ids: FactIds) -> List<Assignment> {
  claim if succeeds { result.size > 0 and result[0].line == line.number }

  (name, values) = parse_equation(line, text)
  fact = find_fact(line, name, ids)
  values.map(value => Assignment { fact, value, line: line.number, source })
}

fn find_fact(line: Line, name: Str, ids: FactIds) -> FactId {
  ids.get(name) else fail line.error("`{name}` isn't declared by `fact` or `protect`")
}

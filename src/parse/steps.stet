// Builds a step, and its rollback actions, from the lines that are under it.

import /src/runbook { Action, Assignment, FactId, Need, Source, Step }
import ./accounted { action_has, step_has }
import ./lines { Block, Line, blocks, is_ascending }
import ./times_and_order { is_in_order, needs_come_first }
import ./words { after_keyword, parse_action_title, parse_equation, parse_takes, refuse_repeats }

pub type FactIds = Map<Text, FactId>

// What a step's lines depend on, from the part of the runbook that's above it.
pub data Scope { ids: read FactIds, has_window: Bool, step_number: Int }

pub fn parse_step(block: Block, title: Str, scope: Scope) -> Step {
  claim if succeeds {
    result.action.line == block.head.number
      and every line in block.body { step_has(result, line.number, line.text) }
  }

  claim if succeeds and is_ascending(block.body) { is_in_order(result) }

  var step = Step { action: new_action(block.head, title) }
  var clauses = ClauseReader { scope, source: :step(scope.step_number) }
  all = blocks(block.body)
  for at, inner in all {
    invariant every done in all[..at] {
      step_has(step, done.head.number, done.head.text)
        and every line in done.body { step_has(step, line.number, line.text) }
    }

    invariant clauses.knows_changes(step.action)
    invariant if is_ascending(block.body) {
      is_in_order(step)
        and if all.get(at) is some(next) {
          (every need in step.action.needs { need.line < next.head.number })
            and every check in step.checks { check.line < next.head.number }
        }
    }

    inner.refuse_misalignment()
    line = inner.head
    if after_keyword(line.text, "undo") is some(undo) {
      step.undos.push(parse_rollback_action(inner, undo, scope))
      continue
    }

    if after_keyword(line.text, "on failure") is some(cleanup) {
      step.cleanups.push(parse_rollback_action(inner, cleanup, scope))
      continue
    }

    if after_keyword(line.text, "atomic") == "" {
      step.is_atomic = true
    } else if after_keyword(line.text, "point of no return") == "" {
      step.is_announced = true
    } else if after_keyword(line.text, "checks") is some(rest) {
      check = scope.assignment(line, rest, :check(scope.step_number))
      clauses.refuse_if_set_above(line, check.fact)
      if step.checks.any(earlier => earlier.fact == check.fact) {
        fail line.error("the step already checks this fact")
      }

      step.checks.push(check)
    } else if after_keyword(line.text, "leaves") is some(rest) {
      left = scope.assignments(line, rest, :failure(scope.step_number))
      refuse_repeats(line, left.map(change => change.value))
      step.leaves.append(left)
    } else if not clauses.add(edit step.action, line) {
      fail line.error(
        "expected `needs`, `sets`, `checks`, `leaves`, `takes`, `undo`, `on failure`, "
          + "or by itself `atomic` or `point of no return`"
      )
    }

    inner.refuse_body()
  }

  step
}

fn parse_rollback_action(block: Block, title: Str, scope: Scope) -> Action {
  claim if succeeds {
    result.line == block.head.number
      and every line in block.body { action_has(result, line.number) }
  }

  claim if succeeds and is_ascending(block.body) { needs_come_first(result) }

  var action = new_action(block.head, title)
  var clauses = ClauseReader { scope, source: :rollback(scope.step_number) }
  all = blocks(block.body)
  for at, inner in all {
    invariant every done in all[..at] {
      action_has(action, done.head.number) and done.body.size == 0
    }

    invariant if is_ascending(block.body) {
      needs_come_first(action)
        and if all.get(at) is some(next) {
          every need in action.needs { need.line < next.head.number }
        }
    }

    inner.refuse_misalignment()
    line = inner.head
    if not clauses.add(edit action, line) {
      fail line.error("expected `needs`, `sets` or `takes` in a rollback action")
    }

    inner.refuse_body()
  }

  action
}

fn new_action(line: Line, title: Str) -> Action {
  Action { title: parse_action_title(line, title), line: line.number }
}

// Reads the lines that a step and a rollback action can both have, for one action.
type ClauseReader {
  scope: Scope,
  // What the action's changes are put down to.
  source: Source,
  // The line at which the action first sets each fact, so far. `action.sets` has that too, but
  // searching it for every need would make the time grow with the square of the action's length.
  first_sets: Map<FactId, Int> = Map(),
}

spec fn ClauseReader.knows_changes(self, action: Action) -> Bool {
  every change in action.sets { @first_sets.has(change.fact) }
}

// Adds a `needs`, `sets` or `takes` line to the action. Returns false if the line is none of those.
fn ClauseReader.add(edit self, edit action: Action, line: Line) -> Bool {
  claim action.line == old action.line
  claim every number: Int {
    if action_has(old action, number) { action_has(action, number) }
  }

  claim if succeeds and result { action_has(action, line.number) }

  // Whatever is added comes from this line, and a need is only added for a fact that's unchanged.
  claim if (old self).knows_changes(old action) { @knows_changes(action) }
  claim every change in action.sets { (old action.sets).has(change) or change.line == line.number }
  claim every need in action.needs {
    (old action.needs).has(need) or (need.line == line.number and not @first_sets.has(need.fact))
  }

  if after_keyword(line.text, "needs") is some(rest) {
    (name, values) = parse_equation(line, rest)
    fact = @scope.find_fact(line, name)
    refuse_repeats(line, values)
    @refuse_if_set_above(line, fact)
    action.needs.push(Need { fact, values, line: line.number })
    return true
  }

  if after_keyword(line.text, "takes") is some(rest) {
    if not @scope.has_window {
      fail line.error("`takes` needs a `window` line before the first step")
    }

    if action.takes is not none { fail line.error("line {action.line} already has a `takes`") }
    action.takes = parse_takes(line, rest)
    return true
  }

  rest = after_keyword(line.text, "sets") else return false
  change = @scope.assignment(line, rest, @source)
  if not @first_sets.has(change.fact) { @first_sets[change.fact] = line.number }
  action.sets.push(change)
  true
}

// Needs and checks are judged as their action begins, but a technician works from the top.
fn ClauseReader.refuse_if_set_above(self, line: Line, fact: FactId) {
  if @first_sets.get(fact) is some(above) {
    fail line.error(
      "this fact is already set by line {above}: "
        + "move this line above it, or into a later step or action"
    )
  }
}

fn Scope.assignment(self, line: Line, text: Str, source: Source) -> Assignment {
  [assignment] = @assignments(line, text, source) else fail line.error("expected just one value")
  assignment
}

fn Scope.assignments(self, line: Line, text: Str, source: Source) -> List<Assignment> {
  claim if succeeds { result.size > 0 and result[0].line == line.number }

  (name, values) = parse_equation(line, text)
  fact = @find_fact(line, name)
  values.map(value => Assignment { fact, value, line: line.number, source })
}

fn Scope.find_fact(self, line: Line, name: Str) -> FactId {
  @ids.get(name) else fail line.error("`{name}` isn't declared by `fact` or `protect`")
}

// What a runbook means, for the claims to refer to. Nothing here is built into the program. Each
// function follows one fact with one definite value, as a technician would see it, and so knows
// nothing of how the checker tracks uncertainty.

import ./runbook { Action, Assignment, Fact, Need, Runbook, Step }

// The last of the changes that is to this fact.
pub spec fn last_change(changes: [Assignment], fact: Int) -> Assignment? {
  claim if result is some(change) { change.fact == fact and changes.has(change) }

  last = changes.last() else return none
  if last.fact == fact { last } else { last_change(changes[..changes.size - 1], fact) }
}

pub spec fn value_after(changes: [Assignment], fact: Int, value: Text) -> Text {
  if last_change(changes, fact) is some(change) { change.value } else { value }
}

pub spec fn allows(needs: [Need], fact: Int, value: Text) -> Bool {
  every need in needs {
    if need.fact == fact { need.values.has(value) }
  }
}

pub spec fn is_restored(fact: Fact, value: Text) -> Bool {
  not fact.is_protected or value == fact.start[0].value
}

// Whether a rollback works for a fact that begins it with this value: each action's needs are met
// when its turn comes, and if the fact is protected, it ends as it started.
pub spec fn comes_back(facts: [Fact], plan: [Action], fact: Int, value: Text) -> Bool {
  action = plan.first() else return 0 <= fact < facts.size and is_restored(facts[fact], value)
  allows(action.needs, fact, value)
    and comes_back(facts, plan[1..], fact, value_after(action.sets, fact, value))
}

// The first of the checks that looks for a value which this fact may have.
pub spec fn passing_check(held: [Assignment], checks: [Assignment], fact: Int) -> Assignment? {
  claim if result is some(check) {
    check.fact == fact and checks.has(check) and any line in held { line.value == check.value }
  }

  last = checks.last() else return none
  if passing_check(held, checks[..checks.size - 1], fact) is some(earlier) { return earlier }
  if last.fact == fact and any line in held { line.value == last.value } { last } else { none }
}

// The line that has made this fact certain once these steps have gone ahead: its last change, or
// else the check that found out which of its starting values it has. No other check says anything.
pub spec fn settled_by(start: [Assignment], done: [Step], fact: Int) -> Assignment? {
  last = done.last() else return none
  last_change(last.action.sets, fact)
    else settled_by(start, done[..done.size - 1], fact)
    else passing_check(start, last.checks, fact)
}

pub spec fn value_after_steps(start: [Assignment], done: [Step], fact: Int, value: Text) -> Text {
  if settled_by(start, done, fact) is some(line) { line.value } else { value }
}

// The changes of which a failure may have made any.
pub spec fn partial_changes(failed: Step) -> [Assignment] {
  if failed.is_atomic { failed.leaves } else { failed.action.sets + failed.leaves }
}

pub spec fn undo_actions(done: [Step]) -> [Action] {
  first = done.first() else return []
  undo_actions(done[1..]) + first.undos
}

pub spec fn failure_actions(done: [Step], failed: Step) -> [Action] {
  own = if failed.is_atomic { failed.cleanups } else { failed.cleanups + failed.undos }
  own + undo_actions(done)
}

// Whether a rollback works once these steps have succeeded, whatever value each fact started with.
pub spec fn works_after(facts: [Fact], done: [Step], plan: [Action]) -> Bool {
  every fact in 0..facts.size {
    every start in facts[fact].start {
      comes_back(facts, plan, fact, value_after_steps(facts[fact].start, done, fact, start.value))
    }
  }
}

// When a step fails, each fact either has the value that it had, or one that the step gave it.
pub spec fn survives_failure(facts: [Fact], done: [Step], failed: Step) -> Bool {
  plan = failure_actions(done, failed)
  works_after(facts, done, plan) and every change in partial_changes(failed) {
    comes_back(facts, plan, change.fact, change.value)
  }
}

pub spec fn can_back_out(facts: [Fact], done: [Step]) -> Bool {
  works_after(facts, done, undo_actions(done))
}

pub spec fn is_reversible(book: Runbook, index: Int) -> Bool {
  0 <= index < book.steps.size
    and survives_failure(book.facts, book.steps[..index], book.steps[index])
    and can_back_out(book.facts, book.steps[..index + 1])
}

// The work could still be called off as the step began, but the step isn't reversible.
pub spec fn is_point_of_no_return(book: Runbook, index: Int) -> Bool {
  0 <= index < book.steps.size
    and can_back_out(book.facts, book.steps[..index])
    and not is_reversible(book, index)
}

pub spec fn is_warned(book: Runbook, index: Int) -> Bool {
  any earlier in 0..book.steps.size { earlier <= index and book.steps[earlier].is_announced }
}

pub spec fn can_pass(facts: [Fact], done: [Step], check: Assignment) -> Bool {
  check.fact < facts.size and any start in facts[check.fact].start {
    value_after_steps(facts[check.fact].start, done, check.fact, start.value) == check.value
  }
}

// Whether a step's own needs are met in every run, and each of its checks can pass in some run.
pub spec fn can_begin(facts: [Fact], done: [Step], step: Step) -> Bool {
  (every need in step.action.needs {
    need.fact < facts.size and every start in facts[need.fact].start {
      need.values.has(value_after_steps(facts[need.fact].start, done, need.fact, start.value))
    }
  }) and (every check in step.checks { can_pass(facts, done, check) })
}

pub spec fn is_acceptable(book: Runbook, index: Int) -> Bool {
  0 <= index < book.steps.size
    and can_begin(book.facts, book.steps[..index], book.steps[index])
    and (is_reversible(book, index) or is_warned(book, index))
}

// An action's written time. The checker never times one that has none.
pub spec fn written_time(action: Action) -> Int { action.takes?.minutes else 0 }

pub spec fn time_for(plan: [Action]) -> Int { plan.sum(action => written_time(action)) }

pub spec fn time_for_steps(steps: [Step]) -> Int { steps.sum(step => written_time(step.action)) }

pub spec fn keeps_way_back(book: Runbook, index: Int) -> Bool {
  is_reversible(book, index) and not is_warned(book, index)
}

// The time that a step keeps in hand for after it ends.
pub spec fn time_kept(book: Runbook, index: Int) -> Int {
  claim result >= 0
  decreases book.steps.size - index

  if not 0 <= index < book.steps.size { return 0 }
  if keeps_way_back(book, index) {
    after_failure = failure_actions(book.steps[..index], book.steps[index])
    return max(time_for(after_failure), time_for(undo_actions(book.steps[..index + 1])))
  }

  next = book.steps.get(index + 1) else return 0
  written_time(next.action) + time_kept(book, index + 1)
}

// The step before kept time to roll back, but this one doesn't.
pub spec fn gives_up_way_back(book: Runbook, index: Int) -> Bool {
  keeps_way_back(book, index - 1) and not keeps_way_back(book, index)
}

// A step's latest time, in minutes from the opening of a window of this length.
pub spec fn latest(book: Runbook, index: Int, length: Int) -> Int {
  require 0 <= index < book.steps.size

  length - written_time(book.steps[index].action) - time_kept(book, index)
}

pub spec fn fits_in(book: Runbook, length: Int) -> Bool {
  every index in 0..book.steps.size {
    time_for_steps(book.steps[..index]) <= latest(book, index, length)
  }
}

pub spec fn is_in_time(book: Runbook) -> Bool {
  if book.window is some(window) { fits_in(book, window.length()) } else { true }
}

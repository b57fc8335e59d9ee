// What it means for a step to have all of its times, and its lines in order, for the parser's
// claims.

import /src/runbook { Action, Step }

pub spec fn is_timed(step: Step) -> Bool {
  step.action.takes is not none
    and (every undo in step.undos { undo.takes is not none })
    and (every cleanup in step.cleanups { cleanup.takes is not none })
}

// Whether someone who works from the top comes to this line before the action changes the fact.
pub spec fn is_above_changes(action: Action, fact: Int, line: Int) -> Bool {
  every change in action.sets {
    if change.fact == fact { line < change.line }
  }
}

pub spec fn needs_come_first(action: Action) -> Bool {
  every need in action.needs { is_above_changes(action, need.fact, need.line) }
}

pub spec fn is_in_order(step: Step) -> Bool {
  needs_come_first(step.action)
    and (every check in step.checks { is_above_changes(step.action, check.fact, check.line) })
    and (every undo in step.undos { needs_come_first(undo) })
    and (every cleanup in step.cleanups { needs_come_first(cleanup) })
}

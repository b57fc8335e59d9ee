// What it means for a line not to be skipped, for the parser's claims.

import /src/runbook { Action, Runbook, Step }
import ./words { after_keyword }

pub spec fn is_blank_or_comment(text: Str) -> Bool { text.size == 0 or text[0] == '#' }

pub spec fn action_has(action: Action, number: Int) -> Bool {
  action.line == number
    or (any need in action.needs { need.line == number })
    or (any change in action.sets { change.line == number })
    or (action.takes is some(takes) and takes.line == number)
}

// `atomic` and `point of no return` don't keep their line's number, so they go by its text.
pub spec fn step_has(step: Step, number: Int, text: Str) -> Bool {
  action_has(step.action, number)
    or (any undo in step.undos { action_has(undo, number) })
    or (any cleanup in step.cleanups { action_has(cleanup, number) })
    or (any check in step.checks { check.line == number })
    or (any left in step.leaves { left.line == number })
    or (step.is_atomic and after_keyword(text, "atomic") == "")
    or (step.is_announced and after_keyword(text, "point of no return") == "")
}

pub spec fn runbook_has(book: Runbook, number: Int, text: Str) -> Bool {
  (any step in book.steps { step_has(step, number, text) })
    or (any fact in book.facts { fact.start[0].line == number })
    or (book.window is some(window) and window.line == number)
    or (book.title is some(title) and after_keyword(text, "runbook") == title)
}

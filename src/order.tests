// A technician works from the top, so an action can't need or check a fact below its own change to
// it. Its lines may come in any other order.

import ./drafts
import ./parse { parse }
import ./parse/lines { SyntaxError }
import ./runbook { Action, Assignment, Runbook }

// A `needs` or `checks` line, and the first `sets` of its fact above it.
data Misplaced { line: Int, sets_line: Int }

fn misplaced_in(action: Action, checks: [Assignment] = []) -> List<Misplaced> {
  (action.needs + checks.map(check => check.as_need())).filter_map(need => {
    above = action.sets.filter(change => change.fact == need.fact and change.line < need.line)
    Misplaced { line: need.line, sets_line: try above.map(change => change.line).min() }
  })
}

fn all_misplaced(book: Runbook) -> List<Misplaced> {
  all = book.steps.flat_map(step => {
    misplaced_in(step.action, step.checks)
      + (step.undos + step.cleanups).flat_map(action => misplaced_in(action))
  })

  all.sorted_by(misplaced => misplaced.line)
}

// Moves on from each refusal by taking its line out, and returns what kind each line was.
fn expect_rulings(seed: u64) -> List<Text> {
  var draft = drafts.draw(seed, is_careless: true), refused = List<Text>()
  for misplaced in all_misplaced(draft.book) {
    advice = "move this line above it, or into a later step or action"
    expect parse(draft.text()) fails SyntaxError {
      line: misplaced.line,
      message: "this fact is already set by line {misplaced.sets_line}: {advice}",
    }

    edit line = draft.lines[misplaced.line - 1]
    refused.push("{line.place} {line.keyword}")
    line.text = ""
  }

  _ = parse(draft.text())
  refused
}

test "a runbook is refused at each line that's below a change to its fact, and at no other" (
  seed: u64,
) {
  _ = expect_rulings(seed)
}

test "so are a thousand runbooks, which have plenty of each kind of misplaced line" {
  set_time_limit(120s)
  refused = List.filled_by(1000, seed => expect_rulings(u64(seed)))
  for kind in ["step needs", "step checks", "rollback_action needs"] {
    expect refused.count(kinds => kinds.has(kind)) >= 100
  }
}

import ./parse { parse }

fn review_of(steps: [Str]) -> Review {
  review(parse("protect service = up\nfact image = present\n{steps.join("\n")}"))
}

fn verdicts(steps: [Str]) -> List<Verdict> { review_of(steps).steps.map(step => step.verdict) }

const stop =
  "step Stop\n  sets service = down\n  undo Boot\n    needs image = present\n    sets service = up"

const delete = "step Delete\n  sets image = deleted"
const wait = "step Wait"
const announce = "  point of no return"

test "removing what an earlier step's undo needs is a point of no return" {
  expect verdicts([stop, delete, wait]) == [:reversible, :unannounced_point, :past_unannounced]
  expect not review_of([stop, delete, wait]).passes()
}

test "it isn't one if its own undo puts the thing back" {
  expect review_of([stop, delete, "  undo Download\n    sets image = present"]).passes()
}

test "the step to blame is the one that loses the way back" {
  expect verdicts([delete, stop]) == [:reversible, :unannounced_point]
}

test "an announcement covers its own step and the later ones" {
  expect verdicts([stop, delete, announce, wait])
    == [:reversible, :announced_point, :past_announcement]
  expect review_of([stop, delete, announce, wait]).passes()
  expect review_of([stop, announce, delete]).passes()
}

test "an announcement that comes too late doesn't help" {
  expect verdicts([stop, delete, wait, announce])
    == [:reversible, :unannounced_point, :past_announcement]
  expect not review_of([stop, delete, wait, announce]).passes()
}

test "an atomic last step isn't reversible just because its failure is harmless" {
  last = review_of([stop, delete, "  atomic"]).steps[1]
  expect last.failure.restores_service() and last.verdict == :unannounced_point
}

test "the way back can be lost more than once" {
  risky = "step Risky\n  leaves image = corrupt"
  expect verdicts([stop, risky, wait, delete])
    == [:reversible, :unannounced_point, :reversible, :unannounced_point]
}

test "an announcement doesn't excuse a step whose own needs aren't met" {
  found = review_of([delete, announce, "step Boot\n  needs image = present"])
  expect found.steps.map(step => step.unmet.size) == [0, 1] and not found.passes()
}

const doubtful_backup = "fact backup = good or corrupt"
const verify = "step Verify\n  checks backup = good"
const erase = """
  step Erase
    sets service = down
    undo Restore
      needs backup = good
      sets service = up
  """

test "a rollback can only rely on an uncertain fact once a step has checked it" {
  expect verdicts([doubtful_backup, erase]) == [:unannounced_point]
  expect review_of([doubtful_backup, verify, erase]).passes()
}

test "a check settles nothing if its own step fails" {
  expect verdicts([doubtful_backup, erase, "  checks backup = good"]) == [:unannounced_point]
}

test "a check can't bring back what was removed" {
  found = review_of([delete, "step Verify\n  checks image = present", stop])
  expect found.steps.map(step => step.unmet.size) == [0, 1, 0] and not found.passes()
}

import ./parse { parse }

// The outcome when a runbook's first step fails.
fn first_failure(text: Str) -> Outcome {
  book = parse("protect service = up\nfact image = present\nstep S\n{text}")
  step = book.steps[0]
  failed = State.at_start(book.facts).after_failure(step)
  roll_back(book.facts, failed, plan_after_failure([], step))
}

fn service(values: List<Text>) -> List<Reading> { [Reading { fact: 0, values }] }

fn titles(plan: [Action]) -> Text { plan.map(action => action.title).join(" ") }

test "a rollback cleans up, and then undoes the steps from the latest to the first" {
  steps = parse("""
    protect service = up
    step A
      undo a1
      undo a2
      on failure a-cleanup
    step B
      undo b
      on failure b-cleanup
    step C
      atomic
      undo c
      on failure c-cleanup
    """).steps

  expect titles(plan_after_success(steps)) == "c b a1 a2"
  expect titles(plan_after_failure(steps[..1], steps[1])) == "b-cleanup b a1 a2"
  expect titles(plan_after_failure(steps[..2], steps[2])) == "c-cleanup b a1 a2"
}

test "an undo makes an uncertain fact known again" {
  outcome = first_failure("  sets service = down\n  undo Start\n    sets service = up")
  expect outcome.restores_service()
  expect outcome.before == service(["up", "down"]) and outcome.after == service(["up"])
}

test "a rollback that finishes without restoring a protected fact isn't enough" {
  outcome = first_failure("  sets service = down")
  expect not outcome.restores_service() and outcome.stops.is_empty()
  expect outcome.unrestored.map(unmet => unmet.culprits[0].line) == [4]
}

test "a fact that isn't protected needn't be restored" {
  expect first_failure("  sets image = deleted").restores_service()
}

test "an uncertain need stops some runs, and the others go on" {
  outcome = first_failure("""
      sets service = down
      undo Start
        needs service = down
        sets service = up
    """)

  expect not outcome.restores_service()
  expect outcome.stops.map(stop => stop.customer) == [service(["up"])]
  expect outcome.after == service(["up"]) and outcome.unrestored.is_empty()
}

test "one rollback action can remove what the next one needs" {
  outcome = first_failure("""
      sets service = down
      undo Tidy up
        sets image = deleted
      undo Boot
        needs image = present
        sets service = up
    """)

  expect outcome.after is none
  expect outcome.stops is [stop]
    and stop.action_title == "Boot"
    and stop.unmet.culprits.map(held => held.source) == [:rollback(1)]
    and stop.customer == service(["up", "down"])
}

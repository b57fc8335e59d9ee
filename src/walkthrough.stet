// Shows one failure in full: each action of its rollback, and what is known on the way into it.

import ./rollback { Progress, plan_after_failure }
import ./runbook { Assignment, Fact, Need, Runbook }
import ./state { Reading, State, protected_ids }
import ./wording

pub fn walkthrough(book: Runbook, index: Size) -> Text {
  require index < book.steps.size

  done = book.steps[..index]
  step = book.steps[index]
  var before = State.at_start(book.facts)
  for earlier in done { before.complete(earlier) }

  protected = protected_ids(book.facts)
  failed = before.after_failure(step)
  var out = "Step {index + 1} fails: {step.action.title} (line {step.action.line})\n"
  out.add(knowledge(book.facts, failed))
  plan = plan_after_failure(done, step)
  if plan.is_empty() { out.add("\nThere are no rollback actions to run.\n") }

  var progress = Progress { state: failed }, elapsed = 0
  for position, action in plan {
    out.add("\nRollback action {position + 1}: {action.title} (line {action.line})\n")
    if edit progress.stranded is some(state) {
      out.add("  Never reached.\n")
      out.add(carry_on(book.facts, edit state, action.needs, action.sets))
      continue
    }

    earlier_stops = progress.stops.size
    progress.perform(action, protected)
    for stop in progress.stops[earlier_stops..] {
      label = if stop.unmet.is_certain { "STUCK" } else { "MAY GET STUCK" }
      out.add("  {label}: {wording.unmet_need(book.facts, stop.unmet)}\n")
    }

    if edit progress.stranded is some(state) {
      dead_end = progress.stops[progress.stops.size - 1].unmet.need
      later_needs = action.needs.filter(need => need.line > dead_end.line)
      out.add(carry_on(book.facts, edit state, later_needs, action.sets))
    }

    going = progress.state else continue
    out.add(knowledge(book.facts, going))
    if action.takes is some(takes) {
      elapsed += takes.minutes
      out.add("  Done {elapsed} min after the failure.\n")
    }
  }

  out
}

// Takes an action as if it went ahead after a certain dead end, and lists what else it would lack.
// Its needs say nothing new about any fact.
fn carry_on(facts: [Fact], edit state: State, needs: [Need], sets: [Assignment]) -> Text {
  lacking = needs.filter_map(need => state.unmet(need))
  state.set(sets)
  lacking.map(unmet => "  ALSO UNMET: {wording.unmet_need(facts, unmet)}\n").join("")
}

// Lists every fact, for the runs that are still going.
fn knowledge(facts: [Fact], state: State) -> Text {
  readings = List.filled_by(facts.size, fact => Reading { fact, values: state.values(fact) })
  line("Known", facts, readings.filter(reading => not reading.is_uncertain()))
    + line("Uncertain", facts, readings.filter(reading => reading.is_uncertain()))
}

fn line(label: Str, facts: [Fact], readings: [Reading]) -> Text {
  if readings.is_empty() { return "" }
  equations = readings.map(reading => wording.equation(facts, reading.fact, reading.values))
  "  {label}: {equations.join(", ")}\n"
}

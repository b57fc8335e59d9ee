// Shows one failure in full: each action of its rollback, and what is known on the way into it.

import ./rollback { Progress, plan_after_failure }
import ./runbook { Fact, Runbook }
import ./state { Reading, State, protected_ids }
import ./wording

pub fn walkthrough(book: Runbook, index: Size) -> Text {
  require index < book.steps.size

  done = book.steps[..index]
  step = book.steps[index]
  var before = State.at_start(book.facts)
  for earlier in done { before.complete(earlier) }

  protected = protected_ids(book.facts)
  var progress = Progress { state: before.after_failure(step) }
  var out = "Step {index + 1} fails: {step.action.title} (line {step.action.line})\n"
  out.add(knowledge(book.facts, progress))
  plan = plan_after_failure(done, step)
  if plan.is_empty() { out.add("\nThere are no rollback actions to run.\n") }

  var elapsed = 0
  for position, action in plan {
    out.add("\nRollback action {position + 1}: {action.title} (line {action.line})\n")
    if progress.state is none {
      out.add("  Never reached.\n")
      continue
    }

    earlier_stops = progress.stops.size
    progress.perform(action, protected)
    for stop in progress.stops[earlier_stops..] {
      label = if stop.unmet.is_certain { "STUCK" } else { "MAY GET STUCK" }
      out.add("  {label}: {wording.unmet_need(book.facts, stop.unmet)}\n")
    }

    out.add(knowledge(book.facts, progress))
    if action.takes is some(takes) and progress.state is not none {
      elapsed += takes.minutes
      out.add("  Done {elapsed} min after the failure.\n")
    }
  }

  out
}

// Lists every fact, for the runs that are still going.
fn knowledge(facts: [Fact], progress: Progress) -> Text {
  state = progress.state else return ""
  readings = List.filled_by(facts.size, fact => Reading { fact, values: state.values(fact) })
  line("Known", facts, readings.filter(reading => not reading.is_uncertain()))
    + line("Uncertain", facts, readings.filter(reading => reading.is_uncertain()))
}

fn line(label: Str, facts: [Fact], readings: [Reading]) -> Text {
  if readings.is_empty() { return "" }
  equations = readings.map(reading => wording.equation(facts, reading.fact, reading.values))
  "  {label}: {equations.join(", ")}\n"
}

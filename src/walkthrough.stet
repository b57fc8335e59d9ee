// Shows one failure in full: each action of its rollback, and what is known on the way into it.

import ./rollback { Progress, plan_after_failure }
import ./runbook { Action, Assignment, Fact, Need, Runbook }
import ./state { Reading, State, protected_ids }
import ./wording

pub fn walkthrough(book: Runbook, index: Size) -> Text {
  require index < book.steps.size

  done = book.steps[..index]
  step = book.steps[index]
  var before = State.at_start(book.facts)
  for earlier in done { before.complete(earlier) }

  protected = protected_ids(book.facts)
  failed = before.after_failure(step)
  var out = "Step {index + 1} fails: {step.action.title} (line {step.action.line})\n"
  out.add(knowledge(book.facts, failed))
  plan = plan_after_failure(done, step)
  if plan.is_empty() { out.add("\nThere are no rollback actions to run.\n") }

  var progress = Progress { state: failed }, elapsed = 0
  for position, action in plan {
    out.add(heading(position, action))
    earlier_stops = progress.stops.size
    progress.perform(action, protected)
    for stop in progress.stops[earlier_stops..] {
      label = if stop.unmet.is_certain { "STUCK" } else { "MAY GET STUCK" }
      out.add("  {label}: {wording.unmet_need(book.facts, stop.unmet)}\n")
    }

    if progress.is_stranded() {
      return out + beyond_dead_end(book.facts, plan, position, progress)
    }

    out.add(knowledge(book.facts, progress.state))
    if action.takes is some(takes) {
      elapsed += takes.minutes
      out.add("  Done {elapsed} min after the failure.\n")
    }
  }

  out
}

fn heading(position: Size, action: Action) -> Text {
  "\nRollback action {position + 1}: {action.title} (line {action.line})\n"
}

// The rest of the walk, once every run has got stuck in the action at `stuck_at`.
fn beyond_dead_end(facts: [Fact], plan: [Action], stuck_at: Size, take progress: Progress) -> Text {
  stuck = plan[stuck_at]
  dead_end = progress.stops[progress.stops.size - 1].unmet.need

  // Needs are judged in order, so this action's later ones haven't been yet.
  last_judged = stuck.needs.find(dead_end) else panic("the dead end is one of this action's needs")
  var out = carry_on(facts, edit progress.state, stuck.needs[last_judged + 1..], stuck.sets)
  for position in stuck_at + 1..plan.size {
    action = plan[position]
    out.add("{heading(position, action)}  Never reached.\n")
    out.add(carry_on(facts, edit progress.state, action.needs, action.sets))
  }

  out
}

// Takes an action as if it went ahead after a certain dead end, and lists what else it would lack.
// Its needs say nothing new about any fact.
fn carry_on(facts: [Fact], edit state: State, needs: [Need], sets: [Assignment]) -> Text {
  lacking = needs.filter_map(need => state.unmet(need))
  state.set(sets)
  lacking.map(unmet => "  ALSO UNMET: {wording.unmet_need(facts, unmet)}\n").join("")
}

// Lists every fact, for the runs that are still going.
fn knowledge(facts: [Fact], state: State) -> Text {
  readings = List.filled_by(facts.size, fact => Reading { fact, values: state.values(fact) })
  line("Known", facts, readings.filter(reading => not reading.is_uncertain()))
    + line("Uncertain", facts, readings.filter(reading => reading.is_uncertain()))
}

fn line(label: Str, facts: [Fact], readings: [Reading]) -> Text {
  if readings.is_empty() { return "" }
  equations = readings.map(reading => wording.equation(facts, reading.fact, reading.values))
  "  {label}: {equations.join(", ")}\n"
}

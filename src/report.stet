// Writes a review for a person to read.

import ./dead_ends { DeadEnds, Place, RollbackKind }
import ./review { Review, StepReview, Verdict }
import ./rollback { Outcome }
import ./runbook { Fact, Runbook, Step, Window }
import ./schedule { Purpose, Schedule, Slot }
import ./wording

table label(verdict: Verdict) -> Str {
  :reversible        => "Reversible"
  :announced_point   => "Point of no return (announced)"
  :past_announcement => "Not reversible: past the announced point of no return"
  :unannounced_point => "UNANNOUNCED POINT OF NO RETURN"
  :past_unannounced  => "NOT REVERSIBLE: past an unannounced point of no return"
}

table kept_for(purpose: Purpose) -> Str {
  :roll_back => "to roll back"
  :go_on     => "to go on"
}

table occasion(rollback: RollbackKind) -> Str {
  :failure  => "if it fails"
  :back_out => "if it is backed out"
}

pub fn report(book: Runbook, found: Review, is_short: Bool = false) -> Text {
  var out = ""
  var explained: DeadEnds? = if is_short { DeadEnds() } else { none }
  if book.title is some(title) { out.add("{title}\n\n") }
  for index in 0..book.steps.size { out.add(step_entry(book, found, index, edit explained)) }
  out.add("If every step succeeds: {wording.readings(book.facts, found.finish)}\n")
  if found.schedule is some(times) { add_time_needed(edit out, times) }
  out.add("\n")
  out + summary(book, found)
}

fn add_time_needed(edit out: Text, times: Schedule) {
  out.add("Time needed: {times.time_needed()} min of {times.window.length()}.")
  if times.start_by() is some(time) { out.add(" Start by {wording.clock(time)}.") }
  out.add("\n")
}

// The same, with just one step's entry, which is never shortened.
pub fn step_report(book: Runbook, found: Review, index: Size) -> Text {
  var explained: DeadEnds? = none
  step_entry(book, found, index, edit explained) + summary(book, found)
}

// If `explained` is none, every dead end is printed in full.
fn step_entry(book: Runbook, found: Review, index: Size, edit explained: DeadEnds?) -> Text {
  var out = ""
  add_heading(edit out, book.facts, index + 1, book.steps[index], found.steps[index])
  if found.schedule is some(times) { add_times(edit out, times.window, times.slots[index]) }
  add_outcomes(edit out, book.facts, index + 1, found.steps[index], edit explained)
  out + "\n"
}

fn add_heading(edit out: Text, facts: [Fact], number: Int, step: Step, found: StepReview) {
  out.add("Step {number}: {step.action.title} (line {step.action.line})\n")
  out.add("  {label(found.verdict)}")
  if step.is_announced and found.verdict == :reversible {
    out.add(", though it is announced as the point of no return")
  }

  out.add("\n")
  for unmet in found.unmet {
    out.add("  UNMET NEED: {wording.unmet_need(facts, unmet)}\n")
  }
}

fn add_times(edit out: Text, window: Window, slot: Slot) {
  latest = match slot.begin_by(window) {
    some(time) => "Begin by {wording.clock(time)}"
    none => "No time to begin"
  }

  kept = "{slot.keeps} min {kept_for(slot.purpose)}"
  out.add("  {latest} ({slot.takes} min for the step, {kept})\n")
  if slot.lateness(window) is some(minutes) {
    out.add("  OUT OF TIME: it may begin {minutes} min too late.\n")
  }

  call_off = slot.call_off else return
  deadline = match call_off.latest(window) {
    some(time) => "Or call it off by {wording.clock(time)}"
    none => "No time to call it off"
  }

  out.add("  {deadline} ({call_off.takes} min to roll back)\n")
}

fn add_outcomes(
  edit out: Text,
  facts: [Fact],
  step_number: Int,
  found: StepReview,
  edit explained: DeadEnds?,
) {
  out.add("  If it fails: {wording.readings(facts, found.failure.before)}\n")
  failure = Place { step_number, rollback: :failure }
  add_endings(edit out, facts, failure, found.failure, edit explained)
  if not found.back_out.restores_service() {
    out.add("  If it succeeds and is backed out: ")
    out.add("{wording.readings(facts, found.back_out.before)}\n")
    back_out = Place { step_number, rollback: :back_out }
    add_endings(edit out, facts, back_out, found.back_out, edit explained)
  }
}

// Lists every way in which a rollback can end.
fn add_endings(
  edit out: Text,
  facts: [Fact],
  place: Place,
  outcome: Outcome,
  edit explained: DeadEnds?,
) {
  for index, stop in outcome.stops {
    verb = if stop.unmet.is_certain { "gets" } else { "may get" }
    out.add("    {subject(index)} {verb} stuck at \"{stop.action_title}\"")
    if edit explained is some(dead_ends)
        and dead_ends.refer_or_record(stop, place) is some(earlier) {
      need = stop.unmet.need
      out.add(" (line {need.line} needs {facts[need.fact].name}), ")
      out.add("as in step {earlier.step_number} {occasion(earlier.rollback)}.\n")
      continue
    }

    out.add(".\n")
    out.add("      {wording.unmet_need(facts, stop.unmet)}\n")
    out.add("      The customer is left with: {wording.readings(facts, stop.customer)}\n")
  }

  after = outcome.after else return
  start = subject(outcome.stops.size)
  if outcome.unrestored.is_empty() {
    out.add("    {start} restores: {wording.readings(facts, after)}\n")
    return
  }

  verb = if outcome.unrestored.any(unmet => unmet.is_certain) { "doesn't" } else { "may not" }
  out.add("    {start} finishes, but {verb} restore service.\n")
  for unmet in outcome.unrestored { out.add("      {wording.unrestored_fact(facts, unmet)}\n") }
  out.add("      The customer is left with: {wording.readings(facts, after)}\n")
}

fn subject(earlier_endings: Int) -> Str {
  if earlier_endings == 0 { "The rollback" } else { "Otherwise it" }
}

fn summary(book: Runbook, found: Review) -> Text {
  reversible_count = found.steps.count(step => step.verdict == :reversible)
  result = if found.passes() { "PASSED" } else { "FAILED" }
  var out = "{result}. Reversible steps: {reversible_count} of {found.steps.size}.\n"
  for index, step in found.steps {
    name = "Step {index + 1} (line {book.steps[index].action.line})"
    if not step.unmet.is_empty() { out.add("  {name} may not have what it needs.\n") }
    if step.verdict == :unannounced_point {
      out.add("  {name} is an unannounced point of no return.\n")
    }

    if book.steps[index].is_announced {
      out.add("  {name} is announced as the point of no return.\n")
    }

    if found.schedule is some(times) and times.slots[index].lateness(times.window) is not none {
      out.add("  {name} may begin too late.\n")
    }
  }

  out
}

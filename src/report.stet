// Writes a review for a person to read.

import ./dead_ends { DeadEnds, Place, RollbackKind }
import ./review { Review, StepReview, Verdict }
import ./rollback { Outcome, Stop }
import ./runbook { Fact, Runbook, Step, Window }
import ./schedule { Purpose, Schedule, Slot }
import ./walkthrough { walkthrough }
import ./wording

table label(verdict: Verdict) -> Str {
  :reversible        => "Reversible"
  :announced_point   => "Point of no return (announced)"
  :past_announcement => "Not reversible: past the announced point of no return"
  :unannounced_point => "UNANNOUNCED POINT OF NO RETURN"
  :past_unannounced  => "NOT REVERSIBLE: past an unannounced point of no return"
}

table kept_for(purpose: Purpose) -> Str {
  :roll_back => "to roll back"
  :go_on     => "to go on"
}

table occasion(rollback: RollbackKind) -> Str {
  :failure  => "if it fails"
  :back_out => "if it is backed out"
}

pub fn report(book: Runbook, found: Review, is_short: Bool = false) -> Text {
  var out = "", dead_ends = DeadEnds()
  if book.title is some(title) { out.add("{title}\n\n") }
  for index, step in found.steps {
    references = if is_short { shorten(edit dead_ends, index + 1, step) } else { References {} }
    out.add(step_entry(book, found, index, references))
  }

  out.add("If every step succeeds: {wording.readings(book.facts, found.finish)}\n")
  if found.schedule is some(times) { add_time_needed(edit out, times) }
  out.add("\n")
  out + summary(book, found)
}

// What `--step` prints: the walk through one failure, that step's entry in full, and the summary.
pub fn step_report(book: Runbook, found: Review, index: Size) -> Text {
  "{walkthrough(book, index)}\n{step_entry(book, found, index)}{summary(book, found)}"
}

// The dead ends that are shortened in a step's two rollbacks. Any other is printed in full.
data References { failure: EarlierPlaces = [], back_out: EarlierPlaces = [] }

// For each of a rollback's stops in turn, the place that has already explained it, if one has.
type EarlierPlaces = List<Place?>

// It has to be called for each step in turn, since it records the rest as explained by this one.
fn shorten(edit dead_ends: DeadEnds, step_number: Int, found: StepReview) -> References {
  failure = look_back(edit dead_ends, found.failure, Place { step_number, rollback: :failure })
  back_out = look_back(edit dead_ends, found.back_out, Place { step_number, rollback: :back_out })
  References { failure, back_out }
}

fn look_back(edit dead_ends: DeadEnds, outcome: Outcome, place: Place) -> EarlierPlaces {
  outcome.stops.map(stop => dead_ends.refer_or_record(stop, place))
}

fn step_entry(
  book: Runbook,
  found: Review,
  index: Size,
  references: References = References {},
) -> Text {
  var out = ""
  add_heading(edit out, book.facts, index + 1, book.steps[index], found.steps[index])
  if found.schedule is some(times) { add_times(edit out, times.window, times.slots[index]) }
  add_outcomes(edit out, book.facts, found.steps[index], references)
  out + "\n"
}

fn add_heading(edit out: Text, facts: [Fact], number: Int, step: Step, found: StepReview) {
  out.add("Step {number}: {step.action.title} (line {step.action.line})\n")
  out.add("  {label(found.verdict)}")
  if step.is_announced and found.verdict == :reversible {
    out.add(", though it is announced as the point of no return")
  }

  out.add("\n")
  for unmet in found.unmet {
    out.add("  UNMET NEED: {wording.unmet_need(facts, unmet)}\n")
  }
}

fn add_times(edit out: Text, window: Window, slot: Slot) {
  latest = match slot.begin_by(window) {
    some(time) => "Begin by {wording.clock(time)}"
    none => "No time to begin"
  }

  kept = "{slot.keeps} min {kept_for(slot.purpose)}"
  out.add("  {latest} ({slot.takes} min for the step, {kept})\n")
  if slot.lateness(window) is some(minutes) {
    out.add("  OUT OF TIME: it may begin {minutes} min too late.\n")
  }

  call_off = slot.call_off else return
  deadline = match call_off.latest(window) {
    some(time) => "Or call it off by {wording.clock(time)}"
    none => "No time to call it off"
  }

  out.add("  {deadline} ({call_off.takes} min to roll back)\n")
}

fn add_outcomes(edit out: Text, facts: [Fact], found: StepReview, references: References) {
  out.add("  If it fails: {wording.readings(facts, found.failure.before)}\n")
  add_endings(edit out, facts, found.failure, references.failure)
  if not found.back_out.restores_service() {
    out.add("  If it succeeds and is backed out: ")
    out.add("{wording.readings(facts, found.back_out.before)}\n")
    add_endings(edit out, facts, found.back_out, references.back_out)
  }
}

// Lists every way in which a rollback can end.
fn add_endings(edit out: Text, facts: [Fact], outcome: Outcome, explained: EarlierPlaces) {
  for index, stop in outcome.stops {
    verb = if stop.unmet.is_certain { "gets" } else { "may get" }
    out.add("    {subject(index)} {verb} stuck at \"{stop.action_title}\"")
    if explained.get(index) is some(some(earlier)) {
      add_reference(edit out, facts, stop, earlier)
    } else {
      add_explanation(edit out, facts, stop)
    }
  }

  add_finish(edit out, facts, outcome)
}

fn add_reference(edit out: Text, facts: [Fact], stop: Stop, earlier: Place) {
  need = stop.unmet.need
  out.add(" (line {need.line} needs {facts[need.fact].name}), ")
  out.add("as in step {earlier.step_number} {occasion(earlier.rollback)}.\n")
}

fn add_explanation(edit out: Text, facts: [Fact], stop: Stop) {
  out.add(".\n")
  out.add("      {wording.unmet_need(facts, stop.unmet)}\n")
  out.add("      The customer is left with: {wording.readings(facts, stop.customer)}\n")
}

// Says how the runs that don't get stuck end, if there are any.
fn add_finish(edit out: Text, facts: [Fact], outcome: Outcome) {
  after = outcome.after else return
  start = subject(outcome.stops.size)
  if outcome.unrestored.is_empty() {
    out.add("    {start} restores: {wording.readings(facts, after)}\n")
    return
  }

  verb = if outcome.unrestored.any(unmet => unmet.is_certain) { "doesn't" } else { "may not" }
  out.add("    {start} finishes, but {verb} restore service.\n")
  for unmet in outcome.unrestored { out.add("      {wording.unrestored_fact(facts, unmet)}\n") }
  out.add("      The customer is left with: {wording.readings(facts, after)}\n")
}

fn subject(earlier_endings: Int) -> Str {
  if earlier_endings == 0 { "The rollback" } else { "Otherwise it" }
}

fn add_time_needed(edit out: Text, times: Schedule) {
  out.add("Time needed: {times.time_needed()} min of {times.window.length()}.")
  if times.start_by() is some(time) { out.add(" Start by {wording.clock(time)}.") }
  out.add("\n")
}

fn summary(book: Runbook, found: Review) -> Text {
  reversible_count = found.steps.count(step => step.verdict == :reversible)
  result = if found.passes() { "PASSED" } else { "FAILED" }
  var out = "{result}. Reversible steps: {reversible_count} of {found.steps.size}.\n"
  for index, step in found.steps {
    name = "Step {index + 1} (line {book.steps[index].action.line})"
    if not step.unmet.is_empty() { out.add("  {name} may not have what it needs.\n") }
    if step.verdict == :unannounced_point {
      out.add("  {name} is an unannounced point of no return.\n")
    }

    if book.steps[index].is_announced {
      out.add("  {name} is announced as the point of no return.\n")
    }

    if found.schedule is some(times) and times.slots[index].lateness(times.window) is not none {
      out.add("  {name} may begin too late.\n")
    }
  }

  out
}

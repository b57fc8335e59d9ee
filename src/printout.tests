// Compares every word that the checker prints with what the model's runs say it should. Values and
// culprits are listed in the order in which the runs first show them.

import ./drafts
import ./model { Night, Rollback, World, meets, minutes_for, protected }
import ./parse { parse }
import ./report { report, step_report }
import ./review { review }
import ./runbook { Assignment, Fact, Need, Runbook }

fn values_in(worlds: [World], fact: Int) -> List<Text> {
  var values = List<Text>()
  for world in worlds { values.push_unique(world[fact].value) }
  values
}

fn customer(facts: [Fact], worlds: [World]) -> Text {
  parts = protected(facts).map(fact => match values_in(worlds, fact) {
    [value] => "{facts[fact].name} = {value}"
    values => "{facts[fact].name} = {values.join(" or ")} (uncertain)"
  })

  parts.join(", ")
}

fn culprit(held: Assignment) -> Text {
  match held.source {
    :start => "{held.value} (from the start, line {held.line})"
    :check(step) => "{held.value} (checked by step {step}, line {held.line})"
    :step(step) => "{held.value} (set by step {step}, line {held.line})"
    :failure(step) => "{held.value} (left by the failure of step {step}, line {held.line})"
    :rollback(step) => "{held.value} (set by the rollback of step {step}, line {held.line})"
  }
}

// `worlds` are all those in which the need is put to the test.
fn blame(need: Need, worlds: [World]) -> Text {
  var culprits = List<Text>()
  for world in worlds {
    if not meets(world, need) { culprits.push_unique(culprit(world[need.fact])) }
  }

  verb = if worlds.any(world => meets(world, need)) { "may be" } else { "is" }
  "but it {verb} {culprits.join(" or ")}."
}

fn unmet(facts: [Fact], need: Need, worlds: [World]) -> Text {
  "Line {need.line} needs {facts[need.fact].name} = {need.values.join(" or ")}, {blame(need, worlds)}"
}

// A dead end that was printed in full, and the worlds of the runs that were stuck there. A place is
// such as "step 2 if it fails".
data Told { place: Text, need: Need, stuck: List<World> }

// What someone has read so far.
data Reader { is_short: Bool, told: List<Told> = [] }

// The place that they can look back at, and learn all that they need to about each of these worlds.
fn Reader.look_back(self, facts: [Fact], need: Need, stuck: [World]) -> Text? {
  if not @is_short { return none }
  @told.first_where(
    told => told.need == need and stuck.all(world => {
      told.stuck.any(other => other[need.fact].line == world[need.fact].line)
        and protected(facts).all(id => told.stuck.any(other => other[id].value == world[id].value))
    })
  )?.place
}

fn endings(facts: [Fact], rollback: Rollback, place: Str, edit reader: Reader) -> List<Text> {
  var lines = List<Text>(), subject = "The rollback"
  for action in rollback.plan {
    for need in action.needs {
      stuck = rollback.stuck_on(need)
      if stuck.is_empty() { continue }
      arrivals = rollback.arrivals(need)
      verb = if stuck.size == arrivals.size { "gets" } else { "may get" }
      if reader.look_back(facts, need, stuck) is some(earlier) {
        which = "line {need.line} needs {facts[need.fact].name}"
        lines.push("    {subject} {verb} stuck at \"{action.title}\" ({which}), as in {earlier}.")
      } else {
        lines.push("    {subject} {verb} stuck at \"{action.title}\".")
        lines.push("      {unmet(facts, need, arrivals)}")
        lines.push("      The customer is left with: {customer(facts, stuck)}")
        reader.told.push(Told { place, need, stuck })
      }

      subject = "Otherwise it"
    }
  }

  finished = rollback.finished()
  lost = rollback.lost(facts)
  if finished.is_empty() { return lines }
  if lost.is_empty() {
    return lines + ["    {subject} restores: {customer(facts, finished)}"]
  }

  can_restore = finished.any(world => lost.all(id => world[id].value == facts[id].start[0].value))
  verb = if can_restore { "may not" } else { "doesn't" }
  lines.push("    {subject} finishes, but {verb} restore service.")
  for fact in lost {
    start = facts[fact].start[0]
    why = blame(Need { fact, values: [start.value], line: start.line }, finished)
    lines.push("      Protected fact {facts[fact].name} started as {start.value}, {why}")
  }

  lines + ["      The customer is left with: {customer(facts, finished)}"]
}

fn verdict(book: Runbook, night: Night, index: Int) -> Text {
  stage = night.stages[index]
  if stage.is_reversible {
    if not book.steps[index].is_announced { return "Reversible" }
    return "Reversible, though it is announced as the point of no return"
  }

  if stage.had_way_back {
    if stage.is_warned {
      "Point of no return (announced)"
    } else {
      "UNANNOUNCED POINT OF NO RETURN"
    }
  } else if stage.is_warned {
    "Not reversible: past the announced point of no return"
  } else {
    "NOT REVERSIBLE: past an unannounced point of no return"
  }
}

fn times(night: Night, index: Int) -> List<Text> {
  clock = night.clock else return []
  stage = night.stages[index]
  latest = clock.get(night.latest(index, clock.size - 1))
  begin = latest.map(time => "Begin by {drafts.clock(time)}") else "No time to begin"
  why = if stage.keeps_way_back() { "roll back" } else { "go on" }
  line = "  {begin} ({stage.own_time()} min for the step, {night.time_kept(index)} min to {why})"
  delay = night.delays(clock.size - 1)[index]
  if delay > 0 { [line, "  OUT OF TIME: it may begin {delay} min too late."] } else { [line] }
}

fn call_off(night: Night, index: Int) -> List<Text> {
  clock = night.clock else return []
  minutes = night.time_to_call_off(index) else return []
  match clock.reversed().get(minutes) {
    some(time) => ["  Or call it off by {drafts.clock(time)} ({minutes} min to roll back)"]
    none => ["  No time to call it off ({minutes} min to roll back)"]
  }
}

fn entry(book: Runbook, night: Night, index: Int, edit reader: Reader) -> List<Text> {
  facts = book.facts
  action = book.steps[index].action
  stage = night.stages[index]
  var lines: List<Text> = ["Step {index + 1}: {action.title} (line {action.line})"]
  lines.push("  {verdict(book, night, index)}")
  for need in stage.unmet {
    lines.push("  UNMET NEED: {unmet(facts, need, stage.worlds)}")
  }

  lines.append(times(night, index) + call_off(night, index))
  lines.push("  If it fails: {customer(facts, stage.failure.worlds)}")
  lines.append(endings(facts, stage.failure, "step {index + 1} if it fails", edit reader))
  if not stage.back_out.works(facts) {
    lines.push("  If it succeeds and is backed out: {customer(facts, stage.back_out.worlds)}")
    lines.append(
      endings(facts, stage.back_out, "step {index + 1} if it is backed out", edit reader)
    )
  }

  lines + [""]
}

fn summary(book: Runbook, night: Night) -> List<Text> {
  word = if night.passes() { "PASSED" } else { "FAILED" }
  count = night.stages.count(stage => stage.is_reversible)
  var lines: List<Text> = ["{word}. Reversible steps: {count} of {book.steps.size}."]
  for index, stage in night.stages {
    name = "  Step {index + 1} (line {book.steps[index].action.line})"
    if not stage.unmet.is_empty() { lines.push("{name} may not have what it needs.") }
    if stage.had_way_back and not stage.is_reversible and not stage.is_warned {
      lines.push("{name} is an unannounced point of no return.")
    }

    if book.steps[index].is_announced {
      lines.push("{name} is announced as the point of no return.")
    }

    if night.clock is some(clock) and night.delays(clock.size - 1)[index] > 0 {
      lines.push("{name} may begin too late.")
    }
  }

  lines
}

pub fn expected_report(book: Runbook, night: Night, is_short: Bool = false) -> Text {
  var lines = List<Text>(), reader = Reader { is_short }
  if book.title is some(title) { lines = [title, ""] }
  for index in 0..book.steps.size { lines.append(entry(book, night, index, edit reader)) }
  lines.push("If every step succeeds: {customer(book.facts, night.finish)}")
  if night.clock is some(clock) {
    needed = night.shortest_window()
    start = clock.reversed().get(needed).map(time => " Start by {drafts.clock(time)}.") else ""
    lines.push("Time needed: {needed} min of {clock.size - 1}.{start}")
  }

  (lines + [""] + summary(book, night) + [""]).join("\n")
}

fn knowledge(facts: [Fact], worlds: [World]) -> List<Text> {
  var known = List<Text>(), uncertain = List<Text>(), lines = List<Text>()
  for id, fact in facts {
    match values_in(worlds, id) {
      [] => {}
      [value] => known.push("{fact.name} = {value}")
      values => uncertain.push("{fact.name} = {values.join(" or ")}")
    }
  }

  if not known.is_empty() { lines.push("  Known: {known.join(", ")}") }
  if not uncertain.is_empty() { lines.push("  Uncertain: {uncertain.join(", ")}") }
  lines
}

// What `--step` prints. It's made from the same runs as the step's entry in the report.
pub fn expected_step(book: Runbook, night: Night, index: Int) -> Text {
  facts = book.facts
  failed = book.steps[index].action
  rollback = night.stages[index].failure
  var lines: List<Text> = ["Step {index + 1} fails: {failed.title} (line {failed.line})"]
  lines.append(knowledge(facts, rollback.worlds))
  if rollback.plan.is_empty() { lines.extend(["", "There are no rollback actions to run."]) }

  var going = rollback.worlds
  for position, action in rollback.plan {
    lines.extend(["", "Rollback action {position + 1}: {action.title} (line {action.line})"])
    if going.is_empty() { lines.push("  Never reached.") }
    for need in action.needs {
      carried_on = rollback.carried_on_to(need)
      if carried_on.any(world => not meets(world, need)) {
        lines.push("  ALSO UNMET: {unmet(facts, need, carried_on)}")
      }

      stuck = rollback.stuck_on(need)
      if stuck.is_empty() { continue }
      arrivals = rollback.arrivals(need)
      label = if stuck.size == arrivals.size { "STUCK" } else { "MAY GET STUCK" }
      lines.push("  {label}: {unmet(facts, need, arrivals)}")
    }

    going = Rollback(going, [action]).finished()
    lines.append(knowledge(facts, going))
    if book.window is not none and not going.is_empty() {
      lines.push("  Done {minutes_for(rollback.plan[..position + 1])} min after the failure.")
    }
  }

  var reader = Reader { is_short: false }
  (lines + [""] + entry(book, night, index, edit reader) + summary(book, night) + [""]).join("\n")
}

// Returns all that was printed.
fn expect_printout(seed: u64) -> Text {
  draft = drafts.draw(seed)
  night = Night(draft.book)
  book = parse(draft.text())
  found = review(book)
  var printed = report(book, found)
  expect printed == expected_report(draft.book, night)
  short = report(book, found, is_short: true)
  expect short == expected_report(draft.book, night, is_short: true)
  printed.add(short)
  for index in 0..book.steps.size {
    one_step = step_report(book, found, index)
    expect one_step == expected_step(draft.book, night, index)
    printed.add(one_step)
  }

  printed
}

test "it prints what the model says" (seed: u64) { _ = expect_printout(seed) }

// The drawn runbooks have to lead to every kind of line, or the comparison would show little.
const rare_phrases: List<Text> = [
  "Reversible, though",
  "Point of no return (announced)",
  "Not reversible: past",
  "UNANNOUNCED POINT",
  "NOT REVERSIBLE: past",
  "UNMET NEED",
  "Otherwise it gets stuck",
  "Otherwise it may get stuck",
  "Otherwise it restores",
  "Otherwise it finishes, but may not",
  "Otherwise it finishes, but doesn't",
  "(checked by step",
  "(set by the rollback of step",
  ") or ok (left by the failure of step",
  "(uncertain), ",
  "PASSED",
  "  STUCK: ",
  "  MAY GET STUCK: ",
  "Never reached.",
  "Never reached.\n  ALSO UNMET: ",
  ").\n  ALSO UNMET: ",
  "There are no rollback actions",
  "Begin by 23:",
  "Begin by 00:",
  "No time to begin",
  "min to roll back)",
  "min to go on)",
  "to roll back)\n  OUT OF TIME",
  "to go on)\n  OUT OF TIME",
  "begin 1 min too late",
  "to go on)\n  Or call it off by",
  "too late.\n  Or call it off by",
  "No time to call it off",
  "Start by",
  "min after the failure.",
  "as in step 1 if it fails.\n    Otherwise it",
  "as in step 5 if it ",
  "if it is backed out.",
]

test "it does for two thousand runbooks, which between them print every kind of line" {
  set_time_limit(120s)
  printouts = List.filled_by(2000, seed => expect_printout(u64(seed)))
  expect rare_phrases.filter(phrase => printouts.count(text => text.contains(phrase)) < 20) == []
}

// Compares the checker with a model that acts out every run of a small random runbook, one at a
// time. The model is written from SPEC.md and README.md, and shares no code with the checker.

import random
import ./parse { parse }
import ./report { report }
import ./review { review }
import ./rollback { Outcome }
import ./state { Reading, UnmetNeed }
import ./walkthrough { walkthrough }

// Facts f0 and f1 are protected, and f2 and f3 aren't.
const fact_count = 4
const protected_count = 2

// A line that names a fact and some values.
data Clause { fact: Int, values: List<Text>, line: Int }
data Task { needs: List<Clause>, sets: List<Clause> }

data Stage {
  task: Task,
  is_atomic: Bool,
  is_announced: Bool,
  checks: List<Clause>,
  leaves: List<Clause>,
  cleanups: List<Task>,
  undos: List<Task>,
}

// Makes up a runbook, and writes its text as it goes.
type Author { rng: random.Rng, lines: List<Text> = [] }

fn Author.clause(edit self, keyword: Str, fact: Int, value_count: Int) -> Clause {
  // Most clauses name "a", or few rollbacks would work.
  var pool: List<Text> = ["a", "b", "c"]
  if @rng.below(3) == 0 { @rng.shuffle(edit pool) }
  values = pool.first_items(value_count).list()
  @lines.push("{keyword} f{fact} = {values.join(" or ")}")
  Clause { fact, values, line: @lines.size }
}

fn Author.clauses(edit self, keyword: Str, max_count: Int, max_values: Int) -> List<Clause> {
  List.filled_by(@rng.below(max_count + 1), _ => {
    fact = @rng.below(fact_count)
    value_count = 1 + @rng.below(max_values)
    @clause(keyword, fact, value_count)
  })
}

// A step can check each fact only once. Most steps have at most one check, or few would pass.
fn Author.checks(edit self) -> List<Clause> {
  var facts = List.filled_by(fact_count, fact => fact)
  @rng.shuffle(edit facts)
  count = if @rng.below(6) == 0 { 2 } else { @rng.below(2) }
  facts.first_items(count).map(fact => @clause("  checks", fact, 1))
}

fn Author.task(edit self, heading: Str, indent: Str) -> Task {
  @lines.push("{heading} Title")
  Task { needs: @clauses("{indent}needs", 2, 3), sets: @clauses("{indent}sets", 3, 1) }
}

fn Author.flag(edit self, keyword: Str, odds: Int) -> Bool {
  is_set = @rng.below(odds) == 0
  if is_set { @lines.push("  {keyword}") }
  is_set
}

fn Author.stage(edit self) -> Stage {
  Stage {
    task: @task("step", "  "),
    is_atomic: @flag("atomic", 3),
    is_announced: @flag("point of no return", 6),
    checks: @checks(),
    leaves: @clauses("  leaves", 1, 2),
    cleanups: List.filled_by(@rng.below(2), _ => @task("  on failure", "    ")),
    undos: List.filled_by(@rng.below(3), _ => @task("  undo", "    ")),
  }
}

// One real state of the system: each fact's value, and the line that gave it.
type World = List<(Text, Int)>

fn changed(world: World, clauses: [Clause]) -> World {
  var next = world
  for clause in clauses { next[clause.fact] = (clause.values[0], clause.line) }
  next
}

// Each world, with each of the clause's values in turn.
fn branched(worlds: [World], clause: Clause) -> List<World> {
  worlds.flat_map(world => clause.values.map(value => {
    changed(world, [Clause { ..clause, values: [value] }])
  }))
}

fn after_failure(worlds: [World], stage: Stage) -> List<World> {
  var all = worlds.list()
  for clause in if stage.is_atomic { stage.leaves } else { stage.task.sets + stage.leaves } {
    all = all + branched(all, clause)
  }

  all
}

fn meets(world: World, need: Clause) -> Bool { need.values.has(world[need.fact].0) }

data Run { end: World, stuck_on: Clause? }

fn act_out(start: World, tasks: [Task]) -> Run {
  var world = start
  for task in tasks {
    for need in task.needs {
      if not meets(world, need) { return Run { end: world, stuck_on: need } }
    }

    world = changed(world, task.sets)
  }

  Run { end: world, stuck_on: none }
}

fn expect_customer(readings: [Reading], worlds: [World]) {
  expect readings.map(reading => reading.fact) == [0, 1]
  for reading in readings {
    expect Set.of(reading.values) == Set.of(worlds.map(world => world[reading.fact].0))
  }
}

// The lines to blame are those that gave the fact its value, in the worlds where it won't do.
fn expect_blame(unmet: UnmetNeed, worlds: [World]) {
  held = worlds.map(world => world[unmet.need.fact])
  expect Set.of(unmet.culprits.map(culprit => (culprit.value, culprit.line)))
    == Set.of(held.filter(((value, _)) => not unmet.need.values.has(value)))
}

// Returns whether every run restores service.
fn expect_outcome(outcome: Outcome, worlds: [World], tasks: [Task], start: World) -> Bool {
  runs = worlds.map(world => act_out(world, tasks))
  expect_customer(outcome.before, worlds)
  expect Set.of(outcome.stops.map(stop => stop.unmet.need.line))
    == Set.of(runs.filter_map(run => run.stuck_on?.line))

  finished = runs.filter(run => run.stuck_on is none).map(run => run.end)
  for index, stop in outcome.stops {
    need = stop.unmet.need
    stuck = runs.filter(run => run.stuck_on?.line == need.line).map(run => run.end)
    expect_customer(stop.customer, stuck)
    expect Set.of(stop.unmet.culprits.map(held => (held.value, held.line)))
      == Set.of(stuck.map(world => world[need.fact]))
    expect stop.unmet.is_certain == (finished.is_empty() and index + 1 == outcome.stops.size)
  }

  expect (outcome.after is none) == finished.is_empty()
  if outcome.after is some(after) { expect_customer(after, finished) }

  var lost = List<Int>()
  for fact in 0..protected_count {
    if finished.any(world => world[fact].0 != start[fact].0) { lost.push(fact) }
  }

  expect outcome.unrestored.map(unmet => unmet.need.fact) == lost
  for unmet in outcome.unrestored { expect_blame(unmet, finished) }
  finished.size == runs.size and lost.is_empty()
}

// All that can be printed about a runbook: its report, and the walk through each step's failure.
fn printed(lines: [Text]) -> List<Text> {
  book = parse(lines.join("\n"))
  List.filled_by(book.steps.size, index => walkthrough(book, index)) + [report(book, review(book))]
}

// Whichever lines are to blame, confirming what was already certain makes no difference.
fn expect_no_difference(lines: [Text], confirmations: [Clause]) {
  var without = lines.list()
  for check in confirmations { without[check.line - 1] = "" }
  expect printed(lines) == printed(without)
}

// Returns how many steps are reversible, and whether the runbook passes.
fn expect_agreement(seed: u64) -> (Int, Bool) {
  var author = Author { rng: random.new(seed) }
  var worlds: List<World> = [List.filled_by(fact_count, _ => ("unset", 0))]
  for fact in 0..fact_count {
    is_protected = fact < protected_count
    value_count = if is_protected { 1 } else { 1 + author.rng.below(2) }
    keyword = if is_protected { "protect" } else { "fact" }
    worlds = branched(worlds, author.clause(keyword, fact, value_count))
  }

  start = worlds[0]
  stages = List.filled_by(1 + author.rng.below(4), _ => author.stage())
  found = review(parse(author.lines.join("\n")))
  expect found.steps.size == stages.size

  var way_back = List<Task>(), reversible_count = 0, passes = true
  var confirmations = List<Clause>()
  for index, stage in stages {
    step = found.steps[index]
    unmet = stage.task.needs.filter(need => worlds.any(world => not meets(world, need)))
      + stage.checks.filter(check => not worlds.any(world => meets(world, check)))
    expect step.unmet.map(each_one => each_one.need.line) == unmet.map(need => need.line)
    for each_one in step.unmet { expect_blame(each_one, worlds) }

    handler = stage.cleanups + if stage.is_atomic { way_back } else { stage.undos + way_back }
    survives_failure = expect_outcome(step.failure, after_failure(worlds, stage), handler, start)

    // Only the worlds that pass a check go on. If none does, the step is followed as if all did.
    // If they all do, the check has only looked, and each value keeps the line that gave it.
    for check in stage.checks {
      passing = worlds.filter(world => meets(world, check))
      if passing.size == worlds.size {
        confirmations.push(check)
        continue
      }

      if not passing.is_empty() { worlds = passing }
      worlds = worlds.map(world => changed(world, [check]))
    }

    worlds = worlds.map(world => changed(world, stage.task.sets))
    way_back = stage.undos + way_back
    can_back_out = expect_outcome(step.back_out, worlds, way_back, start)

    is_reversible = survives_failure and can_back_out
    is_warned = stages[..index + 1].any(earlier => earlier.is_announced)
    expect (step.verdict == :reversible) == is_reversible
    if is_reversible { reversible_count += 1 }
    if not unmet.is_empty() or not (is_reversible or is_warned) { passes = false }
  }

  expect_customer(found.finish, worlds)
  expect found.passes() == passes
  expect_no_difference(author.lines, confirmations)
  (reversible_count, passes)
}

test "the checker agrees with the model" (seed: u64) { _ = expect_agreement(seed) }

test "it agrees on a thousand runbooks, which include plenty of good and bad ones" {
  set_time_limit(120s)
  results = List.filled_by(1000, seed => expect_agreement(u64(seed)))
  expect results.count(result => result.0 >= 2) >= 50
  expect 100 <= results.count(result => result.1) <= 900
}

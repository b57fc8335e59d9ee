// Compares the checker with a model that acts out every run of a small random runbook, one at a
// time. The model is written from SPEC.md and README.md, and shares only data types with the
// checker.

import ./drafts { Draft }
import ./parse { parse }
import ./report { report }
import ./review { review }
import ./rollback { Outcome }
import ./runbook { Action, Assignment, Fact, Need, Runbook, Step, Window }
import ./state { Reading, UnmetNeed }
import ./walkthrough { walkthrough }

// One real state of the system: for each fact, the line that gave it its value.
pub type World = List<Assignment>

fn changed(world: World, changes: [Assignment]) -> World {
  var next = world
  for change in changes { next[change.fact] = change }
  next
}

fn starting_worlds(facts: [Fact]) -> List<World> {
  var worlds: List<World> = [[]]
  for fact in facts {
    worlds = worlds.flat_map(world => fact.start.map(start => world + [start]))
  }

  worlds
}

fn after_failure(worlds: [World], step: Step) -> List<World> {
  var all = worlds.list()
  for change in if step.is_atomic { step.leaves } else { step.action.sets + step.leaves } {
    all = all + all.map(world => changed(world, [change]))
  }

  all
}

pub fn meets(world: World, need: Need) -> Bool { need.values.has(world[need.fact].value) }

pub data Run {
  end: World,
  stuck_on: Need?,
  // Each need that the run came to, and the world as it was then.
  arrivals: List<(Need, World)>,
}

pub fn act_out(start: World, plan: [Action]) -> Run {
  var world = start, arrivals = List<(Need, World)>()
  for action in plan {
    for need in action.needs {
      arrivals.push((need, world))
      if not meets(world, need) { return Run { end: world, stuck_on: need, arrivals } }
    }

    world = changed(world, action.sets)
  }

  Run { end: world, stuck_on: none, arrivals }
}

// A rollback, and a run of it from each of the worlds in which it may begin.
pub data Rollback { worlds: List<World>, plan: List<Action>, runs: List<Run> }

pub fn Rollback.new(worlds: [World], plan: [Action]) -> Rollback {
  Rollback { worlds, plan, runs: worlds.map(world => act_out(world, plan)) }
}

pub fn Rollback.finished(self) -> List<World> {
  @runs.filter(run => run.stuck_on is none).map(run => run.end)
}

pub fn Rollback.stuck_on(self, need: Need) -> List<World> {
  @runs.filter(run => run.stuck_on == need).map(run => run.end)
}

pub fn Rollback.arrivals(self, need: Need) -> List<World> {
  @runs.flat_map(run => run.arrivals.filter(arrival => arrival.0 == need).map(arrival => arrival.1))
}

// The worlds in which a need is judged if it comes after the one that stopped the last of the runs.
// Those runs carry on as if each action went ahead. For any other need, there are none.
pub fn Rollback.carried_on_to(self, need: Need) -> List<World> {
  var worlds = List<World>()
  for action in @plan {
    for earlier in action.needs {
      if earlier == need { return worlds }
      stuck = @stuck_on(earlier)
      if not stuck.is_empty() and stuck.size == @arrivals(earlier).size { worlds = stuck }
    }

    worlds = worlds.map(world => changed(world, action.sets))
  }

  panic("the need is one of this rollback's")
}

// The protected facts that some finished run hasn't brought back.
pub fn Rollback.lost(self, facts: [Fact]) -> List<Int> {
  finished = @finished()
  protected(facts).filter(id => finished.any(world => world[id].value != facts[id].start[0].value))
}

pub fn Rollback.works(self, facts: [Fact]) -> Bool {
  @runs.all(run => run.stuck_on is none) and @lost(facts).is_empty()
}

pub fn protected(facts: [Fact]) -> List<Int> {
  List.filled_by(facts.size, id => id).filter(id => facts[id].is_protected)
}

// All that can happen at one step.
pub data Stage {
  // The worlds in which it may begin.
  worlds: List<World>,
  unmet: List<Need>,
  failure: Rollback,
  back_out: Rollback,
  // Whether the work could be called off as the step begins.
  had_way_back: Bool,
  is_reversible: Bool,
  is_warned: Bool,
  // The step's own time, if there's a window.
  takes: Int?,
}

pub data Night {
  stages: List<Stage> = [],
  finish: List<World> = [],
  // The checks that only looked at what was already certain.
  confirmations: List<Assignment> = [],
  impossible_checks: List<Assignment> = [],
  // What the clock says at each minute of the window, from its opening to its close.
  clock: List<Int>? = none,
}

fn ticks(window: Window) -> List<Int> {
  var now: Int = window.opens, all: List<Int> = [window.opens]
  while now != window.closes {
    now = if now == 23 * 60 + 59 { 0 } else { now + 1 }
    all.push(now)
  }

  all
}

pub fn minutes_for(plan: [Action]) -> Int {
  plan.sum(action => action.takes?.minutes else panic("there is a window"))
}

pub fn Stage.own_time(self) -> Int { @takes else panic("there is a window") }
pub fn Stage.keeps_way_back(self) -> Bool { @is_reversible and not @is_warned }

pub fn Night.time_kept(self, index: Int) -> Int {
  stage = @stages[index]
  if stage.keeps_way_back() {
    return max(minutes_for(stage.failure.plan), minutes_for(stage.back_out.plan))
  }

  next = @stages.get(index + 1) else return 0
  next.own_time() + @time_kept(index + 1)
}

// How long it takes to back out before a step that keeps no time for that, if the one before did.
pub fn Night.time_to_call_off(self, index: Int) -> Int? {
  previous = try @stages.get(index - 1)
  if @stages[index].keeps_way_back() or not previous.keeps_way_back() { return none }
  minutes_for(previous.back_out.plan)
}

// A step's latest time, in minutes from the opening of a window of this length.
pub fn Night.latest(self, index: Int, length: Int) -> Int {
  length - @stages[index].own_time() - @time_kept(index)
}

// How long after its latest time each step begins, on a night when they all take their full time.
pub fn Night.delays(self, length: Int) -> List<Int> {
  var now = 0, delays = List<Int>()
  for index, stage in @stages {
    delays.push(now - @latest(index, length))
    now += stage.own_time()
  }

  delays
}

fn Night.fits_in(self, length: Int) -> Bool { @delays(length).all(delay => delay <= 0) }

pub fn Night.shortest_window(self) -> Int {
  var length = 0
  while not @fits_in(length) { length += 1 }
  length
}

pub fn Night.passes(self) -> Bool {
  @stages.all(stage => stage.unmet.is_empty() and (stage.is_reversible or stage.is_warned))
    and (@clock is not some(clock) or @fits_in(clock.size - 1))
}

fn looked_for(check: Assignment) -> Need {
  Need { fact: check.fact, values: [check.value], line: check.line }
}

pub fn Night.new(book: Runbook) -> Night {
  var night = Night {}, worlds = starting_worlds(book.facts), way_back = List<Action>()
  for index, step in book.steps {
    before = copy worlds
    had_way_back = Rollback(worlds, way_back).works(book.facts)
    unmet = step.action.needs.filter(need => worlds.any(world => not meets(world, need)))
      + step.checks.map(looked_for).filter(check => not worlds.any(world => meets(world, check)))

    handler = step.cleanups + if step.is_atomic { way_back } else { step.undos + way_back }
    failure = Rollback(after_failure(worlds, step), handler)

    // Only the worlds that pass a check go on. If none does, they all go on as they were. If they
    // all do, the check has only looked, and each value keeps the line that gave it.
    for check in step.checks {
      passing = worlds.filter(world => meets(world, looked_for(check)))
      if passing.size == worlds.size {
        night.confirmations.push(check)
      } else if passing.is_empty() {
        night.impossible_checks.push(check)
      } else {
        worlds = passing.map(world => changed(world, [check]))
      }
    }

    worlds = worlds.map(world => changed(world, step.action.sets))
    way_back = step.undos + way_back
    back_out = Rollback(worlds, way_back)
    night.stages.push(Stage {
      is_reversible: failure.works(book.facts) and back_out.works(book.facts),
      is_warned: book.steps[..index + 1].any(earlier => earlier.is_announced),
      takes: step.action.takes?.minutes,
      worlds: before,
      had_way_back,
      unmet,
      failure,
      back_out,
    })
  }

  Night { ..night, finish: worlds, clock: book.window.map(ticks) }
}

fn expect_customer(facts: [Fact], readings: [Reading], worlds: [World]) {
  expect readings.map(reading => Int(reading.fact)) == protected(facts)
  for reading in readings {
    expect Set.of(reading.values) == Set.of(worlds.map(world => world[reading.fact].value))
  }
}

// The lines to blame are those that gave the fact its value, in the worlds where it won't do.
fn expect_blame(unmet: UnmetNeed, worlds: [World]) {
  guilty = worlds.filter(world => not meets(world, unmet.need))
  expect Set.of(unmet.culprits) == Set.of(guilty.map(world => world[unmet.need.fact]))
}

fn expect_outcome(facts: [Fact], outcome: Outcome, rollback: Rollback) {
  expect_customer(facts, outcome.before, rollback.worlds)
  expect Set.of(outcome.stops.map(stop => stop.unmet.need))
    == Set.of(rollback.runs.filter_map(run => run.stuck_on))

  finished = rollback.finished()
  for index, stop in outcome.stops {
    stuck = rollback.stuck_on(stop.unmet.need)
    expect_customer(facts, stop.customer, stuck)
    expect_blame(stop.unmet, stuck)
    expect stop.unmet.is_certain == (finished.is_empty() and index + 1 == outcome.stops.size)
  }

  expect (outcome.after is none) == finished.is_empty()
  if outcome.after is some(after) { expect_customer(facts, after, finished) }
  expect outcome.unrestored.map(unmet => Int(unmet.need.fact)) == rollback.lost(facts)
  for unmet in outcome.unrestored { expect_blame(unmet, finished) }
}

// All that can be printed about a runbook: its report, and the walk through each step's failure.
fn printed(draft: Draft) -> List<Text> {
  book = parse(draft.text())
  List.filled_by(book.steps.size, index => walkthrough(book, index)) + [report(book, review(book))]
}

// Whichever lines are to blame, confirming what was already certain makes no difference.
fn expect_no_difference(draft: Draft, confirmations: [Assignment]) {
  var without = draft
  for check in confirmations { without.lines[check.line - 1].text = "" }
  expect printed(draft) == printed(without)
}

// A check that can't succeed is an unmet need, and makes no other difference to what's found.
fn expect_only_unmet(draft: Draft, impossible_checks: [Assignment]) {
  var without = draft, found = review(parse(draft.text()))
  for check in impossible_checks {
    without.lines[check.line - 1].text = ""
    for edit step in found.steps { step.unmet.retain(unmet => unmet.need.line != check.line) }
  }

  expect found == review(parse(without.text()))
}

// Returns how many steps are reversible, and whether the runbook passes.
fn expect_agreement(seed: u64) -> (Int, Bool) {
  draft = drafts.draw(seed)
  facts = draft.book.facts
  night = Night(draft.book)
  found = review(parse(draft.text()))
  expect found.steps.size == night.stages.size
  for index, stage in night.stages {
    step = found.steps[index]
    expect step.unmet.map(unmet => unmet.need) == stage.unmet
    for unmet in step.unmet { expect_blame(unmet, stage.worlds) }
    expect_outcome(facts, step.failure, stage.failure)
    expect_outcome(facts, step.back_out, stage.back_out)
    expect (step.verdict == :reversible) == stage.is_reversible
  }

  expect_customer(facts, found.finish, night.finish)
  expect found.passes() == night.passes()
  expect_no_difference(draft, night.confirmations)
  expect_only_unmet(draft, night.impossible_checks)
  (night.stages.count(stage => stage.is_reversible), night.passes())
}

test "the checker agrees with the model" (seed: u64) { _ = expect_agreement(seed) }

test "it agrees on two thousand runbooks, which include plenty of good and bad ones" {
  set_time_limit(120s)
  results = List.filled_by(2000, seed => expect_agreement(u64(seed)))
  expect results.count(result => result.0 >= 2) >= 50
  expect 100 <= results.count(result => result.1) <= 900
}

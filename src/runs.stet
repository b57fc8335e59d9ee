// One technician's run through a rollback, and what it takes for a review to tell of it. Like
// meaning.stet this is only for the claims, but it follows all the facts together, each with the
// line that gave it its value.

import ./meaning { failure_actions, last_change, partial_changes, passing_check, undo_actions }
import ./rollback { Outcome, Stop }
import ./runbook { Action, Assignment, Fact, Need, Step }
import ./state { Reading, UnmetNeed }

// A world is one real state of the system: for each fact, the line that gave it its value.
pub spec data Run { world: List<Assignment>, stuck: Stuck? }
pub spec data Stuck { action_title: Text, need: Need }

pub spec fn changed_world(world: [Assignment], changes: [Assignment]) -> [Assignment] {
  claim result.size == world.size
  claim every fact in 0..world.size {
    result[fact] == (last_change(changes, fact) else world[fact])
  }

  range_list(0, world.size).map(fact => last_change(changes, fact) else world[fact])
}

// A run gets stuck at the first need that isn't met, and nothing changes after that.
pub spec fn Run.meet(self, need: Need, action_title: Text) -> Run {
  is_met = need.fact >= @world.size or need.values.has(@world[need.fact].value)
  if is_met or @stuck is not none { return self }
  Run { world: @world, stuck: Stuck { action_title, need } }
}

pub spec fn Run.meet_all(self, needs: [Need], action_title: Text) -> Run {
  claim result.world == @world

  last = needs.last() else return self
  @meet_all(needs[..needs.size - 1], action_title).meet(last, action_title)
}

pub spec fn Run.perform(self, action: Action) -> Run {
  run = @meet_all(action.needs, action.title)
  if run.stuck is none {
    Run { world: changed_world(run.world, action.sets), stuck: none }
  } else {
    run
  }
}

pub spec fn Run.follow(self, plan: [Action]) -> Run {
  last = plan.last() else return self
  @follow(plan[..plan.size - 1]).perform(last)
}

// A check only becomes a fact's origin if the fact may have had that value, and may have had
// another.
pub spec fn origins_after_checks(
  held: [Assignment],
  checks: [Assignment],
  fact: Int,
) -> [Assignment] {
  // Whichever line is its origin, a fact that passes a check has the value looked for. If it can't
  // pass any, it's left as it was.
  claim if passing_check(held, checks, fact) is some(check) {
    result.size > 0 and every line in result { line.value == check.value }
  } else {
    result == held
  }

  last = checks.last() else return held
  before = origins_after_checks(held, checks[..checks.size - 1], fact)
  can_pass = any line in before { line.value == last.value }
  can_fail = any line in before { line.value != last.value }
  if last.fact == fact and can_pass and can_fail { [last] } else { before }
}

// The lines that may have given a fact its value, once these steps have succeeded.
pub spec fn origins(start: [Assignment], done: [Step], fact: Int) -> [Assignment] {
  last = done.last() else return start
  if last_change(last.action.sets, fact) is some(change) { return [change] }
  origins_after_checks(origins(start, done[..done.size - 1], fact), last.checks, fact)
}

// Whether these steps can leave the system in this world, if they all succeed.
pub spec fn can_reach(facts: [Fact], done: [Step], world: [Assignment]) -> Bool {
  world.size == facts.size
    and every fact in 0..facts.size { origins(facts[fact].start, done, fact).has(world[fact]) }
}

// The same, if the next step then fails, having made any part of its changes.
pub spec fn can_fail_in(facts: [Fact], done: [Step], failed: Step, world: [Assignment]) -> Bool {
  world.size == facts.size and every fact in 0..facts.size {
    origins(facts[fact].start, done, fact).has(world[fact])
      or (world[fact].fact == fact and partial_changes(failed).has(world[fact]))
  }
}

// Whether each protected fact is listed with the value that it has in this world.
pub spec fn shows(readings: [Reading], facts: [Fact], world: [Assignment]) -> Bool {
  world.size == facts.size and every id in 0..facts.size {
    if facts[id].is_protected {
      any reading in readings { reading.fact == id and reading.values.has(world[id].value) }
    }
  }
}

// Whether the line that gave the needed fact its value in this world is among the culprits.
pub spec fn blames(unmet: UnmetNeed, world: [Assignment]) -> Bool {
  unmet.need.fact < world.size and unmet.culprits.has(world[unmet.need.fact])
}

pub spec fn names(stop: Stop, facts: [Fact], run: Run) -> Bool {
  run.stuck is some(stuck)
    and stop.action_title == stuck.action_title
    and stop.unmet.need == stuck.need
    and blames(stop.unmet, run.world)
    and shows(stop.customer, facts, run.world)
}

// Whether each protected fact that isn't back as it started is listed, with the line to blame.
pub spec fn lists_losses(unrestored: [UnmetNeed], facts: [Fact], world: [Assignment]) -> Bool {
  world.size == facts.size and every id in 0..facts.size {
    if facts[id].is_protected and world[id].value != facts[id].start[0].value {
      any unmet in unrestored { unmet.need.fact == id and blames(unmet, world) }
    }
  }
}

// Whether an outcome tells of the run that begins in this world: how the customer starts out,
// where the run ends, how that leaves the customer, and which line is to blame.
pub spec fn tells_of(outcome: Outcome, facts: [Fact], world: [Assignment], plan: [Action]) -> Bool {
  run = Run { world, stuck: none }.follow(plan)
  shows(outcome.before, facts, world)
    and if run.stuck is none {
      outcome.after is some(after)
        and shows(after, facts, run.world)
        and lists_losses(outcome.unrestored, facts, run.world)
    } else {
      any stop in outcome.stops { names(stop, facts, run) }
    }
}

pub spec fn tells_of_failure(outcome: Outcome, facts: [Fact], done: [Step], failed: Step) -> Bool {
  opaque
  every run: Run {
    if can_fail_in(facts, done, failed, run.world) {
      tells_of(outcome, facts, run.world, failure_actions(done, failed))
    }
  }
}

pub spec fn tells_of_back_out(outcome: Outcome, facts: [Fact], done: [Step]) -> Bool {
  opaque
  every run: Run {
    if can_reach(facts, done, run.world) { tells_of(outcome, facts, run.world, undo_actions(done)) }
  }
}

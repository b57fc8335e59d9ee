// Follows a rollback through every run that it could have. A run ends at the first need that isn't
// met, since the technician can't go on from there.

import ./meaning { comes_back, failure_actions, is_restored, undo_actions }
import ./runbook { Action, Fact, FactId, Need, Step }
import ./runs { Run, lists_losses, names, tells_of }
import ./state { Reading, State, UnmetNeed, lists_protected, protected_ids }

// The actions that back out of steps that have all succeeded: the latest step's come first.
pub fn plan_after_success(done: [Step]) -> List<Action> {
  claim result == undo_actions(done)

  var plan = List<Action>()
  for step in reverse done { plan.extend(step.undos) }
  plan
}

// An atomic step that failed has made no changes, so its own undo isn't run.
pub fn plan_after_failure(done: [Step], failed: Step) -> List<Action> {
  claim result == failure_actions(done, failed)

  var plan = failed.cleanups
  if not failed.is_atomic { plan.extend(failed.undos) }
  plan.append(plan_after_success(done))
  plan
}

// A place where some runs get stuck, and the state in which they leave the customer.
pub data Stop { action_title: Text, unmet: UnmetNeed, customer: List<Reading> }

// A rollback that is under way.
pub data Progress {
  // The runs that are still going, or once there are none, those that got stuck at the last stop.
  state: State,
  stops: List<Stop> = [],
}

// Whether it has come to a certain dead end, so that no run is still going.
pub fn Progress.is_stranded(self) -> Bool { @stops.last() is some(stop) and stop.unmet.is_certain }

// Whether a run is among those that are still going, or has a stop that names it.
spec fn Progress.covers(self, facts: [Fact], run: Run) -> Bool {
  run.world.size == facts.size
    and if run.stuck is none {
      not @is_stranded() and @state.includes(run.world)
    } else {
      any stop in @stops { names(stop, facts, run) }
    }
}

pub fn Progress.perform(edit self, action: Action, protected: [FactId]) {
  claim every facts: List<Fact>, run: Run {
    if lists_protected(protected, facts) and (old self).covers(facts, run) {
      @covers(facts, run.perform(action))
    }
  }

  claim @stops.size >= old @stops.size
  claim if not (old self).is_stranded() {
    if (old @state).always_allows(action.needs) {
      @stops == old @stops and @state.is_changed_from(old @state, action.sets)
    } else {
      @stops.size > old @stops.size
    }
  }

  for at, need in action.needs {
    invariant if not (old self).is_stranded() {
      if every met in action.needs[..at] { (old @state).always_meets(met) } {
        self == old self
      } else {
        @stops.size > old @stops.size and not (old @state).always_allows(action.needs)
      }
    }

    invariant every facts: List<Fact>, run: Run {
      if lists_protected(protected, facts) and (old self).covers(facts, run) {
        @covers(facts, run.meet_all(action.needs[..at], action.title))
      }
    }

    @meet(need, action.title, protected)
  }

  if not @is_stranded() { @state.set(action.sets) }
}

// Parts the runs that meet a need from those that get stuck on it.
fn Progress.meet(edit self, need: Need, action_title: Str, protected: [FactId]) {
  claim every facts: List<Fact>, run: Run {
    if lists_protected(protected, facts) and (old self).covers(facts, run) {
      @covers(facts, run.meet(need, action_title))
    }
  }

  claim @stops.size >= old @stops.size
  claim if not (old self).is_stranded() {
    need.fact < (old @state).facts.size
      and if (old @state).always_meets(need) {
        self == old self
      } else {
        @stops.size > old @stops.size
      }
  }

  if @is_stranded() { return }
  unmet = @state.unmet(need) else return

  // The stuck runs differ in just this fact, and copying every fact at each stop would be slow.
  possible = replace(edit @state.facts[need.fact], unmet.culprits)
  customer = @state.customer(protected)
  @state.facts[need.fact] = possible

  if not unmet.is_certain { @state.assume(need) }
  @stops.push(Stop { action_title, unmet, customer })
}

pub data Outcome {
  // The customer's state as the rollback begins.
  before: List<Reading>,
  stops: List<Stop>,
  // The customer's state in the runs that finish, or none if they all get stuck.
  after: List<Reading>?,
  // The protected facts that those runs may not bring back.
  unrestored: List<UnmetNeed>,
}

pub fn Outcome.restores_service(self) -> Bool { @stops.is_empty() and @unrestored.is_empty() }

// Whether a rollback works, whichever of its possible values each fact has.
pub spec fn always_comes_back(facts: [Fact], state: State, plan: [Action]) -> Bool {
  every fact in 0..state.facts.size {
    every held in state.facts[fact] { comes_back(facts, plan, fact, held.value) }
  }
}

pub fn roll_back(facts: [Fact], from: State, plan: [Action]) -> Outcome {
  require from.facts.size == facts.size
  claim result.restores_service() == always_comes_back(facts, from, plan)
  claim every run: Run {
    if from.includes(run.world) { tells_of(result, facts, run.world, plan) }
  }

  protected = protected_ids(facts)
  var progress = Progress { state: from }
  for at, action in plan {
    invariant if progress.stops.is_empty() {
      progress.state.facts.size == facts.size
        and always_comes_back(facts, from, plan)
          == always_comes_back(facts, progress.state, plan[at..])
    } else {
      not always_comes_back(facts, from, plan)
    }

    invariant every run: Run {
      if run.stuck is none and from.includes(run.world) {
        progress.covers(facts, run.follow(plan[..at]))
      }
    }

    progress.perform(action, protected)
  }

  before = from.customer(protected)
  if progress.is_stranded() {
    return Outcome { before, after: none, unrestored: [], stops: progress.stops }
  }

  Outcome {
    before,
    after: progress.state.customer(protected),
    unrestored: unrestored(facts, progress.state),
    stops: progress.stops,
  }
}

fn unrestored(facts: [Fact], state: State) -> List<UnmetNeed> {
  require state.facts.size == facts.size
  claim result.is_empty() == every id in 0..facts.size {
    every held in state.facts[id] { is_restored(facts[id], held.value) }
  }

  claim every run: Run {
    if state.includes(run.world) { lists_losses(result, facts, run.world) }
  }

  var found = List<UnmetNeed>()
  for id, fact in facts {
    invariant every earlier in 0..id {
      every held in state.facts[earlier] {
        if not is_restored(facts[earlier], held.value) {
          any unmet in found { unmet.need.fact == earlier and unmet.culprits.has(held) }
        }
      }
    }

    if not fact.is_protected { continue }
    goal = Need { fact: id, values: [fact.start[0].value], line: fact.start[0].line }
    if state.unmet(goal) is some(unmet) { found.push(unmet) }
  }

  found
}

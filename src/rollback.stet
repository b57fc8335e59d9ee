// Follows a rollback through every run that it could have. A run ends at the first need that isn't
// met, since the technician can't go on from there.

import ./runbook { Action, Fact, Need, Step }
import ./state { Reading, State, UnmetNeed }

// The actions that back out of steps that have all succeeded: the latest step's come first.
pub fn plan_after_success(done: [Step]) -> List<Action> {
  var plan = List<Action>()
  for step in reverse done { plan.extend(step.undos) }
  plan
}

// An atomic step that failed has made no changes, so its own undo isn't run.
pub fn plan_after_failure(done: [Step], failed: Step) -> List<Action> {
  var plan = failed.cleanups
  if not failed.is_atomic { plan.extend(failed.undos) }
  plan.append(plan_after_success(done))
  plan
}

// A place where some runs get stuck, and the state in which they leave the customer.
pub data Stop { action_title: Text, unmet: UnmetNeed, customer: List<Reading> }

// A rollback that is under way. `state` covers the runs that are still going, if there are any.
pub data Progress { state: State?, stops: List<Stop> = [] }

pub fn Progress.perform(edit self, action: Action, facts: [Fact]) {
  for need in action.needs { @meet(need, action.title, facts) }
  if edit @state is some(state) { state.set(action.sets) }
}

// Parts the runs that meet a need from those that get stuck on it.
fn Progress.meet(edit self, need: Need, action_title: Str, facts: [Fact]) {
  edit state = @state else return
  unmet = state.unmet(need) else return
  var stuck = copy state
  stuck.facts[need.fact] = unmet.culprits
  state.assume(need)
  if unmet.is_certain { @state = none }
  @stops.push(Stop { action_title, unmet, customer: stuck.customer(facts) })
}

pub data Outcome {
  // The customer's state as the rollback begins.
  before: List<Reading>,
  stops: List<Stop>,
  // The customer's state in the runs that finish, or none if they all get stuck.
  after: List<Reading>?,
  // The protected facts that those runs may not bring back.
  unrestored: List<UnmetNeed>,
}

pub fn Outcome.restores_service(self) -> Bool { @stops.is_empty() and @unrestored.is_empty() }

pub fn roll_back(facts: [Fact], from: State, plan: [Action]) -> Outcome {
  var progress = Progress { state: from }
  for action in plan { progress.perform(action, facts) }
  Outcome {
    before: from.customer(facts),
    after: progress.state.map(state => state.customer(facts)),
    unrestored: progress.state.map(state => unrestored(facts, state)) else [],
    stops: progress.stops,
  }
}

fn unrestored(facts: [Fact], state: State) -> List<UnmetNeed> {
  var found = List<UnmetNeed>()
  for fact in facts {
    if not fact.is_protected { continue }
    if state.unmet(fact.start[0].as_need()) is some(unmet) { found.push(unmet) }
  }

  found
}

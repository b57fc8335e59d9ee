// What a runbook means, for the claims to refer to. Nothing here is built into the program. Each
// function follows one fact with one definite value, as a technician would see it, and so knows
// nothing of how the checker tracks uncertainty.

import ./runbook { Action, Assignment, Fact, Need, Runbook, Step }

// The last of the changes that is to this fact.
pub spec fn last_change(changes: [Assignment], fact: Int) -> Assignment? {
  last = changes.last() else return none
  if last.fact == fact { last } else { last_change(changes[..changes.size - 1], fact) }
}

pub spec fn value_after(changes: [Assignment], fact: Int, value: Text) -> Text {
  if last_change(changes, fact) is some(change) { change.value } else { value }
}

pub spec fn allows(needs: [Need], fact: Int, value: Text) -> Bool {
  every need in needs {
    if need.fact == fact { need.values.has(value) }
  }
}

pub spec fn is_restored(fact: Fact, value: Text) -> Bool {
  not fact.is_protected or value == fact.start[0].value
}

// Whether a rollback works for a fact that begins it with this value: each action's needs are met
// when its turn comes, and if the fact is protected, it ends as it started.
pub spec fn comes_back(facts: [Fact], plan: [Action], fact: Int, value: Text) -> Bool {
  action = plan.first() else return 0 <= fact < facts.size and is_restored(facts[fact], value)
  allows(action.needs, fact, value)
    and comes_back(facts, plan[1..], fact, value_after(action.sets, fact, value))
}

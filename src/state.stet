// What the checker knows about the system at one moment. Facts change independently of each other,
// so keeping each fact's possible values loses nothing: any combination of them can happen.

import ./meaning { allows, last_change, partial_changes, settled_by }
import ./runbook { Assignment, Candidates, Fact, FactId, Need, Step }
import ./runs { Run, origins, origins_after_checks, shows }

// For each fact, the lines that may have been the last to give it a value. The fact is known if
// they all agree, and uncertain otherwise.
pub data State { facts: List<Candidates> }

pub fn State.at_start(facts: [Fact]) -> State { State { facts: facts.map(fact => fact.start) } }

// Whether the system may really be in this world.
pub spec fn State.includes(self, world: [Assignment]) -> Bool {
  world.size == @facts.size and every fact in 0..world.size { @facts[fact].has(world[fact]) }
}

pub spec fn State.is_changed_from(self, before: State, changes: [Assignment]) -> Bool {
  @facts.size == before.facts.size and every fact in 0..@facts.size {
    if last_change(changes, fact) is some(change) {
      @facts[fact] == [change]
    } else {
      @facts[fact] == before.facts[fact]
    }
  }
}

// The changes have certainly been made, in order.
pub fn State.set(edit self, changes: [Assignment]) {
  claim @is_changed_from(old self, changes)

  for change in changes { @facts[change.fact] = [change] }
}

pub spec fn State.is_widened_from(self, before: State, changes: [Assignment]) -> Bool {
  @facts.size == before.facts.size
    and every change in changes {
      change.fact < @facts.size and @facts[change.fact].has(change)
    }
    and every fact in 0..@facts.size {
      every held in before.facts[fact] { @facts[fact].has(held) } and every held in @facts[fact] {
        before.facts[fact].has(held) or (held.fact == fact and changes.has(held))
      }
    }
}

// Any of the changes may have been made.
fn State.maybe_set(edit self, changes: [Assignment]) {
  claim @is_widened_from(old self, changes)

  for change in changes { @facts[change.fact].push(change) }
}

// Whether the facts have the values that they do once these steps have succeeded. `complete` says
// which lines they come from.
pub spec fn State.is_after(self, facts: [Fact], done: [Step]) -> Bool {
  @facts.size == facts.size and every fact in 0..facts.size {
    if settled_by(facts[fact].start, done, fact) is some(line) {
      every held in @facts[fact] { held.value == line.value }
    } else {
      @facts[fact] == facts[fact].start
    }
  }
}

// Whether each fact is put down to just the lines that may have given it its value by then.
pub spec fn State.has_origins(self, facts: [Fact], done: [Step]) -> Bool {
  @facts.size == facts.size
    and every fact in 0..facts.size { @facts[fact] == origins(facts[fact].start, done, fact) }
}

// The step has succeeded, or is taken to have gone ahead in spite of a check that can't succeed.
pub fn State.complete(edit self, step: Step) {
  // A fact that the step changes is blamed on that change. Otherwise it keeps the origins that it
  // had, unless one of the step's checks could go either way.
  claim @facts.size == (old @facts).size and every fact in 0..@facts.size {
    if last_change(step.action.sets, fact) is some(change) {
      @facts[fact] == [change]
    } else {
      @facts[fact] == origins_after_checks((old @facts)[fact], step.checks, fact)
    }
  }

  // Whatever that rule says, only a `sets` line can give a fact a value that it couldn't have had.
  claim every fact in 0..@facts.size {
    every held in @facts[fact] {
      step.action.sets.has(held) or any was in (old @facts)[fact] { was.value == held.value }
    }
  }

  for at, check in step.checks {
    invariant @facts.size == (old @facts).size and every fact in 0..@facts.size {
      @facts[fact] == origins_after_checks((old @facts)[fact], step.checks[..at], fact)
    }

    // A check only says something new if it could have gone either way.
    if @unmet(check.as_need()) is some(unmet) and not unmet.is_certain {
      @facts[check.fact] = [check]
    }
  }

  @set(step.action.sets)
}

pub fn State.after_failure(self, step: Step) -> State {
  claim result.is_widened_from(self, partial_changes(step))

  var failed = self
  if not step.is_atomic { failed.maybe_set(step.action.sets) }
  failed.maybe_set(step.leaves)
  failed
}

// A need that isn't met, or may not be.
pub data UnmetNeed {
  need: Need,
  // The lines that may have given the fact a value that won't do.
  culprits: Candidates,
  // False if the need is still met in some runs.
  is_certain: Bool,
}

pub spec fn State.always_meets(self, need: Need) -> Bool {
  need.fact < @facts.size and every held in @facts[need.fact] { need.values.has(held.value) }
}

pub spec fn State.always_allows(self, needs: [Need]) -> Bool {
  every fact in 0..@facts.size {
    every held in @facts[fact] { allows(needs, fact, held.value) }
  }
}

pub fn State.unmet(self, need: Need) -> UnmetNeed? {
  claim need.fact < @facts.size
  claim (result is none) == @always_meets(need)
  claim if result is some(unmet) {
    unmet.is_certain == every held in @facts[need.fact] { not need.values.has(held.value) }
  }

  // The culprits are exactly the lines that may have left a value that won't do.
  claim if result is some(unmet) {
    unmet.need == need
      and unmet.culprits == @facts[need.fact].filter(held => not need.values.has(held.value))
  }

  culprits = @facts[need.fact].filter(held => not need.values.has(held.value))
  if culprits.is_empty() { return none }
  UnmetNeed { need, is_certain: culprits.size == @facts[need.fact].size, culprits }
}

// Keeps just the runs in which the need is met.
pub fn State.assume(edit self, need: Need) {
  @facts[need.fact].retain(held => need.values.has(held.value))
}

// The fact's possible values, without repeats.
pub fn State.values(self, fact: FactId) -> List<Text> {
  claim fact < @facts.size and every held in @facts[fact] { result.has(held.value) }

  Set.of(@facts[fact].map(held => held.value)).keys()
}

// A fact as it is shown to a person.
pub data Reading { fact: FactId, values: List<Text> }

pub fn Reading.is_uncertain(self) -> Bool { @values.size > 1 }

pub spec fn lists_protected(ids: [FactId], facts: [Fact]) -> Bool {
  every id in 0..facts.size {
    if facts[id].is_protected { ids.has(id) }
  }
}

pub fn protected_ids(facts: [Fact]) -> List<FactId> {
  claim lists_protected(result, facts)

  var ids = List<FactId>()
  for id, fact in facts {
    if fact.is_protected { ids.push(id) }
  }

  ids
}

// The customer's state is that of the protected facts. It's wanted wherever a rollback may get
// stuck, so the caller finds them once.
pub fn State.customer(self, protected: [FactId]) -> List<Reading> {
  claim every facts: List<Fact>, run: Run {
    if lists_protected(protected, facts) and @includes(run.world) and run.world.size == facts.size {
      shows(result, facts, run.world)
    }
  }

  protected.map(fact => Reading { fact, values: @values(fact) })
}

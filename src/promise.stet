// The harm that must never happen, from the technician's side: being stranded without a warning.
// meaning.stet reasons about one fact at a time, so here a whole night is acted out on all of them.

import ./meaning
import ./review { review }
import ./runbook { Action, Assignment, Fact, Runbook, Step }

// A world is one real state of the system: a value for each fact, in order.
spec fn changed(world: [Text], changes: [Assignment]) -> [Text] {
  claim result.size == world.size
  claim every fact in 0..world.size {
    result[fact] == meaning.value_after(changes, fact, world[fact])
  }

  last = changes.last() else return world
  before = changed(world, changes[..changes.size - 1])
  if last.fact >= before.size { return before }
  before[..last.fact] + [last.value] + before[last.fact + 1..]
}

spec fn after_steps(start: [Text], done: [Step]) -> [Text] {
  claim result.size == start.size
  claim every fact in 0..start.size {
    result[fact] == meaning.value_after_steps(done, fact, start[fact])
  }

  last = done.last() else return start
  changed(changed(after_steps(start, done[..done.size - 1]), last.checks), last.action.sets)
}

// The technician runs each action in turn, never gets stuck, and ends with every protected fact as
// it was in `start`.
spec fn gets_back(facts: [Fact], start: [Text], world: [Text], plan: [Action]) -> Bool {
  if start.size != facts.size or world.size != facts.size { return false }
  action = plan.first() else return every fact in 0..facts.size {
    if facts[fact].is_protected { world[fact] == start[fact] }
  }

  (every need in action.needs {
    if need.fact < world.size { need.values.has(world[need.fact]) }
  }) and gets_back(facts, start, changed(world, action.sets), plan[1..])
}

spec fn is_possible_start(facts: [Fact], start: [Text]) -> Bool {
  start.size == facts.size and every fact in 0..facts.size {
    any declared in facts[fact].start { declared.value == start[fact] }
  }
}

// `made` is any part of what a step may have done by the time that it fails, in any order.
spec fn is_part_of(made: [Assignment], step: Step) -> Bool {
  every change in made {
    step.leaves.has(change) or (not step.is_atomic and step.action.sets.has(change))
  }
}

// Service comes back both if the step fails, having made just these changes, and if it succeeds.
spec fn has_way_back(book: Runbook, start: [Text], index: Int, made: [Assignment]) -> Bool {
  if not 0 <= index < book.steps.size { return false }
  done = book.steps[..index]
  step = book.steps[index]
  failed = changed(after_steps(start, done), made)
  succeeded = after_steps(start, book.steps[..index + 1])
  gets_back(book.facts, start, failed, meaning.failure_actions(done, step))
    and gets_back(book.facts, start, succeeded, meaning.undo_actions(book.steps[..index + 1]))
}

// A technician trusts a step that is marked reversible, and any step of a runbook that has passed
// until they reach an announcement.
pub proof fn nobody_is_stranded(book: Runbook, start: [Text], index: Size, made: [Assignment]) {
  require index < book.steps.size
  require is_possible_start(book.facts, start) and is_part_of(made, book.steps[index])

  spec is_marked = review(book).steps[index].verdict == :reversible
  spec is_unwarned = every earlier in 0..index + 1 { not book.steps[earlier].is_announced }

  require is_marked or (review(book).passes() and is_unwarned)

  claim has_way_back(book, start, index, made)

  // Either way the step is reversible, which covers each fact by itself.
  prove meaning.is_reversible(book, index)
  back_from_failure(book.facts, start, book.steps[..index], book.steps[index], made)
}

proof fn back_from_failure(
  facts: [Fact],
  start: [Text],
  done: [Step],
  step: Step,
  made: [Assignment],
) {
  require is_possible_start(facts, start) and is_part_of(made, step)
  require meaning.survives_failure(facts, done, step)

  spec world = changed(after_steps(start, done), made)
  claim gets_back(facts, start, world, meaning.failure_actions(done, step))

  fact_by_fact(facts, start, world, meaning.failure_actions(done, step))
}

// A rollback that works for each fact by itself works for all of them together.
proof fn fact_by_fact(facts: [Fact], start: [Text], world: [Text], plan: [Action]) {
  require is_possible_start(facts, start) and world.size == facts.size
  claim if every fact in 0..facts.size { meaning.comes_back(facts, plan, fact, world[fact]) } {
    gets_back(facts, start, world, plan)
  }

  if plan.first() is some(action) {
    fact_by_fact(facts, start, changed(world, action.sets), plan[1..])
  }
}

// The harm that must never happen, from the technician's side: being stranded without a warning.
// meaning.stet reasons about one fact at a time, so here a whole night is acted out on all of them.

import ./meaning
import ./review { Review, is_true_of, review }
import ./runbook { Action, Assignment, Fact, Runbook, Step }

// A world is one real state of the system: a value for each fact, in order.
spec fn changed(world: [Text], changes: [Assignment]) -> [Text] {
  claim result.size == world.size
  claim every fact in 0..world.size {
    result[fact] == meaning.value_after(changes, fact, world[fact])
  }

  last = changes.last() else return world
  before = changed(world, changes[..changes.size - 1])
  if last.fact >= before.size { return before }
  before[..last.fact] + [last.value] + before[last.fact + 1..]
}

spec fn after_steps(start: [Text], done: [Step]) -> [Text] {
  claim result.size == start.size
  claim every fact in 0..start.size {
    result[fact] == meaning.value_after_steps(done, fact, start[fact])
  }

  last = done.last() else return start
  changed(changed(after_steps(start, done[..done.size - 1]), last.checks), last.action.sets)
}

// The technician runs each action in turn, never gets stuck, and ends with every protected fact as
// it was in `start`.
spec fn gets_back(facts: [Fact], start: [Text], world: [Text], plan: [Action]) -> Bool {
  if start.size != facts.size or world.size != facts.size { return false }
  action = plan.first() else return every fact in 0..facts.size {
    if facts[fact].is_protected { world[fact] == start[fact] }
  }

  (every need in action.needs {
    if need.fact < world.size { need.values.has(world[need.fact]) }
  }) and gets_back(facts, start, changed(world, action.sets), plan[1..])
}

spec fn is_possible_start(facts: [Fact], start: [Text]) -> Bool {
  start.size == facts.size and every fact in 0..facts.size {
    any declared in facts[fact].start { declared.value == start[fact] }
  }
}

// `made` is any part of what a step may have done by the time that it fails, in any order.
spec fn is_part_of(made: [Assignment], step: Step) -> Bool {
  every change in made {
    step.leaves.has(change) or (not step.is_atomic and step.action.sets.has(change))
  }
}

// Service comes back both if the step fails, having made just these changes, and if it succeeds.
spec fn has_way_back(book: Runbook, start: [Text], index: Int, made: [Assignment]) -> Bool {
  if not 0 <= index < book.steps.size { return false }
  done = book.steps[..index]
  step = book.steps[index]
  failed = changed(after_steps(start, done), made)
  succeeded = after_steps(start, book.steps[..index + 1])
  gets_back(book.facts, start, failed, meaning.failure_actions(done, step))
    and gets_back(book.facts, start, succeeded, meaning.undo_actions(book.steps[..index + 1]))
}

// A technician trusts a step that is marked reversible, and any step of a runbook that has passed
// until they reach an announcement.
pub proof fn nobody_is_stranded(book: Runbook, start: [Text], index: Size, made: [Assignment]) {
  require index < book.steps.size
  require is_possible_start(book.facts, start) and is_part_of(made, book.steps[index])

  spec is_marked = review(book).steps[index].verdict == :reversible
  spec is_unwarned = every earlier in 0..index + 1 { not book.steps[earlier].is_announced }

  require is_marked or (review(book).passes() and is_unwarned)

  claim has_way_back(book, start, index, made)

  // Either way the step is reversible, which covers each fact by itself.
  prove meaning.is_reversible(book, index)
  back_from_failure(book.facts, start, book.steps[..index], book.steps[index], made)
}

// The first step that isn't reversible is always named as a point of no return, and is only called
// announced if the technician has read an announcement by then.
pub proof fn the_first_loss_is_named(book: Runbook, index: Size) {
  require index < book.steps.size and not meaning.is_reversible(book, index)
  require every earlier in 0..index { meaning.is_reversible(book, earlier) }

  spec is_warned = any earlier in 0..index + 1 { book.steps[earlier].is_announced }
  claim if review(book) returns found {
    found.steps[index].verdict == if is_warned { :announced_point } else { :unannounced_point }
  }

  prove index == 0 or meaning.is_reversible(book, index - 1)
  prove meaning.is_point_of_no_return(book, index)
}

// A runbook never fails without naming a step that its author has to mend.
pub proof fn a_failure_has_a_reason(book: Runbook) {
  require not review(book).passes()

  claim any step in review(book).steps {
    step.verdict == :unannounced_point or not step.unmet.is_empty()
  }

  spec found = review(book)
  prove every index, step in found.steps {
    if step.verdict == :past_unannounced {
      any earlier in 0..index { found.steps[earlier].verdict == :unannounced_point }
    }
  } by {
    a_point_comes_first(book, found, index)
  }
}

proof fn a_point_comes_first(book: Runbook, found: Review, index: Size) {
  require index < found.steps.size == book.steps.size
  require every at, step in found.steps { is_true_of(step.verdict, book, at) }
  require found.steps[index].verdict == :past_unannounced

  claim any earlier in 0..index { found.steps[earlier].verdict == :unannounced_point }

  prove index > 0
  prove not meaning.is_reversible(book, index - 1) and not meaning.is_warned(book, index - 1)

  if found.steps[index - 1].verdict == :past_unannounced {
    a_point_comes_first(book, found, index - 1)
  }
}

proof fn back_from_failure(
  facts: [Fact],
  start: [Text],
  done: [Step],
  step: Step,
  made: [Assignment],
) {
  require is_possible_start(facts, start) and is_part_of(made, step)
  require meaning.survives_failure(facts, done, step)

  spec world = changed(after_steps(start, done), made)
  claim gets_back(facts, start, world, meaning.failure_actions(done, step))

  fact_by_fact(facts, start, world, meaning.failure_actions(done, step))
}

// A rollback that works for each fact by itself works for all of them together.
proof fn fact_by_fact(facts: [Fact], start: [Text], world: [Text], plan: [Action]) {
  require is_possible_start(facts, start) and world.size == facts.size
  claim if every fact in 0..facts.size { meaning.comes_back(facts, plan, fact, world[fact]) } {
    gets_back(facts, start, world, plan)
  }

  if plan.first() is some(action) {
    fact_by_fact(facts, start, changed(world, action.sets), plan[1..])
  }
}

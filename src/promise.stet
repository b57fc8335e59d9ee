// The harms that must never happen, from the technician's side: being stranded without a warning,
// being left in a state that the review didn't give, and not being told which line is to blame.
// meaning.stet reasons about one fact at a time, so here a whole night is acted out on all of them.

import ./meaning
import ./review { Review, is_true_of, review }
import ./runbook { Action, Assignment, Fact, Runbook, Step }
import ./runs { Run, can_fail_in, origins, origins_after_checks, tells_of }

// `values` is one real state of the system: a value for each fact, in order. A world, as in
// runs.stet, has the line that gave each of those values as well.
spec fn changed_values(values: [Text], changes: [Assignment]) -> [Text] {
  claim result.size == values.size
  claim every fact in 0..values.size {
    result[fact] == meaning.value_after(changes, fact, values[fact])
  }

  last = changes.last() else return values
  before = changed_values(values, changes[..changes.size - 1])
  if last.fact >= before.size { return before }
  before[..last.fact] + [last.value] + before[last.fact + 1..]
}

// A check only looks, so it takes a `sets` line to change what a fact really is.
spec fn real_value(done: [Step], fact: Int, start: Text) -> Text {
  last = done.last() else return start
  meaning.value_after(last.action.sets, fact, real_value(done[..done.size - 1], fact, start))
}

spec fn after_steps(start: [Text], done: [Step]) -> [Text] {
  claim result.size == start.size
  claim every fact in 0..start.size { result[fact] == real_value(done, fact, start[fact]) }

  last = done.last() else return start
  changed_values(after_steps(start, done[..done.size - 1]), last.action.sets)
}

// Whether a night that begins with these values gets through these steps. Each check has to find
// what it looks for, unless it can't on any night, when the technician is taken to go ahead
// regardless.
spec fn gets_through(facts: [Fact], start: [Text], done: [Step]) -> Bool {
  last = done.last() else return true
  earlier = done[..done.size - 1]
  gets_through(facts, start, earlier) and every check in last.checks {
    if check.fact < start.size and meaning.can_pass(facts, earlier, check) {
      real_value(earlier, check.fact, start[check.fact]) == check.value
    }
  }
}

// On such a night, each fact really has the value that the verdicts go by.
proof fn checks_only_look(facts: [Fact], start: [Text], done: [Step]) {
  require is_possible_start(facts, start)
  claim if gets_through(facts, start, done) {
    every fact in 0..facts.size {
      real_value(done, fact, start[fact])
        == meaning.value_after_steps(facts[fact].start, done, fact, start[fact])
    }
  }

  if done.size > 0 { checks_only_look(facts, start, done[..done.size - 1]) }
}

// Nor do they go by a value that the fact can't really have, whatever the checks looked for.
pub proof fn no_value_is_made_up(start: [Assignment], done: [Step], fact: Int, value: Text) {
  require any line in start { line.value == value }
  claim any line in start {
    meaning.value_after_steps(start, done, fact, value) == real_value(done, fact, line.value)
  }

  if done.size > 0 {
    no_value_is_made_up(start, done[..done.size - 1], fact, value)
    is_unchanged_until_settled(start, done[..done.size - 1], fact)
  }
}

proof fn is_unchanged_until_settled(start: [Assignment], done: [Step], fact: Int) {
  claim if meaning.settled_by(start, done, fact) is none {
    every line in start { real_value(done, fact, line.value) == line.value }
  }

  if done.size > 0 {
    is_unchanged_until_settled(start, done[..done.size - 1], fact)
  }
}

// The technician runs each action in turn, never gets stuck, and ends with every protected fact as
// it was in `start`.
spec fn gets_back(facts: [Fact], start: [Text], values: [Text], plan: [Action]) -> Bool {
  if start.size != facts.size or values.size != facts.size { return false }
  action = plan.first() else return every fact in 0..facts.size {
    if facts[fact].is_protected { values[fact] == start[fact] }
  }

  (every need in action.needs {
    if need.fact < values.size { need.values.has(values[need.fact]) }
  }) and gets_back(facts, start, changed_values(values, action.sets), plan[1..])
}

spec fn is_possible_start(facts: [Fact], start: [Text]) -> Bool {
  start.size == facts.size and every fact in 0..facts.size {
    any declared in facts[fact].start { declared.value == start[fact] }
  }
}

// `made` is any part of what a step may have done by the time that it fails, in any order.
spec fn is_part_of(made: [Assignment], step: Step) -> Bool {
  every change in made {
    step.leaves.has(change) or (not step.is_atomic and step.action.sets.has(change))
  }
}

// Service comes back both if the step fails, having made just these changes, and if it succeeds.
spec fn has_way_back(book: Runbook, start: [Text], index: Int, made: [Assignment]) -> Bool {
  if not 0 <= index < book.steps.size { return false }
  done = book.steps[..index]
  step = book.steps[index]
  failed = changed_values(after_steps(start, done), made)
  succeeded = after_steps(start, book.steps[..index + 1])
  gets_back(book.facts, start, failed, meaning.failure_actions(done, step))
    and if gets_through(book.facts, start, book.steps[..index + 1]) {
      gets_back(book.facts, start, succeeded, meaning.undo_actions(book.steps[..index + 1]))
    }
}

// A technician trusts a step that is marked reversible, and any step of a runbook that has passed
// until they reach an announcement.
pub proof fn nobody_is_stranded(book: Runbook, start: [Text], index: Size, made: [Assignment]) {
  require index < book.steps.size
  require is_possible_start(book.facts, start) and is_part_of(made, book.steps[index])
  require gets_through(book.facts, start, book.steps[..index])

  spec is_marked = review(book).steps[index].verdict == :reversible
  spec is_unwarned = every earlier in 0..index + 1 { not book.steps[earlier].is_announced }

  require is_marked or (review(book).passes() and is_unwarned)

  claim has_way_back(book, start, index, made)

  // Either way the step is reversible, which covers each fact by itself.
  prove meaning.is_reversible(book, index)
  back_from_failure(book.facts, start, book.steps[..index], book.steps[index], made)
  checks_only_look(book.facts, start, book.steps[..index + 1])
}

// The first step that isn't reversible is always named as a point of no return, and is only called
// announced if the technician has read an announcement by then.
pub proof fn the_first_loss_is_named(book: Runbook, index: Size) {
  require index < book.steps.size and not meaning.is_reversible(book, index)
  require every earlier in 0..index { meaning.is_reversible(book, earlier) }

  spec is_warned = any earlier in 0..index + 1 { book.steps[earlier].is_announced }
  claim if review(book) returns found {
    found.steps[index].verdict == if is_warned { :announced_point } else { :unannounced_point }
  }
}

// A runbook never fails without naming a step that its author has to mend.
pub proof fn a_failure_has_a_reason(book: Runbook) {
  require not review(book).passes()

  claim (any step in review(book).steps {
    step.verdict == :unannounced_point or not step.unmet.is_empty()
  })
    or (review(book).schedule is some(times)
      and any slot in times.slots { slot.lateness(times.window) is not none })

  spec found = review(book)
  prove every index, step in found.steps {
    if step.verdict == :past_unannounced {
      any earlier in 0..index { found.steps[earlier].verdict == :unannounced_point }
    }
  } by {
    a_point_comes_first(book, found, index)
  }
}

proof fn a_point_comes_first(book: Runbook, found: Review, index: Size) {
  require index < found.steps.size == book.steps.size
  require every at, step in found.steps { is_true_of(step.verdict, book, at) }
  require found.steps[index].verdict == :past_unannounced

  claim any earlier in 0..index { found.steps[earlier].verdict == :unannounced_point }

  if found.steps[index - 1].verdict == :past_unannounced {
    a_point_comes_first(book, found, index - 1)
  }
}

proof fn back_from_failure(
  facts: [Fact],
  start: [Text],
  done: [Step],
  step: Step,
  made: [Assignment],
) {
  require is_possible_start(facts, start) and is_part_of(made, step)
  require gets_through(facts, start, done) and meaning.survives_failure(facts, done, step)

  spec values = changed_values(after_steps(start, done), made)
  claim gets_back(facts, start, values, meaning.failure_actions(done, step))

  checks_only_look(facts, start, done)
  fact_by_fact(facts, start, values, meaning.failure_actions(done, step))
}

// A rollback that works for each fact by itself works for all of them together.
proof fn fact_by_fact(facts: [Fact], start: [Text], values: [Text], plan: [Action]) {
  require is_possible_start(facts, start) and values.size == facts.size
  claim if every fact in 0..facts.size { meaning.comes_back(facts, plan, fact, values[fact]) } {
    gets_back(facts, start, values, plan)
  }

  if plan.first() is some(action) {
    fact_by_fact(facts, start, changed_values(values, action.sets), plan[1..])
  }
}

// The world of a real night, with a line for each fact's value.
spec fn with_lines(facts: [Fact], start: [Text], done: [Step], made: [Assignment]) -> [Assignment] {
  claim result.size == facts.size
  claim every fact in 0..facts.size { result[fact] == line_of(facts, start, done, made, fact) }

  range_list(0, facts.size).map(fact => line_of(facts, start, done, made, fact))
}

spec fn line_of(
  facts: [Fact],
  start: [Text],
  done: [Step],
  made: [Assignment],
  fact: Int,
) -> Assignment {
  require 0 <= fact < facts.size

  value = real_value(done, fact, start.get(fact) else "")
  meaning.last_change(made, fact)
    else origins(facts[fact].start, done, fact).first_where(line => line.value == value)
    else facts[fact].start[0]
}

// The technician is never left in a state that the review didn't give. Whatever the uncertain facts
// really were, and whatever part of the step was done, it tells of the run from there.
pub proof fn nothing_is_left_out(book: Runbook, start: [Text], index: Size, made: [Assignment]) {
  require index < book.steps.size
  require is_possible_start(book.facts, start) and is_part_of(made, book.steps[index])
  require gets_through(book.facts, start, book.steps[..index])

  spec done = book.steps[..index]
  spec world = with_lines(book.facts, start, done, made)
  claim every fact, line in world {
    line.value == changed_values(after_steps(start, done), made)[fact]
  }

  claim if review(book) returns found {
    plan = meaning.failure_actions(done, book.steps[index])
    tells_of(found.steps[index].failure, book.facts, world, plan)
  }

  checks_only_look(book.facts, start, done)
  prove every fact in 0..book.facts.size {
    any line in origins(book.facts[fact].start, done, fact) {
      line.value == real_value(done, fact, start[fact])
    }
  } by {
    each_value_has_an_origin(book.facts[fact].start, done, fact)
  }

  spec run = Run { world, stuck: none }
  prove can_fail_in(book.facts, done, book.steps[index], run.world)
}

proof fn each_value_has_an_origin(start: [Assignment], done: [Step], fact: Int) {
  spec after = origins(start, done, fact)
  claim if meaning.settled_by(start, done, fact) is some(settled) {
    after.size > 0 and every line in after { line.value == settled.value }
  } else {
    after == start
  }

  if done.size > 0 { each_value_has_an_origin(start, done[..done.size - 1], fact) }
}

// Whether each of these checks that is about the fact is already certain to pass, or can't pass.
spec fn learns_nothing(held: [Assignment], checks: [Assignment], fact: Int) -> Bool {
  every check in checks {
    if check.fact == fact {
      (every line in held { line.value == check.value })
        or (every line in held { line.value != check.value })
    }
  }
}

// Such checks never change which lines are blamed. Otherwise just one of the checks is.
pub proof fn only_news_moves_the_blame(held: [Assignment], checks: [Assignment], fact: Int) {
  spec after = origins_after_checks(held, checks, fact)
  claim if learns_nothing(held, checks, fact) {
    after == held
  } else {
    after.size == 1 and after[0].fact == fact and checks.has(after[0])
  }

  if checks.size > 0 {
    only_news_moves_the_blame(held, checks[..checks.size - 1], fact)
  }
}

// Whether the step leaves the fact as `change` set it. It may check the fact for any value.
spec fn leaves_alone(step: Step, change: Assignment) -> Bool {
  every other in step.action.sets { other.fact != change.fact }
}

// A technician who gets stuck on something that's gone is told which action needs it and which
// line removed it, whatever was checked since.
pub proof fn the_removal_is_blamed(
  book: Runbook,
  removal: Assignment,
  removed_at: Size,
  index: Size,
  world: [Assignment],
) {
  require removed_at < index < book.steps.size and removal.fact < book.facts.size
  require meaning.last_change(book.steps[removed_at].action.sets, removal.fact) == removal
  require every later in removed_at + 1..index { leaves_alone(book.steps[later], removal) }

  // Neither the step that fails nor the rollback touches the fact.
  spec done = book.steps[..index]
  spec plan = meaning.failure_actions(done, book.steps[index])

  require every change in meaning.partial_changes(book.steps[index]) { change.fact != removal.fact }
  require every action in plan { meaning.last_change(action.sets, removal.fact) is none }
  require can_fail_in(book.facts, done, book.steps[index], world)

  spec run = Run { world, stuck: none }
  claim if review(book) returns found
      and run.follow(plan).stuck is some(stuck)
      and stuck.need.fact == removal.fact {
    any stop in found.steps[index].failure.stops {
      stop.action_title == stuck.action_title
        and stop.unmet.need == stuck.need
        and stop.unmet.culprits.has(removal)
    }
  }

  checking_changes_nothing(book.facts[removal.fact].start, done, removal, removed_at)
  prove world[removal.fact] == removal
  is_untouched(run, plan, removal.fact)
}

proof fn checking_changes_nothing(start: [Assignment], done: [Step], change: Assignment, at: Size) {
  require at < done.size and meaning.last_change(done[at].action.sets, change.fact) == change
  require every later in at + 1..done.size { leaves_alone(done[later], change) }
  claim origins(start, done, change.fact) == [change]

  if at < done.size - 1 {
    checking_changes_nothing(start, done[..done.size - 1], change, at)
  }
}

proof fn is_untouched(run: Run, plan: [Action], fact: Size) {
  require fact < run.world.size
  require every action in plan { meaning.last_change(action.sets, fact) is none }
  claim run.follow(plan).world.size == run.world.size
    and run.follow(plan).world[fact] == run.world[fact]
}

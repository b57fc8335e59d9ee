// Considers failure at every step of a runbook, and gives each step its verdict.

import ./meaning
import ./rollback { Outcome, plan_after_failure, plan_after_success, roll_back }
import ./runbook { Assignment, Fact, Runbook, Step }
import ./runs { Run, can_reach, shows, tells_of_back_out, tells_of_failure }
import ./schedule { Purpose, Schedule, schedule }
import ./state { Reading, State, UnmetNeed, protected_ids }

pub data Review {
  steps: List<StepReview>,
  // The customer's state if every step succeeds.
  finish: List<Reading>,
  // None if the runbook has no window.
  schedule: Schedule?,
}

pub data StepReview {
  // The step's own needs that the steps before it don't guarantee, and checks that can't pass.
  unmet: List<UnmetNeed>,
  // The rollback if the step fails.
  failure: Outcome,
  // The rollback if the step succeeds, and the work is then called off.
  back_out: Outcome,
  verdict: Verdict,
}

pub table Verdict   | is_acceptable: Bool {
  reversible        | true
  announced_point   | true
  past_announcement | true
  unannounced_point | false
  past_unannounced  | false
}

// A point of no return is a step that isn't reversible, though there was a way back as it began.
table verdict(is_reversible: Bool, is_warned: Bool, had_way_back: Bool) -> Verdict {
  true  | _     | _     => :reversible
  false | true  | true  => :announced_point
  false | true  | false => :past_announcement
  false | false | true  => :unannounced_point
  false | false | false => :past_unannounced
}

// What each verdict says about a step. Just one of them is true of any step.
pub spec fn is_true_of(verdict: Verdict, book: Runbook, index: Int) -> Bool {
  is_point = meaning.is_point_of_no_return(book, index)
  is_past = not is_point and not meaning.is_reversible(book, index)
  match verdict {
    :reversible => meaning.is_reversible(book, index)
    :announced_point => is_point and meaning.is_warned(book, index)
    :past_announcement => is_past and meaning.is_warned(book, index)
    :unannounced_point => is_point and not meaning.is_warned(book, index)
    :past_unannounced => is_past and not meaning.is_warned(book, index)
  }
}

pub spec fn StepReview.tells_of_every_run(self, book: Runbook, index: Int) -> Bool {
  0 <= index < book.steps.size
    and tells_of_failure(@failure, book.facts, book.steps[..index], book.steps[index])
    and tells_of_back_out(@back_out, book.facts, book.steps[..index + 1])
}

pub fn Review.passes(self) -> Bool {
  if @schedule is some(times) and not times.fits() { return false }
  @steps.all(step => step.is_acceptable())
}

fn StepReview.is_acceptable(self) -> Bool { @unmet.is_empty() and @verdict.is_acceptable }

// A step whose needs are in doubt is still followed, so that one run shows the later problems too.
pub fn review(book: Runbook) -> Review {
  claim result.steps.size == book.steps.size
  claim every index, step in result.steps { is_true_of(step.verdict, book, index) }
  claim result.passes()
    == (meaning.is_in_time(book)
      and every index in 0..book.steps.size { meaning.is_acceptable(book, index) })
  claim result.schedule?.window == book.window
  claim if result.schedule is some(times) { times.is_right_for(book) }
  claim every index, step in result.steps { step.tells_of_every_run(book, index) }
  claim every run: Run {
    if can_reach(book.facts, book.steps, run.world) { shows(result.finish, book.facts, run.world) }
  }

  var state = State.at_start(book.facts), is_warned = false
  var steps = List<StepReview>(), purposes = List<Purpose>()
  for index, step in book.steps {
    // The forward run is the one in which every earlier step has succeeded.
    invariant state.is_after(book.facts, book.steps[..index])
    invariant state.has_origins(book.facts, book.steps[..index])
    invariant is_warned == meaning.is_warned(book, index - 1)

    // Each step so far has the right verdict, and is rightly accepted or not.
    invariant every at, earlier in steps { is_true_of(earlier.verdict, book, at) }
    invariant steps.size == index
      and every at, earlier in steps { earlier.is_acceptable() == meaning.is_acceptable(book, at) }

    // Each step so far keeps time for the right purpose.
    invariant purposes.size == index and every at, purpose in purposes {
      (purpose == :roll_back) == meaning.keeps_way_back(book, at)
    }

    // Each step so far has outcomes that leave no run out.
    invariant every at, earlier in steps { earlier.tells_of_every_run(book, at) }

    // The step before says whether there's a way back as this one begins.
    invariant (index == 0 or steps[index - 1].back_out.restores_service())
      == meaning.can_back_out(book.facts, book.steps[..index])

    unmet = unmet_needs(book.facts, book.steps[..index], state, step)
    failure = after_failure(book.facts, book.steps[..index], state, step)
    state.complete(step)
    back_out = after_success(book.facts, book.steps[..index + 1], state)

    is_reversible = failure.restores_service() and back_out.restores_service()
    is_warned = is_warned or step.is_announced
    had_way_back = index == 0 or steps[index - 1].back_out.restores_service()
    purposes.push(if is_reversible and not is_warned { :roll_back } else { :go_on })
    steps.push(StepReview {
      unmet,
      failure,
      back_out,
      verdict: verdict(is_reversible, is_warned, had_way_back),
    })
  }

  Review {
    steps,
    finish: state.customer(protected_ids(book.facts)),
    schedule: book.window.map(window => schedule(book, window, purposes)),
  }
}

fn unmet_needs(facts: [Fact], done: [Step], state: State, step: Step) -> List<UnmetNeed> {
  proved require state.is_after(facts, done)
  claim result.is_empty() == meaning.can_begin(facts, done, step)

  step.action.needs.filter_map(need => state.unmet(need))
    + step.checks.filter_map(check => impossible_check(state, check))
}

// Unlike a need, a check may be in doubt, since settling the doubt is its job.
fn impossible_check(state: State, check: Assignment) -> UnmetNeed? {
  claim check.fact < state.facts.size
  claim (result is none) == any held in state.facts[check.fact] { held.value == check.value }

  unmet = try state.unmet(check.as_need())
  if unmet.is_certain { unmet } else { none }
}

fn after_failure(facts: [Fact], done: [Step], state: State, step: Step) -> Outcome {
  proved require state.is_after(facts, done)
  claim result.restores_service() == meaning.survives_failure(facts, done, step)
  claim if state.has_origins(facts, done) { tells_of_failure(result, facts, done, step) }

  roll_back(facts, state.after_failure(step), plan_after_failure(done, step))
}

fn after_success(facts: [Fact], done: [Step], state: State) -> Outcome {
  proved require state.is_after(facts, done)
  claim result.restores_service() == meaning.can_back_out(facts, done)
  claim if state.has_origins(facts, done) { tells_of_back_out(result, facts, done) }

  roll_back(facts, state, plan_after_success(done))
}

// Considers failure at every step of a runbook, and gives each step its verdict.

import ./rollback { Outcome, plan_after_failure, plan_after_success, roll_back }
import ./runbook { Fact, Runbook, Step }
import ./state { Reading, State, UnmetNeed }

pub data Review {
  steps: List<StepReview>,
  // The customer's state if every step succeeds.
  finish: List<Reading>,
}

pub data StepReview {
  // The step's own needs that the steps before it don't guarantee, and checks that can't pass.
  unmet: List<UnmetNeed>,
  // The rollback if the step fails.
  failure: Outcome,
  // The rollback if the step succeeds, and the work is then called off.
  back_out: Outcome,
  verdict: Verdict,
}

pub table Verdict   | is_acceptable: Bool {
  reversible        | true
  announced_point   | true
  past_announcement | true
  unannounced_point | false
  past_unannounced  | false
}

// A point of no return is a step that isn't reversible, though there was a way back as it began.
table verdict(is_reversible: Bool, is_warned: Bool, had_way_back: Bool) -> Verdict {
  true  | _     | _     => :reversible
  false | true  | true  => :announced_point
  false | true  | false => :past_announcement
  false | false | true  => :unannounced_point
  false | false | false => :past_unannounced
}

pub fn Review.passes(self) -> Bool {
  @steps.all(step => step.unmet.is_empty() and step.verdict.is_acceptable)
}

// Unlike a need, a check may be in doubt, since settling the doubt is its job.
fn unmet_needs(state: State, step: Step) -> List<UnmetNeed> {
  doubtful_checks = step.checks.filter_map(check => state.unmet(check.as_need()))
  step.action.needs.filter_map(need => state.unmet(need))
    + doubtful_checks.filter(unmet => unmet.is_certain)
}

// A step whose needs are in doubt is still followed, so that one run shows the later problems too.
pub fn review(book: Runbook) -> Review {
  var state = State.at_start(book.facts), steps = List<StepReview>(), is_warned = false
  for index, step in book.steps {
    unmet = unmet_needs(state, step)
    failure = roll_back(
      book.facts,
      state.after_failure(step),
      plan_after_failure(book.steps[..index], step),
    )

    state.complete(step)
    back_out = roll_back(book.facts, state, plan_after_success(book.steps[..index + 1]))

    is_reversible = failure.restores_service() and back_out.restores_service()
    is_warned = is_warned or step.is_announced
    had_way_back = index == 0 or steps[index - 1].back_out.restores_service()
    steps.push(StepReview {
      unmet,
      failure,
      back_out,
      verdict: verdict(is_reversible, is_warned, had_way_back),
    })
  }

  Review { steps, finish: state.customer(book.facts) }
}

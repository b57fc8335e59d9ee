// Fits the steps, and the time that each keeps in hand, into the maintenance window. Every length
// of time is in minutes.

import ./rollback { plan_after_failure, plan_after_success }
import ./runbook { Action, Step, TimeOfDay, Window }

pub data Schedule { window: Window, slots: List<Slot> }

// One step's own time, and what it keeps in hand for after it ends.
pub data Slot { takes: Int, keeps: Int, purpose: Purpose }

// What a step keeps time for.
pub type Purpose = roll_back | go_on

pub fn schedule(window: Window, steps: [Step], purposes: [Purpose]) -> Schedule {
  require purposes.size == steps.size

  var slots = List<Slot>()
  for index, step in reverse steps {
    keeps = match purposes[index] {
      :roll_back => longer_rollback(steps, index)
      :go_on => if slots.first() is some(next) { next.takes + next.keeps } else { 0 }
    }

    slots.insert(0, Slot { takes: step.action.minutes(), keeps, purpose: purposes[index] })
  }

  Schedule { window, slots }
}

fn longer_rollback(steps: [Step], index: Size) -> Int {
  after_failure = total_minutes(plan_after_failure(steps[..index], steps[index]))
  after_success = total_minutes(plan_after_success(steps[..index + 1]))
  max(after_failure, after_success)
}

fn total_minutes(plan: [Action]) -> Int { plan.sum(action => action.minutes()) }

// A step's latest time, or none if that's before the window opens.
pub fn Slot.begin_by(self, window: Window) -> TimeOfDay? { window.before_close(@takes + @keeps) }

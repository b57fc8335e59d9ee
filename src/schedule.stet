// Fits the steps, and the time that each keeps in hand, into the maintenance window. Every length
// of time is in minutes.

import ./meaning { failure_actions, time_for, time_for_steps, undo_actions, written_time }
import ./rollback { plan_after_failure, plan_after_success }
import ./runbook { Action, Runbook, Step, TimeOfDay, Window }

pub data Schedule { window: Window, slots: List<Slot> }

// The time for one step.
pub data Slot {
  // How far into the window it begins, if each step before it takes its full time.
  begins: Int,
  takes: Int,
  // What it keeps in hand for after it ends.
  keeps: Int,
  purpose: Purpose,
  // None unless this step keeps time to go on, and the one before keeps time to roll back.
  call_off: CallOff?,
}

// Backing out of the earlier steps, in place of beginning this one.
pub data CallOff { takes: Int }

// What a step keeps time for.
pub type Purpose = roll_back | go_on

pub spec fn Slot.is_right_for(self, book: Runbook, index: Int) -> Bool {
  0 <= index < book.steps.size
    and @begins == time_for_steps(book.steps[..index])
    and @takes == written_time(book.steps[index].action)
    and @keeps == meaning.time_kept(book, index)
    and (@purpose == :roll_back) == meaning.keeps_way_back(book, index)
    and (@call_off is not none) == meaning.gives_up_way_back(book, index)
    and if @call_off is some(call_off) {
      call_off.takes == time_for(undo_actions(book.steps[..index]))
    }
}

pub spec fn Schedule.is_right_for(self, book: Runbook) -> Bool {
  @slots.size == book.steps.size and every index, slot in @slots { slot.is_right_for(book, index) }
}

pub fn schedule(book: Runbook, window: Window, purposes: [Purpose]) -> Schedule {
  proved require purposes.size == book.steps.size and every index, purpose in purposes {
    (purpose == :roll_back) == meaning.keeps_way_back(book, index)
  }

  claim result.window == window and result.is_right_for(book)

  steps = book.steps
  var slots = List<Slot>()
  for index, step in reverse steps {
    invariant slots.size == steps.size - index
    invariant every at, slot in slots { slot.is_right_for(book, index + at) }

    keeps = match purposes[index] {
      :roll_back => longer_rollback(steps, index)
      :go_on => if slots.first() is some(next) { next.takes + next.keeps } else { 0 }
    }

    begins = steps[..index].sum(earlier => earlier.action.minutes())
    slots.insert(0, Slot {
      begins,
      takes: step.action.minutes(),
      keeps,
      purpose: purposes[index],
      call_off: call_off(steps, purposes, index),
    })
  }

  Schedule { window, slots }
}

fn longer_rollback(steps: [Step], index: Size) -> Int {
  after_failure = total_minutes(plan_after_failure(steps[..index], steps[index]))
  after_success = total_minutes(plan_after_success(steps[..index + 1]))
  max(after_failure, after_success)
}

fn call_off(steps: [Step], purposes: [Purpose], index: Size) -> CallOff? {
  if purposes[index] != :go_on or purposes.get(index - 1) != :roll_back { return none }
  CallOff { takes: total_minutes(plan_after_success(steps[..index])) }
}

fn total_minutes(plan: [Action]) -> Int {
  claim result == time_for(plan)

  plan.sum(action => action.minutes())
}

// A step's latest time, or none if that's before the window opens.
pub fn Slot.begin_by(self, window: Window) -> TimeOfDay? { window.before_close(@takes + @keeps) }

// The latest time to call the work off, or none if that's before the window opens.
pub fn CallOff.latest(self, window: Window) -> TimeOfDay? { window.before_close(@takes) }

// The shortest window in which the step isn't late.
fn Slot.time_needed(self) -> Int { @begins + @takes + @keeps }

// How long after its latest time a step may begin, or none if it's in time.
pub fn Slot.lateness(self, window: Window) -> Int? {
  overrun = @time_needed() - window.length()
  if overrun > 0 { overrun } else { none }
}

pub fn Schedule.fits(self) -> Bool { @slots.all(slot => slot.lateness(@window) is none) }

// The shortest window in which no step is late.
pub fn Schedule.time_needed(self) -> Int {
  claim every slot in @slots { slot.time_needed() <= result }
  claim result == 0 or any slot in @slots { slot.time_needed() == result }

  var longest = 0
  for slot in @slots { longest = max(longest, slot.time_needed()) }
  longest
}

// The latest time for the work to start, or none if it doesn't fit.
pub fn Schedule.start_by(self) -> TimeOfDay? { @window.before_close(@time_needed()) }

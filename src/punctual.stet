// The harms that a printed time could do: the window closes on a technician who kept to it, or they
// call off work for which there was still time. A moment is a number of minutes into the window.

import ./meaning { failure_actions, time_for, time_for_steps, undo_actions, written_time }
import ./review { review }
import ./runbook { Action, Runbook, Window }
import ./schedule { Schedule }

// The first moment at which the clock shows this time.
spec fn moment_of(window: Window, time: Int) -> Int {
  if time >= window.opens { time - window.opens } else { time + 24 * 60 - window.opens }
}

spec fn close(window: Window) -> Int { moment_of(window, window.closes) }

// `spent` is how long each action really took.
spec fn is_no_slower(spent: [Int], plan: [Action]) -> Bool {
  spent.size == plan.size and every at in 0..plan.size { spent[at] <= written_time(plan[at]) }
}

proof fn adds_up(spent: [Int], plan: [Action]) {
  require is_no_slower(spent, plan)
  claim spent.sum() <= time_for(plan)

  if plan.size > 0 { adds_up(spent[..plan.size - 1], plan[..plan.size - 1]) }
}

// Where it says "to roll back", the step is marked reversible, so `nobody_is_stranded` applies. And
// if it's begun by its time, then however it ends, the rollback is over when the window closes.
pub proof fn there_is_time_to_roll_back(
  book: Runbook,
  times: Schedule,
  index: Size,
  begun: Int,
  ended: Int,
  spent: [Int],
) {
  require review(book).schedule == times and index < book.steps.size
  require times.slots[index].purpose == :roll_back
  require times.slots[index].begin_by(times.window) is some(time)
    and begun <= moment_of(times.window, time)
  require ended - begun <= written_time(book.steps[index].action)
  require is_no_slower(spent, failure_actions(book.steps[..index], book.steps[index]))
    or is_no_slower(spent, undo_actions(book.steps[..index + 1]))

  claim review(book).steps[index].verdict == :reversible
  claim ended + spent.sum() <= close(times.window)

  // Whichever rollback is run, it takes no longer than its written times add up to.
  after_failure = failure_actions(book.steps[..index], book.steps[index])
  if is_no_slower(spent, after_failure) {
    adds_up(spent, after_failure)
  } else {
    // The step succeeded, and is being backed out.
    adds_up(spent, undo_actions(book.steps[..index + 1]))
  }
}

// If the work is called off by the printed time, in place of beginning a step, the rollback is over
// when the window closes. The step before is marked reversible, so by `nobody_is_stranded` that
// rollback restores service.
pub proof fn there_is_time_to_call_it_off(
  book: Runbook,
  times: Schedule,
  index: Size,
  called_off: Int,
  spent: [Int],
) {
  require review(book).schedule == times and index < book.steps.size
  require times.slots[index].call_off is some(call_off)
    and call_off.latest(times.window) is some(time)
    and called_off <= moment_of(times.window, time)
  require is_no_slower(spent, undo_actions(book.steps[..index]))

  claim index > 0 and review(book).steps[index - 1].verdict == :reversible
  claim called_off + spent.sum() <= close(times.window)
}

// Wherever "to roll back" gives way to "to go on", and nowhere else, there's a time to call it off.
// It's the last moment that leaves enough for every earlier undo, unless no moment does.
pub proof fn the_time_to_call_it_off_is_exact(book: Runbook, times: Schedule, index: Size) {
  require review(book).schedule == times and index < book.steps.size

  claim (times.slots[index].call_off is not none)
    == (index > 0
      and times.slots[index - 1].purpose == :roll_back
      and times.slots[index].purpose == :go_on)

  spec latest = close(times.window) - time_for(undo_actions(book.steps[..index]))
  claim if times.slots[index].call_off is some(call_off) {
    if call_off.latest(times.window) is some(time) {
      moment_of(times.window, time) == latest
    } else {
      latest < 0
    }
  }
}

// Where it says "to go on", a step that's begun at its time, and takes all of its own, ends just at
// the next step's time, or at the close if it's the last. So it could be begun no later.
pub proof fn there_is_just_time_to_go_on(book: Runbook, times: Schedule, index: Size) {
  require review(book).schedule == times and index < book.steps.size
  require times.slots[index].purpose == :go_on

  claim if times.slots[index].begin_by(times.window) is some(time) {
    ended = moment_of(times.window, time) + written_time(book.steps[index].action)
    if times.slots.get(index + 1) is some(next) {
      next.begin_by(times.window) is some(next_time) and ended == moment_of(times.window, next_time)
    } else {
      ended == close(times.window)
    }
  }
}

// From an announcement on, a technician who begins a step by its time can finish all the rest.
pub proof fn there_is_time_to_finish(
  book: Runbook,
  times: Schedule,
  index: Size,
  begun: Int,
  spent: [Int],
) {
  require review(book).schedule == times and index < book.steps.size
  require any earlier in 0..index + 1 { book.steps[earlier].is_announced }
  require times.slots[index].begin_by(times.window) is some(time)
    and begun <= moment_of(times.window, time)
  require is_no_slower(spent, book.steps[index..].map(step => step.action))

  claim begun + spent.sum() <= close(times.window)

  keeps_time_for_the_rest(book, index)
  adds_up(spent, book.steps[index..].map(step => step.action))
}

proof fn keeps_time_for_the_rest(book: Runbook, index: Size) {
  require index < book.steps.size
  claim if meaning.is_warned(book, index) {
    meaning.time_kept(book, index) == time_for_steps(book.steps[index + 1..])
  }

  decreases book.steps.size - index

  if index + 1 < book.steps.size { keeps_time_for_the_rest(book, index + 1) }
}

// No time is too early. If a step is begun after it, or at all when there's no time to begin, then
// the rest of the work can outlast the window, or before an announcement one of its rollbacks can.
pub proof fn any_later_is_too_late(book: Runbook, times: Schedule, index: Size, begun: Size) {
  require review(book).schedule == times and index < book.steps.size
  require if times.slots[index].begin_by(times.window) is some(time) {
    begun > moment_of(times.window, time)
  }

  spec left = close(times.window) - begun - written_time(book.steps[index].action)
  claim if any earlier in 0..index + 1 { book.steps[earlier].is_announced } {
    time_for_steps(book.steps[index + 1..]) > left
  } else if review(book).steps[index].verdict == :reversible {
    time_for(failure_actions(book.steps[..index], book.steps[index])) > left
      or time_for(undo_actions(book.steps[..index + 1])) > left
  }

  keeps_time_for_the_rest(book, index)
}

// Every step's time is the one that the rules give, unless that's before the window opens.
pub proof fn the_latest_time_is_exact(book: Runbook, times: Schedule, index: Size) {
  require review(book).schedule == times and index < book.steps.size

  spec latest = meaning.latest(book, index, close(times.window))
  claim if times.slots[index].begin_by(times.window) is some(time) {
    moment_of(times.window, time) == latest
  } else {
    latest < 0
  }
}

// A step is called late just if it would begin after its latest time, and by that much.
pub proof fn lateness_is_exact(book: Runbook, times: Schedule, index: Size) {
  require review(book).schedule == times and index < book.steps.size

  spec delay =
    time_for_steps(book.steps[..index]) - meaning.latest(book, index, close(times.window))
  claim if times.slots[index].lateness(times.window) is some(minutes) {
    minutes == delay and delay > 0
  } else {
    delay <= 0
  }
}

// The work fits in just the windows that are at least as long as the time needed.
pub proof fn the_time_needed_is_exact(book: Runbook, times: Schedule, length: Size) {
  require review(book).schedule == times
  claim meaning.fits_in(book, length) == (length >= times.time_needed())
}

// It fits in what's left of this window just if it's started by the time given.
pub proof fn the_time_to_start_is_exact(book: Runbook, times: Schedule, started: Size) {
  require review(book).schedule == times and book.steps.size > 0
  claim meaning.fits_in(book, close(times.window) - started)
    == (times.start_by() is some(time) and started <= moment_of(times.window, time))
}

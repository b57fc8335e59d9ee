// A runbook, as it was written. Steps are numbered from 1 wherever a person will see the number.

// A fact's position in `Runbook.facts`.
pub type FactId = Size

pub data Runbook {
  title: Text? = none,
  window: Window? = none,
  facts: List<Fact> = [],
  steps: List<Step> = [],
}

pub const minutes_per_day = 1440

// Minutes since midnight.
pub type TimeOfDay = Int where 0 <= it < minutes_per_day

// The maintenance window. If it closes at an earlier time than it opens, that's on the next day.
pub data Window { opens: TimeOfDay, closes: TimeOfDay, line: Int } where opens != closes

// What the clock says so many minutes after the window opens.
pub spec fn Window.clock_after(self, minutes: Int) -> Int { (@opens + minutes) % 1440 }

pub fn Window.length(self) -> Int {
  // It closes the first time that the clock says so.
  claim 0 < result < 1440 and @clock_after(result) == @closes

  (@closes - @opens).floor_mod(minutes_per_day)
}

// The time so many minutes before the window closes, or none if it isn't open yet.
pub fn Window.before_close(self, minutes: Int) -> TimeOfDay? {
  claim (result is none) == (minutes > @length())
  claim if result is some(time) { time == @clock_after(@length() - minutes) }

  if minutes > @length() { return none }
  (@closes - minutes).floor_mod(minutes_per_day)
}

pub data Fact {
  name: Text,
  is_protected: Bool,
  // The values that it may start with.
  start: Candidates,
} where not is_protected or start.size == 1

// The assignments that may be in force for one fact. A fact always has some value.
pub type Candidates = List<Assignment> where it.size > 0

pub data Step {
  action: Action,
  is_atomic: Bool = false,
  // What the step verifies. It only succeeds if these facts had these values as it began.
  checks: List<Assignment> = [],
  // What a failure may leave behind, besides a part of the step's own changes.
  leaves: List<Assignment> = [],
  // The `on failure` actions, which only run if this step fails.
  cleanups: List<Action> = [],
  undos: List<Action> = [],
  // Whether the author has called this step the point of no return.
  is_announced: Bool = false,
}

// Something that a technician does, on the way forward or on the way back.
pub data Action {
  title: Text,
  line: Int,
  needs: List<Need> = [],
  sets: List<Assignment> = [],
  // Every action has one if the runbook has a window, and otherwise none does.
  takes: Takes? = none,
}

// The longest that an action takes, even when it fails.
pub data Takes { minutes: Minutes, line: Int }
pub type Minutes = Int where 0 <= it <= minutes_per_day

pub fn Action.minutes(self) -> Int {
  @takes?.minutes else panic("only a runbook with a window is timed")
}

// A need is met if the fact has any one of the values.
pub data Need { fact: FactId, values: List<Text>, line: Int }

// A line that gives a fact a value. It says where it came from, so that a report can blame it.
pub data Assignment { fact: FactId, value: Text, line: Int, source: Source }

// The need for the fact to have just this value.
pub fn Assignment.as_need(self) -> Need { Need { fact: @fact, values: [@value], line: @line } }

// Each number is that of a step.
pub type Source = start | check(Int) | step(Int) | failure(Int) | rollback(Int)

import ./parse { parse }
import ./report { report }
import ./review { review }
import ./runbook { Runbook }

fn book_of(window: Str, steps: [Str]) -> Runbook {
  parse("window {window}\nprotect service = up\n{steps.join("\n")}")
}

// The lines of a runbook's report that give a length of time.
fn times(window: Str, steps: [Str]) -> List<Text> {
  book = book_of(window, steps)
  report(book, review(book))
    .lines()
    .filter(line => line.contains(" min"))
    .map(line => "{line.trim()}")
}

fn call_offs(window: Str, steps: [Str]) -> List<Text> {
  times(window, steps).filter(line => line.contains("call it off"))
}

const work = "step Work\n  takes 10 min\n  undo Undo it\n    takes 20 min"
const cleanup = "  on failure Clean up\n    takes 5 min"
const risk = "  leaves service = down"
const announce = "  point of no return"

test "a reversible step keeps the longer of its two rollbacks" {
  expect times("01:00 to 03:00", [work, cleanup, work, cleanup, "  atomic"])[..2] == [
    "Begin by 02:25 (10 min for the step, 25 min to roll back)",
    "Begin by 02:10 (10 min for the step, 40 min to roll back)",
  ]
}

test "from an announcement on, even a reversible step only keeps time to go on" {
  expect times("01:00 to 03:00", [work, work, announce, work])[..4] == [
    "Begin by 02:30 (10 min for the step, 20 min to roll back)",
    "Begin by 02:40 (10 min for the step, 10 min to go on)",
    "Or call it off by 02:40 (20 min to roll back)",
    "Begin by 02:50 (10 min for the step, 0 min to go on)",
  ]
}

test "a step with no way back keeps time to reach the next way back, and to take it" {
  expect times("01:00 to 03:00", [work, risk, work, work])[0]
    == "Begin by 02:00 (10 min for the step, 50 min to go on)"
}

test "a latest time may be on either side of midnight, but not before the window opens" {
  (window, latest) = each(
    ("23:00 to 00:30", "Begin by 00:00"),
    ("23:00 to 00:29", "Begin by 23:59"),
    ("00:01 to 00:00", "Begin by 23:30"),
    ("23:45 to 00:15", "Begin by 23:45"),
    ("23:46 to 00:15", "No time to begin"),
  )

  expect times(window, [work])[0] == "{latest} (10 min for the step, 20 min to roll back)"
}

test "a latest time that's a day too early isn't taken for one in the window" {
  expect times("01:00 to 03:00", [work, announce, "step Wait\n  takes 1440 min"])[0]
    == "No time to begin (10 min for the step, 1440 min to go on)"
}

test "the time to call it off may be on either side of midnight, but not before the window opens" {
  (window, latest) = each(
    ("23:00 to 00:20", "Or call it off by 00:00"),
    ("23:00 to 00:19", "Or call it off by 23:59"),
    ("23:50 to 00:10", "Or call it off by 23:50"),
    ("23:51 to 00:10", "No time to call it off"),
  )

  expect call_offs(window, [work, work, announce]) == ["{latest} (20 min to roll back)"]
}

test "there's a time to call it off wherever the steps stop keeping time to roll back" {
  expect call_offs("01:00 to 05:00", [work, risk, work, work, risk, work, work, announce, work])
    == [
      "Or call it off by 04:20 (40 min to roll back)",
      "Or call it off by 03:40 (80 min to roll back)",
    ]
}

test "calling it off may take no time, or more than a day" {
  look = "step Look\n  takes 1 min"
  slow = "  undo Wait\n    takes 1440 min"
  expect call_offs("01:00 to 03:00", [look, work, announce])
    == ["Or call it off by 03:00 (0 min to roll back)"]
  expect call_offs("01:00 to 03:00", [work, slow, work, announce])
    == ["No time to call it off (1460 min to roll back)"]
}

test "a step may begin at its latest time, but a minute later fails the runbook" {
  expect review(book_of("01:00 to 02:00", [work, work])).passes()

  late = review(book_of("01:00 to 01:59", [work, work]))
  expect not late.passes() and late.steps.all(step => step.verdict == :reversible)
  expect times("01:00 to 01:59", [work, work])[2] == "OUT OF TIME: it may begin 1 min too late."
}

test "an announcement doesn't excuse a late step" {
  expect review(book_of("01:00 to 01:20", [work, announce, work])).passes()
  expect not review(book_of("01:00 to 01:19", [work, announce, work])).passes()
}

test "the time needed is that of the tightest step, which needn't be the last" {
  steps: [Str] = [work, work, work, announce]
  expect times("23:00 to 00:30", steps).last() == "Time needed: 60 min of 90. Start by 23:30."
  expect times("23:00 to 00:00", steps).last() == "Time needed: 60 min of 60. Start by 23:00."
  expect times("23:00 to 23:59", steps).last() == "Time needed: 60 min of 59."
}

test "work may need no time, or more than a day" {
  expect times("01:00 to 02:00", ["step Look\n  takes 0 min"]) == [
    "Begin by 02:00 (0 min for the step, 0 min to roll back)",
    "Time needed: 0 min of 60. Start by 02:00.",
  ]

  expect times("01:00 to 02:00", [work, "step Wait\n  takes 1440 min"]).last()
    == "Time needed: 1470 min of 60."
}

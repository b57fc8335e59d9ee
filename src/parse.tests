import ./drafts
import ./runbook { Action, Need, Takes, Window }

// Returns the line and the message with which a runbook is refused.
fn refusal(text: Str) -> Text {
  _ = parse(text) catch e { return "{e.line else 0}: {e.message}" }
  "accepted"
}

// The same, for a runbook whose one step has this body, which starts on line 3.
fn step_refusal(body: Str) -> Text { refusal("protect a = x\nstep S\n{body}") }

test "every kind of line is read" {
  book = parse("""
    # A comment.
    runbook Ticket #12
    protect service = up
    fact lock=free or held

    step Restart
      needs lock = free or stale
      atomic
      point of no return
      leaves lock = held or stale
      on failure Unlock
        sets lock = free
      undo Start
        needs lock = free
        sets service = up
      sets service = down
    """)

  lock = Assignment { fact: 1, value: "free", line: 4, source: :start }
  left = Assignment { fact: 1, value: "held", line: 10, source: :failure(1) }
  expect book.title == "Ticket #12"
  expect book.facts.map(fact => fact.is_protected) == [true, false]
  expect book.facts[1].name == "lock"
  expect book.facts[1].start == [lock, Assignment { ..lock, value: "held" }]
  expect book.steps == [
    Step {
      action: Action {
        title: "Restart",
        line: 6,
        needs: [Need { fact: 1, values: ["free", "stale"], line: 7 }],
        sets: [Assignment { fact: 0, value: "down", line: 16, source: :step(1) }],
      },
      is_atomic: true,
      is_announced: true,
      leaves: [left, Assignment { ..left, value: "stale" }],
      cleanups: [
        Action {
          title: "Unlock",
          line: 11,
          sets: [Assignment { fact: 1, value: "free", line: 12, source: :rollback(1) }],
        },
      ],
      undos: [
        Action {
          title: "Start",
          line: 13,
          needs: [Need { fact: 1, values: ["free"], line: 14 }],
          sets: [Assignment { fact: 0, value: "up", line: 15, source: :rollback(1) }],
        },
      ],
    },
  ]
}

test "each line reaches the step or action that it's under, in any layout" (seed: u64) {
  draft = drafts.draw(seed)
  expect parse(draft.text()) == draft.book
}

test "tabs, CR LF and a byte-order mark make no difference" {
  expect parse("\u{feff}protect a = x\r\nstep\tS \r\n\ton  failure U\r\n\t\tsets a\t= y\r\n")
    == parse("protect a = x\nstep S\n  on failure U\n    sets a = y")
}

test "no-break spaces around `or` still part the values" {
  expect parse("protect a = x\nfact b = good\u{a0}or\u{a0}corrupt\nstep S")
    == parse("protect a = x\nfact b = good or corrupt\nstep S")
}

test "an accent means the same however it's encoded" {
  expect parse("protect a = pre\u{302}t\nstep S") == parse("protect a = pr\u{ea}t\nstep S")
}

test "a runbook with nothing to check is refused" {
  expect refusal(each("", "protect a = x")) == "0: there are no steps"
  expect refusal("fact a = x\nstep S").starts_with("0: no fact is protected")
}

test "mistakes in the declarations" {
  expect refusal("steps S") == "1: expected `runbook`, `window`, `protect`, `fact` or `step`"
  expect refusal("step") == "1: expected a title after `step`"
  expect refusal("runbook A\nrunbook B") == "2: the runbook already has a title"
  expect refusal("fact a = x\nprotect a = x") == "2: `a` is declared twice"
  expect refusal("protect a = x or y") == "1: a protected fact has to start with one known value"
  expect refusal("step S\nfact a = x") == "2: this has to come before the first step"
}

test "mistakes in a step" {
  expect step_refusal("  {each("needs", "sets", "checks", "leaves")} b = x")
    == "3: `b` isn't declared by `fact` or `protect`"
  expect step_refusal("  {each("sets", "checks")} a = x or y") == "3: expected just one value"
  expect step_refusal("  checks a = x\n  checks a = y") == "4: the step already checks this fact"
  expect step_refusal("  undo") == "3: expected a title after `undo`"
  expect step_refusal("  undo U\n    atomic")
    == "4: expected `needs`, `sets` or `takes` in a rollback action"
}

test "a value that's given twice on a line is refused, however it's typed" {
  again = each("pr\u{ea}t", "pre\u{302}t", "pr\u{200b}\u{ea}t\u{a0}")
  values = each("pr\u{ea}t or {again}", "x or pr\u{ea}t or y or {again} or x")
  message = "the value `pr\u{ea}t` is given twice"
  expect refusal("fact a = {values}") == "1: {message}"
  expect step_refusal("  {each("needs", "leaves")} a = {values}") == "3: {message}"
  expect step_refusal("  {each("undo", "on failure")} U\n    needs a = {values}") == "4: {message}"
}

test "a value may be given again on another line, or in another case" {
  keyword = each("needs", "leaves")
  expect step_refusal("  {keyword} a = x or X or a\n  {keyword} a = x") == "accepted"
}

test "a line that only takes one value says so, even if the second is the same" {
  expect refusal("protect a = x or x") == "1: a protected fact has to start with one known value"
  expect step_refusal("  {each("sets", "checks")} a = x or x") == "3: expected just one value"
}

test "a line that's below a change to its fact says so, unless its equation is wrong" {
  expect step_refusal("  checks a = x\n  sets a = y\n  sets a = z\n  checks a = z")
    .starts_with("6: this fact is already set by line 4: ")
  expect step_refusal("  sets a = y\n  needs a = y or y") == "4: the value `y` is given twice"
}

test "a line that is nearly right is refused" {
  line = each("atomic no", "atomically", "set a = y", "point of return", "step T", "undoing")
  expect step_refusal("  {line}").starts_with("3: expected `needs`, `sets`")
}

test "a malformed equation is refused" {
  equation =
    each("", "a", "a =", "= x", "a != x", "a == x", "a = x y", "a = x or", "a = or", "a = x # b")
  expect step_refusal("  needs {equation}").starts_with("3: expected `NAME = VALUE`")
}

test "a line whose owner is unclear is refused" {
  expect step_refusal("    undo U\n  sets a = y")
    == "4: its indentation doesn't line up with line 3"
  expect step_refusal("  undo U\n\tsets a = y") == "4: its indentation doesn't line up with line 3"
  expect step_refusal("  atomic\n    sets a = y") == "4: nothing can be indented under line 3"
  expect step_refusal("  undo U\n    sets a = x\n      sets a = y")
    == "5: nothing can be indented under line 4"
  expect refusal("fact a = x\n  step S") == "2: nothing can be indented under line 1"
}

test "a control character can't hide a line in a comment" {
  expect step_refusal("  # note\r  sets a = y") == "3: there is a control character, U+000D"
}

test "of two mistakes, the earlier one is reported" {
  expect refusal("  // note\nprotect a = x").starts_with("1: expected `runbook`")
  expect step_refusal("   // note\n  sets a = y").starts_with("3: expected `needs`")
  expect step_refusal("  set a = y\n{each(" atomic", "# \u{1b}")}")
    .starts_with("3: expected `needs`")
}

// The same as `step_refusal`, with a window. The step is on line 3, and its body starts on line 4.
fn timed_refusal(body: Str) -> Text {
  refusal("window 23:00 to 01:00\nprotect a = x\nstep S\n{body}")
}

test "a window and a time are read, up to their limits" {
  (written, minutes) = each(("0", 0), ("05", 5), ("1440", 1440))
  book = parse("protect a = x\nwindow\t23:59  to 00:00\nstep S\n  takes {written}\tmin")
  expect book.window == Window { opens: 1439, closes: 0, line: 2 }
  expect book.steps[0].action.takes == Takes { minutes, line: 4 }
}

test "a time of day has to be HH:MM" {
  time = each(
    "24:00",
    "23:60",
    "1:00",
    "01:0",
    "001:00",
    "0100",
    "01.00",
    "+1:00",
    "01:-0",
    "01:00:00",
    "٢:00",
  )
  times = each("{time} to 05:00", "05:00 to {time}")
  expect refusal("window {times}")
    == "1: expected `window HH:MM to HH:MM`, with times from 00:00 to 23:59"
}

test "a malformed window is refused" {
  times = each("", "01:00", "01:00 to", "01:00 - 02:00", "01:00 TO 02:00", "01:00 to 02:00 UTC")
  expect refusal("window {times}").starts_with("1: expected `window HH:MM to HH:MM`")
}

test "a window has two different times, and comes once, before the steps" {
  window = "window 01:00 to 02:00"
  expect refusal("window 01:00 to 01:00") == "1: the window's two times have to differ"
  expect refusal("{window}\n{window}") == "2: the runbook already has a window"
  expect refusal("{window}\n  takes 5 min") == "2: nothing can be indented under line 1"
  expect step_refusal(window) == "3: this has to come before the first step"
}

test "a malformed `takes` is refused" {
  number = each("", "1441", "-1", "-0", "+5", "1.5", "1_0", "five", "٢", "99999999999999999999")
  time = each("{number} min", "", "5", "5min", "5 mins", "5 MIN", "1 h", "5\u{a0}min")
  expect timed_refusal("  takes {time}")
    == "4: expected `takes N min`, with a whole number from 0 to 1440"
}

test "a second `takes` is refused" {
  expect timed_refusal("  takes 5 min\n  takes 5 min") == "5: line 3 already has a `takes`"
  expect timed_refusal("  {each("undo", "on failure")} U\n    takes 0 min\n    takes 1 min")
    == "6: line 4 already has a `takes`"
}

test "`takes` is refused unless a window came before it" {
  message = "`takes` needs a `window` line before the first step"
  expect step_refusal("  takes 0 min{each("", "\nwindow 01:00 to 02:00")}") == "3: {message}"
  expect step_refusal("  {each("undo", "on failure")} U\n    takes 5 min") == "4: {message}"
}

test "a missing `takes` is reported at the first title that lacks one" {
  message = "there is a window, so this needs a line such as `takes 5 min` under it"
  actions = each("  undo U\n  on failure F", "  on failure F\n  undo U", "  undo takes 5 min")
  expect timed_refusal(actions) == "3: {message}"
  expect timed_refusal("{actions}\n  takes 5 min\nstep T") == "4: {message}"
}

test "a missing `takes` is only reported if there's no other mistake" {
  expect timed_refusal("step T\n{each("  sets b = y", "  takes long", "# \u{1b}")}")
    .starts_with("5: ")
  expect refusal("window 01:00 to 02:00\nstep S").starts_with("0: no fact is protected")
}

test "in a title or an equation, `takes` and `window` are only words" {
  expect refusal("protect window = takes\nstep takes 5 min\n  undo takes window = x") == "accepted"
}

table Piece   | text: Str {
  step        | "step "
  undo        | "undo "
  sets        | "sets "
  needs       | "needs "
  equation    | "a = x"
  alternative | " or é"
  space       | " "
  tab         | "\t"
  newline     | "\n"
  indented    | "\n  "
}

test "no text makes the parser panic" (pieces: List<Piece>, tail: Text) {
  _ = step_refusal(pieces.map(piece => "{piece.text}").join("") + tail)
}

import ./drafts
import ./parse { parse }
import ./review { review }

const router: [u8] = embed "../examples/router.runbook"

fn report_on(text: Str) -> Text {
  book = parse(text)
  report(book, review(book))
}

test "a missing undo, and an announcement that comes too late" {
  expect report_on("""
    protect service = up
    step Stop
      sets service = down
    step Start
      point of no return
      sets service = up
      undo Stop again
        sets service = off
    """)
    == """
      Step 1: Stop (line 2)
        UNANNOUNCED POINT OF NO RETURN
        If it fails: service = up or down (uncertain)
          The rollback finishes, but may not restore service.
            Protected fact service started as up, but it may be down (set by step 1, line 3).
            The customer is left with: service = up or down (uncertain)
        If it succeeds and is backed out: service = down
          The rollback finishes, but doesn't restore service.
            Protected fact service started as up, but it is down (set by step 1, line 3).
            The customer is left with: service = down

      Step 2: Start (line 4)
        Not reversible: past the announced point of no return
        If it fails: service = down or up (uncertain)
          The rollback finishes, but doesn't restore service.
            Protected fact service started as up, but it is off (set by the rollback of step 2, line 8).
            The customer is left with: service = off
        If it succeeds and is backed out: service = up
          The rollback finishes, but doesn't restore service.
            Protected fact service started as up, but it is off (set by the rollback of step 2, line 8).
            The customer is left with: service = off

      If every step succeeds: service = up

      FAILED. Reversible steps: 0 of 2.
        Step 1 (line 2) is an unannounced point of no return.
        Step 2 (line 4) is announced as the point of no return.

      """
}

test "a step's own unmet need, and an announcement that comes early" {
  expect report_on("""
    protect service = up
    fact backup = good or corrupt or missing
    step Read the backup
      point of no return
      needs backup = good
    """)
    == """
      Step 1: Read the backup (line 3)
        Reversible, though it is announced as the point of no return
        UNMET NEED: Line 5 needs backup = good, but it may be corrupt (from the start, line 2) or missing (from the start, line 2).
        If it fails: service = up
          The rollback restores: service = up

      If every step succeeds: service = up

      FAILED. Reversible steps: 1 of 1.
        Step 1 (line 3) may not have what it needs.
        Step 1 (line 3) is announced as the point of no return.

      """
}

test "what a failure leaves behind is blamed on the failure" {
  expect report_on("protect a = x\nstep S\n  leaves a = y")
    .contains("it may be y (left by the failure of step 1, line 3).")
}

test "a value that a check found is blamed on the check" {
  expect report_on("protect a = x\nfact b = y or z\nstep S\n  checks b = y\nstep T\n  needs b = z")
    .contains("Line 6 needs b = z, but it is y (checked by step 1, line 4).")
}

fn short_report_on(text: Str) -> Text {
  book = parse(text)
  report(book, review(book), is_short: true)
}

test "a short report doesn't hide a worse state behind an earlier step" {
  expect short_report_on(router.utf8_lossy()).contains("""
      If it fails: internet = down, firmware = v1 or v2 or corrupt (uncertain)
        The rollback gets stuck at "Boot the old image".
          Line 12 needs old_image = present, but it is deleted (set by step 2, line 17).
          The customer is left with: internet = down, firmware = v1 or v2 or corrupt (uncertain)
      If it succeeds and is backed out: internet = down, firmware = v2
        The rollback gets stuck at "Boot the old image" (line 12 needs old_image), as in step 3 if it fails.

    Step 4
    """)
}

test "a short report names the second line to remove something" {
  expect short_report_on("""
    protect service = up
    fact image = present
    step Delete
      sets image = deleted
      undo Boot
        needs image = present
    step Put it back
      sets image = present
    step Delete again
      sets image = deleted
    """)
    .contains("""
        If it fails: service = up
          The rollback may get stuck at "Boot".
            Line 6 needs image = present, but it may be deleted (set by step 3, line 10).
            The customer is left with: service = up
          Otherwise it restores: service = up
        If it succeeds and is backed out: service = up
          The rollback gets stuck at "Boot" (line 6 needs image), as in step 3 if it fails.

      If every step succeeds
      """)
}

// The two lines that explain a dead end, and the headings that they're under.
data Explanation { step: Int, rollback: Text, why: Text, customer: Text }

// What a reader would take for a reference to it.
fn Explanation.reference(self) -> Text {
  ["Line", line, "needs", fact, ..] = @why.words().list() else panic("it begins with the need")
  "(line {line} needs {fact}), as in step {@step} if it {@rollback}."
}

// Such as "Line 8 needs image = present".
fn Explanation.need(self) -> Text { @why.cut_text(", but ").0 }

fn Explanation.blamed_lines(self) -> Set<Text> {
  Set.of(@why.split_text(", line ").list()[1..].map(rest => "{rest.cut(')').0}"))
}

// Each fact's name, with each value that the customer may be left with.
fn Explanation.states(self) -> Set<(Text, Text)> {
  readings = @customer.trim().trim_prefix("The customer is left with: ").replace(" (uncertain)", "")
  var states = Set<(Text, Text)>()
  for reading in readings.split_text(", ") {
    (name, some(values)) = reading.cut_text(" = ") else panic("a reading is an equation")
    for value in values.split_text(" or ") { states.add((name, value)) }
  }

  states
}

// Reads a short report beside the full one, going by their text alone. Returns how many dead ends
// were shortened, and how many were printed in full again.
fn expect_only_references_differ(seed: u64) -> (Int, Int) {
  text = drafts.draw(seed).text()
  full_report = report_on(text)
  short_report = short_report_on(text)
  full = full_report.lines()
  var at = 0, step = 0, rollback = "", shortened = 0, repeated = 0, in_full = List<Explanation>()
  for line in short_report.lines() {
    if line.starts_with("Step ") { step += 1 }
    if line.starts_with("  If it fails: ") { rollback = "fails" }
    if line.starts_with("  If it succeeds and is backed out: ") { rollback = "is backed out" }
    if line.contains(" stuck at ") {
      here = Explanation { step, rollback, why: full[at + 1], customer: full[at + 2] }
      if line.contains(", as in step ") {
        start = full[at].trim_suffix(".")
        expect in_full.filter(earlier => line == "{start} {earlier.reference()}") is [meant]
          and meant.need() == here.need()
          and meant.blamed_lines().has_all(here.blamed_lines())
          and meant.states().has_all(here.states())
        shortened += 1
        at += 3
        continue
      }

      if in_full.any(earlier => earlier.need() == here.need()) { repeated += 1 }
      in_full.push(here)
    }

    expect line == full[at]
    at += 1
  }

  expect at == full.size
  (shortened, repeated)
}

test "each reference leads to just one explanation, which hides nothing, and the rest is the same" {
  set_time_limit(120s)
  counts = List.filled_by(2000, seed => expect_only_references_differ(u64(seed)))
  expect counts.count(((shortened, repeated)) => shortened > 0 and repeated > 0) >= 200
}

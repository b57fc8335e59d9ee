import ./parse { parse }
import ./review { review }

fn report_on(text: Str) -> Text {
  book = parse(text)
  report(book, review(book))
}

test "a missing undo, and an announcement that comes too late" {
  expect report_on("""
    protect service = up
    step Stop
      sets service = down
    step Start
      point of no return
      sets service = up
      undo Stop again
        sets service = off
    """)
    == """
      Step 1: Stop (line 2)
        UNANNOUNCED POINT OF NO RETURN
        If it fails: service = up or down (uncertain)
          The rollback finishes, but may not restore service.
            Protected fact service started as up, but it may be down (set by step 1, line 3).
            The customer is left with: service = up or down (uncertain)
        If it succeeds and is backed out: service = down
          The rollback finishes, but doesn't restore service.
            Protected fact service started as up, but it is down (set by step 1, line 3).
            The customer is left with: service = down

      Step 2: Start (line 4)
        Not reversible: past the announced point of no return
        If it fails: service = down or up (uncertain)
          The rollback finishes, but doesn't restore service.
            Protected fact service started as up, but it is off (set by the rollback of step 2, line 8).
            The customer is left with: service = off
        If it succeeds and is backed out: service = up
          The rollback finishes, but doesn't restore service.
            Protected fact service started as up, but it is off (set by the rollback of step 2, line 8).
            The customer is left with: service = off

      If every step succeeds: service = up

      FAILED. Reversible steps: 0 of 2.
        Step 1 (line 2) is an unannounced point of no return.
        Step 2 (line 4) is announced as the point of no return.

      """
}

test "a step's own unmet need, and an announcement that comes early" {
  expect report_on("""
    protect service = up
    fact backup = good or corrupt or missing
    step Read the backup
      point of no return
      needs backup = good
    """)
    == """
      Step 1: Read the backup (line 3)
        Reversible, though it is announced as the point of no return
        UNMET NEED: Line 5 needs backup = good, but it may be corrupt (from the start, line 2) or missing (from the start, line 2).
        If it fails: service = up
          The rollback restores: service = up

      If every step succeeds: service = up

      FAILED. Reversible steps: 1 of 1.
        Step 1 (line 3) may not have what it needs.
        Step 1 (line 3) is announced as the point of no return.

      """
}

test "what a failure leaves behind is blamed on the failure" {
  expect report_on("protect a = x\nstep S\n  leaves a = y")
    .contains("it may be y (left by the failure of step 1, line 3).")
}

test "a value that a check found is blamed on the check" {
  expect report_on("protect a = x\nfact b = y or z\nstep S\n  checks b = y\nstep T\n  needs b = z")
    .contains("Line 6 needs b = z, but it is y (checked by step 1, line 4).")
}

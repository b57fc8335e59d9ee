import ./parse { parse }

test "the actions after a dead end are never reached" {
  book = parse("""
    protect service = up
    fact key = present
    step Stop
      sets service = down
      undo Start
        sets service = up
    step Lock
      sets key = lost
      undo Unlock
        needs key = present
    step Patch
      leaves service = broken
      on failure Clean up
        sets service = down
    """)

  expect walkthrough(book, 2).lines() == [
    "Step 3 fails: Patch (line 11)",
    "  Known: key = lost",
    "  Uncertain: service = down or broken",
    "",
    "Rollback action 1: Clean up (line 13)",
    "  Known: service = down, key = lost",
    "",
    "Rollback action 2: Unlock (line 9)",
    "  STUCK: Line 10 needs key = present, but it is lost (set by step 2, line 8).",
    "",
    "Rollback action 3: Start (line 5)",
    "  Never reached.",
  ]
}

expect walkthrough(parse("protect a = x\nstep S"), 0)
  == "Step 1 fails: S (line 2)\n  Known: a = x\n\nThere are no rollback actions to run.\n"

test "only the actions that may be got through have a running total" {
  book = parse("""
    window 01:00 to 02:00
    protect service = up
    step Stop
      takes 1 min
      sets service = down
      undo May get stuck
        takes 2 min
        needs service = down
      undo Gets stuck
        takes 4 min
        needs service = up
      undo Never reached
        takes 8 min
      on failure Comes first
        takes 16 min
    """)

  expect walkthrough(book, 0).lines().filter(line => line.contains("Done"))
    == ["  Done 16 min after the failure.", "  Done 18 min after the failure."]
}

// Which line is blamed for a value.

import server/scenarios
import ./command { entry, lines, recorded, run_on }

test "a stuck rollback blames the deletion, and not the check that confirmed it" with scenarios {
  night = """
    protect firmware = v1
    fact old_image = present
    step Delete the old image
      sets old_image = deleted
    step Confirm that the flash is free
      checks old_image = deleted
    step Reload on the new image
      sets firmware = v2
      undo Reload on the old image
        needs old_image = present
        sets firmware = v1
    """

  printed = run_on(night)
  expect entry(printed, 3)
    .has("Line 10 needs old_image = present, but it is deleted (set by step 1, line 4).")
  expect printed == recorded("blame/confirmed-deletion", exit_code: 1)

  walk = run_on(night, "night --step 3")
  expect lines(walk)
    .has("STUCK: Line 10 needs old_image = present, but it is deleted (set by step 1, line 4).")
  expect walk == recorded("blame/confirmed-deletion-step-3", exit_code: 1)
}

test "a protected fact that isn't restored is blamed on its change, however often it's confirmed"
    with scenarios {
  printed = run_on("""
    protect firmware = v1
    step Upgrade
      atomic
      point of no return
      sets firmware = v2
    step Confirm the version
      checks firmware = v2
    step Confirm it again
      checks firmware = v2
    """)

  expect entry(printed, 3)
    .has("Protected fact firmware started as v1, but it is v2 (set by step 1, line 5).")
  expect printed == recorded("blame/confirmed-change", exit_code: 0)
}

test "an unmet need blames the start, or the first check if the fact was uncertain" with scenarios {
  printed = run_on("""
    protect service = up
    fact spare = absent
    fact link = copper or fibre
    step Survey the rack
      checks spare = absent
      checks link = copper
    step Survey it again
      checks link = copper
    step Swap the card
      needs spare = present
      needs link = fibre
    """)

  expect entry(printed, 3)
    .has("UNMET NEED: Line 10 needs spare = present, but it is absent (from the start, line 2).")
  expect entry(printed, 3)
    .has("UNMET NEED: Line 11 needs link = fibre, but it is copper (checked by step 1, line 6).")
  expect printed == recorded("blame/start-or-first-check", exit_code: 1)
}

test "a step that confirms a fact and then fails to change it may leave the earlier change"
    with scenarios {
  night = """
    protect service = up
    fact backup = good
    step Move the backup
      sets backup = offsite
    step Rotate the backup
      checks backup = offsite
      sets backup = shredded
    step Fetch the backup
      checks backup = shredded
      sets backup = partial
      undo Restore from the backup
        needs backup = good
    """

  walk = run_on(night, "night --step 3")
  expect walk.stdout.contains(
    "it is shredded (set by step 2, line 7) or partial (set by step 3, line 10)."
  )
  expect walk == recorded("blame/confirmed-then-changed", exit_code: 1)
}

test "something that's deleted twice is blamed on the later deletion, even with --short"
    with scenarios {
  night = """
    protect firmware = v1
    fact image = present

    step Delete the image
      sets firmware = v2
      sets image = deleted
      undo Read the image
        needs image = present

    step Put it back
      sets image = present

    step Delete it again
      sets image = deleted
    """

  printed = run_on(night, "night --short")
  expect entry(printed, 3)
    .has("Line 8 needs image = present, but it may be deleted (set by step 3, line 14).")
  expect printed == recorded("blame/deleted-twice", exit_code: 1)
}

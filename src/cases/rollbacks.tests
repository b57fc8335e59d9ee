// What a rollback meets on its way, in the report and in the walk that `--step` prints.

import server/scenarios
import ./command { entry, lines, recorded, run_on }

test "a missing undo and a wrong one each leave a protected fact unrestored" with scenarios {
  printed = run_on("""
    protect service = up
    protect route = primary

    step Stop the service
      sets service = down

    step Move the route
      sets route = backup
      undo Move the route back
        sets route = spare
    """)

  expect entry(printed, 2)
    .has("Protected fact service started as up, but it is down (set by step 1, line 5).")
  expect printed.stdout.contains("but it is spare (set by the rollback of step 2, line 10).")
  expect printed == recorded("rollbacks/unrestored", exit_code: 1)
}

test "a step may fail at any value that it sets, and its `on failure` runs first" with scenarios {
  night = """
    protect service = up
    fact lock = free

    step Restart the service
      sets service = stopping
      sets service = down
      sets service = up
      leaves lock = held
      undo Start the service
        needs lock = free
        sets service = up
      on failure Release the lock
        sets lock = free
    """

  walk = run_on(night, "night --step 1")
  expect lines(walk).has("Uncertain: service = up or stopping or down, lock = free or held")
  expect lines(walk).has("Rollback action 1: Release the lock (line 12)")
  expect walk == recorded("rollbacks/several-values", exit_code: 0)
}

test "--step names every need that's unmet after a dead end" with scenarios {
  night = """
    protect service = up
    fact image = present
    fact config = saved
    fact console = attached
    fact licence = valid

    step Drain
      sets service = draining
      undo Undrain
        needs console = attached
        needs licence = valid
        sets service = up

    step Stop
      sets service = down
      undo Boot
        needs image = present
        needs config = saved
        sets console = attached

    step Clean up
      point of no return
      sets image = deleted
      sets console = detached
      sets licence = revoked

    step Erase the config
      sets config = erased
    """

  walk = run_on(night, "night --step 4")
  expect lines(walk).filter(line => line.starts_with("ALSO UNMET")) == [
    "ALSO UNMET: Line 18 needs config = saved, but it may be erased (set by step 4, line 28).",
    "ALSO UNMET: Line 11 needs licence = valid, but it is revoked (set by step 3, line 25).",
  ]
  expect walk == recorded("rollbacks/also-unmet", exit_code: 0)
}

test "when a step is backed out, nothing names a need beyond the first dead end" with scenarios {
  night = """
    protect service = up
    fact image = present
    fact config = saved

    step Switch over
      atomic
      sets service = down
      sets image = deleted
      sets config = erased
      undo Boot
        needs image = present
        needs config = saved
        sets service = up
    """

  walk = run_on(night, "night --step 1")
  expect entry(walk, 1)
    .has("Line 11 needs image = present, but it is deleted (set by step 1, line 8).")
  expect not walk.stdout.contains("needs config")
  expect walk == recorded("rollbacks/backed-out", exit_code: 1)
}

// What a rollback meets on its way, in the report and in the walk that `--step` prints.

import server/scenarios
import ./command { lines, recorded, run_on }

test "--step names every need that's unmet after a dead end" with scenarios {
  night = """
    protect service = up
    fact image = present
    fact config = saved
    fact console = attached
    fact licence = valid

    step Drain
      sets service = draining
      undo Undrain
        needs console = attached
        needs licence = valid
        sets service = up

    step Stop
      sets service = down
      undo Boot
        needs image = present
        needs config = saved
        sets console = attached

    step Clean up
      point of no return
      sets image = deleted
      sets console = detached
      sets licence = revoked

    step Erase the config
      sets config = erased
    """

  walk = run_on(night, "night --step 4")
  expect lines(walk).filter(line => line.starts_with("ALSO UNMET")) == [
    "ALSO UNMET: Line 18 needs config = saved, but it may be erased (set by step 4, line 28).",
    "ALSO UNMET: Line 11 needs licence = valid, but it is revoked (set by step 3, line 25).",
  ]
  expect walk == recorded("rollbacks/also-unmet", exit_code: 0)
}

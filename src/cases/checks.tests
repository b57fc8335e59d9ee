// A check that can't succeed.

import server/scenarios
import ./command { entry, lines, recorded, run_on }

test "a check that can't succeed leaves its fact as it was" with scenarios {
  printed = run_on("""
    protect service = up
    fact lock = free
    step Confirm that we hold the lock
      checks lock = held
    step Release the lock
      needs lock = free
    """)

  expect entry(printed, 1)
    .has("UNMET NEED: Line 4 needs lock = held, but it is free (from the start, line 2).")
  expect not entry(printed, 2).any(line => line.starts_with("UNMET NEED"))
  expect printed == recorded("checks/fact-unchanged", exit_code: 1)
}

test "a check that can't succeed doesn't bring back what a later undo needs" with scenarios {
  printed = run_on("""
    protect service = up
    fact image = present
    step Free space
      sets image = deleted
    step Confirm the image
      checks image = present
    step Stop the service
      sets service = down
      undo Boot the old image
        needs image = present
        sets service = up
    """)

  expect entry(printed, 3)
    .has("Line 10 needs image = present, but it is deleted (set by step 1, line 4).")
  expect printed == recorded("checks/nothing-brought-back", exit_code: 1)
}

test "a slip in a check isn't a point of no return" with scenarios {
  printed = run_on("""
    protect service = up
    step Confirm the service
      checks service = Up
    step Tell the customer
    """)

  expect entry(printed, 1).has("Reversible")
  expect printed == recorded("checks/slip", exit_code: 1)
}

test "a check that can't succeed settles no doubt, and the rest of its step counts" with scenarios {
  night = """
    protect service = up
    fact peer = healthy or degraded
    fact link = copper or fibre
    fact alarms = on
    step Survey the rack
      checks peer = helthy
      checks link = copper
      sets alarms = off
    step Drain to the peer
      sets service = drained
      undo Undrain
        needs link = copper
        needs peer = healthy
        sets service = up
    """

  walk = run_on(night, "night --step 2")
  expect lines(walk).has("Known: link = copper, alarms = off")
  expect lines(walk).has("Uncertain: service = up or drained, peer = healthy or degraded")
  expect walk == recorded("checks/doubt-remains", exit_code: 1)
}

// The maintenance window.

import server/scenarios
import ./command { entry, lines, recorded, refused, run_on }

const example: [u8] = embed "../../examples/window.runbook"

test "work that fits its window passes, and each step has a latest time" with scenarios {
  printed = run_on(example.utf8_lossy())
  expect entry(printed, 2).has("Begin by 23:25 (40 min for the step, 55 min to roll back)")
  expect printed == recorded("window", exit_code: 0)
}

test "a rollback that would outlast the window fails the runbook" with scenarios {
  printed = run_on(example.utf8_lossy().replace("to 01:00", "to 00:30"))
  expect entry(printed, 2).has("OUT OF TIME: it may begin 10 min too late.")
  expect printed == recorded("window/too-short", exit_code: 1)
}

test "an early announcement keeps no time for a rollback" with scenarios {
  printed = run_on("""
    runbook Move the orders database
    window 23:30 to 00:25
    protect orders = open
    protect primary = old_server
    fact old_data = current

    step Close the shop
      takes 5 min
      sets orders = closed
      undo Reopen the shop
        takes 5 min
        needs old_data = current
        sets orders = open

    step Move to the new server
      takes 40 min
      point of no return
      sets primary = new_server
      undo Move back
        takes 50 min
        sets primary = old_server

    step Reopen the shop
      takes 10 min
      sets orders = open
      sets old_data = stale
    """)

  expect entry(printed, 2).has("Begin by 23:35 (40 min for the step, 10 min to go on)")
  expect printed == recorded("window/early-announcement", exit_code: 0)
}

test "atomic steps and `on failure` actions count as they do in a rollback" with scenarios {
  printed = run_on("""
    protect service = up
    window 02:00 to 03:00
    fact lock = free

    step Stop the service
      atomic
      takes 2 min
      sets service = down
      on failure Read the log
        takes 3 min
      undo Start the service
        needs lock = free
        sets service = up
        takes 8 min

    step Change the schema
      atomic
      takes 10 min
      leaves lock = held
      on failure Release the lock
        takes 15 min
        sets lock = free
      undo Change it back
        takes 6 min

    step Rebuild the index
      on failure Clear the scratch space
        takes 4 min
      undo Drop the index
        takes 1 min
      undo Restore the old index
        takes 9 min
      takes 20 min

    step Note the time
      takes 0 min
    """)

  expect entry(printed, 1).has("Begin by 02:50 (2 min for the step, 8 min to roll back)")
  expect entry(printed, 2).has("Begin by 02:27 (10 min for the step, 23 min to roll back)")
  expect entry(printed, 3).has("Begin by 02:12 (20 min for the step, 28 min to roll back)")
  expect printed == recorded("window/atomic-and-on-failure", exit_code: 0)
}

test "a late step is listed after its other problems" with scenarios {
  printed = run_on("""
    window 01:00 to 01:30
    protect service = up
    fact image = present

    step Stop the service
      takes 5 min
      sets service = down
      undo Boot the image
        takes 10 min
        needs image = present
        sets service = up

    step Delete the image
      takes 3 min
      sets image = deleted

    step Copy the image back
      takes 12 min
      sets image = present
      on failure Copy it from the spare
        takes 20 min
        sets image = present

    step Start the service
      takes 5 min
      needs image = signed
      sets service = up
    """)

  expect lines(printed).last_items(2)
    == ["Step 4 (line 24) may not have what it needs.", "Step 4 (line 24) may begin too late."]
  expect printed == recorded("window/late-step", exit_code: 1)
}

test "--step times the walk, and leaves out the time needed" with scenarios {
  night = """
    window 22:00 to 06:00
    protect service = up
    fact key = held
    fact image = present

    step Tell the customers
      takes 1 min
      undo Send the all clear
        takes 1 min

    step Stop the service
      takes 5 min
      sets service = down
      undo Boot the image
        takes 10 min
        needs image = present
        sets service = up

    step Delete the image
      point of no return
      takes 2 min
      sets image = deleted

    step Replace the disk
      takes 30 min
      leaves key = lost
      on failure Call the duty manager
        takes 4 min
      undo Put the old disk back
        takes 25 min
        needs key = held

    step Start the service
      takes 15 min
      sets service = up
    """

  walk = run_on(night, "night --step 4")
  expect lines(walk).has("Done 29 min after the failure.")
  expect not walk.stdout.contains("Time needed")
  expect walk == recorded("window/timed-walk", exit_code: 0)
}

// Calling the work off.

test "--step says when to call the work off before a point of no return" with scenarios {
  walk = run_on(example.utf8_lossy(), "night --step 3")
  expect entry(walk, 3).has("Or call it off by 00:05 (55 min to roll back)")
  expect walk == recorded("window/call-off", exit_code: 0)
}

test "each time that the way back is lost, there's a time to call it off" with scenarios {
  printed = run_on("""
    window 23:00 to 01:00
    protect service = up
    fact image = present

    step Stop the service
      takes 5 min
      sets service = down
      undo Boot the image
        takes 10 min
        needs image = present
        sets service = up

    step Patch the image
      takes 15 min
      leaves image = corrupt
      undo Take the patch out
        takes 20 min

    step Read the log
      takes 5 min

    step Delete the image
      takes 2 min
      atomic
      sets image = deleted
    """)

  expect entry(printed, 2).has("Or call it off by 00:50 (10 min to roll back)")
  expect entry(printed, 4).has("Or call it off by 00:30 (30 min to roll back)")
  expect printed == recorded("window/two-call-offs", exit_code: 1)
}

test "there may be no time to call it off, and `on failure` actions don't count" with scenarios {
  printed = run_on("""
    window 23:30 to 00:30
    protect orders = open
    fact old_data = current

    step Close the shop
      takes 10 min
      sets orders = closed
      on failure Read the log
        takes 5 min
      undo Reopen the shop
        takes 70 min
        needs old_data = current
        sets orders = open

    step Purge the old data
      takes 55 min
      sets old_data = gone
    """)

  expect entry(printed, 2).has("No time to call it off (70 min to roll back)")
  expect printed == recorded("window/no-time-to-call-off", exit_code: 1)
}

// Mistakes with `takes`.

test "`takes` in a title doesn't give an action its time" with scenarios {
  printed = run_on("""
    window 01:00 to 02:00
    protect service = up

    step Stop the service
      sets service = down
      undo Start the service, which takes 5 min
        sets service = up
      takes 5 min
    """)

  expect printed
    == refused("night:6: there is a window, so this needs a line such as `takes 5 min` under it")
}

test "`takes` is refused without a window" with scenarios {
  printed = run_on("""
    protect service = up

    step Stop the service
      takes 5 min
      sets service = down
      undo Start the service
        takes 5 min
        sets service = up
    """)

  expect printed == refused("night:4: `takes` needs a `window` line before the first step")
}

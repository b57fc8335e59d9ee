// The shorter report that `--short` prints.

import server/scenarios
import ./command { entry, lines, recorded, run_on }

// From step 2 on, every rollback comes to the same dead end.
const one_dead_end = """
  protect internet = up
  fact old_image = present
  fact new_image = absent

  step Take the router out of service
    sets internet = down
    undo Boot the old image
      needs old_image = present
      sets internet = up

  step Free up flash space
    point of no return
    atomic
    sets old_image = deleted

  step Copy the new image
    sets new_image = present

  step Confirm the copy
    checks new_image = present
  """

test "--short explains a dead end once" with scenarios {
  printed = run_on(one_dead_end, "night --short")
  expect printed.stdout.count("Line 8 needs old_image = present") == 1
  expect printed.stdout.count("(line 8 needs old_image), as in step 2 if it is backed out.") == 4
  expect printed == recorded("short/once", exit_code: 0)
}

test "--short doesn't shorten --step" with scenarios {
  walk = run_on(one_dead_end, "night --step 4 --short")
  expect not walk.stdout.contains("as in step")
  expect walk == recorded("short/with-step", exit_code: 0)
}

test "--short never shortens a rollback that finishes" with scenarios {
  night = """
    protect firmware = v1
    fact log = empty

    step Flash the new firmware
      atomic
      sets firmware = v2

    step Write the log
      sets log = written
    """

  printed = run_on(night, "night --short")
  expect not printed.stdout.contains("as in step")
  expect printed == recorded("short/rollback-finishes", exit_code: 1)
}

test "--short leaves the times and the summary alone" with scenarios {
  night = """
    window 23:30 to 00:30
    protect orders = open
    fact old_data = current
    fact report = unsent

    step Close the shop
      takes 5 min
      sets orders = closed
      undo Reopen on the old data
        takes 10 min
        needs old_data = current
        sets orders = open

    step Convert the data
      takes 50 min
      point of no return
      atomic
      sets old_data = converted

    step Send the report
      takes 10 min
      sets report = sent
    """

  printed = run_on(night, "--short night")
  expect entry(printed, 3).has("OUT OF TIME: it may begin 5 min too late.")
  expect lines(printed).has("Time needed: 65 min of 60.")
  expect printed == recorded("short/times-and-summary", exit_code: 1)
}

// What a reference leads to.

test "--short refers to the same step, and from \"gets\" to \"may get\"" with scenarios {
  night = """
    runbook Rebuild the mail index
    protect mail = flowing
    fact snapshot = kept
    fact index = old

    step Stop the mail
      sets mail = stopped
      undo Start from the snapshot
        needs snapshot = kept
        sets mail = flowing

    step Drop the snapshot
      sets snapshot = dropped

    step Build the index
      sets index = new
    """

  printed = run_on(night, "night --short")
  expect entry(printed, 2).has("The rollback may get stuck at \"Start from the snapshot\".")
  expect entry(printed, 2)
    .any(line => line.ends_with("(line 9 needs snapshot), as in step 2 if it fails."))
  expect printed == recorded("short/same-step", exit_code: 1)
}

test "--short keeps two `needs` lines apart, under one action or one title" with scenarios {
  night = """
    protect link = up
    fact console = working or dead
    fact password = known or lost
    fact spare = good or worn
    fact label = old

    step Log in
      undo Put it back
        needs console = working
        needs password = known

    step Unpack the spare
      atomic
      undo Put it back
        needs spare = good

    step Change the label
      sets label = new
    """

  printed = run_on(night, "night --short")
  expect entry(printed, 1)
    .has("Line 10 needs password = known, but it may be lost (from the start, line 3).")
  expect entry(printed, 2)
    .has("Line 15 needs spare = good, but it may be worn (from the start, line 4).")
  expect printed == recorded("short/needs-apart", exit_code: 1)
}

test "a reference says which of an action's needs it means" with scenarios {
  night = """
    protect net = up
    fact image = present
    fact config = saved

    step Take it down
      sets net = down
      undo Boot
        needs image = present
        needs config = saved
        sets net = up

    step Clean up
      sets image = deleted
      sets config = lost

    step Copy the image back
      atomic
      sets image = present

    step Carry on
    """

  printed = run_on(night, "night --short")
  expect entry(printed, 3)
    .any(line => line.ends_with("\"Boot\" (line 8 needs image), as in step 2 if it fails."))
  expect entry(printed, 3)
    .any(line => line.ends_with("\"Boot\" (line 9 needs config), as in step 2 if it fails."))
  expect printed == recorded("short/which-need", exit_code: 1)
}

test "a reference says which of a step's rollbacks it means" with scenarios {
  night = """
    protect service = up
    protect data = intact
    fact image = present
    step Stop
      sets service = down
      undo Boot
        needs image = present
        sets service = up
    step Delete the image
      point of no return
      sets image = deleted
    step Reformat
      atomic
      sets data = erased
      leaves service = degraded
    step Install
      atomic
      sets service = up
    """

  printed = run_on(night, "night --short")
  expect entry(printed, 4).any(line => line.ends_with("as in step 3 if it is backed out."))
  expect printed == recorded("short/which-rollback", exit_code: 0)
}

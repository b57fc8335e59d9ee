// Which runbooks are accepted, and how the others are refused.

import server/scenarios
import ./command { entry, lines, recorded, refused, run_on }

test "a character that can't be seen doesn't cause a false alarm" with scenarios {
  unseen = each("\u{a0}", "\u{200b}", "\u{ad}")
  printed = run_on("""
    protect service = up
    fact image = present
    step Stop
      sets service = down
      undo Boot
        needs image = present{unseen}
        sets service = up
    """)

  expect entry(printed, 1).has("Reversible")
  expect printed == recorded("reading/unseen-character", exit_code: 0)
}

test "a repeated value is refused, and named" with scenarios {
  printed = run_on("""
    protect service = up
    step Flash the card
      leaves service = down or slow or down
    """)

  expect printed == refused("night:3: the value `down` is given twice")
}

// Clauses in titles.

test "a need in an undo's title is refused" with scenarios {
  printed = run_on("""
    protect service = up
    fact image = present
    step Stop the service
      sets service = down
      undo needs image = present
        sets service = up
    step Free space
      sets image = deleted
    """)

  expect printed
    == refused("night:5: the title has a `needs` clause, which belongs on a line of its own")
}

test "a clause inside a title is refused before a later mistake" with scenarios {
  printed = run_on("""
    protect service = up
    fact image = present
    step Flash the card
      atomic
      on failure Reseat it (leaves service=down)
      sets nothing = here
    """)

  expect printed
    == refused("night:5: the title has a `leaves` clause, which belongs on a line of its own")
}

test "a clause in a step's title is refused, even with an undeclared fact" with scenarios {
  printed = run_on("""
    protect service = up
    fact image = present
    step Look round
    step Free space sets\u{a0}imgae = deleted
    """)

  expect printed
    == refused("night:4: the title has a `sets` clause, which belongs on a line of its own")
}

test "a title that only resembles a clause is printed as it was written" with scenarios {
  printed = run_on("""
    runbook The job that sets mtu = 9000
    protect service = up
    fact image = present
    step Set mtu = 9000
      sets service = down
      leaves service = down
      on failure Call whoever needs to know that mtu = 9000
      undo The script resets mtu = 1500
        sets service = up
    step Sets image = deleted
    """)

  expect lines(printed).has("The job that sets mtu = 9000")
  expect lines(printed).has("Step 2: Sets image = deleted (line 10)")
  expect printed == recorded("reading/not-a-clause", exit_code: 0)
}

// The order of an action's lines.

test "an undo that deletes what it then needs is refused" with scenarios {
  printed = run_on("""
    protect service = up
    fact image = present
    fact config = saved
    step Stop
      sets service = down
      undo Boot
        sets image = deleted
        needs image = present
        needs config = saved
        sets service = up
    """)

  expect printed == refused(
    "night:8: this fact is already set by line 7: "
      + "move this line above it, or into a later step or action"
  )
}

test "a check below its step's change is refused, even with an undo between them" with scenarios {
  printed = run_on("""
    protect service = up
    fact backup = good

    step Clear the staging area
      sets backup = empty
      undo Read the log
        needs backup = good or empty
      checks backup = good
    """)

  expect printed == refused(
    "night:8: this fact is already set by line 5: "
      + "move this line above it, or into a later step or action"
  )
}

test "a need may be below a `leaves`, another fact's change or another action's" with scenarios {
  printed = run_on("""
    protect service = up
    fact image = present
    fact lock = free

    step Stop
      needs lock = free
      sets lock = held
      sets service = down
      leaves image = moved
      needs image = present
      undo Put the image back
        sets image = present
      undo Boot
        sets service = up
        needs image = present
        needs lock = free or held
        sets lock = free
    """)

  expect lines(printed).has("PASSED. Reversible steps: 1 of 1.")
  expect printed == recorded("reading/order-allowed", exit_code: 0)
}

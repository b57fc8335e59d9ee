import server/scenarios { CommandResult, run_command, write_file }
import ./drafts
import ./model { Night }
import ./printout { expected_report, expected_step }

const router: [u8] = embed "../examples/router.runbook"
const router_report: [u8] = embed "../test/golden/router.txt"
const router_step_2: [u8] = embed "../test/golden/router-step-2.txt"
const database: [u8] = embed "../examples/database.runbook"
const database_report: [u8] = embed "../test/golden/database.txt"

fn with_tool(scene: fn()) {
  files: [(Str, [u8])] = [("router", router), ("database", database)]
  scenarios.run(main, autostart: false, files: files, scene)
}

test "an unannounced point of no return exits with 1" with scenarios {
  with_tool(() => {
    expect run_command("router")
      == CommandResult { exit_code: 1, stdout: router_report.utf8_lossy() }
  })
}

test "an announced one passes, from a file or from standard input" with scenarios {
  with_tool(() => {
    passed = CommandResult { stdout: database_report.utf8_lossy() }
    expect run_command("database") == passed
    expect run_command("-", input: database.utf8_lossy()) == passed
  })
}

test "a runbook that can't be read exits with 2, and says where" with scenarios {
  with_tool(() => {
    write_file("typo", "protect a = x\nstep S\n  sets b = y\n")
    write_file("binary", [0xff])
    expect run_command("typo") == CommandResult {
      exit_code: 2,
      stderr: "typo:3: `b` isn't declared by `fact` or `protect`\n",
    }

    expect run_command("-") == CommandResult { exit_code: 2, stderr: "-: there are no steps\n" }
    expect run_command("binary")
      == CommandResult { exit_code: 2, stderr: "binary: it isn't UTF-8 text\n" }
    expect run_command("none")
      == CommandResult { exit_code: 2, stderr: "none: no such file or folder\n" }
    expect run_command("").exit_code == 2
  })
}

test "--step walks through one failure, and exits as the whole runbook does" with scenarios {
  with_tool(() => {
    expect run_command("router --step 2")
      == CommandResult { exit_code: 1, stdout: router_step_2.utf8_lossy() }
    expect run_command("router --step 1").exit_code == 1
    expect run_command("database --step 4").exit_code == 0
    expect run_command("router --step 5")
      == CommandResult { exit_code: 2, stderr: "router: there is no step 5\n" }
    expect run_command("router --step 0").exit_code == 2
  })
}

test "the command prints and exits as the model says, with or without --step" (seed: u64)
    with scenarios {
  draft = drafts.draw(seed)
  night = Night(draft.book)
  exit_code = if night.passes() { 0 } else { 1 }
  with_tool(() => {
    write_file("night", draft.text())
    expect run_command("night")
      == CommandResult { exit_code, stdout: expected_report(draft.book, night) }
    for index in 0..draft.book.steps.size {
      expect run_command("night --step {index + 1}")
        == CommandResult { exit_code, stdout: expected_step(draft.book, night, index) }
    }
  })
}

test "--short goes before or after the file, keeps the exit code, and does nothing to --step" (
  seed: u64,
) with scenarios {
  draft = drafts.draw(seed)
  night = Night(draft.book)
  with_tool(() => {
    write_file("night", draft.text())
    stdout = expected_report(draft.book, night, is_short: true)
    expected = CommandResult { exit_code: run_command("night").exit_code, stdout }
    expect run_command("night --short") == expected
    expect run_command("--short night") == expected
    expect run_command("--short -", input: draft.text()) == expected
    for number in 1..=draft.book.steps.size {
      expect run_command("night --step {number} --short") == run_command("night --step {number}")
    }
  })
}

test "--short explains a dead end once" with scenarios {
  with_tool(() => {
    write_file(
      "night",
      """
        protect internet = up
        fact old_image = present
        fact new_image = absent

        step Take the router out of service
          sets internet = down
          undo Boot the old image
            needs old_image = present
            sets internet = up

        step Free up flash space
          point of no return
          atomic
          sets old_image = deleted

        step Copy the new image
          sets new_image = present

        step Confirm the copy
          checks new_image = present
        """,
    )

    expect run_command("night --short") == CommandResult {
      stdout: """
        Step 1: Take the router out of service (line 5)
          Reversible
          If it fails: internet = up or down (uncertain)
            The rollback restores: internet = up

        Step 2: Free up flash space (line 11)
          Point of no return (announced)
          If it fails: internet = down
            The rollback restores: internet = up
          If it succeeds and is backed out: internet = down
            The rollback gets stuck at "Boot the old image".
              Line 8 needs old_image = present, but it is deleted (set by step 2, line 14).
              The customer is left with: internet = down

        Step 3: Copy the new image (line 16)
          Not reversible: past the announced point of no return
          If it fails: internet = down
            The rollback gets stuck at "Boot the old image" (line 8 needs old_image), as in step 2 if it is backed out.
          If it succeeds and is backed out: internet = down
            The rollback gets stuck at "Boot the old image" (line 8 needs old_image), as in step 2 if it is backed out.

        Step 4: Confirm the copy (line 19)
          Not reversible: past the announced point of no return
          If it fails: internet = down
            The rollback gets stuck at "Boot the old image" (line 8 needs old_image), as in step 2 if it is backed out.
          If it succeeds and is backed out: internet = down
            The rollback gets stuck at "Boot the old image" (line 8 needs old_image), as in step 2 if it is backed out.

        If every step succeeds: internet = down

        PASSED. Reversible steps: 1 of 4.
          Step 2 (line 11) is announced as the point of no return.

        """,
    }
  })
}

test "--short refers to the same step, and from \"gets\" to \"may get\"" with scenarios {
  with_tool(() => {
    write_file(
      "night",
      """
        runbook Rebuild the mail index
        protect mail = flowing
        fact snapshot = kept
        fact index = old

        step Stop the mail
          sets mail = stopped
          undo Start from the snapshot
            needs snapshot = kept
            sets mail = flowing

        step Drop the snapshot
          sets snapshot = dropped

        step Build the index
          sets index = new
        """,
    )

    expect run_command("night --short") == CommandResult {
      exit_code: 1,
      stdout: """
        Rebuild the mail index

        Step 1: Stop the mail (line 6)
          Reversible
          If it fails: mail = flowing or stopped (uncertain)
            The rollback restores: mail = flowing

        Step 2: Drop the snapshot (line 12)
          UNANNOUNCED POINT OF NO RETURN
          If it fails: mail = stopped
            The rollback may get stuck at "Start from the snapshot".
              Line 9 needs snapshot = kept, but it may be dropped (set by step 2, line 13).
              The customer is left with: mail = stopped
            Otherwise it restores: mail = flowing
          If it succeeds and is backed out: mail = stopped
            The rollback gets stuck at "Start from the snapshot" (line 9 needs snapshot), as in step 2 if it fails.

        Step 3: Build the index (line 15)
          NOT REVERSIBLE: past an unannounced point of no return
          If it fails: mail = stopped
            The rollback gets stuck at "Start from the snapshot" (line 9 needs snapshot), as in step 2 if it fails.
          If it succeeds and is backed out: mail = stopped
            The rollback gets stuck at "Start from the snapshot" (line 9 needs snapshot), as in step 2 if it fails.

        If every step succeeds: mail = stopped

        FAILED. Reversible steps: 1 of 3.
          Step 2 (line 12) is an unannounced point of no return.

        """,
    }
  })
}

test "--short keeps two `needs` lines apart, under one action or one title" with scenarios {
  with_tool(() => {
    write_file(
      "night",
      """
        protect link = up
        fact console = working or dead
        fact password = known or lost
        fact spare = good or worn
        fact label = old

        step Log in
          undo Put it back
            needs console = working
            needs password = known

        step Unpack the spare
          atomic
          undo Put it back
            needs spare = good

        step Change the label
          sets label = new
        """,
    )

    expect run_command("night --short") == CommandResult {
      exit_code: 1,
      stdout: """
        Step 1: Log in (line 7)
          UNANNOUNCED POINT OF NO RETURN
          If it fails: link = up
            The rollback may get stuck at "Put it back".
              Line 9 needs console = working, but it may be dead (from the start, line 2).
              The customer is left with: link = up
            Otherwise it may get stuck at "Put it back".
              Line 10 needs password = known, but it may be lost (from the start, line 3).
              The customer is left with: link = up
            Otherwise it restores: link = up
          If it succeeds and is backed out: link = up
            The rollback may get stuck at "Put it back" (line 9 needs console), as in step 1 if it fails.
            Otherwise it may get stuck at "Put it back" (line 10 needs password), as in step 1 if it fails.
            Otherwise it restores: link = up

        Step 2: Unpack the spare (line 12)
          NOT REVERSIBLE: past an unannounced point of no return
          If it fails: link = up
            The rollback may get stuck at "Put it back" (line 9 needs console), as in step 1 if it fails.
            Otherwise it may get stuck at "Put it back" (line 10 needs password), as in step 1 if it fails.
            Otherwise it restores: link = up
          If it succeeds and is backed out: link = up
            The rollback may get stuck at "Put it back".
              Line 15 needs spare = good, but it may be worn (from the start, line 4).
              The customer is left with: link = up
            Otherwise it may get stuck at "Put it back" (line 9 needs console), as in step 1 if it fails.
            Otherwise it may get stuck at "Put it back" (line 10 needs password), as in step 1 if it fails.
            Otherwise it restores: link = up

        Step 3: Change the label (line 17)
          NOT REVERSIBLE: past an unannounced point of no return
          If it fails: link = up
            The rollback may get stuck at "Put it back" (line 15 needs spare), as in step 2 if it is backed out.
            Otherwise it may get stuck at "Put it back" (line 9 needs console), as in step 1 if it fails.
            Otherwise it may get stuck at "Put it back" (line 10 needs password), as in step 1 if it fails.
            Otherwise it restores: link = up
          If it succeeds and is backed out: link = up
            The rollback may get stuck at "Put it back" (line 15 needs spare), as in step 2 if it is backed out.
            Otherwise it may get stuck at "Put it back" (line 9 needs console), as in step 1 if it fails.
            Otherwise it may get stuck at "Put it back" (line 10 needs password), as in step 1 if it fails.
            Otherwise it restores: link = up

        If every step succeeds: link = up

        FAILED. Reversible steps: 0 of 3.
          Step 1 (line 7) is an unannounced point of no return.

        """,
    }
  })
}

test "--short leaves the times and the summary alone" with scenarios {
  with_tool(() => {
    write_file(
      "night",
      """
        window 23:30 to 00:30
        protect orders = open
        fact old_data = current
        fact report = unsent

        step Close the shop
          takes 5 min
          sets orders = closed
          undo Reopen on the old data
            takes 10 min
            needs old_data = current
            sets orders = open

        step Convert the data
          takes 50 min
          point of no return
          atomic
          sets old_data = converted

        step Send the report
          takes 10 min
          sets report = sent
        """,
    )

    expect run_command("--short night") == CommandResult {
      exit_code: 1,
      stdout: """
        Step 1: Close the shop (line 6)
          Reversible
          Begin by 00:15 (5 min for the step, 10 min to roll back)
          If it fails: orders = open or closed (uncertain)
            The rollback restores: orders = open

        Step 2: Convert the data (line 14)
          Point of no return (announced)
          Begin by 23:30 (50 min for the step, 10 min to go on)
          OUT OF TIME: it may begin 5 min too late.
          Or call it off by 00:20 (10 min to roll back)
          If it fails: orders = closed
            The rollback restores: orders = open
          If it succeeds and is backed out: orders = closed
            The rollback gets stuck at "Reopen on the old data".
              Line 11 needs old_data = current, but it is converted (set by step 2, line 18).
              The customer is left with: orders = closed

        Step 3: Send the report (line 20)
          Not reversible: past the announced point of no return
          Begin by 00:20 (10 min for the step, 0 min to go on)
          OUT OF TIME: it may begin 5 min too late.
          If it fails: orders = closed
            The rollback gets stuck at "Reopen on the old data" (line 11 needs old_data), as in step 2 if it is backed out.
          If it succeeds and is backed out: orders = closed
            The rollback gets stuck at "Reopen on the old data" (line 11 needs old_data), as in step 2 if it is backed out.

        If every step succeeds: orders = closed
        Time needed: 65 min of 60.

        FAILED. Reversible steps: 1 of 3.
          Step 2 (line 14) is announced as the point of no return.
          Step 2 (line 14) may begin too late.
          Step 3 (line 20) may begin too late.

        """,
    }
  })
}

test "--short never shortens a rollback that finishes" with scenarios {
  with_tool(() => {
    write_file(
      "night",
      """
        protect firmware = v1
        fact log = empty

        step Flash the new firmware
          atomic
          sets firmware = v2

        step Write the log
          sets log = written
        """,
    )

    expect run_command("night --short") == CommandResult {
      exit_code: 1,
      stdout: """
        Step 1: Flash the new firmware (line 4)
          UNANNOUNCED POINT OF NO RETURN
          If it fails: firmware = v1
            The rollback restores: firmware = v1
          If it succeeds and is backed out: firmware = v2
            The rollback finishes, but doesn't restore service.
              Protected fact firmware started as v1, but it is v2 (set by step 1, line 6).
              The customer is left with: firmware = v2

        Step 2: Write the log (line 8)
          NOT REVERSIBLE: past an unannounced point of no return
          If it fails: firmware = v2
            The rollback finishes, but doesn't restore service.
              Protected fact firmware started as v1, but it is v2 (set by step 1, line 6).
              The customer is left with: firmware = v2
          If it succeeds and is backed out: firmware = v2
            The rollback finishes, but doesn't restore service.
              Protected fact firmware started as v1, but it is v2 (set by step 1, line 6).
              The customer is left with: firmware = v2

        If every step succeeds: firmware = v2

        FAILED. Reversible steps: 0 of 2.
          Step 1 (line 4) is an unannounced point of no return.

        """,
    }
  })
}

test "--short doesn't shorten --step" with scenarios {
  with_tool(() => {
    write_file(
      "night",
      """
        protect internet = up
        fact old_image = present
        fact new_image = absent

        step Take the router out of service
          sets internet = down
          undo Boot the old image
            needs old_image = present
            sets internet = up

        step Free up flash space
          point of no return
          atomic
          sets old_image = deleted

        step Copy the new image
          sets new_image = present

        step Confirm the copy
          checks new_image = present
        """,
    )

    expect run_command("night --step 4 --short") == CommandResult {
      stdout: """
        Step 4 fails: Confirm the copy (line 19)
          Known: internet = down, old_image = deleted, new_image = present

        Rollback action 1: Boot the old image (line 7)
          STUCK: Line 8 needs old_image = present, but it is deleted (set by step 2, line 14).

        Step 4: Confirm the copy (line 19)
          Not reversible: past the announced point of no return
          If it fails: internet = down
            The rollback gets stuck at "Boot the old image".
              Line 8 needs old_image = present, but it is deleted (set by step 2, line 14).
              The customer is left with: internet = down
          If it succeeds and is backed out: internet = down
            The rollback gets stuck at "Boot the old image".
              Line 8 needs old_image = present, but it is deleted (set by step 2, line 14).
              The customer is left with: internet = down

        PASSED. Reversible steps: 1 of 4.
          Step 2 (line 11) is announced as the point of no return.

        """,
    }
  })
}

test "--step names every need that's unmet after a dead end" with scenarios {
  with_tool(() => {
    write_file(
      "night",
      """
        protect service = up
        fact image = present
        fact config = saved
        fact console = attached
        fact licence = valid

        step Drain
          sets service = draining
          undo Undrain
            needs console = attached
            needs licence = valid
            sets service = up

        step Stop
          sets service = down
          undo Boot
            needs image = present
            needs config = saved
            sets console = attached

        step Clean up
          point of no return
          sets image = deleted
          sets console = detached
          sets licence = revoked

        step Erase the config
          sets config = erased
        """,
    )

    expect run_command("night --step 4") == CommandResult {
      stdout: """
        Step 4 fails: Erase the config (line 27)
          Known: service = down, image = deleted, console = detached, licence = revoked
          Uncertain: config = saved or erased

        Rollback action 1: Boot (line 16)
          STUCK: Line 17 needs image = present, but it is deleted (set by step 3, line 23).
          ALSO UNMET: Line 18 needs config = saved, but it may be erased (set by step 4, line 28).

        Rollback action 2: Undrain (line 9)
          Never reached.
          ALSO UNMET: Line 11 needs licence = valid, but it is revoked (set by step 3, line 25).

        Step 4: Erase the config (line 27)
          Not reversible: past the announced point of no return
          If it fails: service = down
            The rollback gets stuck at "Boot".
              Line 17 needs image = present, but it is deleted (set by step 3, line 23).
              The customer is left with: service = down
          If it succeeds and is backed out: service = down
            The rollback gets stuck at "Boot".
              Line 17 needs image = present, but it is deleted (set by step 3, line 23).
              The customer is left with: service = down

        PASSED. Reversible steps: 2 of 4.
          Step 3 (line 21) is announced as the point of no return.

        """,
    }
  })
}

test "a reference says which of an action's needs it means" with scenarios {
  with_tool(() => {
    write_file(
      "night",
      """
        protect net = up
        fact image = present
        fact config = saved

        step Take it down
          sets net = down
          undo Boot
            needs image = present
            needs config = saved
            sets net = up

        step Clean up
          sets image = deleted
          sets config = lost

        step Copy the image back
          atomic
          sets image = present

        step Carry on
        """,
    )

    expect run_command("night --short") == CommandResult {
      exit_code: 1,
      stdout: """
        Step 1: Take it down (line 5)
          Reversible
          If it fails: net = up or down (uncertain)
            The rollback restores: net = up

        Step 2: Clean up (line 12)
          UNANNOUNCED POINT OF NO RETURN
          If it fails: net = down
            The rollback may get stuck at "Boot".
              Line 8 needs image = present, but it may be deleted (set by step 2, line 13).
              The customer is left with: net = down
            Otherwise it may get stuck at "Boot".
              Line 9 needs config = saved, but it may be lost (set by step 2, line 14).
              The customer is left with: net = down
            Otherwise it restores: net = up
          If it succeeds and is backed out: net = down
            The rollback gets stuck at "Boot" (line 8 needs image), as in step 2 if it fails.

        Step 3: Copy the image back (line 16)
          NOT REVERSIBLE: past an unannounced point of no return
          If it fails: net = down
            The rollback gets stuck at "Boot" (line 8 needs image), as in step 2 if it fails.
          If it succeeds and is backed out: net = down
            The rollback gets stuck at "Boot" (line 9 needs config), as in step 2 if it fails.

        Step 4: Carry on (line 20)
          NOT REVERSIBLE: past an unannounced point of no return
          If it fails: net = down
            The rollback gets stuck at "Boot" (line 9 needs config), as in step 2 if it fails.
          If it succeeds and is backed out: net = down
            The rollback gets stuck at "Boot" (line 9 needs config), as in step 2 if it fails.

        If every step succeeds: net = down

        FAILED. Reversible steps: 1 of 4.
          Step 2 (line 12) is an unannounced point of no return.

        """,
    }
  })
}

test "a reference says which of a step's rollbacks it means" with scenarios {
  with_tool(() => {
    write_file(
      "night",
      """
        protect service = up
        protect data = intact
        fact image = present
        step Stop
          sets service = down
          undo Boot
            needs image = present
            sets service = up
        step Delete the image
          point of no return
          sets image = deleted
        step Reformat
          atomic
          sets data = erased
          leaves service = degraded
        step Install
          atomic
          sets service = up
        """,
    )

    expect run_command("night --short") == CommandResult {
      stdout: """
        Step 1: Stop (line 4)
          Reversible
          If it fails: service = up or down (uncertain), data = intact
            The rollback restores: service = up, data = intact

        Step 2: Delete the image (line 9)
          Point of no return (announced)
          If it fails: service = down, data = intact
            The rollback may get stuck at "Boot".
              Line 7 needs image = present, but it may be deleted (set by step 2, line 11).
              The customer is left with: service = down, data = intact
            Otherwise it restores: service = up, data = intact
          If it succeeds and is backed out: service = down, data = intact
            The rollback gets stuck at "Boot" (line 7 needs image), as in step 2 if it fails.

        Step 3: Reformat (line 12)
          Not reversible: past the announced point of no return
          If it fails: service = down or degraded (uncertain), data = intact
            The rollback gets stuck at "Boot".
              Line 7 needs image = present, but it is deleted (set by step 2, line 11).
              The customer is left with: service = down or degraded (uncertain), data = intact
          If it succeeds and is backed out: service = down, data = erased
            The rollback gets stuck at "Boot".
              Line 7 needs image = present, but it is deleted (set by step 2, line 11).
              The customer is left with: service = down, data = erased

        Step 4: Install (line 16)
          Not reversible: past the announced point of no return
          If it fails: service = down, data = erased
            The rollback gets stuck at "Boot" (line 7 needs image), as in step 3 if it is backed out.
          If it succeeds and is backed out: service = up, data = erased
            The rollback gets stuck at "Boot".
              Line 7 needs image = present, but it is deleted (set by step 2, line 11).
              The customer is left with: service = up, data = erased

        If every step succeeds: service = up, data = erased

        PASSED. Reversible steps: 1 of 4.
          Step 2 (line 9) is announced as the point of no return.

        """,
    }
  })
}

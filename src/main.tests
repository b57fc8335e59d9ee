import server/scenarios { CommandResult, run_command, write_file }
import ./drafts
import ./model { Night }
import ./printout { expected_report, expected_step }

const router: [u8] = embed "../examples/router.runbook"
const router_report: [u8] = embed "../test/golden/router.txt"
const router_step_2: [u8] = embed "../test/golden/router-step-2.txt"
const database: [u8] = embed "../examples/database.runbook"
const database_report: [u8] = embed "../test/golden/database.txt"

fn with_tool(scene: fn()) {
  files: [(Str, [u8])] = [("router", router), ("database", database)]
  scenarios.run(main, autostart: false, files: files, scene)
}

test "an unannounced point of no return exits with 1" with scenarios {
  with_tool(() => {
    expect run_command("router")
      == CommandResult { exit_code: 1, stdout: router_report.utf8_lossy() }
  })
}

test "an announced one passes, from a file or from standard input" with scenarios {
  with_tool(() => {
    passed = CommandResult { stdout: database_report.utf8_lossy() }
    expect run_command("database") == passed
    expect run_command("-", input: database.utf8_lossy()) == passed
  })
}

test "a runbook that can't be read exits with 2, and says where" with scenarios {
  with_tool(() => {
    write_file("typo", "protect a = x\nstep S\n  sets b = y\n")
    write_file("binary", [0xff])
    expect run_command("typo") == CommandResult {
      exit_code: 2,
      stderr: "typo:3: `b` isn't declared by `fact` or `protect`\n",
    }

    expect run_command("-") == CommandResult { exit_code: 2, stderr: "-: there are no steps\n" }
    expect run_command("binary")
      == CommandResult { exit_code: 2, stderr: "binary: it isn't UTF-8 text\n" }
    expect run_command("none")
      == CommandResult { exit_code: 2, stderr: "none: no such file or folder\n" }
    expect run_command("").exit_code == 2
  })
}

test "--step walks through one failure, and exits as the whole runbook does" with scenarios {
  with_tool(() => {
    expect run_command("router --step 2")
      == CommandResult { exit_code: 1, stdout: router_step_2.utf8_lossy() }
    expect run_command("router --step 1").exit_code == 1
    expect run_command("database --step 4").exit_code == 0
    expect run_command("router --step 5")
      == CommandResult { exit_code: 2, stderr: "router: there is no step 5\n" }
    expect run_command("router --step 0").exit_code == 2
  })
}

test "the command prints and exits as the model says, with or without --step" (seed: u64)
    with scenarios {
  draft = drafts.draw(seed)
  night = Night(draft.book)
  exit_code = if night.passes() { 0 } else { 1 }
  with_tool(() => {
    write_file("night", draft.text())
    expect run_command("night")
      == CommandResult { exit_code, stdout: expected_report(draft.book, night) }
    for index in 0..draft.book.steps.size {
      expect run_command("night --step {index + 1}")
        == CommandResult { exit_code, stdout: expected_step(draft.book, night, index) }
    }
  })
}

test "--short goes before or after the file, keeps the exit code, and does nothing to --step" (
  seed: u64,
) with scenarios {
  draft = drafts.draw(seed)
  night = Night(draft.book)
  with_tool(() => {
    write_file("night", draft.text())
    stdout = expected_report(draft.book, night, is_short: true)
    expected = CommandResult { exit_code: run_command("night").exit_code, stdout }
    expect run_command("night --short") == expected
    expect run_command("--short night") == expected
    expect run_command("--short -", input: draft.text()) == expected
    for number in 1..=draft.book.steps.size {
      expect run_command("night --step {number} --short") == run_command("night --step {number}")
    }
  })
}

test "--step names every need that's unmet after a dead end" with scenarios {
  with_tool(() => {
    write_file(
      "night",
      """
        protect service = up
        fact image = present
        fact config = saved
        fact console = attached
        fact licence = valid

        step Drain
          sets service = draining
          undo Undrain
            needs console = attached
            needs licence = valid
            sets service = up

        step Stop
          sets service = down
          undo Boot
            needs image = present
            needs config = saved
            sets console = attached

        step Clean up
          point of no return
          sets image = deleted
          sets console = detached
          sets licence = revoked

        step Erase the config
          sets config = erased
        """,
    )

    expect run_command("night --step 4") == CommandResult {
      stdout: """
        Step 4 fails: Erase the config (line 27)
          Known: service = down, image = deleted, console = detached, licence = revoked
          Uncertain: config = saved or erased

        Rollback action 1: Boot (line 16)
          STUCK: Line 17 needs image = present, but it is deleted (set by step 3, line 23).
          ALSO UNMET: Line 18 needs config = saved, but it may be erased (set by step 4, line 28).

        Rollback action 2: Undrain (line 9)
          Never reached.
          ALSO UNMET: Line 11 needs licence = valid, but it is revoked (set by step 3, line 25).

        Step 4: Erase the config (line 27)
          Not reversible: past the announced point of no return
          If it fails: service = down
            The rollback gets stuck at "Boot".
              Line 17 needs image = present, but it is deleted (set by step 3, line 23).
              The customer is left with: service = down
          If it succeeds and is backed out: service = down
            The rollback gets stuck at "Boot".
              Line 17 needs image = present, but it is deleted (set by step 3, line 23).
              The customer is left with: service = down

        PASSED. Reversible steps: 2 of 4.
          Step 3 (line 21) is announced as the point of no return.

        """,
    }
  })
}

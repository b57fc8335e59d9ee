import server/scenarios { CommandResult, run_command, write_file }

const router: [u8] = embed "../examples/router.runbook"
const router_report: [u8] = embed "../test/golden/router.txt"
const router_step_2: [u8] = embed "../test/golden/router-step-2.txt"
const database: [u8] = embed "../examples/database.runbook"
const database_report: [u8] = embed "../test/golden/database.txt"

fn with_tool(scene: fn()) {
  files: [(Str, [u8])] = [("router", router), ("database", database)]
  scenarios.run(main, autostart: false, files: files, scene)
}

test "an unannounced point of no return exits with 1" with scenarios {
  with_tool(() => {
    expect run_command("router")
      == CommandResult { exit_code: 1, stdout: router_report.utf8_lossy() }
  })
}

test "an announced one passes, from a file or from standard input" with scenarios {
  with_tool(() => {
    passed = CommandResult { stdout: database_report.utf8_lossy() }
    expect run_command("database") == passed
    expect run_command("-", input: database.utf8_lossy()) == passed
  })
}

test "a runbook that can't be read exits with 2, and says where" with scenarios {
  with_tool(() => {
    write_file("typo", "protect a = x\nstep S\n  sets b = y\n")
    write_file("binary", [0xff])
    expect run_command("typo") == CommandResult {
      exit_code: 2,
      stderr: "typo:3: `b` isn't declared by `fact` or `protect`\n",
    }

    expect run_command("-") == CommandResult { exit_code: 2, stderr: "-: there are no steps\n" }
    expect run_command("binary")
      == CommandResult { exit_code: 2, stderr: "binary: it isn't UTF-8 text\n" }
    expect run_command("none")
      == CommandResult { exit_code: 2, stderr: "none: no such file or folder\n" }
    expect run_command("").exit_code == 2
  })
}

test "--step walks through one failure, and exits as the whole runbook does" with scenarios {
  with_tool(() => {
    expect run_command("router --step 2")
      == CommandResult { exit_code: 1, stdout: router_step_2.utf8_lossy() }
    expect run_command("router --step 1").exit_code == 1
    expect run_command("database --step 4").exit_code == 0
    expect run_command("router --step 5")
      == CommandResult { exit_code: 2, stderr: "router: there is no step 5\n" }
    expect run_command("router --step 0").exit_code == 2
  })
}

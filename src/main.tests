import server/scenarios { CommandResult, run_command, write_file }

fn with_tool(scene: fn()) { scenarios.run(main, autostart: false, scene) }

test "a runbook that can't be read exits with 2, and says where" with scenarios {
  with_tool(() => {
    write_file("typo", "protect a = x\nstep S\n  sets b = y\n")
    write_file("binary", [0xff])
    expect run_command("typo") == CommandResult {
      exit_code: 2,
      stderr: "typo:3: `b` isn't declared by `fact` or `protect`\n",
    }

    expect run_command("-") == CommandResult { exit_code: 2, stderr: "-: there are no steps\n" }
    expect run_command("binary")
      == CommandResult { exit_code: 2, stderr: "binary: it isn't UTF-8 text\n" }
    expect run_command("none")
      == CommandResult { exit_code: 2, stderr: "none: no such file or folder\n" }
    expect run_command("").exit_code == 2
  })
}

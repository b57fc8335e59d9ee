// The command's arguments, streams and exit codes. Worked cases are in src/cases, by topic.

import server/scenarios { CommandResult, run_command, write_file }
import ./cases/command { recorded, refused, run_on }
import ./drafts
import ./model { Night }
import ./printout { expected_report, expected_step }

const router: [u8] = embed "../examples/router.runbook"
const database: [u8] = embed "../examples/database.runbook"
const flash: [u8] = embed "../examples/flash.runbook"
const readme: [u8] = embed "../README.md"

const mail = """
  runbook Restart the mail
  protect mail = flowing
  # The queue is kept.
  step Stop the mail
    sets mail = stopped
    undo Start the mail
      sets mail = flowing

  """

fn with_tool(scene: fn()) {
  files: [(Str, [u8])] = [("router", router), ("database", database)]
  scenarios.run(main, autostart: false, files: files, scene)
}

// Text as README.md shows it, in an indented block of its own.
fn as_block(text: Str) -> Text {
  indented = text.lines().map(line => if line.is_empty() { "" } else { "    {line}" })
  "\n\n{indented.join("\n")}\n\n"
}

test "README.md's first example runs as shown" with scenarios {
  expect readme.contains(as_block(flash.utf8_lossy()))
  expect readme.contains(as_block(run_on(flash.utf8_lossy()).stdout))
}

test "an unannounced point of no return exits with 1" with scenarios {
  with_tool(() => {
    expect run_command("router") == recorded("router", exit_code: 1)
  })
}

test "an announced one passes, from a file or from standard input" with scenarios {
  with_tool(() => {
    passed = recorded("database", exit_code: 0)
    expect run_command("database") == passed
    expect run_command("-", input: database.utf8_lossy()) == passed
  })
}

test "standard input may have tabs and CR LF" with scenarios {
  with_tool(() => {
    input = mail.replace("  ", "\t").replace("\n", "\r\n")
    expect run_command("-", input: input) == recorded("mail", exit_code: 0)
  })
}

test "a runbook that can't be read exits with 2, and says where" with scenarios {
  with_tool(() => {
    write_file("typo", "protect a = x\nstep S\n  sets b = y\n")
    write_file("binary", [0xff])
    expect run_command("typo") == refused("typo:3: `b` isn't declared by `fact` or `protect`")
    expect run_command("-") == refused("-: there are no steps")
    expect run_command("binary") == refused("binary: it isn't UTF-8 text")
    expect run_command("none") == refused("none: no such file or folder")
    expect run_command("").exit_code == 2
  })
}

test "a runbook that protects nothing exits with 2, and doesn't pass" with scenarios {
  expect run_on(mail.replace("protect", "fact"))
    == refused("night: no fact is protected: add a line such as `protect service = up`")
}

test "--step walks through one failure, and exits as the whole runbook does" with scenarios {
  with_tool(() => {
    expect run_command("router --step 2") == recorded("router-step-2", exit_code: 1)
    expect run_command("router --step 1").exit_code == 1
    expect run_command("database --step 4").exit_code == 0
    expect run_command("router --step 5") == refused("router: there is no step 5")
    expect run_command("router --step 0").exit_code == 2
  })
}

test "--step past the last step exits with 2, though the runbook passes" with scenarios {
  expect run_on(mail, "night --step 2") == refused("night: there is no step 2")
}

test "the command prints and exits as the model says, with or without --step" (seed: u64)
    with scenarios {
  draft = drafts.draw(seed)
  night = Night(draft.book)
  exit_code = if night.passes() { 0 } else { 1 }
  with_tool(() => {
    write_file("night", draft.text())
    expect run_command("night")
      == CommandResult { exit_code, stdout: expected_report(draft.book, night) }
    for index in 0..draft.book.steps.size {
      expect run_command("night --step {index + 1}")
        == CommandResult { exit_code, stdout: expected_step(draft.book, night, index) }
    }
  })
}

test "--short goes before or after the file, keeps the exit code, and does nothing to --step" (
  seed: u64,
) with scenarios {
  draft = drafts.draw(seed)
  night = Night(draft.book)
  with_tool(() => {
    write_file("night", draft.text())
    stdout = expected_report(draft.book, night, is_short: true)
    expected = CommandResult { exit_code: run_command("night").exit_code, stdout }
    expect run_command("night --short") == expected
    expect run_command("--short night") == expected
    expect run_command("--short -", input: draft.text()) == expected
    for number in 1..=draft.book.steps.size {
      expect run_command("night --step {number} --short") == run_command("night --step {number}")
    }
  })
}

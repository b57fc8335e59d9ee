// Runs the whole command for the worked cases in this folder, which has a file for each topic. A
// case shows its runbook and the lines that it's about, and then compares all that was printed
// with a file in test/golden.

import server/scenarios { CommandResult, run_command }
import /src/main

const golden = embed "../../test/golden/"

// The runbook is in a file named `night`.
pub fn run_on(runbook: Str, arguments: Str = "night") -> CommandResult {
  var result = CommandResult {}
  scenarios.run(main.main, autostart: false, files: [("night", runbook.bytes)], () => {
    result = run_command(arguments)
  })

  result
}

// A run that prints just what's in test/golden/NAME.txt.
pub fn recorded(name: Str, exit_code: Int) -> CommandResult {
  (_, stdout) = golden.first_where(((path, _)) => path == "{name}.txt")
    else panic("there is no test/golden/{name}.txt")
  CommandResult { exit_code, stdout: stdout.utf8_lossy() }
}

// A run that prints just this mistake.
pub fn refused(message: Str) -> CommandResult {
  CommandResult { exit_code: 2, stderr: "{message}\n" }
}

// Every line that was printed, without its indentation.
pub fn lines(printed: CommandResult) -> List<Text> {
  printed.stdout.lines().map(line => "{line.trim()}")
}

// The same, for just the lines under one step's heading.
pub fn entry(printed: CommandResult, step: Int) -> List<Text> {
  paragraphs = lines(printed).split_where(line => line.is_empty())
  for paragraph in paragraphs {
    if paragraph is [heading, ..] and heading.starts_with("Step {step}: ") {
      return copy paragraph[1..]
    }
  }

  panic("step {step} has no entry")
}

import cli
import io
import system { unquoted_line }
import ./parse
import ./report { report, step_report }
import ./review { review }

// Checks that a runbook's rollback restores service, whichever step fails.
data Options {
  file: cli.FileOrDash,
  step: StepNumber?,  // walk through the rollback after step N fails
  short: Bool,        // don't repeat the explanation of a dead end
}

type StepNumber = Int where it >= 1, "steps are numbered from 1"

Options is cli.Cli { file as "FILE", step as "--step N" }

const exit_passed: u8 = 0
const exit_failed: u8 = 1
const exit_not_checked: u8 = 2

fn main() -> u8 {
  options = cli.read<Options>("runbook") catch e { return cli.report(e) }
  name = unquoted_line(options.file.text())
  contents = io.reader_or_stdin(options.file.path()).read_all() catch e {
    return io.report(exit_not_checked, "{name}: {e.reason}")
  }

  text = contents.utf8() else return io.report(exit_not_checked, "{name}: it isn't UTF-8 text")
  book = parse.parse(text) catch e {
    place = if e.line is some(line) { ":{line}" } else { "" }
    return io.report(exit_not_checked, "{name}{unquoted_line("{place}: {e.message}")}")
  }

  if options.step is some(number) and number > book.steps.size {
    return io.report(exit_not_checked, "{name}: there is no step {number}")
  }

  found = review(book)
  output = match options.step {
    some(number) => step_report(book, found, number - 1)
    none => report(book, found, is_short: options.short)
  }

  io.with_stdout(add => add(output)) catch e {
    return io.report(exit_not_checked, "the report is incomplete: {e}")
  }

  if found.passes() { exit_passed } else { exit_failed }
}

import cli
import io
import system
import ./checks
import ./puzzles
import ./report

// Checks whether a puzzle's examples show what the parts of its symbols mean.
// Exits with 0 if they do, 1 if they don't, and 2 if the puzzle can't be read.
data Options {
  file: cli.FileOrDash,  // the puzzle, or - for standard input
}

Options is cli.Cli { file as "FILE" }

fn stop(exit_code: u8, message: Str) -> u8 {
  io.report(exit_code, "scriptcheck: {system.unquoted_line(message)}")
}

fn main() -> u8 {
  options = cli.read<Options>("scriptcheck") catch e { return cli.report(e) }
  file = io.reader_or_stdin(options.file.path()).read_all() catch e { return stop(2, "{e}") }
  puzzle = puzzles.read(file) catch mistake {
    return stop(2, "line {mistake.line_number}: {mistake.problem.message()}")
  }

  outcome = checks.check(puzzle)
  io.write_stdout(report.write(puzzle, outcome)) catch e {
    return stop(3, "the report is incomplete: {e}")
  }

  if outcome.has_enough_evidence() { 0 } else { 1 }
}

import cli
import io
import system
import ./checks
import ./puzzles
import ./report

// Checks whether a puzzle's examples show what the parts of its symbols mean.
// Exits with 0 if they do, 1 if they don't, 2 if the puzzle can't be read, and 3 if the report
// can't be written.
data Options {
  file: cli.FileOrDash,  // the puzzle, or - for standard input
}

Options is cli.Cli { file as "FILE" }

fn stop(exit_code: u8, message: Str) -> u8 {
  io.report(exit_code, "scriptcheck: {system.unquoted_line(message)}")
}

fn main() -> u8 {
  // The puzzle that was read is the one that's checked, and its report is what's printed.
  claim before checks.check(puzzle) { last puzzles.read returned read and identical(read, puzzle) }
  claim before report.write(puzzle, outcome) {
    last puzzles.read returned read
      and identical(read, puzzle)
      and last checks.check returned checked
      and identical(checked, outcome)
  }

  claim before io.write_stdout(bytes) { last report.write returned text and bytes == text.bytes }

  // No puzzle that was read goes unchecked, or without an attempt to print its report.
  claim after puzzles.read(_) returned _ { checks.check called and io.write_stdout called }

  // Once that's printed, the exit code gives its verdict.
  claim every checks.check(_) returned outcome {
    result == if not io.write_stdout returned _ { 3 } else if outcome.should_pass() { 0 } else { 1 }
  }

  // A puzzle that isn't checked exits with 2. A request for help goes to cli.report.
  claim checks.check called or cli.report called or result == 2
  claim if cli.read returned _ { cli.report never called }

  options = cli.read<Options>("scriptcheck") catch e { return cli.report(e) }
  file = io.reader_or_stdin(options.file.path()).read_all() catch e { return stop(2, "{e}") }
  puzzle = puzzles.read(file) catch mistake {
    return stop(2, "line {mistake.line_number}: {mistake.problem.message()}")
  }

  outcome = checks.check(puzzle)
  io.write_stdout(report.write(puzzle, outcome)) catch e {
    return stop(3, "the report is incomplete: {e}")
  }

  if outcome.has_enough_evidence() { 0 } else { 1 }
}

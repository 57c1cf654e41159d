// Reads a report's text back, so that tests can see what it says about each feature and symbol.
import ./checks
import ./puzzles { Puzzle }
import ./report

pub data Entry {
  heading: Text,           // The heading of the section that it's in.
  name: Text,              // The feature or the test symbol.
  lines: List<Text> = [],  // What's said of it. Only the lines of a picture are still indented.
}

pub fn report_on(puzzle: Puzzle) -> Text { report.write(puzzle, checks.check(puzzle)) }

pub fn entries_for(puzzle: Puzzle) -> List<Entry> {
  text = report_on(puzzle)
  var entries = List<Entry>(), heading = ""
  for line in text.lines() {
    if line.is_empty() { continue }
    if line.strip_prefix("    ") is some(detail) {
      entries[entries.size - 1].lines.push(detail)
    } else if line.strip_prefix("  ") is some(title) {
      entries.push(Entry { heading, name: title.cut_text(" (").0 })
    } else {
      heading = line
    }
  }

  entries
}

const warning =
  "More than ten copies of other parts could be taken out, so smaller shapes may compete too."

// Returns the feature that each of the report's warnings is under.
pub fn warned_features(puzzle: Puzzle) -> List<Text> {
  var warned = List<Text>()
  for entry in entries_for(puzzle) {
    for at, line in entry.lines {
      if line != warning { continue }
      expect entry.lines[at - 1].ends_with(" shapes compete for it.")
      warned.push(entry.name)
    }
  }

  warned
}

// Returns each feature that the report gives a hint for, and the hint.
pub fn hints_in(puzzle: Puzzle) -> List<(Text, Text)> {
  var hints = List<(Text, Text)>()
  for entry in entries_for(puzzle) {
    for at, line in entry.lines {
      if not line.starts_with("A shape would match") { continue }
      expect entry.lines[..at] == ["No shape appears in exactly the examples that have it."]
      hints.push((entry.name, line))
    }
  }

  hints
}

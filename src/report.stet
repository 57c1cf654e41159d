// Words the outcome for the committee.
import ./checks { Outcome }
import ./evidence { Finding, Status }
import ./puzzles { Puzzle }
import ./shapes { Shape }

table heading(status: Status) -> Str {
  :inferred  => "Inferred parts"
  :ambiguous => "Ambiguous features"
  :unmatched => "Features with no part"
}

fn quoted(names: [Text]) -> Text { names.map(name => "'{name}'").join(", ") }

fn shape_lines(label: Str, shape: Shape) -> Text { "    {label}: {shape.outline()}\n" }

fn finding_lines(puzzle: Puzzle, finding: Finding) -> Text {
  names = puzzle.examples
    .filter(example => example.features.has(finding.feature))
    .map(example => example.name)
  noun = if names.size == 1 { "example" } else { "examples" }
  var text = "  {finding.feature} ({noun} {names.join(", ")})\n"
  if finding.matches.is_empty() {
    text.add("    No shape appears in exactly the examples that have it.\n")
  }

  if names.size == puzzle.examples.size { text.add("    No example is without it.\n") }
  if not finding.twins.is_empty() {
    text.add("    It's in just the same examples as {quoted(finding.twins)}.\n")
  }

  if finding.matches.size > 1 {
    if not finding.companions.is_empty() {
      text.add("    It's never shown without {quoted(finding.companions)}.\n")
    }

    text.add("    {finding.matches.size} shapes compete for it.\n")
  }

  for shape in finding.matches { text.add(shape_lines("in {names[0]}", shape)) }
  text
}

// A section with nothing in it is left out.
fn section(title: Str, entries: [Text]) -> Text {
  if entries.is_empty() { "" } else { "{title}\n{entries.join("")}\n" }
}

fn verdict_line(outcome: Outcome) -> Text {
  inferred = outcome.findings.count(finding => finding.status() == :inferred)
  verdict = if outcome.has_enough_evidence() { "Enough evidence" } else { "Not enough evidence" }
  "{verdict}: {inferred} of {outcome.findings.size.with_noun("feature", "features")} inferred.\n"
}

pub fn write(puzzle: Puzzle, outcome: Outcome) -> Text {
  var text = ""
  for status in Status.all {
    findings = outcome.findings.filter(finding => finding.status() == status)
    text.add(section(heading(status), findings.map(finding => finding_lines(puzzle, finding))))
  }

  text + verdict_line(outcome)
}

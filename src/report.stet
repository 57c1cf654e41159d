// Words the outcome for the committee.
import ./checks { Outcome }
import ./evidence { Finding, Status }
import ./fairness { Fault }
import ./pictures
import ./puzzles { Puzzle }
import ./shapes { Shape }

table heading(status: Status) -> Str {
  :inferred  => "Inferred parts"
  :ambiguous => "Ambiguous features"
  :unmatched => "Features with no part"
  :unwritten => "Unwritten features"
}

const cut_short_line =
  "    More than ten copies of other parts could be taken out, so smaller shapes may compete too.\n"

table hint_line(parts_stand_apart: Bool) -> Str {
  false => "    A shape would match if the puzzle said 'parts stand apart'.\n"
  true  => "    A shape would match if parts could touch.\n"
}

fn quoted(names: [Text]) -> Text { names.map(name => "'{name}'").join(", ") }

fn shape_lines(label: Str, shape: Shape) -> Text {
  var text = "    {label}: {shape.outline()}\n"
  if pictures.draw(shape) is some(lines) {
    for line in lines {
      text.add(if line.is_empty() { "\n" } else { "      {line}\n" })
    }
  }

  text
}

fn finding_lines(puzzle: Puzzle, finding: Finding) -> Text {
  claim if finding.is_cut_short { result.contains(cut_short_line) }
  claim if finding.has_hint {
    result.contains(hint_line(puzzle.settings.parts_stand_apart))
  }

  names = puzzle.examples
    .filter(example => example.features.has(finding.feature))
    .map(example => example.name)
  noun = if names.size == 1 { "example" } else { "examples" }
  var text = "  {finding.feature} ({noun} {names.join(", ")})\n"
  if finding.status() == :unmatched {
    text.add("    No shape appears in exactly the examples that have it.\n")
  }

  if finding.has_hint { text.add(hint_line(puzzle.settings.parts_stand_apart)) }
  if names.size == puzzle.examples.size { text.add("    No example is without it.\n") }
  if not finding.twins.is_empty() {
    text.add("    It's in just the same examples as {quoted(finding.twins)}.\n")
  }

  if finding.matches.size > 1 {
    if not finding.companions.is_empty() {
      text.add("    It's never shown without {quoted(finding.companions)}.\n")
    }

    text.add("    {finding.matches.size} shapes compete for it.\n")
  }

  if finding.is_cut_short { text.add(cut_short_line) }
  for shape in finding.matches { text.add(shape_lines("in {names[0]}", shape)) }
  text
}

fn fault_lines(fault: Fault) -> Text {
  sentence = match fault {
    :unseen_feature(feature) => "No example has the feature '{feature}'."
    :unmatched_feature(feature) => "It has the feature '{feature}', which no shape matches."
    :separates_twins(listed, left_out) => {
      "It has '{listed}' without '{left_out}', but the examples only show them together."
    }
    :missing_part(feature) =>
      "It has the feature '{feature}', but not the whole shape shown for it."
    :touched_part(feature) => "It has the shape shown for '{feature}', but other strokes touch it."
    :unlisted_part(feature) => "It has the shape shown for '{feature}', but not that feature."
    :matches_disagree(feature) => "It has only some of the shapes that compete for '{feature}'."
    :matching_pieces(feature, pieces) => {
      label = "It lacks '{feature}', but has a piece of its shape that matches too"
      return pieces.map(piece => shape_lines(label, piece)).join("")
    }
    :unseen_strokes(shape) => return shape_lines("No example explains these strokes", shape)
  }

  "    {sentence}\n"
}

// A section with nothing in it is left out.
fn section(title: Str, entries: [Text]) -> Text {
  if entries.is_empty() { "" } else { "{title}\n{entries.join("")}\n" }
}

fn verdict_line(outcome: Outcome) -> Text {
  claim result.starts_with(
    if outcome.should_pass() { "Enough evidence: " } else { "Not enough evidence: " }
  )

  verdict = if outcome.has_enough_evidence() { "Enough evidence" } else { "Not enough evidence" }
  inferred = outcome.findings.count(finding => finding.status() == :inferred)
  written = outcome.findings.count(finding => finding.status() != :unwritten)
  features = written.with_noun("feature", "features")
  if outcome.faults.is_empty() { return "{verdict}: {inferred} of {features} inferred.\n" }
  fair = outcome.faults.count(faults => faults.is_empty())
  tests = outcome.faults.size.with_noun("test symbol", "test symbols")
  "{verdict}: {inferred} of {features} inferred, {fair} of {tests} supported.\n"
}

pub fn write(puzzle: Puzzle, outcome: Outcome) -> Text {
  claim result.ends_with(verdict_line(outcome))

  var text = ""
  for status in Status.all {
    findings = outcome.findings.filter(finding => finding.status() == status)
    text.add(section(heading(status), findings.map(finding => finding_lines(puzzle, finding))))
  }

  var leftovers = List<Text>(), unfair = List<Text>()
  for index, leftover in outcome.leftovers {
    if leftover.steps.is_empty() { continue }
    leftovers.push("  in {puzzle.examples[index].name}: {leftover.outline()}\n")
  }

  for index, faults in outcome.faults {
    if faults.is_empty() { continue }
    unfair.push("  {puzzle.tests[index].name}\n{faults.map(fault_lines).join("")}")
  }

  text.add(section("Example strokes that belong to no part", leftovers))
  text.add(section("Test symbols that depend on something never shown", unfair))
  text + verdict_line(outcome)
}

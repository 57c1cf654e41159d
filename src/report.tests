import random
import ./generators { file_of, invent_puzzle, scribble_puzzle, spaced_puzzle, with_unwritten }
import ./model
import ./readback { Entry, entries_for, hints_in, report_on }
import ./samples { shape }

test "the report is the same however the strokes are entered" (seed: u32) {
  var rng = random.new(seed)
  for puzzle in [invent_puzzle(edit rng), spaced_puzzle(edit rng)] {
    in_pieces = file_of(puzzle, drawn => {
      var steps = drawn.steps.keys() + drawn.steps.keys().first_items(2)
      rng.shuffle(edit steps)
      steps
    })

    whole = file_of(puzzle, drawn => drawn.strokes())
    expect report_on(puzzles.read(in_pieces)) == report_on(puzzles.read(whole))
  }
}

// Returns the name of each entry under the heading, followed by the shapes that are listed for it.
fn listed_under(heading: Str, entries: [Entry]) -> List<Text> {
  entries
    .filter(entry => entry.heading == heading)
    .flat_map(entry => [copy entry.name] + entry.lines.filter(line => line.starts_with("in ")))
}

test "the report has each listed shape under its verdict, and each flagged test symbol" (
  seed: u32,
) {
  var rng = random.new(seed)
  puzzles_to_try = [
    invent_puzzle(edit rng),
    scribble_puzzle(edit rng),
    with_unwritten(invent_puzzle(edit rng), edit rng),
  ]

  for puzzle in puzzles_to_try {
    outcome = checks.check(puzzle)
    entries = entries_for(puzzle)
    headings = [
      (Status.inferred, "Inferred parts"),
      (:ambiguous, "Ambiguous features"),
      (:unmatched, "Features with no part"),
      (:unwritten, "Unwritten features"),
    ]

    for (status, heading) in headings {
      var expected = List<Text>()
      for finding in outcome.findings.filter(each => each.status() == status) {
        first = puzzle.examples.filter(example => example.features.has(finding.feature))[0]
        expected.push(finding.feature)
        for part in finding.matches {
          // The shape is where the report says that it is.
          expect first.shape.steps.has_all(shape(part.outline()).steps)
          expect shape(part.outline()) == part
          expected.push("in {first.name}: {part.outline()}")
        }
      }

      expect listed_under(heading, entries) == expected
    }

    var flagged = List<Text>()
    for at, symbol in puzzle.tests {
      if not outcome.faults[at].is_empty() { flagged.push(symbol.name) }
    }

    expect listed_under("Test symbols that depend on something never shown", entries) == flagged
  }
}

test "a feature has a hint just when the model gives it a part with the setting changed" (
  seed: u32,
) {
  var rng = random.new(seed)
  for _ in 0..2 {
    apart = spaced_puzzle(edit rng)
    var touching = copy apart
    touching.settings.parts_stand_apart = false
    var need_apart = List<(Text, Text)>(), need_touching = List<(Text, Text)>()
    listed_apart = model.listed_shapes(apart)
    for feature, listed in model.listed_shapes(touching) {
      if listed.is_empty() == listed_apart[feature].is_empty() { continue }
      if listed.is_empty() {
        need_apart.push((feature, "A shape would match if the puzzle said 'parts stand apart'."))
      } else {
        need_touching.push((feature, "A shape would match if parts could touch."))
      }
    }

    expect hints_in(touching) == need_apart
    expect hints_in(apart) == need_touching
  }
}

test "a hint comes before the other lines about its feature" {
  puzzle = puzzles.read("parts stand apart\nexample 1: x, y\n0,0 1,0\nexample 2: x, y\n0,0 2,0")
  expect report_on(puzzle).lines()[2..6] == [
    "    No shape appears in exactly the examples that have it.",
    "    A shape would match if parts could touch.",
    "    No example is without it.",
    "    It's in just the same examples as 'y'.",
  ]
}

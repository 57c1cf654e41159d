import ./samples { comb, ticks }

fn findings_in(puzzle: puzzles.Puzzle) -> List<Finding> {
  weigh(puzzle.examples, puzzle.settings.rules(), puzzle.settings.unwritten)
}

// Gives each feature's status, matches and twins.
fn findings_of(file: Str) -> List<Text> {
  puzzle = puzzles.read(file)
  findings_in(puzzle).map(finding => {
    details = finding.matches.map(shape => shape.outline()) + finding.twins
    "{finding.feature} {finding.status()}: {details.join(" | ")}"
  })
}

test "a feature with one match is inferred" {
  expect findings_of("example 1: x\n0,0 1,0\nexample 2: x, y\n0,0 1,0; 0,1 1,2")
    == ["x inferred: 0,0 1,0", "y inferred: 0,1 1,2"]
}

test "a feature with two matches is ambiguous" {
  expect findings_of("example 1: x\n0,0 1,0; 0,1 1,2") == ["x ambiguous: 0,0 1,0 | 0,1 1,2"]
}

test "features that only come together compete for their match" {
  expect findings_of("example 1: x, y\n0,0 1,0\nexample 2:\n0,0 0,1")
    == ["x ambiguous: 0,0 1,0 | y", "y ambiguous: 0,0 1,0 | x"]
}

test "one symbol with two meanings matches neither" {
  expect findings_of("example 1: x\n0,0 1,0\nexample 2: y\n0,0 1,0")
    == ["x unmatched: ", "y unmatched: "]
}

test "a feature that's named as unwritten is judged as usual if a shape matches it" {
  named = "unwritten x, y\nexample 1: x\n"
  expect findings_of(named + "0,0 1,0") == ["x inferred: 0,0 1,0"]
  expect findings_of(named + "0,0 1,0; 0,1 1,2") == ["x ambiguous: 0,0 1,0 | 0,1 1,2"]
  expect findings_of(named + "0,0 1,0\nexample 2: z\n0,0 1,0") == ["x unwritten: ", "z unmatched: "]
}

test "a shape inside a larger group spoils a match, unless parts stand apart" {
  examples = "example 1: x\n0,0 1,0\nexample 2:\n0,0 2,0"
  expect findings_of(examples) == ["x unmatched: "]
  expect findings_of("parts stand apart\n" + examples) == ["x inferred: 0,0 1,0"]
}

const plain_x = "example 1: x\n0,0 0,2\n"

test "a part that's only shown joined to another competes with the two together" {
  expect findings_of(plain_x + "example 2: x, y\n0,0 0,2 1,3")
    == ["x inferred: 0,0 0,2", "y ambiguous: 0,0 0,2; 0,2 1,3 | 0,2 1,3"]
}

test "a part that's shown joined to another in two ways is inferred" {
  expect findings_of(plain_x + "example 2: x, y\n0,0 0,2 1,3\nexample 3: x, y\n0,2 0,0 1,1")
    == ["x inferred: 0,0 0,2", "y inferred: 0,2 1,3"]
}

test "what's left without another feature's part doesn't compete unless it matches" {
  expect findings_of(plain_x + "example 2: x, y\n0,0 0,2 1,3\nexample 3:\n0,0 1,1")
    == ["x inferred: 0,0 0,2", "y inferred: 0,0 0,2; 0,2 1,3"]
}

test "one copy of another feature's part is taken out, even if they can't all be" {
  expect findings_of(plain_x + "example 2: x, y\n0,0 0,3 1,4\nexample 3:\n0,0 1,1")
    == ["x inferred: 0,0 0,2", "y ambiguous: 0,0 0,3; 0,3 1,4 | 0,2 0,3; 0,3 1,4"]
}

test "if either of two copies can go but not both, what each leaves is listed" {
  expect findings_of(plain_x + "example 2: x, y\n0,0 0,2 2,2 2,4\nexample 3:\n0,0 2,0") == [
    "x inferred: 0,0 0,2",
    "y ambiguous: 0,0 0,2; 0,2 2,2; 2,2 2,4 | 0,0 0,2; 0,2 2,2 | 0,2 2,2; 2,2 2,4",
  ]
}

// Lists the sizes of y's matches. Its example is a comb of x's bars, and its spine needs one of
// them.
fn sizes_in_comb(teeth: Int) -> List<Int> {
  puzzle = puzzles.read("""
    example 1: x
      0,0 0,1
    example 2: x, y
      -20,0 20,0; {ticks(teeth)}
    example 3:
      -20,0 20,0
    """)
  findings_in(puzzle)[1].matches.map(shape => shape.steps.size)
}

test "up to ten copies are taken out in every combination, and more than that one at a time" {
  expect sizes_in_comb(10) == [50] + List.filled(10, 41)
  expect sizes_in_comb(11) == [51] + List.filled(11, 50)
}

test "any number of copies are taken out together" {
  findings = findings_of("example 1: x\n0,0 0,1\nexample 2: x, y\n{comb(30, teeth: 30)}")
  expect findings[1].split('|').list()[1..] == [" 0,0 30,0"]
}

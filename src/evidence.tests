// Gives each feature's status, matches and twins.
fn findings_of(file: Str) -> List<Text> {
  puzzle = puzzles.read(file)
  weigh(puzzle.examples, mirrors.orientations(puzzle.mirrors), puzzle.allows_gaps).map(finding => {
    details = finding.matches.map(shape => shape.outline()) + finding.twins
    "{finding.feature} {finding.status()}: {details.join(" | ")}"
  })
}

test "a feature with one match is inferred" {
  expect findings_of("example 1: x\n0,0 1,0\nexample 2: x, y\n0,0 1,0; 0,1 1,2")
    == ["x inferred: 0,0 1,0", "y inferred: 0,1 1,2"]
}

test "a feature with two matches is ambiguous" {
  expect findings_of("example 1: x\n0,0 1,0; 0,1 1,2") == ["x ambiguous: 0,0 1,0 | 0,1 1,2"]
}

test "features that only come together compete for their match" {
  expect findings_of("example 1: x, y\n0,0 1,0\nexample 2:\n0,0 0,1")
    == ["x ambiguous: 0,0 1,0 | y", "y ambiguous: 0,0 1,0 | x"]
}

test "one symbol with two meanings matches neither" {
  expect findings_of("example 1: x\n0,0 1,0\nexample 2: y\n0,0 1,0")
    == ["x unmatched: ", "y unmatched: "]
}

const plain_x = "example 1: x\n0,0 0,2\n"

test "a part that's only shown joined to another competes with the two together" {
  expect findings_of(plain_x + "example 2: x, y\n0,0 0,2 1,3")
    == ["x inferred: 0,0 0,2", "y ambiguous: 0,0 0,2; 0,2 1,3 | 0,2 1,3"]
}

test "an example that joins them in another way settles it" {
  expect findings_of(plain_x + "example 2: x, y\n0,0 0,2 1,3\nexample 3: x, y\n0,2 0,0 1,1")
    == ["x inferred: 0,0 0,2", "y inferred: 0,2 1,3"]
}

test "what's left doesn't compete unless it matches" {
  expect findings_of(plain_x + "example 2: x, y\n0,0 0,2 1,3\nexample 3:\n0,0 1,1")
    == ["x inferred: 0,0 0,2", "y inferred: 0,0 0,2; 0,2 1,3"]
}

test "one copy of the other part is taken out, even if they can't all be" {
  expect findings_of(plain_x + "example 2: x, y\n0,0 0,3 1,4\nexample 3:\n0,0 1,1")
    == ["x inferred: 0,0 0,2", "y ambiguous: 0,0 0,3; 0,3 1,4 | 0,2 0,3; 0,3 1,4"]
}

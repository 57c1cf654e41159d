import ./checks
import ./samples { comb, shape }

fn faults_of(examples: Str, features: Str, strokes: Str) -> List<Fault> {
  checks.check(puzzles.read("{examples}\ntest A: {features}\n{strokes}")).faults[0]
}

// x is a corner, y is a slope, and the bar means nothing.
const corner_and_slope = """
  example 1: x
    0,0 0,1 1,1
  example 2: y
    0,0 1,1
  example 3:
    0,0 3,0
  """

test "a new combination of known parts is fair, wherever they are" {
  expect faults_of(corner_and_slope, "x, y", "4,4 4,5 5,5 6,6") == []
}

test "a feature that no example has is a fault, even with no new strokes" {
  expect faults_of(corner_and_slope, "y, z", "0,0 1,1") == [:unseen_feature("z")]
}

test "new strokes are a fault, even with no new feature" {
  expect faults_of(corner_and_slope, "y", "0,0 1,1 3,2") == [:unseen_strokes(shape("1,1 3,2"))]
}

test "a piece of a part hasn't been shown on its own, but a leftover has" {
  expect faults_of(corner_and_slope, "y", "0,0 1,1 1,2")
    == [:matching_pieces("x", [shape("0,0 0,1")]), :unseen_strokes(shape("1,1 1,2"))]
  expect faults_of(corner_and_slope, "y", "0,0 1,1 4,1") == []
}

test "the strokes and the features have to agree" {
  expect faults_of(corner_and_slope, "x, y", "0,0 1,1") == [:missing_part("x")]
  expect faults_of(corner_and_slope, "y", "0,0 0,1 1,1 2,2") == [:unlisted_part("x")]
}

test "a reflected part is fair only if that reflection is permitted" {
  expect faults_of(corner_and_slope, "y", "0,1 1,0")
    == [:missing_part("y"), :unseen_strokes(shape("0,1 1,0"))]
  expect faults_of("mirror up-down\n" + corner_and_slope, "y", "0,1 1,0") == []
}

test "a feature with no part can't be tested" {
  unmatched = "example 1: x\n0,0 1,0\nexample 2:\n0,0 1,0"
  expect faults_of(unmatched, "x", "0,0 1,0") == [:unmatched_feature("x")]
}

test "an unwritten feature can be tested, but only if an example has it" {
  examples = "unwritten x, z\nexample 1: x\n0,0 1,0\nexample 2:\n0,0 1,0"
  expect faults_of(examples, each("x", ""), "0,0 1,0") == []
  expect faults_of(examples, "x, z", "0,0 1,0") == [:unseen_feature("z")]
  expect faults_of(examples, "x", "0,0 1,1") == [:unseen_strokes(shape("0,0 1,1"))]
}

test "a test symbol can't separate unwritten twins" {
  twins = "unwritten x, y\nexample 1: x, y\n0,0 1,0\nexample 2:\n0,0 1,0"
  expect faults_of(twins, "y, x", "0,0 1,0") == []
  expect faults_of(twins, "y", "0,0 1,0") == [:separates_twins("y", "x")]
}

test "a shape that matches a feature has to agree with it, even if it's named as unwritten" {
  named = "unwritten x\n" + corner_and_slope
  expect faults_of(named, "x, y", "0,0 1,1") == [:missing_part("x")]
  expect faults_of(named, "y", "0,0 0,1 1,1 2,2") == [:unlisted_part("x")]
}

test "competing matches are a fault only where they disagree" {
  competing = "example 1: x\n0,0 1,0; 0,1 1,2"
  expect faults_of(competing, "x", "0,0 1,1 2,1") == []
  expect faults_of(competing, each("x", ""), "0,0 1,1") == [:matches_disagree("x")]
}

test "a test symbol is flagged for a piece of a match that matches too" {
  // Only the hook's example has a line that's two steps long.
  examples = """
    example 1: dash
      0,0 1,0
    example 2: dash, hook
      0,0 2,0 3,1
    example 3:
      0,0 1,1
    example 4: dash
      0,0 1,0 2,1
    """

  expect faults_of(examples, "dash", "5,5 7,5") == [:matching_pieces("hook", [shape("0,0 2,0")])]
  expect faults_of(examples, "dash", "5,5 6,5 7,6") == []
}

test "a matching piece flags a test symbol, however many copies of another part could go" {
  drawn = comb(30, teeth: each(10, 11, 30))
  examples = "example 1: x\n0,0 0,1\nexample 2: x, y\n{drawn}\nexample 3:\n0,0 30,0"
  expect faults_of(examples, "x", "0,1 0,0 30,0") != []
}

test "twins are a fault only where they're separated" {
  twins = "example 1: x, y\n0,0 1,0"
  expect faults_of(twins, "y, x", "0,0 1,0") == []
  expect faults_of(twins, "y", "0,0 1,0") == [:separates_twins("y", "x")]
  expect faults_of(twins, "", "0,0 1,0") == [:unlisted_part("x"), :unlisted_part("y")]
}

test "a test symbol with any of a match's remainders is flagged, whichever example is first" {
  both = "example 1: x, y\n0,1 1,0 2,0; 1,0 1,1\n"
  alone = "example 2: x\n0,3 1,3; 2,2 2,1 3,0\n"
  strokes = each("0,1 1,0; 3,1 3,0 4,0", "0,1 1,0 2,0; 4,0 4,1", "0,1 1,0 1,1; 3,0 4,0")
  expect faults_of(each(both + alone, alone + both), "x", strokes) == [:matches_disagree("y")]
}

test "when parts stand apart, a test may use a leftover group whole, but not a piece of it" {
  apart = "parts stand apart\n" + corner_and_slope
  expect faults_of(apart, "y", "0,0 1,1; 0,2 3,2") == []
  expect faults_of(apart, "y", "0,0 1,1; 0,2 2,2") == [:unseen_strokes(shape("0,2 2,2"))]
}

test "when parts stand apart, a shape inside a larger group doesn't flag a test that lacks it" {
  examples = "example 1: g\n0,0 1,0 1,1\nexample 2: k\n0,0 1,0 1,1 0,1"
  expect faults_of("parts stand apart\n" + examples, "k", "5,0 6,0 6,1 5,1") == []
}

test "a test symbol is told that a shape is touched only if one is whole, and none is clear" {
  // A corner and a slope compete for x.
  examples = "mirror left-right\nparts stand apart\nexample 1: x\n0,0 0,1 1,1; 3,0 4,1"
  reason_for = each(
    ("0,0 0,2 1,2", Fault.touched_part("x")),
    ("0,2 2,0", :touched_part("x")),
    ("0,0 0,2 1,2; 3,0 4,1", :matches_disagree("x")),
    ("0,0 0,2", :missing_part("x")),
  )

  expect faults_of(examples, "x", reason_for.0)[0] == reason_for.1
}

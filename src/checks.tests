import ./samples { shape }

fn faults_of(examples: Str, features: Str, strokes: Str) -> List<Fault> {
  check(puzzles.read("{examples}\ntest A: {features}\n{strokes}")).faults[0]
}

// x is a corner, y is a slope, and the bar means nothing.
const clear = """
  example 1: x
    0,0 0,1 1,1
  example 2: y
    0,0 1,1
  example 3:
    0,0 3,0
  """

test "a new combination of known parts is fair, wherever they are" {
  expect faults_of(clear, "x, y", "4,4 4,5 5,5 6,6") == []
}

test "a feature that no example has is a fault, even with no new strokes" {
  expect faults_of(clear, "y, z", "0,0 1,1") == [:unseen_feature("z")]
}

test "new strokes are a fault, even with no new feature" {
  expect faults_of(clear, "y", "0,0 1,1 3,2") == [:unseen_strokes(shape("1,1 3,2"))]
}

test "a piece of a part hasn't been shown on its own, but filler has" {
  expect faults_of(clear, "y", "0,0 1,1 1,2") == [:unseen_strokes(shape("1,1 1,2"))]
  expect faults_of(clear, "y", "0,0 1,1 4,1") == []
}

test "the strokes and the features have to agree" {
  expect faults_of(clear, "x, y", "0,0 1,1") == [:missing_part("x")]
  expect faults_of(clear, "y", "0,0 0,1 1,1 2,2") == [:unlisted_part("x")]
}

test "a reflected part is fair only if that reflection is permitted" {
  expect faults_of(clear, "y", "0,1 1,0") == [:missing_part("y"), :unseen_strokes(shape("0,1 1,0"))]
  expect faults_of("mirror up-down\n" + clear, "y", "0,1 1,0") == []
}

test "a feature with no part can't be tested" {
  unmatched = "example 1: x\n0,0 1,0\nexample 2:\n0,0 1,0"
  expect faults_of(unmatched, "x", "0,0 1,0") == [:unmatched_feature("x")]
}

test "competing matches are a fault only where they disagree" {
  competing = "example 1: x\n0,0 1,0; 0,1 1,2"
  expect faults_of(competing, "x", "0,0 1,1 2,1") == []
  expect faults_of(competing, each("x", ""), "0,0 1,1") == [:matches_disagree("x")]
}

test "twins are a fault only where they're separated" {
  twins = "example 1: x, y\n0,0 1,0"
  expect faults_of(twins, "y, x", "0,0 1,0") == []
  expect faults_of(twins, "y", "0,0 1,0") == [:separates_twins("y", "x")]
  expect faults_of(twins, "", "0,0 1,0") == [:unlisted_part("x"), :unlisted_part("y")]
}

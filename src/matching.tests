import random
import ./mirrors { Mirror }
import ./model
import ./puzzles { Puzzle, Settings }
import ./samples { Line, scribble, spaced_letters, strokes_of }

fn search_for_x(examples: [Symbol], rules: Rules) -> Search {
  Search { examples, feature: "x", rules }
}

fn largest_for_x(puzzle: Puzzle) -> List<Shape> {
  search_for_x(puzzle.examples, puzzle.settings.rules()).largest_matches()
}

fn matches_of_x(file: Str) -> List<Text> {
  largest_for_x(puzzles.read(file)).map(shape => shape.outline())
}

const two_corners = "example 1: x\n0,0 0,1 1,1 2,0\nexample 2: x\n5,5 5,6 6,6 7,7\n"

test "the shared shape is matched, wherever it's drawn" {
  expect matches_of_x(two_corners + "example 3:\n0,0 1,0 1,1") == ["0,0 0,1; 0,1 1,1"]
}

test "one example that has the shape without the feature spoils the match" {
  expect matches_of_x(two_corners + "example 3:\n0,0 2,0; 1,-1 1,1") == []
}

test "one example that has the feature without the shape spoils the match" {
  expect matches_of_x(two_corners + "example 3: x\n0,0 2,1") == []
}

test "a permitted reflection can make a match, or spoil one" {
  mirrored = "example 1: x\n0,0 0,1 1,1\nexample 2: x\n1,0 1,1 0,1\nexample 3:\n0,1 0,0 1,0"
  expect matches_of_x(mirrored) == []
  expect matches_of_x("mirror left-right\n" + mirrored) == ["0,0 0,1; 0,1 1,1"]
  expect matches_of_x("mirror left-right up-down\n" + mirrored) == []
}

test "competing matches are all found, and a repeated one only once" {
  file = "example 1: x\n0,0 0,2 1,3\nexample 2: x\n0,0 1,1; 3,0 3,2; 5,0 6,1"
  expect matches_of_x(file) == ["0,0 0,2", "0,2 1,3"]
}

test "a feature that no example has is never matched" {
  expect matches_of_x("example 1: y\n0,0 0,1") == []
}

test "strokes that don't touch are one part only if gaps are allowed" {
  file = "example 1: x\n0,0 1,0; 0,1 1,1\nexample 2: x\n4,4 5,4; 4,5 6,5\nexample 3:\n0,0 1,0"
  expect matches_of_x(file) == []
  expect matches_of_x("allow gaps\n" + file) == ["0,0 1,0; 0,1 1,1"]
}

fn matches_apart(file: Str) -> List<Text> { matches_of_x("parts stand apart\n" + file) }

test "when parts stand apart, a longer line neither spoils a match nor makes one" {
  expect matches_apart("example 1: x\n0,0 1,0\nexample 2:\n0,0 2,0") == ["0,0 1,0"]
  expect matches_apart("example 1: x\n0,0 1,0\nexample 2: x\n0,0 2,0") == []
}

test "when parts stand apart, a group competes with one that it's drawn in" {
  file = "example 1: x\n0,0 1,0; 3,0 4,0 4,1"
  expect matches_of_x(file) == ["3,0 4,0; 4,0 4,1"]
  expect matches_apart(file) == ["3,0 4,0; 4,0 4,1", "0,0 1,0"]
}

test "when parts stand apart, a match with gaps has just the whole groups that are shared" {
  first = "allow gaps\nexample 1: x\n0,0 1,0; 0,1 1,1; 0,2 2,2\n"
  expect matches_apart(first + "example 2: x\n0,0 1,0; 0,1 1,1; 0,2 {each(1, 3)},3; 0,2 2,2")
    == ["0,0 1,0; 0,1 1,1"]
}

fn expect_the_model_to_agree(puzzle: Puzzle) {
  settings = puzzle.settings
  found = largest_for_x(puzzle).map(model.ink_of)
  expected = model.all_matches(
    puzzle.examples.map(example => model.Example {
      ink: model.ink_of(example.shape),
      has_feature: example.features.has("x"),
    }),
    settings,
  )

  for ink in expected {
    expect found.any(larger => model.appears(ink, larger, settings))
  }

  for ink in found {
    expect expected.has(ink.sorted())
    expect found.count(other => model.appears(ink, other, settings)) == 1
  }
}

test "the search agrees with trying every subset of an example" (seed: u32, allows_gaps: Bool) {
  var rng = random.new(seed)
  permitted = Mirror.all.filter(_ => rng.below(5) == 0)
  examples = List.filled_by(2 + rng.below(4), i => {
    features: List<Text> = if rng.below(3) > 0 { ["x"] } else { [] }
    Symbol { name: "{i}", features, shape: scribble(edit rng, 4 + 5 * features.size) }
  })

  settings = Settings { mirrors: permitted, allows_gaps }
  expect_the_model_to_agree(Puzzle { settings, examples })
}

test "the search for parts that stand apart agrees with trying every subset" (
  seed: u32,
  allows_gaps: Bool,
) {
  var rng = random.new(seed)
  permitted = Mirror.all.filter(_ => rng.below(5) == 0)
  examples = List.filled_by(2 + rng.below(3), i => {
    features: List<Text> = if rng.below(3) > 0 { ["x"] } else { [] }
    Symbol { name: "{i}", features, shape: spaced_letters(edit rng, 2 + 2 * features.size) }
  })

  settings = Settings { mirrors: permitted, allows_gaps, parts_stand_apart: true }
  expect_the_model_to_agree(Puzzle { settings, examples })
}

// Strokes on this grid are up to three steps long, so they can slide along each other.
test "there's said to be a match just when one would be listed" (
  drawn: [[Line; 4]; 4],
  has_feature: [Bool; 3],
  permitted: List<Mirror>,
  allows_gaps: Bool,
) {
  examples = List.filled_by(drawn.size, i => {
    features: List<Text> = if i == 0 or has_feature[i - 1] { ["x"] } else { [] }
    Symbol { name: "{i}", features, shape: Shape.of(strokes_of(drawn[i])) }
  })

  rules = Settings { mirrors: permitted, allows_gaps }.rules()
  search = search_for_x(examples, rules)
  expected = not search.largest_matches().is_empty()
  expect search.has_match() == expected
  if allows_gaps {
    expect search.has_matching_steps(examples[0].shape) == expected
  }
}

test "a match is found even if it's neither a whole example nor a single step" {
  // Two steps are 4 apart in both of x's examples, and in neither of the others.
  examples = """
    example 1: x
      0,0 2,0; 4,0 6,0
    example 2: x
      0,0 1,0; 4,0 5,0; 0,5 0,9
    example 3:
      0,0 4,0
    """

  (last, expected) = each(("0,0 1,0; 5,0 6,0", true), ("0,0 1,0; 4,0 6,0", false))
  puzzle = puzzles.read("allow gaps\n{examples}\nexample 4:\n{last}")
  expect search_for_x(puzzle.examples, puzzle.settings.rules()).has_match() == expected
}

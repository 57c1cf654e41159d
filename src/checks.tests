import random
import tasks
import ./generators {
  chained_puzzle, crowded_puzzle, invent_puzzle, rearranged, scribble_puzzle, spaced_puzzle,
  with_unwritten,
}
import ./model
import ./readback { warned_features }
import ./samples { comb, ticks }

// The symbols in these tests take well under a megabyte.
fn is_supported_in_little_memory(file: Str) -> Bool {
  puzzle = puzzles.read(file)
  tasks.isolated(limits: tasks.Limits { memory: 8 << 20 }, () => check(puzzle).faults[0].is_empty())
}

test "a long part that fits a longer stroke in many places takes little memory" {
  expect is_supported_in_little_memory("example 1: x\n0,0 1000,0\ntest A: x\n0,0 2000,0")
}

test "a long part takes little memory at any slope, and under any reflections" {
  mirror = each("", "mirror left-right diagonal\n")
  (dx, dy) = each((0, 1), (2, -1))
  is_bent = each(false, true)
  path = List.filled_by(1000, i => "{i * dx + if is_bent { i % 2 } else { 0 }},{i * dy}")
  part = path[..500].join(" ")
  expect is_supported_in_little_memory("{mirror}example 1: x\n{part}\ntest A: x\n{path.join(" ")}")
}

fn expect_same_outcome(puzzle: Puzzle, moved: Puzzle) {
  before = check(puzzle)
  after = check(moved)
  expect Map.of(after.findings, finding => (finding.feature, finding.status()))
    == Map.of(before.findings, finding => (finding.feature, finding.status()))
  expect after.faults.map(each => each.is_empty()) == before.faults.map(each => each.is_empty())
  expect after.has_enough_evidence() == before.has_enough_evidence()

  rules = puzzle.settings.rules()
  listed = Map.of(after.findings, finding => (finding.feature, finding.matches))
  for finding in before.findings {
    expect listed[finding.feature].size == finding.matches.size
    for part in finding.matches {
      expect listed[finding.feature].any(other => other.is_copy_of(part, rules))
    }
  }
}

test "moving, mirroring and reordering the symbols changes no verdict and no listed shape" (
  seed: u32,
) {
  var rng = random.new(seed)
  var invented = invent_puzzle(edit rng)
  invented.settings.mirrors.push_unique(:left_right)
  expect_same_outcome(invented, rearranged(invented, edit rng))

  for _ in 0..10 {
    var scribbled = scribble_puzzle(edit rng)
    if rng.below(2) == 0 { scribbled.settings.mirrors.push_unique(:left_right) }
    expect_same_outcome(scribbled, rearranged(scribbled, edit rng))
  }
}

test "rearranging symbols whose parts stand apart changes no verdict or shape" (seed: u32) {
  var rng = random.new(seed)
  for _ in 0..10 {
    var puzzle = spaced_puzzle(edit rng)
    if rng.below(2) == 0 { puzzle.settings.mirrors.push_unique(:left_right) }
    expect_same_outcome(puzzle, rearranged(puzzle, edit rng))
  }
}

test "rearranging symbols with unwritten features changes no verdict or shape" (seed: u32) {
  var rng = random.new(seed)
  for _ in 0..4 {
    puzzle = with_unwritten(scribble_puzzle(edit rng), edit rng)
    expect_same_outcome(puzzle, rearranged(puzzle, edit rng))
  }
}

test "a solver who goes by any one match reads each supported test symbol correctly" (seed: u32) {
  var rng = random.new(seed)
  puzzle = invent_puzzle(edit rng)
  outcome = check(puzzle)
  var readable = copy puzzle.examples
  for index, symbol in puzzle.tests {
    if outcome.faults[index].is_empty() { readable.push(symbol) }
  }

  for finding in outcome.findings {
    for part in finding.matches.map(model.ink_of) {
      for symbol in readable {
        expect model.appears(part, model.ink_of(symbol.shape), puzzle.settings)
          == symbol.features.has(finding.feature)
      }
    }
  }
}

test "a test symbol that repeats an example is supported, apart from its unmatched features" (
  seed: u32,
) {
  var rng = random.new(seed)
  var puzzle = invent_puzzle(edit rng)
  puzzle.tests = puzzle.examples
  outcome = check(puzzle)
  unmatched = outcome.findings.filter(finding => finding.matches.is_empty())
  for index, symbol in puzzle.tests {
    expected = unmatched
      .filter(finding => symbol.features.has(finding.feature))
      .map(finding => Fault.unmatched_feature(finding.feature))
    expect outcome.faults[index] == expected
  }
}

fn expect_the_model_to_agree(puzzle: Puzzle) {
  outcome = check(puzzle)
  listed = model.listed_shapes(puzzle)
  expect outcome.findings.map(finding => finding.feature) == listed.keys()
  for finding in outcome.findings {
    found = finding.matches.map(model.ink_of)
    expect found.size == listed[finding.feature].size
    for ink in listed[finding.feature] {
      expect found.any(other => model.is_copy(ink, other, puzzle.settings))
    }

    expect (finding.status() == :inferred) == model.is_inferred(puzzle, listed, finding.feature)
    expect (finding.status() == :unwritten) == model.is_unwritten(puzzle, listed, finding.feature)
  }

  expect outcome.leftovers.map(model.ink_of)
    == puzzle.examples.map(example => model.leftover_of(example, listed, puzzle.settings))
  expect outcome.faults.map(each => each.is_empty())
    == puzzle.tests.map(symbol => model.is_supported(puzzle, listed, symbol))
  expect outcome.has_enough_evidence() == model.passes(puzzle, listed)
}

test "the listed shapes and the verdicts are those of trying every subset" (seed: u32) {
  var rng = random.new(seed)
  for _ in 0..4 { expect_the_model_to_agree(scribble_puzzle(edit rng)) }
}

test "when parts stand apart, the shapes and verdicts are the model's" (seed: u32) {
  var rng = random.new(seed)
  for _ in 0..4 { expect_the_model_to_agree(spaced_puzzle(edit rng)) }
}

test "with unwritten features, the shapes and verdicts are the model's" (seed: u32) {
  var rng = random.new(seed)
  for puzzle in [scribble_puzzle(edit rng), spaced_puzzle(edit rng)] {
    expect_the_model_to_agree(with_unwritten(puzzle, edit rng))
  }
}

test "a chain of features has the model's shapes, verdicts and warnings" (seed: u32) {
  var rng = random.new(seed)
  puzzle = chained_puzzle(edit rng)
  expect_the_model_to_agree(puzzle)
  expect warned_features(puzzle) == model.cut_short_features(puzzle)
  expect_same_outcome(puzzle, rearranged(puzzle, edit rng))
}

test "naming features as unwritten only excuses those that have no part" (seed: u32) {
  var rng = random.new(seed)
  for drawn in [invent_puzzle(edit rng), scribble_puzzle(edit rng), spaced_puzzle(edit rng)] {
    puzzle = with_unwritten(drawn, edit rng)
    before =
      check(Puzzle { ..puzzle, settings: puzzles.Settings { ..puzzle.settings, unwritten: [] } })
    after = check(puzzle)
    expect after.findings.map(finding => Finding { ..finding, needs_no_part: false })
      == before.findings
    expect after.findings.map(finding => finding.status()) == before.findings.map(finding => {
      is_excused = finding.status() == :unmatched and puzzle.settings.unwritten.has(finding.feature)
      if is_excused { evidence.Status.unwritten } else { finding.status() }
    })

    excused = puzzle.settings.unwritten.map(feature => Fault.unmatched_feature(feature))
    expect after.leftovers == before.leftovers
    expect after.faults == before.faults.map(each => each.filter(fault => not excused.has(fault)))
  }
}

test "a list is said to be cut short just when the model's is, however the symbols are arranged" (
  seed: u32,
) {
  var rng = random.new(seed)
  for puzzle in [crowded_puzzle(edit rng), scribble_puzzle(edit rng)] {
    expected = model.cut_short_features(puzzle)
    expect warned_features(puzzle) == expected
    expect warned_features(rearranged(puzzle, edit rng)).sorted() == expected.sorted()
  }
}

test "the copies in each largest match are counted by themselves, once each, and warned of once" {
  // The combs' spines have different slopes, so each comb is a largest match of y.
  (flat_teeth, sloped_teeth) = (each(6, 10, 11), each(6, 11))
  sloped = List.filled_by(sloped_teeth, x => "{x},{x + 5} {x},{x + 6}").join("; ")

  // A tooth is the part of both features, and is its own reflection.
  puzzle = puzzles.read("""
    mirror up-down
    example tooth: w, x
      0,0 0,1
    example combs: w, x, y
      {comb(10, flat_teeth)}
      0,5 10,15; {sloped}
    """)

  expected: List<Text> = if max(flat_teeth, sloped_teeth) > 10 { ["y"] } else { [] }
  expect warned_features(puzzle) == expected
}

test "a copy isn't counted if taking it out leaves no match" {
  // Another example has the comb without its last tooth, so only ten of the eleven can go.
  puzzle = puzzles.read("""
    example 1: x
      {comb(10, teeth: 10)}
    example 2: x
      0,0 0,1
    example 3: x, y
      {comb(10, teeth: 11)}
    """)

  expect check(puzzle).findings[1].matches.size > 1
  expect warned_features(puzzle) == []
}

test "copies of another feature's smaller listed shapes count toward the ten" {
  // The corner has three copies in it: itself, x's bar, and the upright that's also listed for y.
  count = each(7, 8)
  puzzle = puzzles.read("""
    example 1: x
      0,1 1,1
    example 2: x, y
      0,1 1,1 1,0
    example 3: x, y, z
      0,1 1,1 1,0; 1,1 20,2; {ticks(count, x: 2, y: 1)}
    """)

  expected: List<Text> = if count + 3 > 10 { ["z"] } else { [] }
  expect warned_features(puzzle) == expected
}

test "a feature isn't warned of copies in another feature's match" {
  drawn = comb(10, teeth: 11)
  examples = "example 1: x\n0,0 0,1\nexample 2: x, y\n{drawn}\nexample 3: x, y, z\n{drawn}; 0,5 1,6"
  expect warned_features(puzzles.read(examples)) == ["y"]
}

test "when parts stand apart, only clear copies are taken out, or counted toward the ten" {
  // The comb's twelve teeth and the longer stroke have the tick in them too.
  count = each(10, 11)
  puzzle = puzzles.read("""
    allow gaps
    parts stand apart
    example 1: x
      0,0 0,1
    example 2: x, y
      {comb(11, teeth: 12)}; 20,0 20,2; {ticks(count, y: 5)}
    """)

  expect check(puzzle).findings[1].matches.map(part => part.steps.size) == [25 + count, 25]
  expect warned_features(puzzle).size == if count > 10 { 1 } else { 0 }
}

// Generated puzzles for the tests, and ways to vary them.
import random
import ./grid { Point, Stroke }
import ./mirrors { Mirror }
import ./puzzles { Puzzle, Settings, Symbol }
import ./samples { scribble, shape, spaced_letters }
import ./shapes { Shape }

// A puzzle with no feature in any example is refused, so the generators draw again.
fn has_a_feature(examples: [Symbol]) -> Bool {
  examples.any(example => not example.features.is_empty())
}

// Builds each symbol from its features' parts, and now and then gets that wrong.
pub fn invent_puzzle(edit rng: random.Rng) -> Puzzle {
  parts = List.filled_by(4, _ => scribble(edit rng, 3))
  symbols = List.filled_by(8, number => {
    var features = List<Text>(), strokes = List<Stroke>()
    for index, part in parts {
      if rng.below(3) > 0 { continue }
      if rng.below(20) > 0 { features.push("f{index}") }
      shift = grid.Shift { x: rng.below(2), y: rng.below(2) }
      for step in part.steps {
        strokes.push(Stroke {
          from: step.from.shifted(shift) else panic("off the grid"),
          to: step.to.shifted(shift) else panic("off the grid"),
        })
      }
    }

    if strokes.is_empty() or rng.below(20) == 0 { strokes.append(scribble(edit rng, 1).strokes()) }
    Symbol { name: "{number}", features, shape: Shape.of(strokes) }
  })

  if not has_a_feature(symbols[..6]) { return invent_puzzle(edit rng) }

  Puzzle {
    settings: Settings {
      mirrors: Mirror.all.filter(_ => rng.below(5) == 0),
      allows_gaps: rng.below(4) == 0,
    },
    examples: symbols[..6],
    tests: symbols[6..],
  }
}

// A few examples that share strokes by chance, so that a match often has several copies of another
// feature's part in it. Each test symbol is some of an example's steps.
pub fn scribble_puzzle(edit rng: random.Rng) -> Puzzle {
  examples = List.filled_by(2 + rng.below(2), number => {
    var features = List<Text>()
    for odds, feature in ["x", "y", "z"] {
      if rng.below(5) > odds { features.push(feature) }
    }

    Symbol { name: "{number}", features, shape: scribble(edit rng, 3 + rng.below(4)) }
  })

  if not has_a_feature(examples) { return scribble_puzzle(edit rng) }

  tests = List.filled_by(3, number => {
    var steps = examples[rng.below(examples.size)].shape.steps.keys()
    rng.shuffle(edit steps)
    Symbol {
      name: "T{number}",
      features: examples[rng.below(examples.size)].features.filter(_ => rng.below(8) > 0),
      shape: Shape.of(steps.first_items(2 + rng.below(4)) + scribble(edit rng, 1).strokes()),
    }
  })

  Puzzle {
    settings: Settings {
      mirrors: Mirror.all.filter(_ => rng.below(8) == 0),
      allows_gaps: rng.below(4) == 0,
    },
    examples,
    tests,
  }
}

// A scribbled puzzle whose symbols are mostly letters that don't touch, and whose parts stand
// apart.
pub fn spaced_puzzle(edit rng: random.Rng) -> Puzzle {
  var puzzle = scribble_puzzle(edit rng)
  puzzle.settings.parts_stand_apart = true
  puzzle.settings.allows_gaps = rng.below(2) == 0
  for edit example in puzzle.examples { example.shape = spaced_letters(edit rng, 1 + rng.below(3)) }
  for edit symbol in puzzle.tests {
    source = puzzle.examples[rng.below(puzzle.examples.size)]
    groups = source.shape.groups().filter(_ => rng.below(4) > 0)
    added = spaced_letters(edit rng, if groups.is_empty() { 1 } else { rng.below(2) })
    symbol.shape = Shape.union_of(groups + [added])
    symbol.features = source.features.filter(_ => rng.below(8) > 0)
  }

  puzzle
}

// Each example has the features of the one before, and one more. It mostly has its strokes too.
pub fn chained_puzzle(edit rng: random.Rng) -> Puzzle {
  parts_stand_apart = rng.below(4) == 0
  var examples = List<Symbol>(), features = List<Text>(), drawn = List<Shape>()
  for number in 0..3 + rng.below(2) {
    features.insert(rng.below(features.size + 1), "f{number}")
    if number > 0 and rng.below(8) == 0 { _ = drawn.remove(rng.below(drawn.size)) }
    drawn.push(if parts_stand_apart { spaced_letters(edit rng, 1) } else { scribble(edit rng, 1) })
    examples.push(Symbol { name: "{number}", features, shape: Shape.union_of(drawn) })
  }

  rng.shuffle(edit examples)
  Puzzle {
    settings: Settings {
      mirrors: Mirror.all.filter(_ => rng.below(8) == 0),
      allows_gaps: rng.below(3) == 0,
      parts_stand_apart,
    },
    examples,
  }
}

// Each has a part that's a piece of the next one's, so their copies overlap.
const nested_examples = """
  example step: a
    0,0 1,0
  example line: a, b
    0,0 2,0
  example corner: a, c
    0,0 1,0 1,1
  example cup: a, c, d
    0,0 1,0 1,1 0,1
  """

// Adds an example that's small enough for the model, yet has about ten copies of those parts in it.
pub fn crowded_puzzle(edit rng: random.Rng) -> Puzzle {
  var steps = shape("0,0 2,0 2,2 0,2 0,0; 0,1 2,1; 1,0 1,2").steps.keys()
  rng.shuffle(edit steps)
  crowded =
    "example crowded: a, b, c, d, y\n0,0 2,1; {Shape.of(steps[..5 + rng.below(2)]).outline()}"
  Puzzle {
    ..puzzles.read("{nested_examples}\n{crowded}"),
    settings: Settings {
      mirrors: Mirror.all.filter(mirror => mirror == :diagonal or rng.below(3) == 0),
      allows_gaps: rng.below(2) == 0,
    },
  }
}

// Gives some symbols a feature that isn't drawn, and names some features as unwritten, drawn or
// not.
pub fn with_unwritten(take puzzle: Puzzle, edit rng: random.Rng) -> Puzzle {
  for edit symbol in puzzle.examples {
    if rng.below(2) == 0 { symbol.features.push("u") }
  }

  for edit symbol in puzzle.tests {
    if rng.below(2) == 0 { symbol.features.push("u") }
  }

  for feature in ["u", "x", "y", "z", "f0", "f1"] {
    if rng.below(3) > 0 { puzzle.settings.unwritten.push(feature) }
  }

  puzzle
}

// Writes the puzzle's file, with each symbol drawn by the strokes that `draw` gives.
pub fn file_of(puzzle: Puzzle, draw: fn(Shape) -> List<Stroke>) -> Text {
  var file = if puzzle.settings.allows_gaps { "allow gaps\n" } else { "" }
  if puzzle.settings.parts_stand_apart { file.add("parts stand apart\n") }
  for feature in puzzle.settings.unwritten { file.add("unwritten {feature}\n") }
  for mirror in puzzle.settings.mirrors { file.add("mirror {mirror.word}\n") }
  for index, symbol in puzzle.examples + puzzle.tests {
    kind = if index < puzzle.examples.size { "example" } else { "test" }
    file.add("{kind} {symbol.name}: {symbol.features.join(", ")}\n")
    for stroke in draw(symbol.shape) {
      file.add("{stroke.to.x},{stroke.to.y} {stroke.from.x},{stroke.from.y}\n")
    }
  }

  file
}

// Moves each symbol, mirrors some of them if that's permitted, and shuffles the examples.
pub fn rearranged(puzzle: Puzzle, edit rng: random.Rng) -> Puzzle {
  var moved = puzzles.read(file_of(puzzle, drawn => {
    sign = if puzzle.settings.mirrors.has(:left_right) { 1 - 2 * rng.below(2) } else { 1 }
    offset = rng.below(200) - 100
    drawn.strokes().map(
      stroke => Stroke.between(
        Point { x: sign * stroke.from.x + offset, y: stroke.from.y - offset },
        Point { x: sign * stroke.to.x + offset, y: stroke.to.y - offset },
      )
    )
  }))

  rng.shuffle(edit moved.examples)
  moved
}

// A slow, plain version of the rules, which calls none of the code that it's compared with.
import ./mirrors { Mirror }
import ./puzzles { Puzzle, Settings, Symbol }
import ./shapes { Shape }

pub type Spot = (Int, Int)
pub type Ink = List<(Spot, Spot)>

pub fn ink_of(shape: Shape) -> Ink {
  shape.steps.map(step => ((Int(step.from.x), Int(step.from.y)), (Int(step.to.x), Int(step.to.y))))
}

fn reflected(spot: Spot, mirror: Mirror) -> Spot {
  (x, y) = spot
  match mirror {
    :left_right => (-x, y)
    :up_down => (x, -y)
    :diagonal => (y, x)
    :antidiagonal => (-y, -x)
  }
}

// Returns the ink, and all that comes of reflecting it again and again.
fn reflections(ink: Ink, permitted: [Mirror]) -> List<Ink> {
  var all: List<Ink> = [ink]
  for _ in 0..4 {
    for each in copy all {
      for mirror in permitted {
        all.push_unique(each.map(((a, b)) => (reflected(a, mirror), reflected(b, mirror))))
      }
    }
  }

  all
}

// Returns the symbol's steps under each copy of the part. It tries every shift that can matter when
// both are drawn between 0,0 and 3,3.
pub fn copies(part: Ink, symbol: Ink, settings: Settings) -> List<Ink> {
  var found = List<Ink>()
  for each in reflections(part, settings.mirrors) {
    for dx in -3..=6 {
      for dy in -3..=6 {
        if not each.all(step => symbol.has(shifted(step, dx, dy))) { continue }
        found.push_unique(each.map(step => shifted(step, dx, dy)).sorted())
      }
    }
  }

  found.filter(drawn => not settings.parts_stand_apart or is_clear(drawn, symbol))
}

// The copy touches none of the symbol's other strokes.
pub fn is_clear(drawn: Ink, symbol: Ink) -> Bool {
  symbol.all(step => drawn.has(step) or not drawn.any(own => meet(own, step)))
}

fn shifted(step: (Spot, Spot), dx: Int, dy: Int) -> (Spot, Spot) {
  from = (step.0.0 + dx, step.0.1 + dy)
  to = (step.1.0 + dx, step.1.1 + dy)
  (min(from, to), max(from, to))
}

pub fn appears(part: Ink, symbol: Ink, settings: Settings) -> Bool {
  not copies(part, symbol, settings).is_empty()
}

pub fn is_copy(a: Ink, b: Ink, settings: Settings) -> Bool {
  a.size == b.size and appears(a, b, settings)
}

// Solves a + t(b - a) = c + u(d - c), with t and u from 0 to 1.
fn meet(first: (Spot, Spot), second: (Spot, Spot)) -> Bool {
  (a, b) = first
  (c, d) = second
  whole = (b.0 - a.0) * (d.1 - c.1) - (b.1 - a.1) * (d.0 - c.0)
  if whole == 0 { return [a, b].has(c) or [a, b].has(d) }
  t = ((c.0 - a.0) * (d.1 - c.1) - (c.1 - a.1) * (d.0 - c.0)) * whole.sign()
  u = ((c.0 - a.0) * (b.1 - a.1) - (c.1 - a.1) * (b.0 - a.0)) * whole.sign()
  0 <= t <= whole.abs() and 0 <= u <= whole.abs()
}

pub fn is_connected(ink: Ink) -> Bool {
  var reached = copy ink.first_items(1)
  for _ in ink {
    reached = ink.filter(step => reached.any(other => meet(step, other)))
  }

  reached.size == ink.size
}

fn subsets_of(ink: Ink) -> List<Ink> {
  var subsets: List<Ink> = [[]]
  for step in ink { subsets.append(subsets.map(subset => subset + [step])) }
  subsets
}

pub data Example { ink: Ink, has_feature: Bool }

// Tries every subset of the steps of one example that has the feature.
pub fn all_matches(examples: [Example], settings: Settings) -> List<Ink> {
  first = examples.first_where(example => example.has_feature) else return []
  subsets_of(first.ink).filter(subset => {
    subset.size > 0
      and (settings.allows_gaps or is_connected(subset))
      and (not settings.parts_stand_apart or is_clear(subset, first.ink))
      and examples.all(example => appears(subset, example.ink, settings) == example.has_feature)
  })
}

fn is_within(inner: Ink, outer: Ink) -> Bool { inner.all(step => outer.has(step)) }

fn showing(puzzle: Puzzle, feature: Str) -> List<Text> {
  puzzle.examples.filter(example => example.features.has(feature)).map(example => example.name)
}

fn features_of(puzzle: Puzzle) -> List<Text> {
  Set.of(puzzle.examples.flat_map(example => example.features)).keys()
}

fn matches_of(puzzle: Puzzle, feature: Str) -> List<Ink> {
  examples = puzzle.examples.map(example => Example {
    ink: ink_of(example.shape),
    has_feature: example.features.has(feature),
  })

  all_matches(examples, puzzle.settings)
}

fn largest(matches: [Ink], settings: Settings) -> List<Ink> {
  matches.filter(ink => {
    not matches.any(other => other.size > ink.size and appears(ink, other, settings))
  })
}

fn are_apart(a: Ink, b: Ink) -> Bool { not a.any(step => b.has(step)) }

// Whatever joins the piece to the rest of the whole is in a copy that leaves the piece alone.
fn is_cut_off(piece: Ink, whole: Ink, drawn: [Ink], allows_gaps: Bool) -> Bool {
  taken = drawn.filter(each => are_apart(each, piece)).flatten()
  piece.size < whole.size and is_within(piece, whole) and whole.all(step => {
    piece.has(step) or taken.has(step) or not (allows_gaps or piece.any(own => meet(own, step)))
  })
}

// Returns the copies of the parts that could each be taken out of the whole, and leave a match.
fn spare_copies(whole: Ink, matches: [Ink], parts: [Ink], settings: Settings) -> List<Ink> {
  drawn = Set.of(parts.flat_map(part => copies(part, whole, settings))).keys()
  drawn.filter(each => matches.any(piece => is_within(piece, whole) and are_apart(each, piece)))
}

fn remainders(whole: Ink, matches: [Ink], spare: [Ink], allows_gaps: Bool) -> List<Ink> {
  pieces = matches.filter(piece => is_within(piece, whole))
  left = pieces.filter(piece => {
    if spare.size <= 10 { return is_cut_off(piece, whole, spare, allows_gaps) }
    (spare + [spare.flatten()]).any(taken => is_cut_off(piece, whole, [taken], allows_gaps))
  })

  left.filter(piece => left.all(other => other == piece or not is_within(other, piece)))
}

// Returns the listed shapes of the more common features that this one is never shown without.
fn other_parts(puzzle: Puzzle, feature: Str) -> List<Ink> {
  own = showing(puzzle, feature)
  features_of(puzzle)
    .filter(other => {
      theirs = showing(puzzle, other)
      theirs.size > own.size and own.all(name => theirs.has(name))
    })
    .flat_map(other => to_list(puzzle, other))
}

// Returns the shapes that have to be listed for the feature, some of them more than once.
fn to_list(puzzle: Puzzle, feature: Str) -> List<Ink> {
  parts = other_parts(puzzle, feature)
  matches = matches_of(puzzle, feature)
  largest(matches, puzzle.settings).flat_map(whole => {
    spare = spare_copies(whole, matches, parts, puzzle.settings)
    [whole] + remainders(whole, matches, spare, puzzle.settings.allows_gaps)
  })
}

// Returns the features that have a largest match from which more than ten copies could be taken.
pub fn cut_short_features(puzzle: Puzzle) -> List<Text> {
  features_of(puzzle).filter(feature => {
    parts = other_parts(puzzle, feature)
    matches = matches_of(puzzle, feature)
    largest(matches, puzzle.settings)
      .any(whole => spare_copies(whole, matches, parts, puzzle.settings).size > 10)
  })
}

// Returns each feature's listed shapes, with no two alike.
pub fn listed_shapes(puzzle: Puzzle) -> Map<Text, List<Ink>> {
  Map.of(features_of(puzzle), feature => {
    var listed = List<Ink>()
    for ink in to_list(puzzle, feature) {
      if not listed.any(other => is_copy(ink, other, puzzle.settings)) { listed.push(ink) }
    }

    (feature, listed)
  })
}

fn twins_of(puzzle: Puzzle, feature: Str) -> List<Text> {
  features_of(puzzle)
    .filter(other => other != feature and showing(puzzle, other) == showing(puzzle, feature))
}

pub fn is_inferred(puzzle: Puzzle, listed: Map<Text, List<Ink>>, feature: Str) -> Bool {
  listed[feature].size == 1 and twins_of(puzzle, feature).is_empty()
}

pub fn is_unwritten(puzzle: Puzzle, listed: Map<Text, List<Ink>>, feature: Str) -> Bool {
  listed[feature].is_empty() and puzzle.settings.unwritten.has(feature)
}

pub fn leftover_of(symbol: Symbol, listed: Map<Text, List<Ink>>, settings: Settings) -> Ink {
  ink = ink_of(symbol.shape)
  explained = listed.values().flatten().flat_map(part => copies(part, ink, settings)).flatten()
  ink.filter(step => not explained.has(step))
}

pub fn is_supported(puzzle: Puzzle, listed: Map<Text, List<Ink>>, symbol: Symbol) -> Bool {
  for feature in symbol.features {
    if not listed.has(feature) { return false }
    if listed[feature].is_empty() and not puzzle.settings.unwritten.has(feature) { return false }
    if not twins_of(puzzle, feature).all(twin => symbol.features.has(twin)) { return false }
  }

  for feature in features_of(puzzle) {
    for part in matches_of(puzzle, feature) {
      if appears(part, ink_of(symbol.shape), puzzle.settings) != symbol.features.has(feature) {
        return false
      }
    }
  }

  leftovers = puzzle.examples.map(example => leftover_of(example, listed, puzzle.settings))
  subsets_of(leftover_of(symbol, listed, puzzle.settings)).all(ink => {
    not is_connected(ink)
      or (puzzle.settings.parts_stand_apart and not is_clear(ink, ink_of(symbol.shape)))
      or leftovers.any(leftover => appears(ink, leftover, puzzle.settings))
  })
}

pub fn passes(puzzle: Puzzle, listed: Map<Text, List<Ink>>) -> Bool {
  counted = features_of(puzzle).filter(feature => not is_unwritten(puzzle, listed, feature))
  not counted.is_empty()
    and counted.all(feature => is_inferred(puzzle, listed, feature))
    and puzzle.tests.all(symbol => is_supported(puzzle, listed, symbol))
}

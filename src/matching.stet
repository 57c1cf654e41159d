// Finds the shapes that appear in exactly the examples that have a feature.
//
// A shape that's missing from an example stays missing as it grows. So every match is a piece of a
// largest shape that the feature's examples share, and that shape is a match too. The search starts
// with the whole of one example, and cuts it down to what each of the others shares with it.
import ./grid { Stroke }
import ./mirrors { Orientation }
import ./puzzles { Symbol }
import ./shapes { Shape }

// The search for one feature's matches.
pub data Search { examples: [Symbol], feature: Str, orientations: [Orientation], allows_gaps: Bool }

// The spec's rule: the shape appears in exactly the examples that have the feature.
pub spec fn is_match(
  shape: Shape,
  examples: [Symbol],
  feature: Str,
  orientations: [Orientation],
) -> Bool {
  not shape.steps.is_empty() and every example in examples {
    shape.occurs_in(example.shape, orientations) == example.features.has(feature)
  }
}

// The shape is in no example that lacks the feature.
spec fn Search.is_distinctive(self, shape: Shape) -> Bool {
  not shape.steps.is_empty() and every example in @examples {
    example.features.has(@feature) or not shape.occurs_in(example.shape, @orientations)
  }
}

// Returns the largest shapes in this one that could be a part.
fn Search.components(self, shape: Shape) -> List<Shape> {
  claim every piece in result { not piece.steps.is_empty() and piece.is_cut_from(shape) }

  if @allows_gaps and not shape.steps.is_empty() { [shape] } else { shape.pieces() }
}

fn Search.is_seen_without_feature(self, shape: Shape) -> Bool {
  claim if not shape.steps.is_empty() { result == not @is_distinctive(shape) }

  @examples.any(example => {
    not example.features.has(@feature) and shape.appears_in(example.shape, @orientations)
  })
}

fn Search.is_piece_of(self, shape: Shape, other: Shape) -> Bool {
  shape.steps.size <= other.steps.size and shape.appears_in(other, @orientations)
}

// Adds the shape unless it can't match or is a piece of another, and drops its own pieces.
fn Search.offer(self, edit kept: List<Shape>, shape: Shape) {
  proved require not shape.steps.is_empty()
  claim every each in kept {
    (identical(each, shape) and @is_distinctive(shape))
      or any earlier in old kept { identical(each, earlier) }
  }

  if @is_seen_without_feature(shape) or kept.any(other => @is_piece_of(shape, other)) { return }
  kept.retain(other => not @is_piece_of(other, shape))
  kept.push(shape)
}

spec fn Search.is_narrowed(self, shape: Shape, candidates: [Shape], symbol: Shape) -> Bool {
  @is_distinctive(shape)
    and shape.occurs_in(symbol, @orientations)
    and any candidate in candidates { shape.is_cut_from(candidate) }
}

// Returns the largest pieces of the candidates that the symbol has too.
fn Search.narrow(self, candidates: [Shape], symbol: Shape) -> List<Shape> {
  proved require every candidate in candidates { not candidate.steps.is_empty() }
  claim every shape in result { @is_narrowed(shape, candidates, symbol) }

  var kept = List<Shape>(), offered = Set<List<Stroke>>()
  for candidate in candidates {
    invariant every shape in kept { @is_narrowed(shape, candidates, symbol) }

    if candidate.appears_in(symbol, @orientations) {
      @offer(edit kept, candidate)
      continue
    }

    for placement in candidate.placements_on(symbol, @orientations) {
      for piece in @components(candidate.overlap(symbol, placement)) {
        // Most pieces turn up in many placements.
        if offered.put(piece.strokes()) { @offer(edit kept, piece) }
      }
    }
  }

  kept
}

// Returns the matches that aren't pieces of other matches, largest first. Each has the coordinates
// that it has in the first example with the feature.
pub fn Search.largest_matches(self) -> List<Shape> {
  claim every shape in result { is_match(shape, @examples, @feature, @orientations) }

  first = @examples.first_where(example => example.features.has(@feature)) else return []
  var candidates = @components(first.shape)
  for at, example in @examples {
    invariant every shape in candidates { not shape.steps.is_empty() }
    invariant every shape in candidates {
      every earlier in @examples[..at] {
        if earlier.features.has(@feature) {
          @is_distinctive(shape) and shape.occurs_in(earlier.shape, @orientations)
        }
      }
    }

    if example.features.has(@feature) { candidates = @narrow(candidates, example.shape) }
  }

  candidates.sorted_by(shape => (-shape.steps.size, shape.strokes()))
}

// Each further copy doubles the number of combinations, so past this they aren't all tried.
const max_combined_copies = 10

// Returns the steps of each combination of the copies, starting with all of them together. If there
// are too many, the only others are the copies by themselves. Neither depends on their order.
fn combinations(copies: [Shape]) -> List<Shape> {
  if copies.size > max_combined_copies { return [Shape.union_of(copies)] + copies }

  var combined = List<Shape>()
  for drawn in copies {
    combined = combined.map(others => Shape.union_of([others, copy drawn])) + [drawn] + combined
  }

  combined
}

// Returns the copies of the parts that leave a match behind when they're taken out singly. No other
// copy can be in a combination that does.
fn Search.spare_copies(self, whole: Shape, parts: [Shape]) -> List<Shape> {
  var spare = List<Shape>()
  for drawn in parts.flat_map(part => whole.copies_of(part, @orientations)) {
    if spare.has(drawn) { continue }
    if @components(whole.without(drawn)).any(piece => not @is_seen_without_feature(piece)) {
      spare.push(drawn)
    }
  }

  spare
}

// Adds the piece unless it can't match or has another inside it, and drops those that it's inside.
fn Search.offer_remainder(self, edit kept: List<Shape>, piece: Shape) {
  if kept.any(other => piece.steps.has_all(other.steps)) or @is_seen_without_feature(piece) {
    return
  }

  kept.retain(other => not other.steps.has_all(piece.steps))
  kept.push(piece)
}

// Takes copies of other features' parts out of a match, and returns the smallest pieces that are
// left and still match. If the copies can't all go, each choice of them can leave a different
// piece.
pub fn Search.remainders(self, whole: Shape, parts: [Shape]) -> List<Shape> {
  proved require is_match(whole, @examples, @feature, @orientations)
  claim every shape in result { is_match(shape, @examples, @feature, @orientations) }

  var kept = List<Shape>()
  for taken in combinations(@spare_copies(whole, parts)) {
    invariant every shape in kept { @is_distinctive(shape) and shape.is_cut_from(whole) }

    for piece in @components(whole.without(taken)) {
      invariant every shape in kept { @is_distinctive(shape) and shape.is_cut_from(whole) }

      @offer_remainder(edit kept, piece)
    }
  }

  kept
}

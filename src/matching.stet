// Finds the shapes that appear in exactly the examples that have a feature.
//
// A shape that's missing from an example stays missing as it grows. So every match is a piece of a
// largest shape that the feature's examples share, and that shape is a match too. The search starts
// with the whole of one example, and cuts it down to what each of the others shares with it.
import ./grid { Stroke }
import ./mirrors { Orientation }
import ./puzzles { Symbol }
import ./shapes { Shape }

// The search for one feature's matches.
pub data Search { examples: [Symbol], feature: Str, orientations: [Orientation], allows_gaps: Bool }

// The spec's rule: the shape appears in exactly the examples that have the feature.
pub spec fn is_match(
  shape: Shape,
  examples: [Symbol],
  feature: Str,
  orientations: [Orientation],
) -> Bool {
  not shape.steps.is_empty() and every example in examples {
    shape.occurs_in(example.shape, orientations) == example.features.has(feature)
  }
}

// The shape is in no example that lacks the feature.
spec fn Search.is_distinctive(self, shape: Shape) -> Bool {
  not shape.steps.is_empty() and every example in @examples {
    example.features.has(@feature) or not shape.occurs_in(example.shape, @orientations)
  }
}

// Returns the largest shapes in this one that could be a part.
fn Search.components(self, shape: Shape) -> List<Shape> {
  claim every piece in result { not piece.steps.is_empty() and piece.is_cut_from(shape) }

  if @allows_gaps and not shape.steps.is_empty() { [shape] } else { shape.pieces() }
}

fn Search.is_seen_without_feature(self, shape: Shape) -> Bool {
  claim if not shape.steps.is_empty() { result == not @is_distinctive(shape) }

  @examples.any(example => {
    not example.features.has(@feature) and shape.appears_in(example.shape, @orientations)
  })
}

fn Search.is_piece_of(self, shape: Shape, other: Shape) -> Bool {
  shape.steps.size <= other.steps.size and shape.appears_in(other, @orientations)
}

// Adds the shape unless it can't match or is a piece of another, and drops its own pieces.
fn Search.offer(self, edit kept: List<Shape>, shape: Shape) {
  proved require not shape.steps.is_empty()
  claim every each in kept {
    (identical(each, shape) and @is_distinctive(shape))
      or any earlier in old kept { identical(each, earlier) }
  }

  if @is_seen_without_feature(shape) or kept.any(other => @is_piece_of(shape, other)) { return }
  kept.retain(other => not @is_piece_of(other, shape))
  kept.push(shape)
}

spec fn Search.is_narrowed(self, shape: Shape, candidates: [Shape], symbol: Shape) -> Bool {
  @is_distinctive(shape)
    and shape.occurs_in(symbol, @orientations)
    and any candidate in candidates { shape.is_cut_from(candidate) }
}

// Returns the largest pieces of the candidates that the symbol has too.
fn Search.narrow(self, candidates: [Shape], symbol: Shape) -> List<Shape> {
  proved require every candidate in candidates { not candidate.steps.is_empty() }
  claim every shape in result { @is_narrowed(shape, candidates, symbol) }

  var kept = List<Shape>(), offered = Set<List<Stroke>>()
  for candidate in candidates {
    invariant every shape in kept { @is_narrowed(shape, candidates, symbol) }

    if candidate.appears_in(symbol, @orientations) {
      @offer(edit kept, candidate)
      continue
    }

    for placement in candidate.placements_on(symbol, @orientations) {
      for piece in @components(candidate.overlap(symbol, placement)) {
        // Most pieces turn up in many placements.
        if offered.put(piece.strokes()) { @offer(edit kept, piece) }
      }
    }
  }

  kept
}

// Returns the matches that aren't pieces of other matches, largest first. Each has the coordinates
// that it has in the first example with the feature.
pub fn Search.largest_matches(self) -> List<Shape> {
  claim every shape in result { is_match(shape, @examples, @feature, @orientations) }

  first = @examples.first_where(example => example.features.has(@feature)) else return []
  var candidates = @components(first.shape)
  for at, example in @examples {
    invariant every shape in candidates { not shape.steps.is_empty() }
    invariant every shape in candidates {
      every earlier in @examples[..at] {
        if earlier.features.has(@feature) {
          @is_distinctive(shape) and shape.occurs_in(earlier.shape, @orientations)
        }
      }
    }

    if example.features.has(@feature) { candidates = @narrow(candidates, example.shape) }
  }

  candidates.sorted_by(shape => (-shape.steps.size, shape.strokes()))
}

// Takes copies of other features' parts out of a match, for as long as a piece of it still matches.
// Returns the pieces that match then, or an empty list if nothing could be taken out.
pub fn Search.remainders(self, whole: Shape, parts: [Shape]) -> List<Shape> {
  proved require is_match(whole, @examples, @feature, @orientations)
  claim every shape in result { is_match(shape, @examples, @feature, @orientations) }

  var rest = copy whole
  for drawn in parts.flat_map(part => whole.copies_of(part, @orientations)) {
    smaller = rest.without(drawn)
    if @components(smaller).any(piece => not @is_seen_without_feature(piece)) { rest = smaller }
  }

  var kept = List<Shape>()
  if rest == whole { return kept }
  for piece in @components(rest) {
    invariant every shape in kept { @is_distinctive(shape) and shape.is_cut_from(whole) }

    @offer(edit kept, piece)
  }

  kept
}

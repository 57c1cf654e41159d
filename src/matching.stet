// Finds the shapes that appear in exactly the examples that have a feature.
//
// A shape that's missing from an example stays missing as it grows. So every match is a piece of a
// largest shape that the feature's examples share, and that shape is a match too. The search starts
// with the whole of one example, and cuts it down to what each of the others shares with it.
//
// If parts stand apart, the same holds of shapes that grow and are cut by whole groups.
part any_match, remainders, proofs/any_match, proofs/matching, proofs/remainders

import bitset { BitSet }
import ./grid { Stroke }
import ./mirrors { Placement }
import ./overlaps
import ./puzzles { Symbol }
import ./shapes { Rules, Shape }
import ./subsets

// The search for one feature's matches.
pub data Search { examples: [Symbol], feature: Str, rules: read Rules }

// The spec's rule: the shape appears in exactly the examples that have the feature.
pub spec fn is_match(shape: Shape, examples: [Symbol], feature: Str, rules: Rules) -> Bool {
  not shape.steps.is_empty() and every example in examples {
    shape.occurs_in(example.shape, rules) == example.features.has(feature)
  }
}

// The shape is in no example that lacks the feature.
spec fn Search.is_distinctive(self, shape: Shape) -> Bool {
  not shape.steps.is_empty() and every example in @examples {
    example.features.has(@feature) or not shape.occurs_in(example.shape, @rules)
  }
}

// The shape could be a part: it's connected, unless the puzzle allows gaps.
pub spec fn is_part(shape: Shape, rules: Rules) -> Bool {
  not shape.steps.is_empty() and (rules.allows_gaps or shape.is_connected())
}

// The piece is a part of the shape, and no more of the shape could be added to it.
spec fn Search.is_component(self, piece: Shape, shape: Shape) -> Bool {
  is_part(piece, @rules)
    and piece.stands_alone_in(shape)
    and (not @rules.allows_gaps or shape.is_cut_from(piece))
}

spec fn Search.are_components(self, pieces: [Shape], shape: Shape) -> Bool {
  every piece in pieces { @is_component(piece, shape) } and every step in shape.steps {
    any piece in pieces { piece.steps.has(step) }
  }
}

// Returns the largest shapes in this one that could be a part.
fn Search.components(self, shape: Shape) -> List<Shape> {
  claim @are_components(result, shape)

  if @rules.allows_gaps and not shape.steps.is_empty() { [shape] } else { shape.groups() }
}

fn Search.is_seen_without_feature(self, shape: Shape) -> Bool {
  claim if not shape.steps.is_empty() { result == not @is_distinctive(shape) }

  @examples.any(example => {
    not example.features.has(@feature) and shape.appears_in(example.shape, @rules)
  })
}

fn Search.is_piece_of(self, shape: Shape, other: Shape) -> Bool {
  claim result == shape.occurs_in(other, @rules) by {
    shapes.piece_is_no_larger(shape, other, @rules)
  }

  shape.steps.size <= other.steps.size and shape.appears_in(other, @rules)
}

// The shape is one of the others, or a piece of one.
pub spec fn is_among(shape: Shape, others: [Shape], rules: Rules) -> Bool {
  any other in others { shape.occurs_in(other, rules) }
}

// None of the shapes is a copy or a piece of another.
pub spec fn are_rivals(listed: [Shape], rules: Rules) -> Bool {
  every i, shape in listed {
    every j, other in listed { i == j or not shape.occurs_in(other, rules) }
  }
}

// Adds the shape unless it can't match or is a piece of another, and drops its own pieces.
fn Search.offer(self, edit kept: List<Shape>, shape: Shape) {
  proved require not shape.steps.is_empty(), @rules.are_closed()
  claim every each in kept {
    (identical(each, shape) and @is_distinctive(shape))
      or any earlier in old kept { identical(each, earlier) }
  }

  claim @keeps_all_in(kept, shape) and @keeps_as_much(kept, old kept)
  claim if are_rivals(old kept, @rules) { are_rivals(kept, @rules) }

  if @is_seen_without_feature(shape) {
    // An example that has the shape has all of its pieces, so none of them can match either.
    proof pieces_are_seen_too(self, kept, shape)
    return
  }

  @keep(edit kept, shape)
}

// Does the same for a shape that's known to be in no example without the feature.
fn Search.keep(self, edit kept: List<Shape>, shape: Shape) {
  proved require @is_distinctive(shape), @rules.are_closed()
  claim every each in kept {
    identical(each, shape) or any earlier in old kept { identical(each, earlier) }
  }

  claim @keeps_all_in(kept, shape) and @keeps_as_much(kept, old kept)
  claim if are_rivals(old kept, @rules) { are_rivals(kept, @rules) }

  if kept.any(other => @is_piece_of(shape, other)) {
    // The larger shape stands for this one's pieces too.
    proof pieces_are_kept_too(self, kept, shape)
    return
  }

  spec before = kept
  kept.retain(other => not @is_piece_of(other, shape))
  kept.push(shape)

  // Each shape that was dropped is a piece of the new one.
  prove every other in before { is_among(other, kept, @rules) } by {
    shapes.fits_in_place(other, other, @rules)
  }

  // So whatever it stood for is still kept.
  prove every other in before { @keeps_all_in(kept, other) }

  proof pieces_are_kept_too(self, kept, shape)
}

// Offers each component of the shape that hasn't been offered before.
fn Search.offer_components(
  self,
  edit kept: List<Shape>,
  edit offered: Set<List<Stroke>>,
  shape: Shape,
) {
  proved require @rules.are_closed(), @accounts_for(kept, offered)
  claim every each in kept {
    (is_part(each, @rules) and @is_distinctive(each) and each.stands_alone_in(shape))
      or any earlier in old kept { identical(each, earlier) }
  }

  claim @keeps_parts_in(kept, shape)
    and @keeps_as_much(kept, old kept)
    and @accounts_for(kept, offered)

  pieces = @components(shape)
  for at, piece in pieces {
    invariant @keeps_as_much(kept, old kept) and @accounts_for(kept, offered)

    // No match in an earlier piece has been lost.
    invariant every earlier in pieces[..at] { @keeps_all_in(kept, earlier) }

    strokes = piece.strokes()
    proof same_strokes_are_kept(self, piece, strokes)

    // Most pieces turn up in many placements.
    if offered.put(strokes) { @offer(edit kept, piece) }
  }

  proof parts_are_kept(self, kept, pieces, shape)
}

spec fn Search.is_narrowed(self, shape: Shape, candidates: [Shape], symbol: Shape) -> Bool {
  is_part(shape, @rules)
    and @is_distinctive(shape)
    and shape.occurs_in(symbol, @rules)
    and any candidate in candidates { shape.lifts_out_of(candidate, @rules) }
}

// Returns the largest pieces of the candidates that the symbol has too.
fn Search.narrow(self, candidates: [Shape], symbol: Shape) -> List<Shape> {
  proved require @rules.are_closed()
  proved require every candidate in candidates {
    is_part(candidate, @rules) and @is_distinctive(candidate)
  }

  claim every shape in result { @is_narrowed(shape, candidates, symbol) }
  claim are_rivals(result, @rules)
  claim every candidate in candidates { @keeps_parts_in_both(result, candidate, symbol) }

  var kept = List<Shape>(), offered = Set<List<Stroke>>()
  for at, candidate in candidates {
    // No part that an earlier candidate shares with the symbol has been lost.
    invariant every earlier in candidates[..at] { @keeps_parts_in_both(kept, earlier, symbol) }

    if candidate.appears_in(symbol, @rules) {
      @keep(edit kept, candidate)
    } else if @rules.parts_stand_apart {
      @offer_shared_groups(edit kept, edit offered, candidate, symbol)
    } else {
      @offer_overlaps(edit kept, edit offered, candidate, symbol)
    }
  }

  kept
}

// Offers what the candidate shares with the symbol, in each placement.
fn Search.offer_overlaps(
  self,
  edit kept: List<Shape>,
  edit offered: Set<List<Stroke>>,
  candidate: Shape,
  symbol: Shape,
) {
  proved require @rules.are_closed(), not @rules.parts_stand_apart, @accounts_for(kept, offered)
  claim every shape in kept {
    @is_narrowed(shape, [candidate], symbol)
      or any earlier in old kept { identical(shape, earlier) }
  }

  claim @keeps_parts_in_both(kept, candidate, symbol)
  claim @keeps_as_much(kept, old kept) and @accounts_for(kept, offered)

  placements = candidate.placements_on(symbol, @rules.orientations)
  for placement in placements {
    invariant @keeps_as_much(kept, old kept) and @accounts_for(kept, offered)
    invariant every shape in kept {
      @is_narrowed(shape, [candidate], symbol)
        or any earlier in old kept { identical(shape, earlier) }
    }

    invariant every done in placements {
      _rest.has(done) or @keeps_overlap(kept, candidate, symbol, done)
    }

    @offer_components(edit kept, edit offered, candidate.overlap(symbol, placement))
  }

  prove every part: Shape {
    if is_part(part, @rules)
        and part.occurs_in(candidate, @rules)
        and part.occurs_in(symbol, @rules) {
      @keeps(kept, part)
    }
  } by {
    shapes.copies_line_up(part, candidate, symbol, @rules)
  }
}

// Does the same when parts stand apart, so that only whole groups can be shared.
fn Search.offer_shared_groups(
  self,
  edit kept: List<Shape>,
  edit offered: Set<List<Stroke>>,
  candidate: Shape,
  symbol: Shape,
) {
  proved require @rules.are_closed(), @rules.parts_stand_apart, @accounts_for(kept, offered)
  claim every shape in kept {
    @is_narrowed(shape, [candidate], symbol)
      or any earlier in old kept { identical(shape, earlier) }
  }

  claim @keeps_parts_in_both(kept, candidate, symbol)
  claim @keeps_as_much(kept, old kept) and @accounts_for(kept, offered)

  overlaps = candidate.shared_groups(symbol, @rules)
  for at, shared in overlaps {
    invariant @keeps_as_much(kept, old kept) and @accounts_for(kept, offered)
    invariant every earlier in overlaps[..at] { @keeps_parts_in(kept, earlier) }
    invariant every shape in kept {
      @is_narrowed(shape, [candidate], symbol)
        or any earlier in old kept { identical(shape, earlier) }
    }

    @offer_components(edit kept, edit offered, shared)
    prove every shape in kept {
      if shape.stands_alone_in(shared) {
        shape.stands_alone_in(candidate) and shape.occurs_in(symbol, @rules)
      }
    } by {
      shapes.piece_occurs_too(shape, shared, symbol, @rules)
    }
  }
}

pub spec fn Search.are_matches(self, listed: [Shape]) -> Bool {
  every shape in listed {
    is_part(shape, @rules) and is_match(shape, @examples, @feature, @rules)
  }
}

// The example at that position is the first with the feature, which is the one that the report
// names.
pub spec fn Search.is_first_example(self, at: Int) -> Bool {
  0 <= at < @examples.size
    and @examples[at].features.has(@feature)
    and every earlier in @examples[..at] { not earlier.features.has(@feature) }
}

// The shape lifts out of that example, right where it is.
pub spec fn Search.is_from_first_example(self, shape: Shape) -> Bool {
  opaque
  every at, example in @examples {
    if @is_first_example(at) { shape.lifts_out_of(example.shape, @rules) }
  }
}

// No match is missed: each one is in the list, or is a piece of a shape that is.
pub spec fn Search.is_complete(self, listed: [Shape]) -> Bool {
  every part: Shape {
    if is_part(part, @rules) and is_match(part, @examples, @feature, @rules) {
      is_among(part, listed, @rules)
    }
  }
}

// Returns the matches that aren't pieces of other matches, largest first. Each has the coordinates
// that it has in the first example with the feature.
pub fn Search.largest_matches(self) -> List<Shape> {
  proved require @rules.are_closed()
  claim @are_matches(result) and are_rivals(result, @rules)
  claim every shape in result { @is_from_first_example(shape) }
  claim if any example in @examples { example.features.has(@feature) } { @is_complete(result) }

  first = @examples.first_where(example => example.features.has(@feature)) else return []
  var candidates = List<Shape>(), offered = Set<List<Stroke>>()
  @offer_components(edit candidates, edit offered, first.shape)
  for at, example in @examples {
    // Each candidate could be a part, and is in no example that lacks the feature.
    invariant every shape in candidates { is_part(shape, @rules) and @is_distinctive(shape) }
    invariant @is_complete(candidates) and are_rivals(candidates, @rules)

    // Each candidate appears in all of the feature's examples so far.
    invariant every shape in candidates {
      every earlier in @examples[..at] {
        if earlier.features.has(@feature) { shape.occurs_in(earlier.shape, @rules) }
      }
    }

    if not example.features.has(@feature) { continue }
    spec before = candidates
    candidates = @narrow(candidates, example.shape)
    prove every shape in candidates {
      every earlier in @examples[..at] {
        if earlier.features.has(@feature) { shape.occurs_in(earlier.shape, @rules) }
      }
    } by {
      narrowed_occurs_too(self, shape, before, earlier.shape)
    }

    prove every shape in candidates {
      every whole in before {
        if shape.lifts_out_of(whole, @rules) { @is_from_first_example(shape) }
      }
    } by {
      piece_is_from_there_too(self, shape, whole)
    }
  }

  candidates.sorted_by(shape => (-shape.steps.size, shape.strokes()))
}

// Some shape that matches appears in the symbol, whether or not that shape is listed.
pub spec fn Search.has_match_in(self, symbol: Shape) -> Bool {
  opaque
  any part: Shape {
    is_part(part, @rules)
      and is_match(part, @examples, @feature, @rules)
      and part.occurs_in(symbol, @rules)
  }
}

// Returns the largest matches that appear in the symbol. Each is cut from a listed one.
pub fn Search.matches_in(self, symbol: Shape, listed: [Shape]) -> List<Shape> {
  proved require @rules.are_closed(), @are_matches(listed), @is_complete(listed)
  claim @are_matches(result) and every piece in result { piece.occurs_in(symbol, @rules) }
  claim result.is_empty() == not @has_match_in(symbol)

  pieces = @narrow(listed, symbol)
  prove every piece in pieces {
    every example in @examples {
      if example.features.has(@feature) { piece.occurs_in(example.shape, @rules) }
    }
  } by {
    narrowed_occurs_too(self, piece, listed, example.shape)
  }

  pieces
}

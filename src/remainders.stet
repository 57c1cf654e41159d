// What's left of a match once copies of other features' parts are taken out of it.
part of matching

// Each further copy doubles the number of combinations, so past this they aren't all tried.
const max_combined_copies = 10

pub data Listing {
  shapes: List<Shape>,
  is_cut_short: Bool,  // Some combinations weren't tried, so smaller shapes may be missing.
}

// Taking these steps out of the whole leaves the piece, joined to nothing else, and it still
// matches.
pub spec fn Search.leaves(self, taken: Shape, whole: Shape, piece: Shape) -> Bool {
  is_part(piece, @rules)
    and @is_distinctive(piece)
    and piece.lifts_out_of(whole, @rules)
    and every own in piece.steps {
      not taken.steps.has(own) and every step in whole.steps {
        if @rules.allows_gaps or own.touches(step) {
          piece.steps.has(step) or taken.steps.has(step)
        }
      }
    }
}

// A match is left once some copy of the part is taken out of the whole.
pub spec fn Search.matches_without(self, whole: Shape, part: Shape) -> Bool {
  opaque
  any taken: Shape {
    any piece: Shape {
      whole.has_copy(taken, part, @rules) and @leaves(taken, whole, piece)
    }
  }
}

spec fn Search.is_one_copy(self, taken: Shape, whole: Shape, parts: [Shape]) -> Bool {
  opaque
  any part in parts { whole.has_copy(taken, part, @rules) }
}

pub spec fn Search.is_some_copies(self, taken: Shape, whole: Shape, parts: [Shape]) -> Bool {
  not taken.steps.is_empty() and every step in taken.steps {
    any drawn: Shape {
      @is_one_copy(drawn, whole, parts) and drawn.steps.has(step) and drawn.is_cut_from(taken)
    }
  }
}

// Each piece that's left is listed, or has a smaller one inside it that is.
pub spec fn Search.lists_what_is_left(self, listed: [Shape], taken: Shape, whole: Shape) -> Bool {
  every piece: Shape {
    if @leaves(taken, whole, piece) {
      any shape in listed { shape.is_cut_from(piece) }
    }
  }
}

// Wherever the part is taken out of the whole, each piece that still matches has a listed shape in
// it.
pub spec fn Search.lists_remainders(self, listed: [Shape], whole: Shape, part: Shape) -> Bool {
  opaque
  every taken: Shape {
    every piece: Shape {
      if whole.has_copy(taken, part, @rules) and @leaves(taken, whole, piece) {
        any shape in listed { shape.occurs_in(piece, @rules) }
      }
    }
  }
}

// The same holds for every combination of copies of the parts.
pub spec fn Search.lists_all_remainders(
  self,
  listed: [Shape],
  whole: Shape,
  parts: [Shape],
) -> Bool {
  opaque
  every taken: Shape {
    every piece: Shape {
      if @is_some_copies(taken, whole, parts) and @leaves(taken, whole, piece) {
        any shape in listed { shape.occurs_in(piece, @rules) }
      }
    }
  }
}

// Returns the steps of each combination of the copies, starting with all of them together. If there
// are too many, the only others are the copies by themselves. Neither depends on their order.
fn combinations(copies: [Shape]) -> List<Shape> {
  claim every taken in result { is_made_of(taken, copies) }
  claim every drawn in copies {
    any taken in result { taken.has_same_steps(drawn) }
  }

  claim if copies.size <= max_combined_copies { has_each_combination(result, copies) }

  if copies.size > max_combined_copies { return [Shape.union_of(copies)] + copies }

  var combined = List<Shape>()
  for at, drawn in copies {
    invariant every taken in combined { is_made_of(taken, copies) }
    invariant every earlier in copies[..at] {
      any taken in combined { taken.has_same_steps(earlier) }
    }

    invariant has_each_combination(combined, copies[..at])

    joined = combined.map(others => Shape.union_of([others, copy drawn]))
    proof combinations_grow(combined, joined, copies, at)
    prove is_made_of(drawn, copies)
    prove every i, both in joined { is_made_of(both, copies) } by {
      union_is_made_of(both, combined[i], drawn, copies)
    }

    combined = joined + [drawn] + combined
  }

  combined
}

fn Search.has_matching_piece(self, shape: Shape) -> Bool {
  proved require @rules.are_closed()
  claim every piece: Shape {
    if is_part(piece, @rules) and @is_distinctive(piece) and piece.lifts_out_of(shape, @rules) {
      result
    }
  }

  pieces = @components(shape)
  prove every piece: Shape {
    if is_part(piece, @rules) and @is_distinctive(piece) and piece.lifts_out_of(shape, @rules) {
      any larger in pieces { @is_distinctive(larger) }
    }
  } by {
    match_is_in_a_component(self, piece, pieces, shape)
  }

  pieces.any(piece => not @is_seen_without_feature(piece))
}

// Returns the copies of the parts that leave a match behind when they're taken out singly. No other
// copy can be in a combination that does.
fn Search.spare_copies(self, whole: Shape, parts: [Shape]) -> List<Shape> {
  proved require @rules.are_closed()
  claim every drawn in result { @is_one_copy(drawn, whole, parts) }
  claim every drawn: Shape {
    if @is_one_copy(drawn, whole, parts) { @has_if_spare(result, drawn, whole) }
  }

  with_repeats = parts.flat_map(part => whole.copies_of(part, @rules))
  prove every drawn: Shape {
    if @is_one_copy(drawn, whole, parts) {
      any found in with_repeats { found.has_same_steps(drawn) }
    }
  }

  copies = shapes.distinct(with_repeats)
  prove every drawn in copies { @is_one_copy(drawn, whole, parts) }
  prove every drawn: Shape {
    if @is_one_copy(drawn, whole, parts) {
      any found in copies { found.has_same_steps(drawn) }
    }
  }

  var spare = List<Shape>()
  for at, drawn in copies {
    invariant every each in spare { @is_one_copy(each, whole, parts) }
    invariant every earlier in copies[..at] { @has_if_spare(spare, earlier, whole) }

    if @has_matching_piece(whole.without(drawn)) { spare.push(drawn) }
  }

  prove every drawn: Shape {
    if @is_one_copy(drawn, whole, parts) { @has_if_spare(spare, drawn, whole) }
  } by {
    same_steps_are_spare_too(self, spare, copies, drawn, whole)
  }

  spare
}

// Adds the piece unless it can't match or has another inside it, and drops those that it's inside.
fn Search.offer_remainder(self, edit kept: List<Shape>, piece: Shape) {
  proved require not piece.steps.is_empty()
  claim every each in kept {
    (identical(each, piece) and @is_distinctive(piece))
      or any earlier in old kept { identical(each, earlier) }
  }

  claim if @is_distinctive(piece) {
    any each in kept { each.is_cut_from(piece) }
  }

  claim every earlier in old kept {
    any each in kept { each.is_cut_from(earlier) }
  }

  if kept.any(other => piece.steps.has_all(other.steps)) or @is_seen_without_feature(piece) {
    return
  }

  kept.retain(other => not other.steps.has_all(piece.steps))
  kept.push(piece)
}

// Offers each piece that's left once these steps are taken out.
fn Search.take_out(self, edit kept: List<Shape>, taken: Shape, whole: Shape) {
  proved require @rules.are_closed(), taken.lifts_out_of(whole, @rules)
  claim every each in kept {
    @leaves(taken, whole, each) or any earlier in old kept { identical(each, earlier) }
  }

  claim @lists_what_is_left(kept, taken, whole)
  claim every earlier in old kept {
    any each in kept { each.is_cut_from(earlier) }
  }

  rest = whole.without(taken)
  proof shapes.rest_lifts_out(rest, whole, taken, @rules)
  pieces = @components(rest)
  prove every piece in pieces {
    if @is_distinctive(piece) { @leaves(taken, whole, piece) }
  }

  for at, piece in pieces {
    invariant every earlier in old kept {
      any each in kept { each.is_cut_from(earlier) }
    }

    invariant every earlier in pieces[..at] {
      if @is_distinctive(earlier) {
        any each in kept { each.is_cut_from(earlier) }
      }
    }

    @offer_remainder(edit kept, piece)
  }

  prove every piece: Shape {
    if @leaves(taken, whole, piece) {
      any found in pieces { @is_distinctive(found) and found.is_cut_from(piece) }
    }
  } by {
    piece_is_a_component(self, piece, pieces, rest)
  }
}

// Takes copies of other features' parts out of a match, and returns the smallest pieces that are
// left and still match. If the copies can't all go, each choice of them can leave a different
// piece.
pub fn Search.remainders(self, whole: Shape, parts: [Shape]) -> Listing {
  proved require @rules.are_closed(), is_match(whole, @examples, @feature, @rules)
  claim @are_matches(result.shapes)
  claim every piece in result.shapes { piece.lifts_out_of(whole, @rules) }
  claim if parts.is_empty() { result.shapes.is_empty() }
  claim every piece in result.shapes {
    any taken: Shape {
      @is_some_copies(taken, whole, parts) and @leaves(taken, whole, piece)
    }
  }

  claim every part in parts {
    every taken: Shape {
      if whole.has_copy(taken, part, @rules) { @lists_what_is_left(result.shapes, taken, whole) }
    }
  }

  claim result.is_cut_short == (@spare_copies(whole, parts).size > 10)
  claim if not result.is_cut_short {
    every taken: Shape {
      if @is_some_copies(taken, whole, parts) { @lists_what_is_left(result.shapes, taken, whole) }
    }
  }

  spare = @spare_copies(whole, parts)
  choices = combinations(spare)
  prove every choice in choices {
    @is_some_copies(choice, whole, parts) and choice.lifts_out_of(whole, @rules)
  } by {
    choice_is_some_copies(self, choice, whole, parts, spare)
  }

  var kept = List<Shape>()
  for at, taken in choices {
    invariant every earlier in choices[..at] { @lists_what_is_left(kept, earlier, whole) }

    spec before = kept
    @take_out(edit kept, taken, whole)
    prove every earlier in choices[..at] { @lists_what_is_left(kept, earlier, whole) } by {
      smaller_pieces_do_too(self, before, kept, earlier, whole)
    }
  }

  prove every piece in kept { is_match(piece, @examples, @feature, @rules) } by {
    piece_is_a_match(self, piece, whole)
  }

  prove every taken: Shape {
    every piece: Shape {
      if @leaves(taken, whole, piece)
          and (@is_one_copy(taken, whole, parts)
            or (spare.size <= 10 and @is_some_copies(taken, whole, parts))) {
        any choice in choices { @leaves(choice, whole, piece) }
      }
    }
  } by {
    choice_is_tried(self, taken, piece, whole, parts, spare, choices)
  }

  Listing { shapes: kept, is_cut_short: spare.size > max_combined_copies }
}

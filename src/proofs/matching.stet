part of matching

// If the part could still match, then it's a piece of a shape that has been kept.
spec fn Search.keeps(self, kept: [Shape], part: Shape) -> Bool {
  opaque
  not @is_distinctive(part) or is_among(part, kept, @rules)
}

spec fn Search.keeps_as_much(self, kept: [Shape], before: [Shape]) -> Bool {
  every part: Shape {
    if @keeps(before, part) { @keeps(kept, part) }
  }
}

spec fn Search.keeps_all_in(self, kept: [Shape], shape: Shape) -> Bool {
  every part: Shape {
    if part.occurs_in(shape, @rules) { @keeps(kept, part) }
  }
}

spec fn Search.keeps_parts_in(self, kept: [Shape], shape: Shape) -> Bool {
  every part: Shape {
    if is_part(part, @rules) and part.occurs_in(shape, @rules) { @keeps(kept, part) }
  }
}

spec fn Search.keeps_parts_in_both(self, kept: [Shape], shape: Shape, symbol: Shape) -> Bool {
  every part: Shape {
    if is_part(part, @rules) and part.occurs_in(shape, @rules) and part.occurs_in(symbol, @rules) {
      @keeps(kept, part)
    }
  }
}

spec fn Search.keeps_overlap(
  self,
  kept: [Shape],
  shape: Shape,
  symbol: Shape,
  placement: Placement,
) -> Bool {
  every part: Shape {
    if is_part(part, @rules) and shape.shares(part, symbol, placement, @rules.orientations) {
      @keeps(kept, part)
    }
  }
}

// The part appears in what the strokes draw.
spec fn Search.is_in_drawing(self, part: Shape, strokes: [Stroke]) -> Bool {
  opaque
  any shape: Shape { shape.is_drawn_by(strokes) and part.occurs_in(shape, @rules) }
}

// Nothing is kept twice, and nothing would be gained by offering a shape again.
spec fn Search.accounts_for(self, kept: [Shape], offered: Set<List<Stroke>>) -> Bool {
  are_rivals(kept, @rules) and every strokes in offered {
    every part: Shape {
      if @is_in_drawing(part, strokes) { @keeps(kept, part) }
    }
  }
}

proof fn same_strokes_are_kept(search: Search, shape: Shape, strokes: [Stroke]) {
  require shape.is_drawn_by(strokes)
  claim every part: Shape {
    search.is_in_drawing(part, strokes) == part.occurs_in(shape, search.rules)
  }

  prove every part: Shape {
    every other: Shape {
      if other.is_drawn_by(strokes) and part.occurs_in(other, search.rules) {
        part.occurs_in(shape, search.rules)
      }
    }
  } by {
    shapes.occurs_around(part, other, shape, search.rules)
  }
}

proof fn pieces_are_seen_too(search: Search, kept: [Shape], shape: Shape) {
  require search.rules.are_closed(), not shape.steps.is_empty(), not search.is_distinctive(shape)
  claim search.keeps_all_in(kept, shape)

  prove every part: Shape {
    every example in search.examples {
      if part.occurs_in(shape, search.rules) and shape.occurs_in(example.shape, search.rules) {
        part.occurs_in(example.shape, search.rules)
      }
    }
  } by {
    shapes.occurs_in_turn(part, shape, example.shape, search.rules)
  }
}

proof fn pieces_are_kept_too(search: Search, kept: [Shape], shape: Shape) {
  require search.rules.are_closed(), is_among(shape, kept, search.rules)
  claim search.keeps_all_in(kept, shape)

  prove every part: Shape {
    every other in kept {
      if part.occurs_in(shape, search.rules) and shape.occurs_in(other, search.rules) {
        part.occurs_in(other, search.rules)
      }
    }
  } by {
    shapes.occurs_in_turn(part, shape, other, search.rules)
  }
}

proof fn part_fits_a_component(
  search: Search,
  part: Shape,
  pieces: [Shape],
  shape: Shape,
  placement: Placement,
) {
  require search.are_components(pieces, shape),
    is_part(part, search.rules),
    part.fits(shape, placement)
  claim any piece in pieces { part.fits(piece, placement) }

  spec anchor = part.steps.key_at(0)
  prove every piece in pieces {
    if piece.covers(anchor, placement) { part.fits(piece, placement) }
  } by {
    if not search.rules.allows_gaps { shapes.fits_one_group(part, shape, piece, placement) }
  }
}

proof fn part_is_in_a_component(search: Search, part: Shape, pieces: [Shape], shape: Shape) {
  require search.are_components(pieces, shape), is_part(part, search.rules)
  require part.occurs_in(shape, search.rules)
  claim is_among(part, pieces, search.rules)

  prove every placement: Placement {
    if part.sits_in(shape, placement, search.rules) {
      any piece in pieces { part.sits_in(piece, placement, search.rules) }
    }
  } by {
    part_fits_a_component(search, part, pieces, shape, placement)
  }
}

proof fn parts_are_kept(search: Search, kept: [Shape], pieces: [Shape], shape: Shape) {
  require search.are_components(pieces, shape),
    every piece in pieces { search.keeps_all_in(kept, piece) }
  claim search.keeps_parts_in(kept, shape)

  prove every part: Shape {
    if is_part(part, search.rules) and part.occurs_in(shape, search.rules) {
      is_among(part, pieces, search.rules)
    }
  } by {
    part_is_in_a_component(search, part, pieces, shape)
  }
}

proof fn narrowed_occurs_too(search: Search, shape: Shape, candidates: [Shape], symbol: Shape) {
  require search.rules.are_closed(),
    any candidate in candidates { shape.lifts_out_of(candidate, search.rules) }
  require every candidate in candidates { candidate.occurs_in(symbol, search.rules) }
  claim shape.occurs_in(symbol, search.rules)

  prove every candidate in candidates {
    if shape.lifts_out_of(candidate, search.rules) { shape.occurs_in(symbol, search.rules) }
  } by {
    shapes.piece_occurs_too(shape, candidate, symbol, search.rules)
  }
}

pub proof fn piece_is_from_there_too(search: Search, piece: Shape, whole: Shape) {
  require search.is_from_first_example(whole), piece.lifts_out_of(whole, search.rules)
  claim search.is_from_first_example(piece)
}

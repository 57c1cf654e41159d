part of matching

// The shape is some of the copies, taken together.
spec fn is_made_of(shape: Shape, copies: [Shape]) -> Bool {
  any drawn in copies { drawn.is_cut_from(shape) } and every step in shape.steps {
    any drawn in copies { drawn.steps.has(step) and drawn.is_cut_from(shape) }
  }
}

// The combination has each of the copies that's in the wanted shape, and nothing from outside it.
spec fn is_combination_in(taken: Shape, wanted: Shape, copies: [Shape]) -> Bool {
  taken.is_cut_from(wanted) and every drawn in copies {
    if drawn.is_cut_from(wanted) { drawn.is_cut_from(taken) }
  }
}

spec fn has_each_combination(combined: [Shape], copies: [Shape]) -> Bool {
  every wanted: Shape {
    if any drawn in copies { drawn.is_cut_from(wanted) } {
      any taken in combined { is_combination_in(taken, wanted, copies) }
    }
  }
}

proof fn combinations_grow(combined: [Shape], joined: [Shape], copies: [Shape], at: Int) {
  require 0 <= at < copies.size,
    joined.size == combined.size,
    has_each_combination(combined, copies[..at])
  require every i, both in joined {
    combined[i].is_cut_from(both)
      and copies[at].is_cut_from(both)
      and every step in both.steps { combined[i].steps.has(step) or copies[at].steps.has(step) }
  }

  spec all = joined + [copies[at]] + combined
  claim has_each_combination(all, copies[..at + 1])

  prove every wanted: Shape {
    if any drawn in copies[..at + 1] { drawn.is_cut_from(wanted) } {
      any taken in all { is_combination_in(taken, wanted, copies[..at + 1]) }
    }
  } by {
    if combined.find_where(taken => is_combination_in(taken, wanted, copies[..at])) is some(i) {
      spec found = if copies[at].is_cut_from(wanted) { i } else { joined.size + 1 + i }
      prove is_combination_in(all[found], wanted, copies[..at + 1])
    } else {
      prove is_combination_in(all[joined.size], wanted, copies[..at + 1])
    }
  }
}

// The list has the copy, if a match is left without it.
spec fn Search.has_if_spare(self, spare: [Shape], drawn: Shape, whole: Shape) -> Bool {
  every piece: Shape {
    if is_part(piece, @rules)
        and @is_distinctive(piece)
        and piece.lifts_out_of(whole, @rules)
        and every step in piece.steps { not drawn.steps.has(step) } {
      any found in spare { found.has_same_steps(drawn) }
    }
  }
}

proof fn same_steps_are_spare_too(
  search: Search,
  spare: [Shape],
  copies: [Shape],
  drawn: Shape,
  whole: Shape,
) {
  require every found in copies { search.has_if_spare(spare, found, whole) }
  require any found in copies { found.has_same_steps(drawn) }
  claim search.has_if_spare(spare, drawn, whole)
}

proof fn match_is_in_a_component(search: Search, piece: Shape, pieces: [Shape], shape: Shape) {
  require search.rules.are_closed(), search.are_components(pieces, shape)
  require is_part(piece, search.rules),
    search.is_distinctive(piece),
    piece.lifts_out_of(shape, search.rules)
  claim any larger in pieces { piece.is_cut_from(larger) and search.is_distinctive(larger) }

  shapes.fits_in_place(piece, shape, search.rules)
  part_fits_a_component(search, piece, pieces, shape, mirrors.in_place)
  prove every larger in pieces {
    if piece.fits(larger, mirrors.in_place) {
      piece.is_cut_from(larger) and search.is_distinctive(larger)
    }
  } by {
    shapes.fits_in_place(piece, larger, search.rules)
    prove every example in search.examples {
      if larger.occurs_in(example.shape, search.rules) {
        piece.occurs_in(example.shape, search.rules)
      }
    } by {
      shapes.piece_occurs_too(piece, larger, example.shape, search.rules)
    }
  }
}

proof fn piece_is_a_match(search: Search, piece: Shape, whole: Shape) {
  require search.rules.are_closed(), is_match(whole, search.examples, search.feature, search.rules)
  require search.is_distinctive(piece), piece.lifts_out_of(whole, search.rules)
  claim is_match(piece, search.examples, search.feature, search.rules)

  prove every example in search.examples {
    if whole.occurs_in(example.shape, search.rules) { piece.occurs_in(example.shape, search.rules) }
  } by {
    shapes.piece_occurs_too(piece, whole, example.shape, search.rules)
  }
}

proof fn piece_is_a_component(search: Search, piece: Shape, pieces: [Shape], shape: Shape) {
  require search.rules.are_closed(), search.are_components(pieces, shape)
  require search.is_component(piece, shape), search.is_distinctive(piece)
  claim any found in pieces { search.is_distinctive(found) and found.is_cut_from(piece) }

  match_is_in_a_component(search, piece, pieces, shape)
  prove every found in pieces {
    if piece.is_cut_from(found) { found.is_cut_from(piece) }
  } by {
    if not search.rules.allows_gaps {
      shapes.stays_in_one_group(found, shape, piece, piece.steps.key_at(0))
    }
  }
}

proof fn choice_is_tried(
  search: Search,
  taken: Shape,
  piece: Shape,
  whole: Shape,
  parts: [Shape],
  spare: [Shape],
  choices: [Shape],
) {
  require search.leaves(taken, whole, piece)
  require every drawn: Shape {
    if search.is_one_copy(drawn, whole, parts) { search.has_if_spare(spare, drawn, whole) }
  }

  require every drawn in spare {
    any choice in choices { choice.has_same_steps(drawn) }
  }

  require search.is_one_copy(taken, whole, parts)
    or (has_each_combination(choices, spare) and search.is_some_copies(taken, whole, parts))
  claim any choice in choices { search.leaves(choice, whole, piece) }

  prove every drawn: Shape {
    if search.is_one_copy(drawn, whole, parts) and drawn.is_cut_from(taken) {
      any found in spare { found.has_same_steps(drawn) }
    }
  }

  if not search.is_one_copy(taken, whole, parts) {
    prove every step in taken.steps {
      any found in spare { found.steps.has(step) and found.is_cut_from(taken) }
    }

    prove taken.steps.has(taken.steps.key_at(0))
    prove any choice in choices { is_combination_in(choice, taken, spare) }
  }

  prove any choice in choices { choice.has_same_steps(taken) }
}

proof fn union_is_made_of(both: Shape, a: Shape, b: Shape, copies: [Shape]) {
  require is_made_of(a, copies), is_made_of(b, copies), a.is_cut_from(both), b.is_cut_from(both)
  require every step in both.steps { a.steps.has(step) or b.steps.has(step) }
  claim is_made_of(both, copies)
}

proof fn smaller_pieces_do_too(
  search: Search,
  before: [Shape],
  kept: [Shape],
  taken: Shape,
  whole: Shape,
) {
  require search.lists_what_is_left(before, taken, whole)
  require every earlier in before {
    any each in kept { each.is_cut_from(earlier) }
  }

  claim search.lists_what_is_left(kept, taken, whole)
}

proof fn choice_is_some_copies(
  search: Search,
  choice: Shape,
  whole: Shape,
  parts: [Shape],
  spare: [Shape],
) {
  require is_made_of(choice, spare),
    every drawn in spare { search.is_one_copy(drawn, whole, parts) }
  claim search.is_some_copies(choice, whole, parts) and choice.lifts_out_of(whole, search.rules)
}

pub proof fn remainders_stay_listed(
  search: Search,
  before: [Shape],
  listed: [Shape],
  whole: Shape,
  part: Shape,
) {
  require search.lists_remainders(before, whole, part)
  require every earlier in before {
    any shape in listed { identical(shape, earlier) }
  }

  claim search.lists_remainders(listed, whole, part)
}

pub proof fn all_remainders_stay_listed(
  search: Search,
  before: [Shape],
  listed: [Shape],
  whole: Shape,
  parts: [Shape],
) {
  require search.lists_all_remainders(before, whole, parts)
  require every earlier in before {
    any shape in listed { identical(shape, earlier) }
  }

  claim search.lists_all_remainders(listed, whole, parts)
}

pub proof fn copies_do_too(
  search: Search,
  pieces: [Shape],
  listed: [Shape],
  whole: Shape,
  part: Shape,
) {
  require every taken: Shape {
    if whole.has_copy(taken, part, search.rules) { search.lists_what_is_left(pieces, taken, whole) }
  }

  require every piece in pieces {
    piece.lifts_out_of(whole, search.rules)
      and any shape in listed { shape.occurs_in(piece, search.rules) }
  }

  claim search.lists_remainders(listed, whole, part)

  prove every piece in pieces {
    every larger: Shape {
      every shape in listed {
        if piece.is_cut_from(larger)
            and larger.is_cut_from(whole)
            and shape.occurs_in(piece, search.rules) {
          shape.occurs_in(larger, search.rules)
        }
      }
    }
  } by {
    shapes.occurs_around(shape, piece, larger, search.rules)
  }
}

pub proof fn copies_do_for_all(
  search: Search,
  pieces: [Shape],
  listed: [Shape],
  whole: Shape,
  parts: [Shape],
) {
  require every taken: Shape {
    if search.is_some_copies(taken, whole, parts) {
      search.lists_what_is_left(pieces, taken, whole)
    }
  }

  require every piece in pieces {
    piece.lifts_out_of(whole, search.rules)
      and any shape in listed { shape.occurs_in(piece, search.rules) }
  }

  claim search.lists_all_remainders(listed, whole, parts)

  prove every piece in pieces {
    every larger: Shape {
      every shape in listed {
        if piece.is_cut_from(larger)
            and larger.is_cut_from(whole)
            and shape.occurs_in(piece, search.rules) {
          shape.occurs_in(larger, search.rules)
        }
      }
    }
  } by {
    shapes.occurs_around(shape, piece, larger, search.rules)
  }
}

pub proof fn fewer_parts_leave_no_more(
  search: Search,
  listed: [Shape],
  whole: Shape,
  parts: [Shape],
  fewer: [Shape],
) {
  require search.lists_all_remainders(listed, whole, parts)
  require every part in fewer {
    any each in parts { identical(each, part) }
  }

  claim search.lists_all_remainders(listed, whole, fewer)
}

// What's left of a shape is smaller than it, so that shape can't stand for it in a list.
pub proof fn remainder_is_another_shape(search: Search, listed: [Shape], part: Shape) {
  require listed.size == 1, search.lists_remainders(listed, listed[0], part)
  claim not search.matches_without(listed[0], part)

  spec whole = listed[0]
  prove every taken: Shape {
    every piece: Shape {
      if whole.has_copy(taken, part, search.rules) and search.leaves(taken, whole, piece) {
        not whole.occurs_in(piece, search.rules)
      }
    }
  } by {
    shapes.whole_is_in_no_piece(whole, piece, taken.steps.key_at(0), search.rules)
  }
}

part of shapes

proof fn labeled_group_is_connected(steps: [Stroke], labels: [Int], label: Int, group: Shape) {
  require touching.are_joined(steps, labels), touching.share_labels(steps, labels, steps.size)
  require group.has_label(label, steps, labels), steps.size <= 1 << 48
  claim group.is_connected()

  prove every a in group.steps {
    every b in steps {
      if a.touches(b) { group.steps.has(b) }
    }
  }

  prove every side: List<Stroke> {
    if group.sets_apart(side) {
      every a in group.steps {
        every b in group.steps { side.has(a) == side.has(b) }
      }
    }
  } by {
    spec inside = steps.filter(step => group.steps.has(step) and side.has(step))
    prove every step in steps {
      inside.has(step) == (group.steps.has(step) and side.has(step))
    }

    prove touching.is_apart(inside, steps)
    prove every a in group.steps {
      0 <= label < steps.size and inside.has(a) == inside.has(steps[label])
    }
  }
}

pub proof fn fits_in_place(part: Shape, shape: Shape, rules: Rules) {
  claim part.fits(shape, mirrors.in_place) == part.is_cut_from(shape)
  claim if part.lifts_out_of(shape, rules) and rules.are_closed() {
    part.sits_in(shape, mirrors.in_place, rules) and part.occurs_in(shape, rules)
  }
}

// Taking other steps away from around a copy leaves it as clear as it was.
pub proof fn sits_in_less(
  part: Shape,
  piece: Shape,
  shape: Shape,
  placement: Placement,
  rules: Rules,
) {
  require part.sits_in(shape, placement, rules),
    piece.is_cut_from(shape),
    part.fits(piece, placement)
  claim part.sits_in(piece, placement, rules)
}

// What appears in a piece that lifts out of a shape appears in that shape.
pub proof fn occurs_around(part: Shape, piece: Shape, shape: Shape, rules: Rules) {
  require part.occurs_in(piece, rules), piece.lifts_out_of(shape, rules)
  claim part.occurs_in(shape, rules)
}

// What appears in a symbol has all that lifts out of it there too.
pub proof fn piece_occurs_too(piece: Shape, shape: Shape, symbol: Shape, rules: Rules) {
  require rules.are_closed(), piece.lifts_out_of(shape, rules), shape.occurs_in(symbol, rules)
  claim piece.occurs_in(symbol, rules)

  fits_in_place(piece, shape, rules)
  occurs_in_turn(piece, shape, symbol, rules)
}

// The steps that a part lands on are a copy of it just if it appears there.
pub proof fn copies_are_places(shape: Shape, drawn: Shape, part: Shape, rules: Rules) {
  claim shape.has_copy(drawn, part, rules)
    == (not part.steps.is_empty() and drawn.is_cut_from(shape) and any placement: Placement {
      drawn.is_image_of(part, placement) and part.sits_in(shape, placement, rules)
    })

  prove every placement: Placement {
    if drawn.is_cut_from(shape) and drawn.is_image_of(part, placement) {
      drawn.steps.is_empty() == part.steps.is_empty()
        and part.fits(shape, placement)
        and part.is_clear_in(shape, placement) == drawn.stands_alone_in(shape)
    }
  } by {
    image_is_clear(part, shape, drawn, placement)
  }
}

proof fn fits_in_turn(a: Shape, b: Shape, c: Shape, first: Placement, next: Placement) {
  require a.fits(b, first), b.fits(c, next)
  claim a.fits(c, first.then(next))

  prove every x in a.steps {
    every y in b.steps {
      every z in c.steps {
        if first.lands(x, y) and next.lands(y, z) { first.then(next).lands(x, z) }
      }
    }
  } by {
    mirrors.lands_in_turn(first, next, x, y, z)
  }
}

// A piece of a piece is a piece.
pub proof fn occurs_in_turn(a: Shape, b: Shape, c: Shape, rules: Rules) {
  require rules.are_closed(), a.occurs_in(b, rules), b.occurs_in(c, rules)
  claim a.occurs_in(c, rules)

  prove every first: Placement {
    every next: Placement {
      if a.sits_in(b, first, rules) and b.sits_in(c, next, rules) {
        a.sits_in(c, first.then(next), rules)
      }
    }
  } by {
    mirrors.placements_combine(rules.orientations, first, next)
    if rules.parts_stand_apart { clear_in_turn(a, b, c, first, next) }
  }
}

// A connected part can't be spread over several groups.
pub proof fn fits_one_group(part: Shape, shape: Shape, group: Shape, placement: Placement) {
  require part.is_connected(), part.fits(shape, placement), group.stands_alone_in(shape)
  require any step in part.steps { group.covers(step, placement) }
  claim part.fits(group, placement)

  spec side = part.steps.keys().filter(step => group.covers(step, placement))
  prove every step in part.steps { side.has(step) == group.covers(step, placement) }
  prove every a in part.steps {
    every b in part.steps {
      every on_a in group.steps {
        every on_b in shape.steps {
          if placement.lands(a, on_a) and placement.lands(b, on_b) and a.touches(b) {
            group.steps.has(on_b)
          }
        }
      }
    }
  } by {
    mirrors.keeps_touching(placement, a, b, on_a, on_b)
  }

  prove every a in part.steps {
    every b in part.steps {
      if a.touches(b) and group.covers(a, placement) { group.covers(b, placement) }
    }
  }

  prove part.sets_apart(side)
}

// If a part is in two shapes, some placement of one on the other lines those copies up.
pub proof fn copies_line_up(part: Shape, shape: Shape, symbol: Shape, rules: Rules) {
  require rules.are_closed(), not part.steps.is_empty()
  require part.occurs_in(shape, rules), part.occurs_in(symbol, rules)

  spec is_lined_up = any placement: Placement {
    rules.orientations.has(placement.orientation)
      and any own in shape.steps { symbol.covers(own, placement) }
      and shape.shares(part, symbol, placement, rules.orientations)
  }

  claim is_lined_up

  prove every inside: Placement {
    every onto: Placement {
      if rules.orientations.has(inside.orientation)
          and part.fits(shape, inside)
          and rules.orientations.has(onto.orientation)
          and part.fits(symbol, onto) {
        is_lined_up
      }
    }
  } by {
    spec placement = inside.undone().then(onto)
    mirrors.placements_combine(rules.orientations, inside.undone(), onto)
    prove every step in part.steps {
      every own in shape.steps {
        every target in symbol.steps {
          if inside.lands(step, own) and onto.lands(step, target) { placement.lands(own, target) }
        }
      }
    } by {
      mirrors.lands_back(inside, step, own)
      mirrors.lands_in_turn(inside.undone(), onto, own, step, target)
    }

    prove every step in part.steps {
      any own in shape.steps { inside.lands(step, own) and symbol.covers(own, placement) }
    }

    prove shape.covers(part.steps.key_at(0), inside)
  }
}

// One of the copies is where the placement puts the part.
spec fn has_image(part: Shape, placement: Placement, copies: [Shape]) -> Bool {
  any drawn in copies { drawn.is_image_of(part, placement) }
}

proof fn copy_is_listed(shape: Shape, drawn: Shape, part: Shape, rules: Rules, copies: [Shape]) {
  require shape.has_copy(drawn, part, rules)
  require part.steps.is_empty() or every placement: Placement {
    if part.sits_in(shape, placement, rules) { has_image(part, placement, copies) }
  }

  claim any found in copies { found.has_same_steps(drawn) }

  copies_are_places(shape, drawn, part, rules)
  prove every placement: Placement {
    every found in copies {
      if drawn.is_image_of(part, placement) and found.is_image_of(part, placement) {
        found.has_same_steps(drawn)
      }
    }
  } by {
    mirrors.lands_once(placement)
  }
}

proof fn fits_in_no_fewer(part: Shape, targets: [Stroke], placement: Placement) {
  require every step in part.steps {
    any target in targets { placement.lands(step, target) }
  }

  claim part.steps.size <= targets.size

  prove every a in part.steps {
    every b in part.steps {
      every target in targets {
        if placement.lands(a, target) and placement.lands(b, target) { a == b }
      }
    }
  } by {
    mirrors.lands_back(placement, a, target)
    mirrors.lands_back(placement, b, target)
    mirrors.lands_once(placement.undone())
  }

  pigeonhole_in_range(
    part.steps.keys(),
    step => targets.find_where(target => placement.lands(step, target)) else 0,
    0,
    targets.size,
  )
}

pub proof fn piece_is_no_larger(part: Shape, shape: Shape, rules: Rules) {
  claim if part.occurs_in(shape, rules) { part.steps.size <= shape.steps.size }

  prove every placement: Placement {
    if part.fits(shape, placement) { part.steps.size <= shape.steps.size }
  } by {
    fits_in_no_fewer(part, shape.steps.keys(), placement)
  }
}

pub proof fn whole_is_in_no_piece(whole: Shape, piece: Shape, lost: Stroke, rules: Rules) {
  require piece.is_cut_from(whole), whole.steps.has(lost), not piece.steps.has(lost)
  claim not whole.occurs_in(piece, rules)

  spec others = whole.steps.keys().filter(step => step != lost)
  prove every step in piece.steps { others.has(step) }
  prove every placement: Placement {
    if whole.fits(piece, placement) { whole.steps.size <= others.size }
  } by {
    fits_in_no_fewer(whole, others, placement)
  }
}

pub proof fn stays_in_one_group(part: Shape, shape: Shape, group: Shape, step: Stroke) {
  require part.is_connected(), part.is_cut_from(shape), group.stands_alone_in(shape)
  require part.steps.has(step), group.steps.has(step)
  claim part.is_cut_from(group)

  prove part.sets_apart(group.steps.keys())
}

pub proof fn copy_occurs_in_its_part(shape: Shape, drawn: Shape, part: Shape, rules: Rules) {
  require rules.are_closed(), shape.has_copy(drawn, part, rules)
  claim drawn.occurs_in(part, rules)

  prove every placement: Placement {
    if rules.orientations.has(placement.orientation) and drawn.is_image_of(part, placement) {
      drawn.occurs_in(part, rules)
    }
  } by {
    image_goes_back(part, drawn, placement)
  }
}

pub proof fn rest_lifts_out(rest: Shape, whole: Shape, taken: Shape, rules: Rules) {
  require taken.lifts_out_of(whole, rules), rest.is_cut_from(whole)
  require every step in whole.steps { rest.steps.has(step) == not taken.steps.has(step) }
  claim rest.lifts_out_of(whole, rules)
}

// Those of the shape's steps that are in the list.
pub spec fn Shape.keeping(self, kept: [Stroke]) -> Shape {
  opaque

  claim every step: Stroke {
    result.steps.has(step) == (@steps.has(step) and kept.has(step))
  }

  var steps = copy @steps
  steps.retain(step => kept.has(step))
  Shape { steps }
}

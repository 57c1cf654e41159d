part of shapes

proof fn labeled_piece_is_connected(steps: [Stroke], labels: [Int], label: Int, piece: Shape) {
  require touching.are_joined(steps, labels), touching.share_labels(steps, labels, steps.size)
  require piece.has_label(label, steps, labels), steps.size <= 1 << 48
  claim piece.is_connected()

  prove every a in piece.steps {
    every b in steps {
      if a.touches(b) { piece.steps.has(b) }
    }
  }

  prove every group: List<Stroke> {
    if piece.sets_apart(group) {
      every a in piece.steps {
        every b in piece.steps { group.has(a) == group.has(b) }
      }
    }
  } by {
    spec inside = steps.filter(step => piece.steps.has(step) and group.has(step))
    prove every step in steps {
      inside.has(step) == (piece.steps.has(step) and group.has(step))
    }

    prove touching.is_apart(inside, steps)
    prove every a in piece.steps {
      0 <= label < steps.size and inside.has(a) == inside.has(steps[label])
    }
  }
}

pub proof fn fits_in_place(part: Shape, shape: Shape, rules: Rules) {
  claim part.fits(shape, mirrors.in_place) == part.is_cut_from(shape)
  claim if part.is_cut_from(shape) and rules.are_closed() { part.occurs_in(shape, rules) }
}

proof fn fits_in_turn(a: Shape, b: Shape, c: Shape, first: Placement, next: Placement) {
  require a.fits(b, first), b.fits(c, next)
  claim a.fits(c, first.then(next))

  prove every x in a.steps {
    every y in b.steps {
      every z in c.steps {
        if first.lands(x, y) and next.lands(y, z) { first.then(next).lands(x, z) }
      }
    }
  } by {
    mirrors.lands_in_turn(first, next, x, y, z)
  }
}

// A piece of a piece is a piece.
pub proof fn occurs_in_turn(a: Shape, b: Shape, c: Shape, rules: Rules) {
  require rules.are_closed(), a.occurs_in(b, rules), b.occurs_in(c, rules)
  claim a.occurs_in(c, rules)

  prove every first: Placement {
    every next: Placement {
      if rules.orientations.has(first.orientation)
          and a.fits(b, first)
          and rules.orientations.has(next.orientation)
          and b.fits(c, next) {
        a.occurs_in(c, rules)
      }
    }
  } by {
    fits_in_turn(a, b, c, first, next)
  }
}

// A connected part can't be spread over several pieces.
pub proof fn fits_one_piece(part: Shape, shape: Shape, piece: Shape, placement: Placement) {
  require part.is_connected(), part.fits(shape, placement), piece.stands_alone_in(shape)
  require any step in part.steps { piece.covers(step, placement) }
  claim part.fits(piece, placement)

  spec group = part.steps.keys().filter(step => piece.covers(step, placement))
  prove every step in part.steps { group.has(step) == piece.covers(step, placement) }
  prove every a in part.steps {
    every b in part.steps {
      every on_a in piece.steps {
        every on_b in shape.steps {
          if placement.lands(a, on_a) and placement.lands(b, on_b) and a.touches(b) {
            piece.steps.has(on_b)
          }
        }
      }
    }
  } by {
    mirrors.keeps_touching(placement, a, b, on_a, on_b)
  }

  prove every a in part.steps {
    every b in part.steps {
      if a.touches(b) and piece.covers(a, placement) { piece.covers(b, placement) }
    }
  }

  prove part.sets_apart(group)
}

// If a part is in two shapes, some placement of one on the other lines those copies up.
pub proof fn copies_line_up(part: Shape, shape: Shape, symbol: Shape, rules: Rules) {
  require rules.are_closed(), not part.steps.is_empty()
  require part.occurs_in(shape, rules), part.occurs_in(symbol, rules)

  spec is_lined_up = any placement: Placement {
    rules.orientations.has(placement.orientation)
      and any own in shape.steps { symbol.covers(own, placement) }
      and shape.shares(part, symbol, placement, rules.orientations)
  }

  claim is_lined_up

  prove every inside: Placement {
    every onto: Placement {
      if rules.orientations.has(inside.orientation)
          and part.fits(shape, inside)
          and rules.orientations.has(onto.orientation)
          and part.fits(symbol, onto) {
        is_lined_up
      }
    }
  } by {
    spec placement = inside.undone().then(onto)
    mirrors.placements_combine(rules.orientations, inside.undone(), onto)
    prove every step in part.steps {
      every own in shape.steps {
        every target in symbol.steps {
          if inside.lands(step, own) and onto.lands(step, target) { placement.lands(own, target) }
        }
      }
    } by {
      mirrors.lands_back(inside, step, own)
      mirrors.lands_in_turn(inside.undone(), onto, own, step, target)
    }

    prove every step in part.steps {
      any own in shape.steps { inside.lands(step, own) and symbol.covers(own, placement) }
    }

    prove shape.covers(part.steps.key_at(0), inside)
  }
}

// If the placement puts the part on this shape, one of the copies is where it lands.
spec fn Shape.has_image(self, part: Shape, placement: Placement, copies: [Shape]) -> Bool {
  not part.fits(self, placement) or any drawn in copies { drawn.is_image_of(part, placement) }
}

proof fn copy_is_listed(shape: Shape, drawn: Shape, part: Shape, rules: Rules, copies: [Shape]) {
  require shape.has_copy(drawn, part, rules)
  require part.steps.is_empty() or every placement: Placement {
    if rules.orientations.has(placement.orientation) { shape.has_image(part, placement, copies) }
  }

  claim any found in copies { found.has_same_steps(drawn) }

  prove not part.steps.is_empty()
  prove every placement: Placement {
    every found in copies {
      if drawn.is_image_of(part, placement) and found.is_image_of(part, placement) {
        found.has_same_steps(drawn)
      }
    }
  } by {
    mirrors.lands_once(placement)
  }
}

pub proof fn piece_is_no_larger(part: Shape, shape: Shape, rules: Rules) {
  claim if part.occurs_in(shape, rules) { part.steps.size <= shape.steps.size }

  prove every placement: Placement {
    if part.fits(shape, placement) { part.steps.size <= shape.steps.size }
  } by {
    prove every a in part.steps {
      every b in part.steps {
        every target in shape.steps {
          if placement.lands(a, target) and placement.lands(b, target) { a == b }
        }
      }
    } by {
      mirrors.lands_back(placement, a, target)
      mirrors.lands_back(placement, b, target)
      mirrors.lands_once(placement.undone())
    }

    spec targets = shape.steps.keys()
    pigeonhole_in_range(
      part.steps.keys(),
      step => targets.find_where(target => placement.lands(step, target)) else 0,
      0,
      targets.size,
    )
  }
}

pub proof fn stays_in_one_piece(part: Shape, shape: Shape, piece: Shape, step: Stroke) {
  require part.is_connected(), part.is_cut_from(shape), piece.stands_alone_in(shape)
  require part.steps.has(step), piece.steps.has(step)
  claim part.is_cut_from(piece)

  prove part.sets_apart(piece.steps.keys())
}

pub proof fn copy_occurs_in_its_part(shape: Shape, drawn: Shape, part: Shape, rules: Rules) {
  require rules.are_closed(), shape.has_copy(drawn, part, rules)
  claim drawn.occurs_in(part, rules)

  prove every placement: Placement {
    if rules.orientations.has(placement.orientation) and drawn.is_image_of(part, placement) {
      drawn.occurs_in(part, rules)
    }
  } by {
    prove drawn.fits(part, placement.undone())
  }
}

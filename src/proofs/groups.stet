part of shapes

proof fn touching_carries_back(
  placement: Placement,
  a: Stroke,
  b: Stroke,
  on_a: Stroke,
  on_b: Stroke,
) {
  require placement.lands(a, on_a), placement.lands(b, on_b), on_a.touches(on_b)
  claim a.touches(b)

  mirrors.keeps_touching(placement.undone(), on_a, on_b, a, b)
}

// A copy that stands clear in a shape that stands clear does so too.
proof fn clear_in_turn(a: Shape, b: Shape, c: Shape, first: Placement, next: Placement) {
  require a.fits(b, first), a.is_clear_in(b, first), b.is_clear_in(c, next), b.fits(c, next)
  claim a.is_clear_in(c, first.then(next))

  spec both = first.then(next)
  prove every x in a.steps {
    every y in b.steps {
      every z in c.steps {
        if first.lands(x, y) and next.lands(y, z) { both.lands(x, z) }
      }
    }
  } by {
    mirrors.lands_in_turn(first, next, x, y, z)
  }

  prove every z in c.steps {
    if a.reaches(z, both) {
      any y in b.steps { a.reaches(y, first) and next.lands(y, z) }
    }
  } by {
    mirrors.lands_once(both)
  }

  prove every y in b.steps {
    every near in b.steps {
      every z in c.steps {
        every beside in c.steps {
          if a.reaches(y, first)
              and next.lands(y, z)
              and next.lands(near, beside)
              and z.touches(beside) {
            a.reaches(beside, both)
          }
        }
      }
    }
  } by {
    touching_carries_back(next, y, near, z, beside)
    prove a.reaches(near, first)
  }

  prove every z in c.steps {
    every beside in c.steps {
      if a.reaches(z, both) and z.touches(beside) { a.reaches(beside, both) }
    }
  }
}

// A part stands clear just where the steps that it lands on stand alone.
pub proof fn image_is_clear(part: Shape, symbol: Shape, drawn: Shape, placement: Placement) {
  require drawn.is_cut_from(symbol), drawn.is_image_of(part, placement)
  claim part.fits(symbol, placement)
  claim part.is_clear_in(symbol, placement) == drawn.stands_alone_in(symbol)

  prove every target in symbol.steps { part.reaches(target, placement) == drawn.steps.has(target) }
}

proof fn image_goes_back(part: Shape, drawn: Shape, placement: Placement) {
  require drawn.is_image_of(part, placement)
  claim part.is_image_of(drawn, placement.undone())
}

// A part that fits a shape fills it exactly when they're the same size.
proof fn same_size_fills(part: Shape, shape: Shape, placement: Placement) {
  claim shape.is_image_of(part, placement)
    == (part.fits(shape, placement) and part.steps.size == shape.steps.size)

  if part.fits(shape, placement) {
    spec targets = shape.steps.keys()
    fits_in_no_fewer(part, targets, placement)
    if shape.is_image_of(part, placement) {
      fits_in_no_fewer(shape, part.steps.keys(), placement.undone())
    }

    prove every at, target in targets {
      if not part.reaches(target, placement) { part.steps.size < shape.steps.size }
    } by {
      fits_in_no_fewer(part, targets.without(at), placement)
    }
  }
}

// A connected part that stands clear is on the whole of one group.
proof fn clear_part_fills_a_group(
  part: Shape,
  symbol: Shape,
  groups: [Shape],
  placement: Placement,
) {
  require symbol.has_groups(groups), not part.steps.is_empty(), part.is_connected()
  require part.fits(symbol, placement), part.is_clear_in(symbol, placement)
  claim any group in groups { group.is_image_of(part, placement) }

  spec anchor = part.steps.key_at(0)
  prove every group in groups {
    if group.covers(anchor, placement) { group.is_image_of(part, placement) }
  } by {
    fits_one_group(part, symbol, group, placement)
    spec reached = group.steps.keys().filter(step => part.reaches(step, placement))
    prove every step in group.steps { reached.has(step) == part.reaches(step, placement) }
    prove group.sets_apart(reached)
  }
}

// Whole groups of a shape that stands clear do so too.
proof fn group_is_clear(group: Shape, part: Shape, symbol: Shape, placement: Placement) {
  require group.stands_alone_in(part),
    part.fits(symbol, placement),
    part.is_clear_in(symbol, placement)
  claim group.fits(symbol, placement) and group.is_clear_in(symbol, placement)

  prove every step in group.steps {
    every near in part.steps {
      every target in symbol.steps {
        every beside in symbol.steps {
          if placement.lands(step, target)
              and placement.lands(near, beside)
              and target.touches(beside) {
            group.steps.has(near)
          }
        }
      }
    }
  } by {
    touching_carries_back(placement, step, near, target, beside)
  }

  prove every target in symbol.steps {
    every beside in symbol.steps {
      if group.reaches(target, placement) and target.touches(beside) {
        group.reaches(beside, placement)
      }
    }
  } by {
    prove part.reaches(beside, placement)
  }
}

// A shape stands alone in another exactly when it splits none of that one's groups.
proof fn splits_no_group(drawn: Shape, symbol: Shape, groups: [Shape]) {
  require symbol.has_groups(groups), drawn.is_cut_from(symbol)
  claim drawn.stands_alone_in(symbol) == every group in groups {
    group.is_cut_from(drawn) or every step in group.steps { not drawn.steps.has(step) }
  }

  prove every group in groups {
    every step in group.steps {
      if drawn.stands_alone_in(symbol) and drawn.steps.has(step) { group.is_cut_from(drawn) }
    }
  } by {
    stays_in_one_group(group, symbol, drawn, step)
  }
}

// The shape is those of the groups that the placement puts on the whole of one of the targets.
spec fn Shape.is_shared(self, groups: [Shape], targets: [Shape], placement: Placement) -> Bool {
  every step: Stroke {
    @steps.has(step) == any group in groups {
      group.steps.has(step) and group.fills_one_of(targets, placement)
    }
  }
}

spec fn Shape.fills_one_of(self, targets: [Shape], placement: Placement) -> Bool {
  opaque
  any target in targets { target.is_image_of(self, placement) }
}

proof fn shared_groups_are_clear(
  shared: Shape,
  shape: Shape,
  groups: [Shape],
  symbol: Shape,
  targets: [Shape],
  placement: Placement,
) {
  require shape.has_groups(groups),
    symbol.has_groups(targets),
    shared.is_shared(groups, targets, placement)
  claim shared.stands_alone_in(shape)
  claim shared.fits(symbol, placement) and shared.is_clear_in(symbol, placement)

  prove every group in groups {
    every target in targets {
      if target.is_image_of(group, placement) {
        group.fits(symbol, placement) and group.is_clear_in(symbol, placement)
      }
    }
  } by {
    image_is_clear(group, symbol, target, placement)
  }

  prove every step in shared.steps {
    any group in groups {
      group.steps.has(step)
        and group.is_cut_from(shared)
        and group.fits(symbol, placement)
        and group.is_clear_in(symbol, placement)
    }
  }
}

// If a part stands clear in two shapes, lining those copies up puts whole groups on whole groups.
proof fn clear_copies_line_up(
  part: Shape,
  shape: Shape,
  groups: [Shape],
  symbol: Shape,
  targets: [Shape],
  inside: Placement,
  onto: Placement,
) {
  require shape.has_groups(groups), symbol.has_groups(targets)
  require part.fits(shape, inside), part.is_clear_in(shape, inside)
  require part.fits(symbol, onto), part.is_clear_in(symbol, onto)

  spec placement = inside.undone().then(onto)
  claim every group in groups {
    every step in group.steps {
      if part.reaches(step, inside) { group.fills_one_of(targets, placement) }
    }
  }

  prove every group in groups {
    every step in group.steps {
      if part.reaches(step, inside) { group.fills_one_of(targets, placement) }
    }
  } by {
    reached_group_goes_back(part, shape, group, step, inside)
    fits_in_turn(group, part, symbol, inside.undone(), onto)
    clear_in_turn(group, part, symbol, inside.undone(), onto)
    clear_part_fills_a_group(group, symbol, targets, placement)
  }
}

// A group that a clear copy of a part is on is itself a clear copy of some of that part.
proof fn reached_group_goes_back(
  part: Shape,
  shape: Shape,
  group: Shape,
  step: Stroke,
  placement: Placement,
) {
  require part.fits(shape, placement), part.is_clear_in(shape, placement)
  require group.is_connected(), group.stands_alone_in(shape)
  require group.steps.has(step), part.reaches(step, placement)
  claim group.fits(part, placement.undone()) and group.is_clear_in(part, placement.undone())

  spec reached = group.steps.keys().filter(each => part.reaches(each, placement))
  prove every each in group.steps { reached.has(each) == part.reaches(each, placement) }
  prove every each in group.steps { part.reaches(each, placement) }
  prove every own in part.steps {
    every target in shape.steps {
      if placement.lands(own, target) { placement.undone().lands(target, own) }
    }
  }

  prove every own in part.steps {
    every near in part.steps {
      every target in group.steps {
        every beside in shape.steps {
          if placement.undone().lands(target, own)
              and placement.lands(near, beside)
              and own.touches(near) {
            group.steps.has(beside)
          }
        }
      }
    }
  } by {
    mirrors.keeps_touching(placement, own, near, target, beside)
  }
}

spec fn holds_at(by_placement: Map<Placement, Shape>, placement: Placement, step: Stroke) -> Bool {
  by_placement.get(placement) is some(shape) and shape.steps.has(step)
}

spec fn are_matched_up(
  by_placement: Map<Placement, Shape>,
  groups: [Shape],
  targets: [Shape],
  orientations: [Orientation],
) -> Bool {
  every placement: Placement {
    by_placement.has(placement)
      == (orientations.has(placement.orientation)
        and any group in groups { group.fills_one_of(targets, placement) })
  } and every placement, shared in by_placement { shared.is_shared(groups, targets, placement) }
}

pub proof fn copy_is_untouched(part: Shape, symbol: Shape, rules: Rules) {
  require rules.parts_stand_apart, not part.steps.is_empty(), part.occurs_in(symbol, rules)
  claim symbol.has_untouched_copy(part)

  prove every placement: Placement {
    if part.sits_in(symbol, placement, rules) { symbol.has_untouched_copy(part) }
  } by {
    spec drawn = symbol.steps.keys().filter(step => part.reaches(step, placement))
    prove every step in symbol.steps { drawn.has(step) == part.reaches(step, placement) }
  }
}

part of mirrors

// Orientations that no permitted reflection leads out of include all of the permitted ones.
proof fn reaches_all(reached: [Orientation], permitted: [Mirror]) {
  require reached.has(Orientation {})
  require every orientation in reached {
    every mirror: Mirror {
      if permitted.has(mirror) { reached.has(orientation.followed_by(mirror)) }
    }
  }

  claim every orientation: Orientation {
    if permits(permitted, orientation) { reached.has(orientation) }
  }
}

spec fn Orientation.then(self, next: Orientation) -> Orientation {
  Orientation {
    swaps_axes: @swaps_axes != next.swaps_axes,
    flips_x: (if next.swaps_axes { @flips_y } else { @flips_x }) != next.flips_x,
    flips_y: (if next.swaps_axes { @flips_x } else { @flips_y }) != next.flips_y,
  }
}

spec fn Orientation.undone(self) -> Orientation {
  if @swaps_axes { Orientation { ..self, flips_x: @flips_y, flips_y: @flips_x } } else { self }
}

spec fn Orientation.of_shift(self, shift: Shift) -> Shift {
  (x, y) = if @swaps_axes { (shift.y, shift.x) } else { (shift.x, shift.y) }
  Shift { x: if @flips_x { -x } else { x }, y: if @flips_y { -y } else { y } }
}

// The limit only applies to a pair that puts no point of the grid on another.
pub spec fn Placement.then(self, next: Placement) -> Placement {
  opaque
  first = next.orientation.of_shift(@shift)
  limit = 2 * grid.max_coordinate
  Placement {
    orientation: @orientation.then(next.orientation),
    shift: Shift {
      x: max(-limit, min(first.x + next.shift.x, limit)),
      y: max(-limit, min(first.y + next.shift.y, limit)),
    },
  }
}

pub spec fn Placement.undone(self) -> Placement {
  opaque
  orientation = @orientation.undone()
  Placement { orientation, shift: orientation.of_shift(Shift { x: -@shift.x, y: -@shift.y }) }
}

// Leaves a shape where it is.
pub const in_place = Placement { orientation: Orientation {}, shift: Shift { x: 0, y: 0 } }

pub proof fn placements_combine(orientations: [Orientation], first: Placement, next: Placement) {
  require are_closed(orientations),
    orientations.has(first.orientation),
    orientations.has(next.orientation)
  claim orientations.has(first.then(next).orientation)
    and orientations.has(first.undone().orientation)
}

pub proof fn lands_in_turn(first: Placement, next: Placement, a: Stroke, b: Stroke, c: Stroke) {
  require first.lands(a, b), next.lands(b, c)
  claim first.then(next).lands(a, c)

  prove every x: Point {
    every y: Point {
      every z: Point {
        if first.puts(x, y) and next.puts(y, z) { first.then(next).puts(x, z) }
      }
    }
  }
}

pub proof fn lands_back(placement: Placement, a: Stroke, b: Stroke) {
  require placement.lands(a, b)
  claim placement.undone().lands(b, a)
}

proof fn keeps_area(placement: Placement, a: Stroke, image: Stroke, point: Point, placed: Point) {
  require placement.lands(a, image), placement.puts(point, placed)

  spec turn = placement.orientation
  spec is_flipped =
    (turn.swaps_axes != turn.flips_x) != (turn.flips_y != placement.puts(a.from, image.to))
  claim image.area_with(placed) == if is_flipped { -a.area_with(point) } else { a.area_with(point) }
}

proof fn keeps_division(placement: Placement, a: Stroke, b: Stroke, on_a: Stroke, on_b: Stroke) {
  require placement.lands(a, on_a), placement.lands(b, on_b), a.divides(b)
  claim on_a.divides(on_b)

  spec is_forward = placement.puts(b.from, on_b.from)
  keeps_area(placement, a, on_a, b.from, if is_forward { on_b.from } else { on_b.to })

  // The other end's area changes sign just when that one's does.
  keeps_area(placement, a, on_a, b.to, if is_forward { on_b.to } else { on_b.from })
}

pub proof fn keeps_touching(
  placement: Placement,
  a: Stroke,
  b: Stroke,
  on_a: Stroke,
  on_b: Stroke,
) {
  require placement.lands(a, on_a), placement.lands(b, on_b), a.touches(b)
  claim on_a.touches(on_b)

  // Steps that cross each divide the other.
  if a.divides(b) and b.divides(a) {
    keeps_division(placement, a, b, on_a, on_b)
    keeps_division(placement, b, a, on_b, on_a)
  }
}

pub proof fn lands_once(placement: Placement) {
  claim every stroke: Stroke {
    every a: Stroke {
      every b: Stroke {
        if placement.lands(stroke, a) and placement.lands(stroke, b) { a == b }
      }
    }
  }
}

proof fn lands_further_along(
  placement: Placement,
  step: Stroke,
  target: Stroke,
  other: Stroke,
  onto: Stroke,
  times: Int,
) {
  spec turn = placement.orientation

  require placement.lands(step, target), other.is_moved_along(step, times)
  require onto.is_moved_along(
    target,
    if turn.of_point(step.from) < turn.of_point(step.to) { times } else { -times },
  )

  claim placement.lands(other, onto)
}

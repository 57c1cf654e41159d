// The reflections that a puzzle can permit, and the ways that they let a shape be put down.
part proofs/mirrors

import ./grid { Point, Shift, Stroke }

pub table Mirror | word: Str {
  left_right     | "left-right"
  up_down        | "up-down"
  diagonal       | "diagonal"
  antidiagonal   | "antidiagonal"
}

// One of the grid's eight symmetries. The axes are swapped before they're flipped.
pub data Orientation { swaps_axes: Bool = false, flips_x: Bool = false, flips_y: Bool = false }

// A shape is put down by orienting it about 0,0 and then shifting it.
pub data Placement { orientation: Orientation, shift: Shift }

// What a puzzle's reflections permit, alone or combined. The proof of `orientations` shows that
// these are just the orientations that a series of them can reach.
pub spec fn permits(permitted: [Mirror], orientation: Orientation) -> Bool {
  (left_right, up_down) = (permitted.has(:left_right), permitted.has(:up_down))
  (diagonal, antidiagonal) = (permitted.has(:diagonal), permitted.has(:antidiagonal))

  // Two mirrors at 45 degrees to each other make a quarter turn, and so every other orientation.
  if (left_right or up_down) and (diagonal or antidiagonal) { return true }
  match (orientation.swaps_axes, orientation.flips_x, orientation.flips_y) {
    (false, false, false) => true
    (false, true, false) => left_right
    (false, false, true) => up_down
    (false, true, true) => (left_right and up_down) or (diagonal and antidiagonal)
    (true, false, false) => diagonal
    (true, true, true) => antidiagonal
    (true, true, false) | (true, false, true) => false
  }
}

// The list has each orientation that the reflections permit, and no other.
pub spec fn are_permitted(orientations: [Orientation], permitted: [Mirror]) -> Bool {
  every orientation: Orientation {
    orientations.has(orientation) == permits(permitted, orientation)
  }
}

// A copy of a copy of a shape is a copy of that shape, and a shape is a copy of each of its copies.
pub spec fn are_closed(orientations: [Orientation]) -> Bool {
  opaque
  orientations.has(Orientation {}) and every first in orientations {
    orientations.has(first.undone())
      and every next in orientations { orientations.has(first.then(next)) }
  }
}

spec fn Mirror.reflected(self, point: Point) -> Point {
  match self {
    :left_right => Point { x: -point.x, y: point.y }
    :up_down => Point { x: point.x, y: -point.y }
    :diagonal => Point { x: point.y, y: point.x }
    :antidiagonal => Point { x: -point.y, y: -point.x }
  }
}

fn Orientation.followed_by(self, mirror: Mirror) -> Orientation {
  claim every point: Point { result.of_point(point) == mirror.reflected(@of_point(point)) }

  swapped = Orientation { swaps_axes: not @swaps_axes, flips_x: @flips_y, flips_y: @flips_x }
  match mirror {
    :left_right => Orientation { ..self, flips_x: not @flips_x }
    :up_down => Orientation { ..self, flips_y: not @flips_y }
    :diagonal => swapped
    :antidiagonal => Orientation { ..swapped, flips_x: not @flips_y, flips_y: not @flips_x }
  }
}

// Returns every orientation that a series of these reflections can reach, with the upright one
// first. The search relies on that: a copy of a copy of a shape has to be a copy of that shape.
pub fn orientations(permitted: [Mirror]) -> List<Orientation> {
  claim are_permitted(result, permitted) and are_closed(result)

  var reached: List<Orientation> = [Orientation {}], done = 0
  while done < reached.size {
    invariant every orientation in reached { permits(permitted, orientation) }
    invariant every orientation in reached[..done] {
      every mirror: Mirror {
        if permitted.has(mirror) { reached.has(orientation.followed_by(mirror)) }
      }
    }

    for mirror in Mirror.all {
      if permitted.has(mirror) { reached.push_unique(reached[done].followed_by(mirror)) }
    }

    done += 1
  }

  proof reaches_all(reached, permitted)
  reached
}

spec fn Placement.puts(self, point: Point, image: Point) -> Bool {
  across = if @orientation.swaps_axes { point.y } else { point.x }
  down = if @orientation.swaps_axes { point.x } else { point.y }
  image.x - @shift.x == (if @orientation.flips_x { -1 } else { 1 }) * across
    and image.y - @shift.y == (if @orientation.flips_y { -1 } else { 1 }) * down
}

// The placement puts the stroke exactly on the target, either way round.
pub spec fn Placement.lands(self, stroke: Stroke, target: Stroke) -> Bool {
  opaque
  (@puts(stroke.from, target.from) and @puts(stroke.to, target.to))
    or (@puts(stroke.from, target.to) and @puts(stroke.to, target.from))
}

fn Orientation.of_point(self, point: Point) -> Point {
  (x, y) = if @swaps_axes { (point.y, point.x) } else { (point.x, point.y) }
  Point { x: if @flips_x { -x } else { x }, y: if @flips_y { -y } else { y } }
}

// Returns the placement in this orientation that puts `stroke` on `target`, if there is one.
pub fn Orientation.aligning(self, stroke: Stroke, target: Stroke) -> Placement? {
  claim every placement: Placement {
    (result == placement) == (placement.orientation == self and placement.lands(stroke, target))
  }

  oriented = Stroke.between(@of_point(stroke.from), @of_point(stroke.to))
  if oriented.span() != target.span() { return none }
  Placement { orientation: self, shift: oriented.from.shift_to(target.from) }
}

// If a placement in this orientation puts a step on a target, it puts the steps before and after
// that one on the targets before and after.
pub spec fn Orientation.keeps_pace(self, steps: [Stroke], targets: [Stroke]) -> Bool {
  opaque
  every placement: Placement {
    every i, step in steps {
      every j, target in targets {
        every k, other in steps {
          if placement.orientation == self
              and 0 <= j + k - i < targets.size
              and placement.lands(step, target) {
            placement.lands(other, targets[j + k - i])
          }
        }
      }
    }
  }
}

// Returns the target's steps, in the order that this orientation would put the stroke's on them.
pub fn Orientation.steps_along(self, stroke: Stroke, target: Stroke) -> List<Stroke> {
  claim every step: Stroke { result.has(step) == target.has_step(step) }
  claim result.size > 0 and @keeps_pace(stroke.steps(), result)

  steps = target.steps()
  is_forward = @of_point(stroke.from) < @of_point(stroke.to)
  along = if is_forward { steps } else { steps.reversed() }
  spec own = stroke.steps()
  prove every placement: Placement {
    every i, step in own {
      every j, onto in along {
        every k, other in own {
          if placement.orientation == self
              and 0 <= j + k - i < along.size
              and placement.lands(step, onto) {
            placement.lands(other, along[j + k - i])
          }
        }
      }
    }
  } by {
    spec way = if is_forward { 1 } else { -1 }
    prove is_forward == (@of_point(step.from) < @of_point(step.to))
    prove other.is_moved_along(step, k - i)
    prove along[j + k - i].is_moved_along(onto, way * (k - i))
    lands_further_along(placement, step, onto, other, along[j + k - i], k - i)
  }

  along
}

// Returns none if the stroke would leave the grid.
pub fn Placement.of_stroke(self, stroke: Stroke) -> Stroke? {
  claim every target: Stroke { (result == target) == @lands(stroke, target) }

  from = try @orientation.of_point(stroke.from).shifted(@shift)
  to = try @orientation.of_point(stroke.to).shifted(@shift)
  Stroke.between(from, to)
}

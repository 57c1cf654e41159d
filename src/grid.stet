// Grid points, and the straight strokes between them.

// The range is the same on both sides of 0, so that a reflection never leaves it.
pub const max_coordinate = 32_767

pub type Coordinate = Int where -max_coordinate <= it <= max_coordinate

// x grows to the right, and y grows downward.
pub data Point { x: Coordinate, y: Coordinate }

pub Point is Ordered

// How far one point is from another.
pub data Shift { x: Distance, y: Distance }

pub type Distance = Int where -2 * max_coordinate <= it <= 2 * max_coordinate

// A stroke has no direction, so its ends are kept in order.
pub data Stroke { from: Point, to: Point } where from < to

pub Stroke is Ordered

// Returns none if that's off the grid.
pub fn Point.at(x: Int, y: Int) -> Point? {
  Point { x: try Coordinate.of(x), y: try Coordinate.of(y) }
}

pub fn Point.shifted(self, shift: Shift) -> Point? { Point.at(@x + shift.x, @y + shift.y) }

pub fn Point.shift_to(self, other: Point) -> Shift { Shift { x: other.x - @x, y: other.y - @y } }

pub fn Stroke.between(a: Point, b: Point) -> Stroke {
  require a != b

  if a < b { Stroke { from: a, to: b } } else { Stroke { from: b, to: a } }
}

pub fn Stroke.span(self) -> Shift { @from.shift_to(@to) }

// Cuts the stroke at every grid point that it passes through. However a line was entered, it has
// the same steps.
pub fn Stroke.steps(self) -> List<Stroke> {
  span = @span()
  count = span.x.gcd(span.y)
  dx = span.x / count
  dy = span.y / count
  List.filled_by(count, i => Stroke {
    from: Point { x: @from.x + i * dx, y: @from.y + i * dy },
    to: Point { x: @from.x + (i + 1) * dx, y: @from.y + (i + 1) * dy },
  })
}

// Returns 1 or -1 for the side of the stroke's line that the point is on, or 0 if it's on the line.
fn Stroke.side_of(self, point: Point) -> Int {
  along = @span()
  across = @from.shift_to(point)
  (along.x * across.y - along.y * across.x).sign()
}

// Says whether two steps touch. Neither has a grid point inside it, so they can only share an end
// or cross between grid points.
pub fn steps_touch(a: Stroke, b: Stroke) -> Bool {
  if a.from == b.from or a.from == b.to or a.to == b.from or a.to == b.to { return true }
  a.side_of(b.from) * a.side_of(b.to) < 0 and b.side_of(a.from) * b.side_of(a.to) < 0
}

// Grid points, and the straight strokes between them.

// The range is the same on both sides of 0, so that a reflection never leaves it.
pub const max_coordinate = 32_767

pub type Coordinate = Int where -max_coordinate <= it <= max_coordinate

// x grows to the right, and y grows downward.
pub data Point { x: Coordinate, y: Coordinate }

pub Point is Ordered

// How far one point is from another.
pub data Shift { x: Distance, y: Distance }

pub type Distance = Int where -2 * max_coordinate <= it <= 2 * max_coordinate

// A stroke has no direction, so its ends are kept in order.
pub data Stroke { from: Point, to: Point } where from < to

pub Stroke is Ordered

// Returns none if that's off the grid.
pub fn Point.at(x: Int, y: Int) -> Point? {
  Point { x: try Coordinate.of(x), y: try Coordinate.of(y) }
}

pub fn Point.shifted(self, shift: Shift) -> Point? { Point.at(@x + shift.x, @y + shift.y) }

pub fn Point.shift_to(self, other: Point) -> Shift { Shift { x: other.x - @x, y: other.y - @y } }

pub fn Stroke.between(a: Point, b: Point) -> Stroke {
  require a != b

  if a < b { Stroke { from: a, to: b } } else { Stroke { from: b, to: a } }
}

pub fn Stroke.span(self) -> Shift { @from.shift_to(@to) }

// Cuts the stroke at every grid point that it passes through. However a line was entered, it has
// the same steps.
pub fn Stroke.steps(self) -> List<Stroke> {
  claim every step: Stroke { result.has(step) == @has_step(step) }
  claim every step in result { step.is_step() } by { steps_are_steps(self, step) }
  claim result.size == @step_count()
  claim every i, step in result {
    step.from.x == @from.x + i * @step_x()
      and step.from.y == @from.y + i * @step_y()
      and step.to.x == @from.x + (i + 1) * @step_x()
      and step.to.y == @from.y + (i + 1) * @step_y()
  }

  span = @span()
  count = span.x.gcd(span.y)
  dx = span.x / count
  dy = span.y / count
  List.filled_by(count, i => Stroke {
    from: Point { x: @from.x + i * dx, y: @from.y + i * dy },
    to: Point { x: @from.x + (i + 1) * dx, y: @from.y + (i + 1) * dy },
  })
}

// Returns 1 or -1 for the side of the stroke's line that the point is on, or 0 if it's on the line.
fn Stroke.side_of(self, point: Point) -> Int {
  along = @span()
  across = @from.shift_to(point)
  (along.x * across.y - along.y * across.x).sign()
}

// Twice the area of the triangle that the stroke makes with the point, signed by the point's side.
pub spec fn Stroke.area_with(self, point: Point) -> Int {
  (@to.x - @from.x) * (point.y - @from.y) - (@to.y - @from.y) * (point.x - @from.x)
}

// The other stroke's ends are on opposite sides of this one's line.
pub spec fn Stroke.divides(self, other: Stroke) -> Bool {
  @area_with(other.from) < 0 < @area_with(other.to)
    or @area_with(other.to) < 0 < @area_with(other.from)
}

pub spec fn Stroke.touches(self, other: Stroke) -> Bool {
  opaque
  @from == other.from
    or @from == other.to
    or @to == other.from
    or @to == other.to
    or (@divides(other) and other.divides(self))
}

// Says whether two steps touch. Neither has a grid point inside it, so they can only share an end
// or cross between grid points.
pub fn steps_touch(a: Stroke, b: Stroke) -> Bool {
  claim result == a.touches(b)

  if a.from == b.from or a.from == b.to or a.to == b.from or a.to == b.to { return true }
  a.side_of(b.from) * a.side_of(b.to) < 0 and b.side_of(a.from) * b.side_of(a.to) < 0
}

spec fn Stroke.step_count(self) -> Int { (@to.x - @from.x).gcd(@to.y - @from.y) }
spec fn Stroke.step_x(self) -> Int { (@to.x - @from.x) / @step_count() }
spec fn Stroke.step_y(self) -> Int { (@to.y - @from.y) / @step_count() }

// The stroke has no grid point inside it.
pub spec fn Stroke.is_step(self) -> Bool {
  opaque
  @step_count() == 1
}

spec fn Stroke.has_step_at(self, i: Int, step: Stroke) -> Bool {
  step.from.x == @from.x + i * @step_x()
    and step.from.y == @from.y + i * @step_y()
    and step.to.x == @from.x + (i + 1) * @step_x()
    and step.to.y == @from.y + (i + 1) * @step_y()
}

pub spec fn Stroke.has_step(self, step: Stroke) -> Bool {
  opaque
  any i in 0..@step_count() { @has_step_at(i, step) }
}

// The step is where the other would be after going its own length this many times.
pub spec fn Stroke.is_moved_along(self, other: Stroke, times: Int) -> Bool {
  opaque
  @span() == other.span()
    and @from.x == other.from.x + times * other.span().x
    and @from.y == other.from.y + times * other.span().y
}

// The stroke is made of steps that each go as far as this.
pub spec fn Stroke.advances_by(self, span: Shift) -> Bool {
  opaque
  @step_x() == span.x and @step_y() == span.y
}

proof fn steps_are_steps(stroke: Stroke, step: Stroke) {
  require stroke.has_step(step)
  claim step.is_step()

  step_is_smallest(stroke)
}

pub proof fn step_is_its_only_step(step: Stroke) {
  require step.is_step()
  claim step.advances_by(step.span())
  claim every other: Stroke { step.has_step(other) == (other == step) }
}

pub proof fn stroke_grows_by_a_step(stroke: Stroke, next: Stroke) {
  require stroke.advances_by(next.span()), stroke.to == next.from

  spec longer = Stroke { from: stroke.from, to: next.to }
  claim longer.advances_by(next.span())
  claim every step: Stroke {
    longer.has_step(step) == (stroke.has_step(step) or step == next)
  }

  step_is_smallest(stroke)
  spec count = stroke.step_count() + 1
  prove longer.span().x == count * stroke.step_x() and longer.span().y == count * stroke.step_y()
  gcd_scales(stroke.step_x(), stroke.step_y(), count)
  prove longer.step_count() == count
  prove longer.step_x() == stroke.step_x() and longer.step_y() == stroke.step_y()
  prove longer.has_step_at(count - 1, next)
}

// A stroke that's drawn in two aligned halves has the same steps as one that's drawn whole.
pub proof fn halves_make_the_whole(first: Stroke, second: Stroke) {
  require first.to == second.from
  require first.span().x * second.span().y == first.span().y * second.span().x
  claim Stroke { from: first.from, to: second.to }.steps() == first.steps() + second.steps()

  spec whole = Stroke { from: first.from, to: second.to }
  parallel_steps_match(first, second)
  step_is_smallest(first)
  spec count = first.step_count() + second.step_count()
  prove whole.span().x == count * first.step_x() and whole.span().y == count * first.step_y()
  gcd_scales(first.step_x(), first.step_y(), count)
  prove whole.step_count() == count
}

proof fn step_is_smallest(stroke: Stroke) {
  claim stroke.span().x == stroke.step_count() * stroke.step_x()
  claim stroke.span().y == stroke.step_count() * stroke.step_y()
  claim stroke.step_x().gcd(stroke.step_y()) == 1

  gcd_scales(stroke.step_x(), stroke.step_y(), stroke.step_count())
}

proof fn parallel_steps_match(a: Stroke, b: Stroke) {
  require a.span().x * b.span().y == a.span().y * b.span().x
  claim a.step_x() == b.step_x() and a.step_y() == b.step_y()

  // Scaled by each other's length along one axis, the two strokes are equal.
  spec a_length = if a.span().x > 0 { a.span().x } else { a.span().y }
  spec b_length = if a.span().x > 0 { b.span().x } else { b.span().y }
  prove b_length * a.span().x == a_length * b.span().x
    and b_length * a.span().y == a_length * b.span().y
  gcd_scales(a.span().x, a.span().y, b_length)
  gcd_scales(b.span().x, b.span().y, a_length)
  spec scale = b_length * a.step_count()
  prove scale == a_length * b.step_count() and scale > 0
  prove scale * a.step_x() == scale * b.step_x() and scale * a.step_y() == scale * b.step_y()
}

proof fn gcd_scales(x: Distance, y: Distance, times: Distance) {
  require times > 0, x != 0 or y != 0
  claim (times * x).gcd(times * y) == times * x.gcd(y)

  spec small = x.gcd(y)
  spec large = (times * x).gcd(times * y)
  spec extra = large / (times * small)
  prove large == times * (small * extra) and extra >= 1
  prove x == (times * x / large) * (small * extra) and y == (times * y / large) * (small * extra)
  prove x % (small * extra) == 0 and y % (small * extra) == 0

  // So small * extra divides both numbers, and nothing above their greatest divisor can.
  prove extra == 1
}

// Every point of a step sorts between its ends, so it can't touch one that starts after it ends.
pub proof fn later_step_is_clear(a: Stroke, b: Stroke) {
  require b.from > a.to
  claim not a.touches(b)

  // Where the two lines cross is a weighted mean of either one's ends.
  spec b_from = a.area_with(b.from)
  spec b_to = a.area_with(b.to)
  spec a_to = b.area_with(a.to)

  // The two means agree on x.
  prove b_to * (b.from.x - a.to.x) - b_from * (b.to.x - a.to.x) == a_to * (a.to.x - a.from.x)

  // The same goes for y, which settles it if all four ends are in one column.
  prove b_to * (b.from.y - a.to.y) - b_from * (b.to.y - a.to.y) == a_to * (a.to.y - a.from.y)
}

pub proof fn touching_is_mutual(a: Stroke, b: Stroke) {
  about a.touches(b)
  claim a.touches(b) == b.touches(a)
}

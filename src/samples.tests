// Shapes for the tests, written out or generated.
import random
import ./grid { Point, Stroke }
import ./shapes { Shape }

fn point(text: Str) -> Point {
  [x, y] = text.split(',').filter_map(number => number.to_int()) else panic("not a point")
  Point { x, y }
}

// Reads what Shape.outline writes, as well as paths of more than two points.
pub fn shape(paths: Str) -> Shape {
  var strokes = List<Stroke>()
  for path in paths.split(';') {
    points = path.words().map(point)
    for i in 1..points.size { strokes.push(Stroke.between(points[i - 1], points[i])) }
  }

  Shape.of(strokes)
}

// Writes a row of upright steps, the first of which goes down from x,y.
pub fn ticks(count: Int, x: Int = 0, y: Int = 0) -> Text {
  List.filled_by(count, i => "{x + i},{y} {x + i},{y + 1}").join("; ")
}

// Writes a level spine from 0,0, with a tick below each of its first points.
pub fn comb(length: Int, teeth: Int) -> Text { "0,0 {length},0; {ticks(teeth)}" }

// The grid is small, so that generated strokes often meet, overlap and recur.
pub type Small = Int where 0 <= it <= 3

pub data Line { x1: Small, y1: Small, x2: Small, y2: Small }

// Leaves out the lines that have no length.
pub fn strokes_of(lines: [Line]) -> List<Stroke> {
  lines.filter_map(line => {
    from = Point { x: line.x1, y: line.y1 }
    to = Point { x: line.x2, y: line.y2 }
    if from == to { none } else { Stroke.between(from, to) }
  })
}

// Draws up to `count` short strokes on a grid of 3 by 3 points.
pub fn scribble(edit rng: random.Rng, count: Int) -> Shape {
  var strokes = List<Stroke>()
  for _ in 0..count {
    from = Point { x: rng.below(2), y: rng.below(2) }
    (x, y, dx, dy) = match rng.below(12) {
      0..=3 => (0, rng.below(2), 1, 0)
      4..=7 => (rng.below(2), 0, 0, 1)
      8 | 9 => (0, 0, 1, 1)
      10 => (0, 1, 1, -1)
      else => (-from.x, 0, 2, 1)
    }

    start = Point { x: from.x + x, y: from.y + y }
    strokes.push(Stroke.between(start, Point { x: start.x + dx, y: start.y + dy }))
  }

  Shape.of(strokes)
}

// Some of these are pieces or reflections of others.
const letters = ["0,0 1,0", "0,0 0,1", "0,0 1,1", "0,0 1,0 1,1", "1,0 0,0 0,1", "0,0 1,1; 0,1 1,0"]

// Draws `count` letters in the corners of a grid of 4 by 4 points, and now and then a stroke that
// may touch them.
pub fn spaced_letters(edit rng: random.Rng, count: Int) -> Shape {
  var corners = [(0, 0), (2, 0), (0, 2), (2, 2)], strokes = List<Stroke>()
  rng.shuffle(edit corners)
  for (x, y) in corners[..count] {
    // The simplest letters are the commonest, so that they often recur.
    letter = shape(letters[rng.below(1 + rng.below(letters.size))])
    for step in letter.steps {
      strokes.push(Stroke {
        from: Point { x: step.from.x + x, y: step.from.y + y },
        to: Point { x: step.to.x + x, y: step.to.y + y },
      })
    }
  }

  if rng.below(4) == 0 { strokes.append(scribble(edit rng, 1).strokes()) }
  Shape.of(strokes)
}

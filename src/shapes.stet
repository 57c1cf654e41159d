// A shape is the ink that some strokes leave, with no record of how they were entered.
import ./grid { Stroke }

// Each step runs from one grid point to the next one on its line.
pub type Shape { pub readonly steps: Set<Stroke> }

pub fn Shape.of(strokes: [Stroke]) -> Shape {
  // Sorting keeps the order of entry from deciding which copy of a part gets reported.
  Shape { steps: Set.of(strokes.flat_map(stroke => stroke.steps()).sorted()) }
}

// Returns the fewest strokes that draw the shape, in order.
pub fn Shape.strokes(self) -> List<Stroke> {
  var strokes = List<Stroke>()
  for first in @steps.keys().sorted() {
    span = first.span()
    before = first.from.shifted(grid.Shift { x: -span.x, y: -span.y })
    if before is some(from) and @steps.has(Stroke { from, to: first.from }) { continue }

    var end = first.to
    while end.shifted(span) is some(to) and @steps.has(Stroke { from: end, to }) { end = to }
    strokes.push(Stroke { from: first.from, to: end })
  }

  strokes
}

// Writes the shape's strokes, as in "0,0 2,0; 1,0 1,3".
pub fn Shape.outline(self) -> Text {
  @strokes().map(stroke => "{stroke.from.x},{stroke.from.y} {stroke.to.x},{stroke.to.y}").join("; ")
}

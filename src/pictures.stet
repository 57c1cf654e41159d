// Draws a shape in plain text, with an o at each grid point that it passes through.
import ./grid { Point, Stroke }
import ./shapes { Shape }

// A character is about twice as tall as it is wide, so these make a cell look square.
const columns_per_cell = 4
const rows_per_cell = 2

// A shape that's wider or taller than this wouldn't fit on a terminal.
const max_cells = 16

type Canvas { corner: Point, rows: List<List<u8>> }

// Returns the point's column and row.
fn Canvas.locate(self, point: Point) -> (Int, Int) {
  offset = @corner.shift_to(point)
  (offset.x * columns_per_cell, offset.y * rows_per_cell)
}

fn Canvas.mark(edit self, column: Int, row: Int, symbol: u8) {
  edit cell = @rows[row][column]
  cell = if cell == ' ' or cell == symbol { symbol } else { 'X' }
}

fn Canvas.draw(edit self, step: Stroke) {
  (left, start) = @locate(step.from)
  (right, end) = @locate(step.to)
  if start == end {
    for column in left + 1..right { @mark(column, start, '-') }
    return
  }

  symbol: u8 = if left == right { '|' } else if start < end { '\\' } else { '/' }
  height = (end - start).abs()
  for i in 1..height {
    column = left + ((right - left) * i + height / 2) / height
    @mark(column, start + i * (end - start).sign(), symbol)
  }
}

// Returns the picture's lines, or none if the shape is empty or too large.
pub fn draw(shape: Shape) -> List<Text>? {
  points = shape.steps.keys().flat_map(step => [step.from, step.to])
  xs = points.map(point => point.x)
  ys = points.map(point => point.y)
  corner = Point { x: try xs.min(), y: try ys.min() }
  extent = corner.shift_to(Point { x: try xs.max(), y: try ys.max() })
  if extent.x > max_cells or extent.y > max_cells { return none }

  blank_row = List.filled(extent.x * columns_per_cell + 1, u8(' '))
  var canvas = Canvas { corner, rows: List.filled(extent.y * rows_per_cell + 1, blank_row) }
  for step in shape.steps { canvas.draw(step) }
  for point in points {
    (column, row) = canvas.locate(point)
    canvas.rows[row][column] = 'o'
  }

  canvas.rows.map(row => row.trim_end().utf8_lossy())
}

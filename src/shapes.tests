import ./samples { Line, shape, strokes_of }

test "aligned halves are the same as the whole" {
  expect shape("0,0 1,0; 1,0 2,0") == shape("0,0 2,0")
  expect shape("4,2 2,1; 0,0 2,1") == shape("0,0 4,2")
  expect shape("0,0 0,3; 0,2 0,5; 0,0 0,1") == shape("0,0 0,5")
}

test "halves with a bend or a gap aren't" {
  expect shape("0,0 1,0 2,1") != shape("0,0 2,1")
  expect shape("0,0 1,0; 2,0 3,0").outline() == "0,0 1,0; 2,0 3,0"
}

test "a stroke at any slope can be cut at any grid point on it" {
  for dx in -6..=6 {
    for dy in -6..=6 {
      if dx == 0 and dy == 0 { continue }
      for cut in 1..5 {
        whole = "1,-2 {1 + 5 * dx},{-2 + 5 * dy}"
        middle = "{1 + cut * dx},{-2 + cut * dy}"
        halves = shape("{1 + 5 * dx},{-2 + 5 * dy} {middle}; 1,-2 {middle}")
        expect halves == shape(whole)
        expect halves.strokes().size == 1
      }
    }
  }
}

test "a stroke may cross the whole grid" {
  expect shape("32767,-32767 -32767,32767").outline() == "-32767,32767 32767,-32767"
}

test "a shape's strokes draw it again" (lines: List<Line>) {
  drawn = Shape.of(strokes_of(lines))
  expect Shape.of(drawn.strokes()) == drawn
  expect drawn.strokes().size <= lines.size
}

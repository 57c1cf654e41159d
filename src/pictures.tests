import ./samples { Line, shape, strokes_of }

test "straight and slanted strokes are drawn" {
  lines = draw(shape("-1,5 -1,6 1,6 2,5; 0,5 1,6")) else panic("no picture")
  expect lines == [`o   o       o`, `|     \   /`, `o---o---o`]
}

test "strokes that cross between grid points make an X" {
  lines = draw(shape("0,0 1,1; 0,1 1,0")) else panic("no picture")
  expect lines == ["o   o", "  X", "o   o"]
}

test "a shape that's too large isn't drawn" {
  expect draw(shape("0,0 16,16")) is not none
  expect draw(shape(each("0,0 17,0", "0,0 0,17"))) is none
}

test "each grid point of a shape is marked once" (lines: List<Line>) {
  drawn = Shape.of(strokes_of(lines))
  points = Set.of(drawn.steps.keys().flat_map(step => [step.from, step.to]))
  expect (draw(drawn) else []).sum(line => line.count("o")) == points.size
}

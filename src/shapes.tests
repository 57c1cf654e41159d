import random
import ./mirrors { Mirror }
import ./model
import ./puzzles { Settings }
import ./samples { Line, shape, spaced_letters, strokes_of }

test "aligned halves are the same as the whole" {
  expect shape("0,0 1,0; 1,0 2,0") == shape("0,0 2,0")
  expect shape("4,2 2,1; 0,0 2,1") == shape("0,0 4,2")
  expect shape("0,0 0,3; 0,2 0,5; 0,0 0,1") == shape("0,0 0,5")
}

test "halves with a bend or a gap aren't the same as the whole" {
  expect shape("0,0 1,0 2,1") != shape("0,0 2,1")
  expect shape("0,0 1,0; 2,0 3,0").outline() == "0,0 1,0; 2,0 3,0"
}

test "a stroke at any slope can be cut at any grid point on it" {
  for dx in -6..=6 {
    for dy in -6..=6 {
      if dx == 0 and dy == 0 { continue }
      for cut in 1..5 {
        whole = "1,-2 {1 + 5 * dx},{-2 + 5 * dy}"
        middle = "{1 + cut * dx},{-2 + cut * dy}"
        halves = shape("{1 + 5 * dx},{-2 + 5 * dy} {middle}; 1,-2 {middle}")
        expect halves == shape(whole)
        expect halves.strokes().size == 1
      }
    }
  }
}

test "a stroke may cross the whole grid" {
  expect shape("32767,-32767 -32767,32767").outline() == "-32767,32767 32767,-32767"
}

test "a shape's strokes draw it again" (lines: List<Line>) {
  drawn = Shape.of(strokes_of(lines))
  expect Shape.of(drawn.strokes()) == drawn
  expect drawn.strokes().size <= lines.size
}

test "a repeated shape is dropped however it was put together, but a shifted one isn't" {
  halves = Shape.union_of([shape("1,0 2,0"), shape("0,0 1,0")])
  expect distinct([shape("0,0 2,0"), shape("0,1 2,1"), halves])
    == [shape("0,0 2,0"), shape("0,1 2,1")]
}

fn appears(part: Str, symbol: Str, permitted: [Mirror], is_apart: Bool = false) -> Bool {
  settings = Settings { mirrors: permitted, parts_stand_apart: is_apart }
  shape(part).appears_in(shape(symbol), settings.rules())
}

test "a shape is found after a shift, and inside longer strokes" {
  expect appears("0,0 0,1 1,1", "7,-5 7,0; 5,-2 9,-2", [])
  expect not appears("0,0 0,2 1,2", "0,0 0,1 2,1", [])
  expect appears("-32767,-32767 -32766,-32767", "32766,32767 32767,32767", [])
}

table image(mirror: Mirror) -> Str {
  :left_right   => "1,0 1,2 0,2"
  :up_down      => "0,2 0,0 1,0"
  :diagonal     => "0,0 2,0 2,1"
  :antidiagonal => "0,0 0,1 2,1"
}

test "a reflection counts only if it's the permitted one" {
  drawn = each(Mirror.all)
  permitted = each(Mirror.all)
  expect not appears("0,0 0,2 1,2", image(drawn), [])
  expect appears("0,0 0,2 1,2", image(drawn), [permitted]) == (drawn == permitted)
}

test "two reflections make a turn" {
  expect appears("0,0 0,2 1,2", "0,0 1,0 1,2", [:left_right, :up_down])
  expect not appears("0,0 0,2 1,2", "0,0 1,0 1,2", [:left_right])
  expect mirrors.orientations([:left_right, :up_down]).size == 4
  expect mirrors.orientations([:left_right, :diagonal]).size == 8
}

test "each set of reflections permits just the orientations that the model's does" {
  permitted = Mirror.all.filter(_ => each(false, true))
  settings = Settings { mirrors: permitted }
  turned = ["0,0 0,2 1,2", "0,0 1,0 1,2", "0,1 2,1 2,0", "0,1 0,0 2,0"]
  for drawn in turned + Mirror.all.map(mirror => image(mirror)) {
    expect appears("0,0 0,2 1,2", drawn, permitted)
      == model.appears(model.ink_of(shape("0,0 0,2 1,2")), model.ink_of(shape(drawn)), settings)
  }
}

test "finding a shape agrees with trying every shift" (
  part: [Line; 2],
  symbol: List<Line>,
  permitted: List<Mirror>,
) {
  small = Shape.of(strokes_of(part))
  large = Shape.of(strokes_of(symbol))
  settings = Settings { mirrors: permitted }
  expect small.appears_in(large, settings.rules())
    == model.appears(model.ink_of(small), model.ink_of(large), settings)
}

test "when parts stand apart, a shape isn't found where a stroke continues, meets or crosses it" {
  touched = each("0,0 2,2", "0,0 1,1 2,0", "0,0 1,1; 0,2 2,0", "0,0 1,1; 0,1 1,0")
  expect appears("0,0 1,1", touched, [])
  expect not appears("0,0 1,1", touched, [], is_apart: true)

  // One clear copy is enough, before or after the other.
  expect appears("0,0 1,1", "{touched}; {each("-3,0 -2,1", "5,0 6,1")}", [], is_apart: true)
}

test "a shape with a gap needs each of its groups clear, whatever is between them" {
  expect appears("0,0 1,0; 0,2 1,2", "5,0 6,0; 4,1 7,1; 5,2 6,2", [], is_apart: true)
  expect not appears("0,0 1,0; 0,2 1,2", "5,0 6,0; 5,2 7,2; 9,9 10,9", [], is_apart: true)
}

test "the copies that stand clear are those of trying every shift" (seed: u32) {
  var rng = random.new(seed)
  permitted = Mirror.all.filter(_ => rng.below(4) == 0)
  settings = Settings { mirrors: permitted, parts_stand_apart: true }
  rules = settings.rules()
  symbol = spaced_letters(edit rng, 4)
  for count in [1, 1, 1, 2, 2, 2] {
    part = spaced_letters(edit rng, count)
    expected = model.copies(model.ink_of(part), model.ink_of(symbol), settings)
    found = symbol.copies_of(part, rules).map(drawn => model.ink_of(drawn).sorted())
    expect Set.of(found) == Set.of(expected)
    expect part.appears_in(symbol, rules) == not expected.is_empty()
  }
}

fn groups_of(paths: Str) -> List<Text> {
  shape(paths).groups().map(group => group.outline()).sorted()
}

test "strokes that meet or cross are one group" {
  expect groups_of("0,0 2,0; 1,0 1,1") == ["0,0 2,0; 1,0 1,1"]
  expect groups_of("0,0 1,1; 0,1 1,0") == ["0,0 1,1; 0,1 1,0"]
  expect groups_of("0,0 2,1; 1,0 1,1") == ["0,0 2,1; 1,0 1,1"]
}

test "strokes that only come close are separate groups" {
  expect groups_of("0,0 1,0; 2,0 3,0") == ["0,0 1,0", "2,0 3,0"]
  expect groups_of("0,0 2,1; 1,1 1,2") == ["0,0 2,1", "1,1 1,2"]
}

test "the groups are the model's" (lines: [Line; 5]) {
  drawn = Shape.of(strokes_of(lines))
  groups = drawn.groups().map(model.ink_of)
  expect groups.flatten().sorted() == model.ink_of(drawn).sorted()
  for i, group in groups {
    expect model.is_connected(group)
    for other in groups[..i] { expect not model.is_connected(group + other) }
  }
}

test "an overlap is what two shapes share in one placement" {
  corner = shape("0,0 0,1 1,1")
  cross = shape("5,4 5,6; 4,5 6,5")
  overlaps = corner.placements_on(cross, mirrors.orientations([]))
    .map(placement => corner.overlap(cross, placement).outline())
  expect overlaps.sorted() == ["0,0 0,1", "0,0 0,1; 0,1 1,1", "0,1 1,1"]
}

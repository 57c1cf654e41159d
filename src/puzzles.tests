import random
import ./generators { file_of, invent_puzzle }
import ./samples { scribble, shape }

const sample = """
  # A comment
  mirror left-right, diagonal
  allow gaps
  parts stand apart
  unwritten singular,  present   tense

  example big river: water,  very   big  # another comment
    0,0 0,2 1,2
    -1,0 1,0; 3,3 4,5
  test A:
    0,0 1,1
  example 2: k#, a:
  0,0 1,0
  """

test "reads each kind of line" {
  expect read(sample) == Puzzle {
    settings: Settings {
      mirrors: [:left_right, :diagonal],
      allows_gaps: true,
      parts_stand_apart: true,
      unwritten: ["singular", "present tense"],
    },
    examples: [
      Symbol {
        name: "big river",
        features: ["water", "very big"],
        shape: shape("0,0 0,2 1,2; -1,0 1,0; 3,3 4,5"),
      },
      Symbol { name: "2", features: ["k#", "a:"], shape: shape("0,0 1,0") },
    ],
    tests: [Symbol { name: "A", features: [], shape: shape("0,0 1,1") }],
  }
}

test "a byte-order mark, CR LF and tabs make no difference" {
  expect read("\u{feff}" + sample.replace("\n", "\r\n").replace(" ", "\t")) == read(sample)
}

test "accents match however they're encoded, but capitals differ" {
  expect read("example 1: e\u{301}, T, t\n0,0 1,0").examples[0].features == ["\u{e9}", "T", "t"]
}

test "a no-break space or a zero-width space doesn't make another feature" {
  feature = each("water\u{a0}# a comment", "water\u{200b}")
  expect read("example 1: {feature}\n0,0 1,0").examples[0].features == ["water"]
}

fn chars_where(is_wanted: fn(Char) -> Bool) -> List<Char> {
  List.filled_by(0x110000, code => code).filter_map(code => Char.of(u32(code))).filter(is_wanted)
}

test "every kind of space is a space" {
  for space in chars_where(c => unicode.category(c) == :space_separator) {
    expect read(sample.replace(" ", "{space}")) == read(sample)
  }
}

// Marks that change the direction of text are refused in a name, since the report prints it.
test "an invisible character makes no difference, wherever it is" {
  for mark in chars_where(c => unicode.is_default_ignorable(c) and not c.is_unsafe_to_print()) {
    expect read(sample.char_list().map(c => "{mark}{c}").join("")) == read(sample)
  }
}

fn mistake_in(file: [u8]) -> (Int, Problem)? {
  _ = read(file) catch mistake { return (mistake.line_number, mistake.problem) }
  none
}

test "a mistake in a heading or a setting is refused with its line" {
  expect mistake_in("") == (1, :no_examples)
  expect mistake_in("test A: x\n0,0 1,0\n") == (2, :no_examples)
  expect mistake_in([u8('\n'), 0xff]) == (2, :not_utf8)
  expect mistake_in("exmaple 1: x") == (1, :unknown_word("exmaple"))
  expect mistake_in("mirror sideways") == (1, :unknown_mirror("sideways"))
  expect mistake_in(each("mirror", "mirror ,")) == (1, :no_mirror)
  expect mistake_in(each("allow", "allow turns")) == (1, :unknown_allowance)
  expect mistake_in(
    "example 1: x\n0,0 1,0\n" + each("mirror up-down", "allow gaps", "parts stand apart")
  ) == (3, :late_setting)
  expect mistake_in(each("example", "example 1 x", "test : x")) == (1, :bad_heading)
  expect mistake_in("example 1: \u{1b}[2J") == (1, :control_character)
  expect mistake_in("example 1: x\n0,0 1,0\ntest 1: x") == (3, :name_taken("1"))
  expect mistake_in("example 1: x,,y") == (1, :blank_feature)
  expect mistake_in("example 1: x, x") == (1, :repeated_feature("x"))
  expect mistake_in("example 1: x\nexample 2: y\n0,0 1,0") == (1, :no_strokes("1"))
}

test "parts stand apart only if a line says so, and it may say so twice" {
  symbol = "example 1: x\n0,0 1,0"
  expect not read(symbol).settings.parts_stand_apart
  expect read(
    "parts stand apart\nparts  stand apart  # again\n" + symbol
  ).settings.parts_stand_apart
}

test "a line that starts with 'parts' and isn't the setting is refused, wherever it is" {
  line = each("parts", "parts apart", "parts stand", "parts stand apart too", "parts 0,0 1,0")
  expect mistake_in(line) == (1, :bad_parts_line)
  expect mistake_in("example 1: x\n0,0 1,0\n" + line) == (3, :bad_parts_line)
}

test "lines of unwritten features add up, and may repeat each other" {
  symbol = "example 1: x\n0,0 1,0"
  expect read(symbol).settings.unwritten == []
  expect read(
    "unwritten e\u{301}, x\nallow gaps\nunwritten X, \u{e9}\n" + symbol
  ).settings.unwritten == ["\u{e9}", "x", "X"]
}

test "a list of unwritten features can't be empty or late" {
  expect mistake_in(each("unwritten", "unwritten  ", "unwritten #a")) == (1, :no_unwritten_feature)
  expect mistake_in("{each("example", "test")} 1: x\n0,0 1,0\nunwritten {each("x", "", "x,,y")}")
    == (3, :late_setting)
}

test "a list of unwritten features has the same refusals as a heading's" {
  (list, problem) = each(
    ("x,,y", Problem.blank_feature),
    ("x,", :blank_feature),
    (",", :blank_feature),
    ("x,#1", :hash_feature),
    ("x, y, x", :repeated_feature("x")),
    ("\u{1b}[2J", :control_character),
    ("x 0,0 1,2", :stroke_in_heading),
  )

  expect mistake_in("{each("unwritten", "example 1:")} {list}") == (1, problem)
}

test "a feature can't start with a #, but can have one" {
  features = each("#1", "#", " x,#1", " x ,#1, y", "\u{200b}#1")
  expect mistake_in("{each("example", "test")} a:{features}\n0,0 1,0") == (1, :hash_feature)
  expect read("example a:k#,x#1 #2\n0,0 1,0").examples[0].features == ["k#", "x#1"]
}

test "a mistake in a stroke is refused with its line" {
  expect mistake_in("0,0 1,0") == (1, :stroke_without_symbol)
  expect mistake_in("example 1: x\n" + each("0,0", "0,0 0,0", "0,0 1,0;")) == (2, :no_length)
  point = each("1", "1,", "1,2,3", "0.5,1", "32768,0", "0,-32768", "99999999999999999999,0")
  expect mistake_in("example 1: x\n0,0 {point}") == (2, :bad_point(point))
}

test "strokes on a heading's line are refused, but numbers can be features" {
  expect mistake_in("example 1: water 0,0 1,2\n0,0 0,1") == (1, :stroke_in_heading)
  expect read("example 1: tone 1,2,3 plural\n0,0 0,1").examples[0].features.size == 3
  expect read("example 1: 1,2 dual\n0,0 0,1").examples[0].features == ["1", "2 dual"]
}

test "a list is refused for a stroke just when it has two points in a row, whatever is around them" (
  seed: u32,
) {
  var rng = random.new(seed)
  for start in ["example 1: ", "example 1:", "test 1: ", "unwritten "] {
    // A word isn't a coordinate, even if it starts or ends with a digit.
    are_numbers = List.filled_by(4 + rng.below(4), _ => rng.below(8) > 0)
    gaps = [" ", ";", " ; ", "\t;;"]
    joints = List.filled_by(are_numbers.size - 1, _ => match rng.below(8) {
      0..=3 => ","
      4..=6 => gaps[rng.below(gaps.size)]
      else => [", ", " ,", ",;"][rng.below(3)]
    })

    var line = copy start, has_two_points = false
    for i, is_number in are_numbers {
      if i > 0 { line.add(joints[i - 1]) }
      line.add(if is_number { "{i - 2}" } else { ["x{i}", "{i}x"][rng.below(2)] })
      if i >= 3 and are_numbers[i - 3..i + 1].all(each => each) {
        if joints[i - 3] == "," and gaps.has(joints[i - 2]) and joints[i - 1] == "," {
          has_two_points = true
        }
      }
    }

    expected: (Int, Problem)? = if has_two_points { (1, :stroke_in_heading) } else { none }
    rest = if start == "unwritten " { "" } else { "0,0 1,0\n" }
    expect mistake_in("{line}\n{rest}example 2: x\n0,0 1,0") == expected
  }
}

test "a symbol with no strokes is reported before a later mistake" {
  expect mistake_in("example 1: x\nexample 2: y\n0,0 0,0") == (1, :no_strokes("1"))
}

const faulty_lines = [
  "exmaple 2: x",
  "mirror up-down",
  "example 2 x",
  "example 1: y",
  "test A: x, x",
  "test B: x",
  "0,0 1",
  "0,0 0,0",
]

test "of any two mistakes, the first is reported" {
  file = "example 1: x\n0,0 1,0\n{each(faulty_lines)}\nexample 3: y\n0,0 0,1\n"
  expect mistake_in(file) is some((3, _))
  expect mistake_in(file + each(faulty_lines)) == mistake_in(file)
}

// Each has one of the things that can be wrong with what follows a heading's first word.
const faulty_headings: List<List<u8>> = [
  concat([""]),
  concat([" 2 y"]),
  concat([" : y"]),
  concat([" 1: y"]),
  concat([" 2: y,"]),
  concat([" 2: y, y"]),
  concat([" 2: y,#1"]),
  concat([" 2: y 0,0 1,0"]),
  concat([" 2: \u{1b}"]),
  concat([" 2: y\r0,0 1,0"]),
  concat([" 2: y # ", [u8(0xff)]]),
]

test "a symbol with no strokes is reported first, whatever is wrong with the next heading" {
  start = each("example", "test", " \u{feff}ex\u{ad}ample\u{a0}")
  heading = concat([start, each(faulty_headings)])
  expect mistake_in(concat(["example 1: x\n0,0 1,0\n", heading])) is some((3, _))

  between = each("", "\n", "# 0,0 1,0\n", "# test 3: z\n")
  expect mistake_in(concat(["example 1: x\n", between, heading, "\n0,0 1,0"]))
    == (1, :no_strokes("1"))
}

test "a symbol with no strokes is reported first, whatever bytes the next heading has" (
  rest: List<u8>,
) {
  file = concat(["example 1: x\n{each("example", "test")} ", rest])
  expect mistake_in(file) == (1, :no_strokes("1"))
}

test "having no features is only reported if the file has no other mistake" {
  expect mistake_in("example a:\n  0,0 1,0\nexample b:\n  0,0 0,x\n") == (4, :bad_point("0,x"))

  rest = "\n0,0 1,0\n{each(faulty_lines)}"
  expect mistake_in("example 1:" + rest) is some((3, _))
  expect mistake_in("example 1:" + rest) == mistake_in("example 1: x" + rest)
}

test "a line break that isn't LF or CR LF is refused with its line" {
  expect mistake_in("example 1: x\n0,0 1,0\r0,1 1,1") == (2, :stray_line_break)
  expect mistake_in("example 1: x\n0,0 1,0\n# Tests\rtest A: z\r0,0 3,1") == (3, :stray_line_break)
}

// Unicode's other ways to end a line.
const other_breaks = ["\r", "\u{b}", "\u{c}", "\u{85}", "\u{2028}", "\u{2029}"]

test "whatever ends a line, the file is the same puzzle or is refused at that line" {
  lines = sample.lines()
  at = each(1..lines.size)
  file = lines[..at].join("\n") + each(other_breaks) + lines[at..].join("\n")
  if lines[at - 1].is_empty() or lines[at].is_empty() {
    expect read(file) == read(sample)
  } else {
    expect mistake_in(file) == (at, :stray_line_break)
  }
}

test "a damaged file is read or refused" (position: u16, new_byte: u8?) {
  var file = copy sample.bytes
  index = Int(position) % file.size
  if new_byte is some(byte) { file[index] = byte } else { file.truncate(index) }
  if mistake_in(file) is some((line_number, _)) {
    expect 1 <= line_number <= file.split('\n').count()
  }
}

test "a puzzle's file reads back as that puzzle" (seed: u32) {
  var rng = random.new(seed)
  puzzle = invent_puzzle(edit rng)
  expect read(file_of(puzzle, drawn => drawn.strokes())) == puzzle
}

test "a puzzle is read if any one example has a feature, and refused if none does" (seed: u32) {
  var rng = random.new(seed)
  var puzzle = invent_puzzle(edit rng)
  for edit example in puzzle.examples { example.features.clear() }
  file = file_of(puzzle, drawn => drawn.strokes())
  settings = file.lines().count(line => line.starts_with("allow") or line.starts_with("mirror"))
  expect read(file) fails Mistake { line_number, .. } and line_number == settings + 1

  puzzle.examples[rng.below(puzzle.examples.size)].features.push("x")
  expect read(file_of(puzzle, drawn => drawn.strokes())) == puzzle
}

fn names_a_symbol(line: Str) -> Bool { line.starts_with("example ") or line.starts_with("test ") }

test "a faulty line is refused with its number, wherever it is" (seed: u32) {
  var rng = random.new(seed)
  lines = file_of(invent_puzzle(edit rng), drawn => drawn.strokes()).lines().map(line => copy line)
  faulty = [
    "exmaple 9: x",
    "example 9 x",
    "test 9: x,",
    "test 9: x,#1",
    "mirror left-right sideways",
    "allow gaps too",
    "parts apart",
    "unwritten",
    "unwritten x,",
    "0,0",
    "0,0 1,1 1,1",
    "0,0 1, 1",
    "0,0 1,1 2",
    "0,0 1,1;; 2,2 3,3",
    "0,0 1,1#",
    "x,y 1,1",
  ]

  for line in faulty {
    at = rng.below(lines.size + 1)
    file = (lines[..at] + [copy line] + lines[at..]).join("\n")

    // A heading straight after another leaves that one with no strokes, which is the first mistake.
    first = if at > 0 and names_a_symbol(lines[at - 1]) and names_a_symbol(line) {
      at
    } else {
      at + 1
    }

    expect read(file) fails Mistake { line_number, .. } and line_number == first
  }
}

test "two lines that run together are refused there, unless both are strokes" (seed: u32) {
  var rng = random.new(seed)
  lines = file_of(invent_puzzle(edit rng), drawn => drawn.strokes()).lines()
  for at in 1..lines.size {
    if lines[at - 1][0].is_digit() and lines[at][0].is_digit() { continue }
    for glue in [" ", ";", ", "] {
      file = lines[..at].join("\n") + glue + lines[at..].join("\n")
      expect read(file) fails Mistake { line_number, .. } and line_number == at
    }
  }
}

fn commented_out(line: Str, edit rng: random.Rng) -> Text {
  signs = ["#", "# ", "  ##\t", "# # ", "#\u{a0}#", "\u{200b}#\u{ad}"]
  "{signs[rng.below(signs.size)]}{line}"
}

test "whichever lines are commented out, no symbol gets another's strokes with its own" (
  seed: u32,
) {
  var rng = random.new(seed)
  var lines: List<Text> = ["example first: x", "0,0 1,0"]
  var expected: Map<Text, Shape> = Map.of_pairs([("first", shape("0,0 1,0"))])
  var first_stray: Int? = none
  for number in 0..4 {
    (is_heading_kept, are_strokes_kept) = match rng.below(6) {
      0 => (false, true)
      1 | 2 => (false, false)
      else => (true, true)
    }

    kind = if rng.below(2) == 0 { "example" } else { "test" }
    heading = "{kind} {number}:{["", " x", " x, y  # a note"][rng.below(3)]}"
    lines.push(if is_heading_kept { copy heading } else { commented_out(heading, edit rng) })
    if rng.below(3) == 0 { lines.push(commented_out("{kind} {number}: old", edit rng)) }

    drawn = scribble(edit rng, 3)
    if is_heading_kept { expected["{number}"] = drawn }
    for step in drawn.steps {
      harmless = ["", "# test this", "# note: test", "# examples: 2", "# test: 2", "# a test A: x"]
      lines.push(harmless[rng.below(harmless.size)])
      path = Shape.of([step]).outline() + ["", "  # test A: x"][rng.below(2)]
      lines.push(if are_strokes_kept { path } else { commented_out(path, edit rng) })
      if are_strokes_kept and not is_heading_kept and first_stray is none {
        first_stray = lines.size
      }
    }
  }

  if first_stray is some(stray) {
    expect read(lines.join("\n")) fails Mistake { line_number, problem }
      and line_number == stray
      and problem.message() == "these strokes follow a heading that's commented out"
  } else {
    puzzle = read(lines.join("\n"))
    expect Map.of(puzzle.examples + puzzle.tests, symbol => (symbol.name, symbol.shape)) == expected
  }
}

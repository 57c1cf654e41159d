// These tests run the real main on a simulated machine.
import server/scenarios { CommandResult, run_command }

fn with_tool(scene: fn()) {
  scenarios.run(main, autostart: false, files: [("one.txt", "example 1: x\n0,0 1,0\n")], scene)
}

// Gives the puzzle to the command on standard input.
fn run_on(input: Str) -> CommandResult {
  var run = CommandResult {}
  with_tool(() => { run = run_command("-", input: input) })
  run
}

fn passed(report: Str) -> CommandResult { CommandResult { stdout: report } }

fn failed(report: Str) -> CommandResult { CommandResult { exit_code: 1, stdout: report } }

fn refused(message: Str) -> CommandResult {
  CommandResult { exit_code: 2, stderr: "scriptcheck: {message}\n" }
}

test "a puzzle with enough evidence exits with 0" with scenarios {
  expected = """
    Inferred parts
      x (example 1)
        No example is without it.
        in 1: 0,0 1,0
          o---o

    Enough evidence: 1 of 1 feature inferred.

    """

  with_tool(() => { expect run_command("one.txt") == passed(expected) })
}

test "ambiguous and unmatched features are explained, and exit with 1" with scenarios {
  input = """
    example 1: sun, hot
      0,0 1,0
    example 2: moon
      0,0 1,1; 3,0 3,1
    example 3: star
      0,0 2,1
    example 4: star
      0,1 2,0
    """

  expected = """
    Ambiguous features
      sun (example 1)
        It's in just the same examples as 'hot'.
        in 1: 0,0 1,0
          o---o
      hot (example 1)
        It's in just the same examples as 'sun'.
        in 1: 0,0 1,0
          o---o
      moon (example 2)
        2 shapes compete for it.
        in 2: 0,0 1,1
          o
            \\
              o
        in 2: 3,0 3,1
          o
          |
          o

    Features with no part
      star (examples 3, 4)
        No shape appears in exactly the examples that have it.

    Example strokes that belong to no part
      in 3: 0,0 2,1
      in 4: 0,1 2,0

    Not enough evidence: 0 of 4 features inferred.

    """

  expect run_on(input) == failed(expected)
}

test "an unsupported test symbol is explained, and exits with 1" with scenarios {
  input = """
    example 1: sun
      0,0 1,0
    example 2: moon
      0,0 0,1
    test A: sun, moon
      0,0 1,0 1,1
    test B: moon, star
      0,0 1,0 2,1
    """

  expected = """
    Inferred parts
      sun (example 1)
        in 1: 0,0 1,0
          o---o
      moon (example 2)
        in 2: 0,0 0,1
          o
          |
          o

    Test symbols that depend on something never shown
      B
        No example has the feature 'star'.
        It has the shape shown for 'sun', but not that feature.
        It has the feature 'moon', but not the whole shape shown for it.
        No example explains these strokes: 1,0 2,1
          o
            \\
              o

    Not enough evidence: 2 of 2 features inferred, 1 of 2 test symbols supported.

    """

  expect run_on(input) == failed(expected)
}

test "competing remainders, and a test symbol that has one of them, are explained" with scenarios {
  input = """
    example 1: x
      0,0 1,0; 2,0 2,1
    example 2: x, y
      0,0 1,0 1,1 0,1
    example 3: z
      0,0 1,1
    example 4: z
      0,1 1,0
    test A: x, z
      0,0 1,0 1,1
    """

  run = run_on(input)
  expect run.exit_code == 1
  expect run.stdout.lines().filter(line => not line.starts_with("      ")).join("\n") == """
    Ambiguous features
      x (examples 1, 2)
        2 shapes compete for it.
        in 1: 0,0 1,0
        in 1: 2,0 2,1
      y (example 2)
        It's never shown without 'x'.
        3 shapes compete for it.
        in 2: 0,0 1,0; 0,1 1,1; 1,0 1,1
        in 2: 0,0 1,0; 1,0 1,1
        in 2: 0,1 1,1; 1,0 1,1

    Features with no part
      z (examples 3, 4)
        No shape appears in exactly the examples that have it.

    Example strokes that belong to no part
      in 3: 0,0 1,1
      in 4: 0,1 1,0

    Test symbols that depend on something never shown
      A
        It has only some of the shapes that compete for 'y'.
        It has the feature 'z', which no shape matches.

    Not enough evidence: 0 of 3 features inferred, 0 of 1 test symbol supported.
    """
}

// Each step of the gate's posts is a copy of the tick, and the right post has five.
fn gate_puzzle(left_post: Int) -> Text {
  """
    example tick: plural
      0,0 0,1
    example gate: plural, house
      0,0 0,{left_post}; 0,2 1,2; 1,0 1,5
    example dash:
      0,0 1,0
    """
}

test "a list from ten copies has no warning" with scenarios {
  expected = """
    Inferred parts
      plural (examples tick, gate)
        in tick: 0,0 0,1
          o
          |
          o

    Ambiguous features
      house (example gate)
        It's never shown without 'plural'.
        6 shapes compete for it.
        in gate: 0,0 0,5; 0,2 1,2; 1,0 1,5
          o   o
          |   |
          o   o
          |   |
          o---o
          |   |
          o   o
          |   |
          o   o
          |   |
          o   o
        in gate: 0,1 0,2; 0,2 1,2
          o
          |
          o---o
        in gate: 0,2 0,3; 0,2 1,2
          o---o
          |
          o
        in gate: 0,3 0,5
          o
          |
          o
          |
          o
        in gate: 0,2 1,2; 1,1 1,2
              o
              |
          o---o
        in gate: 0,2 1,2; 1,2 1,3
          o---o
              |
              o

    Example strokes that belong to no part
      in dash: 0,0 1,0

    Not enough evidence: 1 of 2 features inferred.

    """

  expect run_on(gate_puzzle(5)) == failed(expected)
}

test "a list from eleven copies says that smaller shapes may compete too" with scenarios {
  expected = """
    Inferred parts
      plural (examples tick, gate)
        in tick: 0,0 0,1
          o
          |
          o

    Ambiguous features
      house (example gate)
        It's never shown without 'plural'.
        2 shapes compete for it.
        More than ten copies of other parts could be taken out, so smaller shapes may compete too.
        in gate: 0,0 0,6; 0,2 1,2; 1,0 1,5
          o   o
          |   |
          o   o
          |   |
          o---o
          |   |
          o   o
          |   |
          o   o
          |   |
          o   o
          |
          o
        in gate: 0,4 0,6
          o
          |
          o
          |
          o

    Example strokes that belong to no part
      in dash: 0,0 1,0

    Not enough evidence: 1 of 2 features inferred.

    """

  expect run_on(gate_puzzle(6)) == failed(expected)
}

test "a test symbol with a matching piece of another feature's part is explained" with scenarios {
  input = """
    example 1: dash
      0,0 1,0
    example 2: hook, dash
      0,0 2,0 3,1
    example 3: dash
      0,0 1,0 2,1
    test A: dash
      5,5 7,5
    """

  ending = """
    Test symbols that depend on something never shown
      A
        It lacks 'hook', but has a piece of its shape that matches too: 0,0 2,0
          o---o---o

    Not enough evidence: 2 of 2 features inferred, 0 of 1 test symbol supported.

    """

  run = run_on(input)
  expect run.exit_code == 1 and run.stdout.ends_with(ending)
}

test "one example with a feature is enough" with scenarios {
  input = "example a:\n  0,0 1,0\nexample b: one\n  0,0 0,1\n"
  expected = """
    Inferred parts
      one (example b)
        in b: 0,0 0,1
          o
          |
          o

    Example strokes that belong to no part
      in a: 0,0 1,0

    Enough evidence: 1 of 1 feature inferred.

    """

  expect run_on(input) == passed(expected)
}

// g is k without its bar, and i is a without its tick.
const hangul = """
  example ga: g, a
    0,0 2,0 2,2
    4,0 4,4; 4,2 5,2
  example gi: g, i
    0,0 2,0 2,2
    4,0 4,4
  example ka: k, a
    0,0 2,0 2,2; 0,1 2,1
    4,0 4,4; 4,2 5,2
  example ki: k, i
    0,0 2,0 2,2; 0,1 2,1
    4,0 4,4
  example na: n, a
    0,0 0,2 2,2
    4,0 4,4; 4,2 5,2
  test ni: n, i
    0,0 0,2 2,2
    4,0 4,2; 4,2 4,4
  """

test "letters that stand apart are told from those that they're drawn in" with scenarios {
  input = "parts stand apart\n" + hangul

  expected = """
    Inferred parts
      g (examples ga, gi)
        in ga: 0,0 2,0; 2,0 2,2
          o---o---o
                  |
                  o
                  |
                  o
      a (examples ga, ka, na)
        in ga: 4,0 4,4; 4,2 5,2
          o
          |
          o
          |
          o---o
          |
          o
          |
          o
      i (examples gi, ki)
        in gi: 4,0 4,4
          o
          |
          o
          |
          o
          |
          o
          |
          o
      k (examples ka, ki)
        in ka: 0,0 2,0; 0,1 2,1; 2,0 2,2
          o---o---o
                  |
          o---o---o
                  |
                  o
      n (example na)
        in na: 0,0 0,2; 0,2 2,2
          o
          |
          o
          |
          o---o---o

    Enough evidence: 5 of 5 features inferred, 1 of 1 test symbol supported.

    """

  expect run_on(input) == passed(expected)
}

test "a corner and a box compete when parts stand apart" with scenarios {
  input = """
    mirror left-right
    parts stand apart
    example sun: day
      0,0 1,0 1,1
      3,0 4,0 4,1 3,1 3,0
    example noon: day, high
      1,0 0,0 0,1
      3,0 4,0 4,1 3,1 3,0
      0,4 1,3 2,4
    example peak: high
      0,1 1,0 2,1
    test dawn: day
      0,0 1,0 1,1 0,1 0,0
    """

  expected = """
    Inferred parts
      high (examples noon, peak)
        in noon: 0,4 1,3; 1,3 2,4
              o
            /   \\
          o       o

    Ambiguous features
      day (examples sun, noon)
        2 shapes compete for it.
        in sun: 3,0 3,1; 3,0 4,0; 3,1 4,1; 4,0 4,1
          o---o
          |   |
          o---o
        in sun: 0,0 1,0; 1,0 1,1
          o---o
              |
              o

    Test symbols that depend on something never shown
      dawn
        It has only some of the shapes that compete for 'day'.

    Not enough evidence: 1 of 2 features inferred, 0 of 1 test symbol supported.

    """

  expect run_on(input) == failed(expected)
}

test "a test symbol whose parts are joined or continued is explained" with scenarios {
  input = """
    parts stand apart
    example river: water
      0,0 1,1 2,0
      0,3 2,3
    example flood: water, big
      0,0 1,1 2,0
      4,0 4,2
    example tower: big
      0,0 0,2
    test fair: big
      5,5 5,7
      1,1 3,1
    test joined: water, big
      0,0 1,1 2,0 2,2
    test longer: big
      0,0 0,3
    test shorter: water
      0,0 1,1 2,0
      0,3 1,3
    test extra: water
      0,0 1,1 2,0
      3,0 3,2
    """

  expected = """
    Inferred parts
      water (examples river, flood)
        in river: 0,0 1,1; 1,1 2,0
          o       o
            \\   /
              o
      big (examples flood, tower)
        in flood: 4,0 4,2
          o
          |
          o
          |
          o

    Example strokes that belong to no part
      in river: 0,3 2,3

    Test symbols that depend on something never shown
      joined
        It has the shape shown for 'water', but other strokes touch it.
        It has the shape shown for 'big', but other strokes touch it.
        No example explains these strokes: 0,0 1,1; 1,1 2,0; 2,0 2,2
          o       o
            \\   / |
              o   o
                  |
                  o
      longer
        It has the shape shown for 'big', but other strokes touch it.
        No example explains these strokes: 0,0 0,3
          o
          |
          o
          |
          o
          |
          o
      shorter
        No example explains these strokes: 0,3 1,3
          o---o
      extra
        It has the shape shown for 'big', but not that feature.

    Not enough evidence: 2 of 2 features inferred, 1 of 5 test symbols supported.

    """

  expect run_on(input) == failed(expected)
}

test "a test symbol in which a part with a gap is touched is explained" with scenarios {
  input = """
    allow gaps
    parts stand apart
    example two: equal
      0,0 1,0; 0,1 1,1
    example box: house
      0,0 1,0 1,1 0,1 0,0
    example village: house, equal
      0,0 1,0 1,1 0,1 0,0
      3,0 4,0; 3,1 4,1
    example bar:
      0,0 1,0
    test A: equal, house
      0,0 1,0; 0,1 1,1
      0,3 1,3 1,4 0,4 0,3
    test B: equal
      0,0 1,0; 0,1 1,1 2,2
    """

  expected = """
    Inferred parts
      equal (examples two, village)
        in two: 0,0 1,0; 0,1 1,1
          o---o

          o---o
      house (examples box, village)
        in box: 0,0 0,1; 0,0 1,0; 0,1 1,1; 1,0 1,1
          o---o
          |   |
          o---o

    Example strokes that belong to no part
      in bar: 0,0 1,0

    Test symbols that depend on something never shown
      B
        It has the shape shown for 'equal', but other strokes touch it.
        No example explains these strokes: 0,1 1,1; 1,1 2,2
          o---o
                \\
                  o

    Not enough evidence: 2 of 2 features inferred, 1 of 2 test symbols supported.

    """

  expect run_on(input) == failed(expected)
}

test "a feature with no part is told if it would have one with parts apart" with scenarios {
  expected = """
    Inferred parts
      a (examples ga, ka, na)
        in ga: 4,0 4,4; 4,2 5,2
          o
          |
          o
          |
          o---o
          |
          o
          |
          o
      k (examples ka, ki)
        in ka: 0,0 2,0; 0,1 2,1; 2,0 2,2
          o---o---o
                  |
          o---o---o
                  |
                  o
      n (example na)
        in na: 0,0 0,2; 0,2 2,2
          o
          |
          o
          |
          o---o---o

    Features with no part
      g (examples ga, gi)
        No shape appears in exactly the examples that have it.
        A shape would match if the puzzle said 'parts stand apart'.
      i (examples gi, ki)
        No shape appears in exactly the examples that have it.
        A shape would match if the puzzle said 'parts stand apart'.

    Example strokes that belong to no part
      in ga: 0,0 2,0; 2,0 2,2
      in gi: 0,0 2,0; 2,0 2,2; 4,0 4,4
      in ki: 4,0 4,4

    Test symbols that depend on something never shown
      ni
        It lacks 'a', but has a piece of its shape that matches too: 4,0 4,2; 4,2 5,2
          o
          |
          o
          |
          o---o
        It has the feature 'i', which no shape matches.

    Not enough evidence: 3 of 5 features inferred, 0 of 1 test symbol supported.

    """

  expect run_on(hangul) == failed(expected)
}

test "a feature with no part is told if it would have one with parts that touch" with scenarios {
  input = """
    parts stand apart
    example rain: water
      0,0 1,1
    example stone: rock
      0,1 1,0
    example mud: water, rock
      0,0 1,1
      0,1 1,0
    example ash: grey
      0,0 1,0
    example dash:
      5,5 6,5
    """

  expected = """
    Features with no part
      water (examples rain, mud)
        No shape appears in exactly the examples that have it.
        A shape would match if parts could touch.
      rock (examples stone, mud)
        No shape appears in exactly the examples that have it.
        A shape would match if parts could touch.
      grey (example ash)
        No shape appears in exactly the examples that have it.

    Example strokes that belong to no part
      in rain: 0,0 1,1
      in stone: 0,1 1,0
      in mud: 0,0 1,1; 0,1 1,0
      in ash: 0,0 1,0
      in dash: 5,5 6,5

    Not enough evidence: 0 of 3 features inferred.

    """

  expect run_on(input) == failed(expected)
}

test "unwritten features have their own section, and aren't counted" with scenarios {
  input = """
    unwritten present tense, third person
    unwritten dual, present tense
    example runs: run, present tense, third person
      0,0 1,0
    example eats: eat, present tense, third person, polite
      0,0 0,1
    example sees: see, third person, polite
      0,0 1,1
    example sings: sing, present tense, third person
      0,1 1,0
    """

  expected = """
    Inferred parts
      run (example runs)
        in runs: 0,0 1,0
          o---o
      eat (example eats)
        in eats: 0,0 0,1
          o
          |
          o
      see (example sees)
        in sees: 0,0 1,1
          o
            \\
              o
      sing (example sings)
        in sings: 0,1 1,0
              o
            /
          o

    Features with no part
      polite (examples eats, sees)
        No shape appears in exactly the examples that have it.

    Unwritten features
      present tense (examples runs, eats, sings)
      third person (examples runs, eats, sees, sings)
        No example is without it.

    Not enough evidence: 4 of 5 features inferred.

    """

  expect run_on(input) == failed(expected)
}

test "an unwritten feature keeps its hint, and doesn't fail the puzzle" with scenarios {
  input = """
    unwritten i
    example a: a
      0,0 0,1 1,1
    example i: i
      0,0 0,1
    """

  expected = """
    Inferred parts
      a (example a)
        in a: 0,0 0,1; 0,1 1,1
          o
          |
          o---o

    Unwritten features
      i (example i)
        A shape would match if the puzzle said 'parts stand apart'.

    Example strokes that belong to no part
      in i: 0,0 0,1

    Enough evidence: 1 of 1 feature inferred.

    """

  expect run_on(input) == passed(expected)
}

test "a puzzle with only unwritten features doesn't have enough evidence" with scenarios {
  input = """
    unwritten x, y
    example 1: x, y
      0,0 1,0
    example 2:
      0,0 1,0
    """

  expected = """
    Unwritten features
      x (example 1)
        It's in just the same examples as 'y'.
      y (example 1)
        It's in just the same examples as 'x'.

    Example strokes that belong to no part
      in 1: 0,0 1,0
      in 2: 0,0 1,0

    Not enough evidence: 0 of 0 features inferred.

    """

  expect run_on(input) == failed(expected)
}

test "a test symbol with an unwritten vowel is supported" with scenarios {
  input = """
    parts stand apart
    unwritten a
    example ka: k, a
      0,1 1,1 1,2
    example ki: k, i
      0,1 1,1 1,2; 0,0 1,0
    example ma: m, a
      0,1 0,2 1,2
    example mu: m, u
      0,1 0,2 1,2; 1,3 1,4
    example ti: t, i
      0,1 1,2; 0,0 1,0
    example tu: t, u
      0,1 1,2; 1,3 1,4
    test ta: t, a
      0,1 1,2
    test mi: m, i
      0,1 0,2 1,2; 0,0 1,0
    """

  expected = """
    Inferred parts
      k (examples ka, ki)
        in ka: 0,1 1,1; 1,1 1,2
          o---o
              |
              o
      i (examples ki, ti)
        in ki: 0,0 1,0
          o---o
      m (examples ma, mu)
        in ma: 0,1 0,2; 0,2 1,2
          o
          |
          o---o
      u (examples mu, tu)
        in mu: 1,3 1,4
          o
          |
          o
      t (examples ti, tu)
        in ti: 0,1 1,2
          o
            \\
              o

    Unwritten features
      a (examples ka, ma)

    Enough evidence: 5 of 5 features inferred, 2 of 2 test symbols supported.

    """

  expect run_on(input) == passed(expected)
}

test "an unwritten singular doesn't excuse the plural's shape" with scenarios {
  input = """
    unwritten singular
    example bird: bird, singular
      0,0 1,1
    example birds: bird, plural
      0,0 1,1; 0,2 1,2
    example tree: tree, singular
      0,0 0,1
    example fishes: fish, plural
      0,1 1,0; 0,2 1,2
    example trees: tree, plural
      0,0 0,1; 0,2 1,2
    test A: fish, singular
      0,1 1,0
    test B: fish, singular
      0,1 1,0; 0,2 1,2
    """

  expected = """
    Inferred parts
      bird (examples bird, birds)
        in bird: 0,0 1,1
          o
            \\
              o
      plural (examples birds, fishes, trees)
        in birds: 0,2 1,2
          o---o
      tree (examples tree, trees)
        in tree: 0,0 0,1
          o
          |
          o
      fish (example fishes)
        in fishes: 0,1 1,0
              o
            /
          o

    Unwritten features
      singular (examples bird, tree)

    Test symbols that depend on something never shown
      B
        It has the shape shown for 'plural', but not that feature.

    Not enough evidence: 4 of 4 features inferred, 1 of 2 test symbols supported.

    """

  expect run_on(input) == failed(expected)
}

test "old headings, other comments and numbers as features are harmless" with scenarios {
  input = """
    example one: 1
    # example one: 1, odd
      0,0 1,0
    #example spare: 2
    #  0,0 0,1
    example three: 1,2, 3,4
      0,0 1,0
      # the hook: drawn last
      # test this by hand
      3,0 3,1
    """

  expected = """
    Inferred parts
      1 (examples one, three)
        No example is without it.
        in one: 0,0 1,0
          o---o

    Ambiguous features
      2 (example three)
        It's in just the same examples as '3', '4'.
        in three: 3,0 3,1
          o
          |
          o
      3 (example three)
        It's in just the same examples as '2', '4'.
        in three: 3,0 3,1
          o
          |
          o
      4 (example three)
        It's in just the same examples as '2', '3'.
        in three: 3,0 3,1
          o
          |
          o

    Not enough evidence: 1 of 4 features inferred.

    """

  expect run_on(input) == failed(expected)
}

test "a smaller listed shape of another feature is taken out of a match too" with scenarios {
  input = """
    example river: water
      0,1 1,1
    example flood: water, big
      0,1 1,1 1,0
    example floods: water, big, plural
      0,2 0,1 1,1 1,0
    """

  expected = """
    Inferred parts
      water (examples river, flood, floods)
        No example is without it.
        in river: 0,1 1,1
          o---o

    Ambiguous features
      big (examples flood, floods)
        It's never shown without 'water'.
        2 shapes compete for it.
        in flood: 0,1 1,1; 1,0 1,1
              o
              |
          o---o
        in flood: 1,0 1,1
          o
          |
          o
      plural (example floods)
        It's never shown without 'water', 'big'.
        2 shapes compete for it.
        in floods: 0,1 0,2; 0,1 1,1; 1,0 1,1
              o
              |
          o---o
          |
          o
        in floods: 0,1 0,2; 0,1 1,1
          o---o
          |
          o

    Not enough evidence: 1 of 3 features inferred.

    """

  expect run_on(input) == failed(expected)
}

test "diagonal reflections combine, and don't permit a left-right one" with scenarios {
  input = """
    mirror diagonal antidiagonal
    example hook: fish
      0,0 0,2 1,2
    example turned: fish, many
      0,0 1,0 1,1; 1,1 1,2
      3,0 4,1; 3,1 4,0
    example star: many
      0,0 1,1; 0,1 1,0
    test A: fish
      0,0 2,0 2,1
    test B: fish
      1,0 1,2 0,2
    """

  expected = """
    Inferred parts
      fish (examples hook, turned)
        in hook: 0,0 0,2; 0,2 1,2
          o
          |
          o
          |
          o---o
      many (examples turned, star)
        in turned: 3,0 4,1; 3,1 4,0
          o   o
            X
          o   o

    Test symbols that depend on something never shown
      B
        It has the feature 'fish', but not the whole shape shown for it.
        No example explains these strokes: 0,2 1,2; 1,0 1,2
              o
              |
              o
              |
          o---o

    Not enough evidence: 2 of 2 features inferred, 1 of 2 test symbols supported.

    """

  expect run_on(input) == failed(expected)
}

test "a wide shape has no picture, and a test symbol can't separate twins" with scenarios {
  input = """
    example blaze: fire, plural
      0,0 1,1
    example road: way
      0,0 17,0
    test A: fire
      0,0 1,1
    test B: way, small
      0,0 17,0
    """

  expected = """
    Inferred parts
      way (example road)
        in road: 0,0 17,0

    Ambiguous features
      fire (example blaze)
        It's in just the same examples as 'plural'.
        in blaze: 0,0 1,1
          o
            \\
              o
      plural (example blaze)
        It's in just the same examples as 'fire'.
        in blaze: 0,0 1,1
          o
            \\
              o

    Test symbols that depend on something never shown
      A
        It has 'fire' without 'plural', but the examples only show them together.
      B
        No example has the feature 'small'.

    Not enough evidence: 1 of 3 features inferred, 0 of 2 test symbols supported.

    """

  expect run_on(input) == failed(expected)
}

test "a feature that's named as unwritten is inferred, and needed, if a shape matches it"
    with scenarios {
  input = """
    unwritten a
    example ka: k, a
      0,0 1,1; 0,2 1,2
    example ma: m, a
      0,1 1,0; 0,2 1,2
    example k: k
      0,0 1,1
    example m: m
      0,1 1,0
    test A: k, a
      0,0 1,1
    """

  expected = """
    Inferred parts
      k (examples ka, k)
        in ka: 0,0 1,1
          o
            \\
              o
      a (examples ka, ma)
        in ka: 0,2 1,2
          o---o
      m (examples ma, m)
        in ma: 0,1 1,0
              o
            /
          o

    Test symbols that depend on something never shown
      A
        It has the feature 'a', but not the whole shape shown for it.

    Not enough evidence: 3 of 3 features inferred, 0 of 1 test symbol supported.

    """

  expect run_on(input) == failed(expected)
}

test "a hint is given for a shape with a gap that's neither a whole group nor one step"
    with scenarios {
  input = """
    parts stand apart
    allow gaps
    example 1: x, y
      0,0 2,0; 4,0 6,0
    example 2: x
      0,0 1,0; 4,0 5,0; 0,5 0,6
    example 3:
      0,0 4,0
    example 4:
      0,0 2,0; 7,0 8,0
    example 5: y
      0,0 3,0
    example 6:
      0,0 1,0; 0,2 0,3
    """

  expected = """
    Features with no part
      x (examples 1, 2)
        No shape appears in exactly the examples that have it.
        A shape would match if parts could touch.
      y (examples 1, 5)
        No shape appears in exactly the examples that have it.

    Example strokes that belong to no part
      in 1: 0,0 2,0; 4,0 6,0
      in 2: 0,0 1,0; 0,5 0,6; 4,0 5,0
      in 3: 0,0 4,0
      in 4: 0,0 2,0; 7,0 8,0
      in 5: 0,0 3,0
      in 6: 0,0 1,0; 0,2 0,3

    Not enough evidence: 0 of 2 features inferred.

    """

  expect run_on(input) == failed(expected)
}

test "a puzzle with a mistake in it exits with 2" with scenarios {
  expect run_on("example 1: x\n0,0 0,0\n") == refused("line 2: a stroke needs two different points")
}

test "a file that's missing or isn't named exits with 2" with scenarios {
  with_tool(() => {
    expect run_command("lost.txt") == refused("\"lost.txt\": no such file or folder")
    expect run_command("").exit_code == 2
  })
}

test "a feature that starts with # is refused with its line" with scenarios {
  input = "example a: k#\n  0,0 1,0\nexample b: x,#1\n  0,0 0,1\n"
  expect run_on(input) == refused("line 3: a feature can't start with '#'")
}

test "a puzzle with no feature in any example is refused at its first example" with scenarios {
  numbered = "example a: #1\n  0,0 1,0\nexample b: #2\n  0,0 0,1\ntest T: #2\n  0,0 1,0\n"
  only_tested = "mirror left-right\n\ntest T: water\n  0,0 1,0\nexample a:\n  0,0 1,0\n"
  expect run_on(numbered) == refused("line 1: no example has a feature")
  expect run_on(only_tested) == refused("line 5: no example has a feature")
}

test "a mistaken setting is refused with what was expected" with scenarios {
  expect run_on("parts apart\nexample a: x\n  0,0 1,0\n")
    == refused("line 1: expected 'parts stand apart'")

  expect run_on("part\n") == refused(
    "line 1: expected mirror, allow, parts, unwritten, example, test or a point, but found 'part'"
  )
}

test "a mistaken line of unwritten features is refused with its line" with scenarios {
  symbols = "example ka: k, a\n  0,0 1,0\nexample ma: m, a\n  0,0 0,1\n"
  (input, message) = each(
    ("unwritten # a\n" + symbols, "line 1: name at least one feature"),
    ("mirror left-right\nunwritten a,, b\n" + symbols, "line 2: a feature is blank"),
    (symbols + "unwritten a\n", "line 5: this line has to come before the first symbol"),
    (
      "silent a\n" + symbols,
      "line 1: expected mirror, allow, parts, unwritten, example, test or a point, but found 'silent'",
    ),
  )

  expect run_on(input) == refused(message)
}

test "strokes below a heading that's commented out aren't given to the symbol above"
    with scenarios {
  input = """
    example stone: stone
      0,0 1,1
    example stones: stone, plural
      0,0 1,1; 0,2 1,2
    example tree: tree
      0,0 0,1
    example trees: tree, plural
      0,0 0,1; 0,2 1,2
    test A: stone, plural
      0,0 1,1
    # test B: plural
      0,2 1,2
    """

  expect run_on(input) == refused("line 12: these strokes follow a heading that's commented out")
}

test "a stroke among the features is refused even with a comma next to it" with scenarios {
  input = each(
    "example river: water,0,0 1,2\n  0,0 1,0\n",
    "unwritten 0,0 1,2, a\nexample river: water\n  0,0 1,0\n",
  )

  expect run_on(input)
    == refused("line 1: strokes go on the lines below a symbol's name and features")
}

test "a symbol with no strokes is reported before a mistake in the next heading" with scenarios {
  input = "example river: water\nexample flood: water, big,\n  0,0 1,0\n"
  expect run_on(input) == refused("line 1: the symbol 'river' has no strokes")
}

test "a line with a misspelled first word isn't a heading" with scenarios {
  expect run_on("example river: water\nexmaple flood: water, big\n  0,0 1,0\n") == refused(
    "line 2: expected mirror, allow, parts, unwritten, example, test or a point, but found 'exmaple'"
  )
}

test "a late setting is refused for being late, unless it's a mistaken 'parts' line"
    with scenarios {
  symbol = "example river: water\n  0,0 1,0\n"
  expect run_on(symbol + "parts apart\n") == refused("line 3: expected 'parts stand apart'")
  expect run_on(symbol + "allow turns\n")
    == refused("line 3: this line has to come before the first symbol")
}

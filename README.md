# Invented Script Puzzle Checker

Finds the recurring stroke shapes inside an invented script's symbols, and checks whether a puzzle's
examples give enough evidence for their meanings. It prints the inferred parts, the ambiguous
features, and any test symbols that depend on something the solver was never shown.

    stet build
    tmp/main examples/landscape.txt

That prints [this report](examples/landscape.report). Give `-` to read standard input. The exit code
is 0 if every feature is inferred and every test symbol is supported, 1 if not, 2 if the puzzle can't
be read, and 3 if the report can't be written.

## Writing a puzzle

    mirror left-right          # settings come first, and are optional

    example river: water       # a name, a colon, and the features
      0,0 1,1 2,0 3,1          # a path: each point is joined to the next
    example flood: water, big
      0,1 1,0 2,1 3,0
      3,0 3,1; 3,1 3,2         # a semicolon lifts the pen, as a new line does
    example tower: big
      0,0 0,2

    test A: big, water         # the features are the intended answer
      0,0 0,2 1,3 2,2 3,3

- A point is `x,y`, with x to the right and y downward, in whole numbers from -32767 to 32767.
- `mirror` permits any of `left-right`, `up-down`, `diagonal` (about a `\` line) and `antidiagonal`
  (about a `/` line), alone or combined. Without it, only shifts count.
- A part's strokes have to touch or cross, unless a line says `allow gaps`, as `=` would need.

## Reading the report

A shape *matches* a feature if it appears in exactly the examples with that feature. The largest
matches are listed, with their coordinates in the first of those examples, and each stands for its
own pieces. If a feature is only ever shown with another one, the match is also listed without that
one's part, where what's left still matches. If that part can be taken out in several ways, the
smallest pieces that they leave are all listed.

| A feature is | If |
|-|-|
| inferred | one match is listed, and no other feature is in just the same examples |
| ambiguous | several matches are listed, or another feature is in just the same examples |
| without a part | nothing matches |

A test symbol is flagged if it has a feature that no example has or that has no part, if it separates
features that the examples only show together, if its strokes disagree with its features by any
listed match, or if it has strokes that the examples don't explain.

## What's proved, and what's tested

Proved:
- A stroke that's drawn in two aligned halves is cut into the same steps as one that's drawn whole,
  and a symbol is just the set of its strokes' steps.
- A shape is found in a symbol exactly when some shift, in one of the given orientations, puts all of
  it on the symbol. Working out those orientations from the `mirror` line is only tested.
- Every match that's found appears in exactly the examples with its feature.
- Every feature of the examples gets a verdict, and none is inferred unless the examples tell it apart
  from each of the others.
- A test symbol is supported only if each of its features is in an example and has a match, and it
  contains every listed match of its own features, and none of any other feature's.

Only tested:
- That no match is missed. The search is compared with trying every subset of an example's steps, on
  small generated puzzles.
- That unexplained strokes are found, that fair test symbols aren't flagged, and that moving,
  mirroring or reordering the symbols changes no verdict.
- Reading the file, and the report's words and pictures.

Overflow and indexes that aren't proved safe are checked at run time.

## Speed

A syllabary of 870 examples takes a tenth of a second. Time grows quickly with how crowded the symbols
are, and with the square of a stroke's length in grid steps: 20 random symbols of 40 strokes each, with
every reflection, take about 10 seconds, and two strokes of 10,000 steps take about 20.

# Invented Script Puzzle Checker

Finds the recurring stroke shapes inside an invented script's symbols, and checks whether a puzzle's
examples give enough evidence for their meanings. It prints the inferred parts, the ambiguous
features, and any test symbols that depend on something the solver was never shown.

    stet build
    tmp/main examples/landscape.txt

That prints [this report](examples/landscape.report). Give `-` to read standard input. The exit code
is 0 if at least one feature is inferred, every other is inferred or unwritten, and every test symbol is
supported. It's 1 if not, 2 if the puzzle can't be read, and 3 if the report can't be written.

## Writing a puzzle

    mirror left-right          # settings come first, and are optional

    example river: water       # a name, a colon, and the features
      0,0 1,1 2,0 3,1          # a path: each point is joined to the next
    example flood: water, big
      0,1 1,0 2,1 3,0
      3,0 3,1; 3,1 3,2         # a semicolon lifts the pen, as a new line does
    example tower: big
      0,0 0,2

    test A: big, water         # the features are the intended answer
      0,0 0,2 1,3 2,2 3,3

- A point is `x,y`, with x to the right and y downward, in whole numbers from -32767 to 32767.
- `mirror` permits any of `left-right`, `up-down`, `diagonal` (about a `\` line) and `antidiagonal`
  (about a `/` line), alone or combined. Without it, only shifts count.
- A part's strokes have to touch or cross, unless a line says `allow gaps`, as `=` would need.
- A word that starts with `#` begins a comment, so a feature can't start with one: `example a: #1` has
  no features, and `example a:#1` is refused. A `#` later in a feature, as in `k#`, is just part of it.
- To leave a symbol out, comment out its strokes as well as its heading. A line of strokes is refused if a
  commented-out heading lies between it and the same symbol's earlier strokes. That's a line that's only a
  comment, has a colon, and has `example` or `test` as its first word after any `#` signs and spaces.
  **It isn't caught if the symbol above has no strokes yet,** since you may keep an old heading above a
  symbol's first strokes. Nor is a heading that's deleted, or one that's commented out and has no colon.
- Some examples may have no features, but the puzzle is refused unless at least one has a feature.

## Parts that stand apart

A shape normally appears in a symbol even where other strokes touch it. So a letter that looks like a
piece of another one has no part. If your letters are drawn clear of each other, say so:

    parts stand apart

    example ga: g, a
      0,0 2,0 2,2              # g is k without its bar
      4,0 4,4; 4,2 5,2
    example gi: g, i
      0,0 2,0 2,2
      4,0 4,4                  # i is a without its tick
    example ka: k, a
      0,0 2,0 2,2; 0,1 2,1
      4,0 4,4; 4,2 5,2
    example ki: k, i
      0,0 2,0 2,2; 0,1 2,1
      4,0 4,4

All four features are then inferred. Without the first line, g and i have no part.

With it, a shape appears only where a copy of it meets or crosses none of the symbol's other strokes,
and one such copy is enough. So a group of touching strokes is never split:
- A match is one whole group, or with `allow gaps`, one or more. Its pieces are only its whole groups,
  so a corner and a box that both match a feature compete for it.
- Another feature's part is taken out of a match only where it stands clear.
- A group that's in no clear copy of a listed match is left over whole. A test symbol may use such a
  group of an example's, but not a piece of it.

**The setting can't find parts that are joined.** If a feature's part is touched wherever it's drawn in
even one of its examples, that part doesn't match. A test symbol is flagged if one of its parts is
only drawn joined to other strokes.

With or without the setting, a feature with no part gets a hint if a shape would match it with the
setting the other way. The hint changes no verdict.

## Features that aren't written

In Devanagari, a bare consonant is read with the vowel a. No shape stands for that vowel, so it would
have no part. Name such features before the first symbol, and each heading can give the whole answer:

    unwritten a                # a list, as in a heading: unwritten a, present tense

    example ka: k, a
      0,0 1,0
    example ki: k, i
      0,0 1,0; 3,0 3,1
    example ma: m, a
      0,0 1,1
    example mi: m, i
      0,0 1,1; 3,0 3,1
    example ti: t, i
      0,1 1,0; 3,0 3,1
    test ta: t, a
      0,1 1,0

The exit code is then 0, and the report ends like this:

    Unwritten features
      a (examples ka, ma)

    Enough evidence: 4 of 4 features inferred, 1 of 1 test symbol supported.

**It's up to you to judge whether a solver can work out when an unwritten feature applies.** The checker
doesn't: it would also support a test symbol that's drawn as `ki` is, with the answer `k, i, a`.

- The last line doesn't count an unwritten feature, and a test symbol may have it. That symbol is still
  flagged if no example has the feature, or if it separates it from one that's in just the same examples.
- If a shape does match a feature that you named, a solver could go by it. So the feature is inferred or
  ambiguous, and is counted, as if you hadn't named it.
- A puzzle still needs one inferred feature to pass.
- Several `unwritten` lines add up. It does no harm to name a feature again on another line, or one that
  no symbol has.

## Reading the report

A shape *matches* a feature if it appears in exactly the examples with that feature. The largest
matches are listed, with their coordinates in the first of those examples, and each stands for its
own pieces. If a feature is only ever shown with a more common one, the match is also listed without that
one's part, where what's left still matches. Every shape that's listed for that feature counts as its
part, however long the chain of features. If parts can be taken out in several ways, the smallest pieces
that they leave are all listed. But if more than ten copies could each be taken out of one largest match,
they're only taken out singly and all together. The report then says that smaller shapes may compete
too, under its count of those that do. It says so only for the feature whose match has those copies.

| A feature is | If |
|-|-|
| inferred | one match is listed, and no other feature is in just the same examples |
| ambiguous | several matches are listed, or one is and another feature is in just the same examples |
| without a part | nothing matches, and it isn't named as `unwritten` |
| unwritten | nothing matches, and it's named as `unwritten` |

A test symbol is flagged if it has a feature that no example has, or one that has no part and isn't
unwritten, if it separates features that the examples only show together, if its strokes disagree with
its features by any match, or if it has strokes that the examples don't explain. That includes a match
that's only a piece of a listed one, which is then printed with its coordinates in the listed one.

## What's proved, and what's tested

The proofs start from the puzzle as it was read, and cover the runs that finish. They're about what the
checker works out, such as each feature's list of shapes. **That the report prints all of that is only
tested.** Of its text, just the closing "Enough evidence" or "Not enough evidence" is proved. Most of the
claims are at the top of `check` in src/checks.stet, `weigh` in src/evidence.stet and `main`.

Below, a *step* is the stretch of a stroke from one grid point to the next. A match has to be in one piece,
unless gaps are allowed.

Proved, about shapes:
- A stroke that's drawn in two aligned halves has the same steps as one that's drawn whole, and a symbol
  is just the set of its steps.
- The coordinates that are worked out for a shape draw exactly that shape.
- A shape appears in a symbol exactly when some shift puts all of it on the symbol, upright or under
  the puzzle's reflections, alone or combined. No other reflection counts. If parts stand apart, it also
  has to touch none of the symbol's other strokes there. The same goes for a copy or a piece, below.

About features:
- Every listed match appears in exactly the examples with its feature.
- No match is missed: each one is listed, or is a piece of one that is.
- Every feature of the examples gets the verdict that the table above gives.
- Naming features as unwritten changes no feature's listed shapes. It changes no verdict, except that a
  named feature with no part becomes unwritten.
- Say that a feature is only ever shown with a more common one. If taking one copy of any of that one's
  listed shapes out of a largest match leaves a piece that matches, then that piece is listed, or a smaller
  one inside it is. So the feature is never inferred if its shape still matches without such a copy.
- The same holds for taking out several copies at once, unless the list is marked as cut short by the
  limit of ten.
- For any other feature, no listed match is a copy or a piece of another.

About test symbols and the verdict:
- A test symbol is supported exactly when all of these hold:
  - Each of its features is in an example, and has a match or is unwritten.
  - It separates no features that are in just the same examples.
  - Every match of its own features appears in it, and no match of any other does, listed or not.
  - Each connected group of its strokes that no listed match covers appears among one example's
    uncovered strokes.
- So it's never supported with a feature, or even one step, that no example has.
- Whichever match a solver goes by, they're right about whether a supported symbol has that feature. An
  unwritten feature has no match, so this says nothing about whether a solver would get that one right.
- The report ends with "Enough evidence", and the exit code is 0, if at least one feature is inferred,
  every other is inferred or unwritten, and every test symbol is supported. Otherwise it ends with "Not
  enough evidence", and the code is 1. The code is 3 if the report can't be written, and 2 if the puzzle
  can't be read.

About `parts stand apart`:
- With it, no other stroke touches a listed match, at its coordinates in the first example with its feature.
- With it, each example or supported test symbol has an untouched copy of each listed match of its features.
- With it, an example's strokes that belong to no part are whole groups.
- With it or without, a feature gets a hint exactly when no shape matches it, and some shape would with
  the setting the other way. That goes for an unwritten feature too.

Only tested:
- Reading the file, including its settings, and refusing a mistake with its line.
- The report's text: that each feature, shape, hint, warning and flagged test symbol is printed in its
  place, the pictures, and the last line's counts, which leave out unwritten features.
- The reasons that are given for flagging a test symbol, such as that other strokes touch a shape.
- That once other features' parts are taken out of a match, only the smallest pieces are listed, each just
  once. On small generated puzzles, the lists and the verdicts are compared with trying every subset of steps.
- The limit of ten: that copies are counted correctly, that a list is marked as cut short only if one
  match has more than ten, and that they're then also taken out all together.
- That moving or reordering the symbols, or mirroring them as permitted, changes no verdict, listed shape
  or warning.
- That the formula for whether two steps touch, which the proofs rely on, agrees with plain geometry.

Overflow and indexes that aren't proved safe are checked at run time.

## Speed

A syllabary of 870 examples takes 0.3 seconds or less. Time grows quickly with how crowded the
symbols are, and with the square of a stroke's length in grid steps: 20 random symbols of 40 strokes
each, with every reflection, take about 10 seconds, and two strokes of 10,000 steps take about 20.
Each test symbol adds such a comparison with the shapes of each feature that it lacks. A match with
hundreds of copies of another feature's part in it can have hundreds of pieces to list. Those copies
and pieces are all held at once, so a match of 6,000 steps with a part of 2,000 in it takes about 900
MB.

With `allow gaps`, taking a short part out of a long stroke grows with about the cube of its length: a
one-step part in a stroke of 500 steps takes 3 seconds, and in one of 1,000 it takes 30. A chain of features
multiplies that, since the copies of each listed shape are all taken out of the next feature's match. With
strokes of 1, 200 and 400 steps, a chain of three takes 3 seconds and about 1 GB.

When parts stand apart, long strokes are quick, but with `allow gaps` time grows with about the cube of
the number of groups: two symbols of 300 separate strokes take 2 seconds, and two of 1,000 take over a
minute.

For its hint, a feature with no part, written or not, is searched for again with the setting the other way.
With `parts stand apart`, `allow gaps` and a reflection, seven words of four letters take a tenth of a second
if the letters are 100 units wide, and 2 or 3 seconds if they're 500. These can still be slow:
- A finer grid than that, if some examples lack the feature. With letters 1,000 wide, those words take 9
  seconds and 500 MB, and with 1,500 they take 20 seconds and 1 GB.
- More reflections or many more words, if some lack the feature. The seven words with letters 500 wide take
  9 seconds with every reflection, and 120 words with letters 100 wide take 4 with just one.
- A hint without `allow gaps`, unless one step or one whole group matches. It takes as long as the puzzle
  would without `parts stand apart`, so two strokes of 10,000 steps can take 20 seconds.
- `allow gaps` on a fine grid without `parts stand apart`, since every largest match is then listed. The
  seven words take 3 seconds with letters just 20 wide.

# Invented Script Puzzle Checker

This command is for people who set puzzles about invented scripts, as a linguistics olympiad does. You give
it example symbols with their meanings, and the test symbols that a solver has to read. It finds the shape
that stands for each feature of meaning, and tells you whether the examples give a solver enough evidence.

Here is a small puzzle, which is in examples/water.txt. Each symbol has a name, its features, and strokes
between grid points.

    example river: water
      0,0 1,1 2,0
    example flood: water, big
      0,0 1,1 2,0
      4,0 4,2
    example tower: big
      0,0 0,2

    test lake: big, water
      0,0 0,2
      1,1 2,2 3,1

To build the checker and run it on that puzzle, type this in the project's folder:

    stet build
    tmp/main examples/water.txt

It prints this report, which says that the wave means "water", that the post means "big", and that a solver
could read `lake`:

    Inferred parts
      water (examples river, flood)
        in river: 0,0 1,1; 1,1 2,0
          o       o
            \   /
              o
      big (examples flood, tower)
        in flood: 4,0 4,2
          o
          |
          o
          |
          o

    Enough evidence: 2 of 2 features inferred, 1 of 1 test symbol supported.

For a puzzle that fails, see [landscape.txt](examples/landscape.txt) and [its report](examples/landscape.report).

Give `-` in place of a file to read standard input. The exit code is 0 if there's enough evidence, and 1 if
there isn't. It's 2 if the puzzle can't be read, and 3 if the report can't be written.

## Writing a puzzle

A puzzle is a text file, which has any settings and then the symbols.

    mirror left-right          # settings come first, and are optional

    example river: water       # a name, a colon, and the features
      0,0 1,1 2,0 3,1          # a path: each point is joined to the next
    example flood: water, big
      0,1 1,0 2,1 3,0
      3,0 3,1; 3,1 3,2         # a semicolon lifts the pen, as a new line does
    example tower: big
      0,0 0,2

    test A: big, water         # the features are the intended answer
      0,0 0,2 1,3 2,2 3,3

- A point is `x,y`, with x to the right and y downward, in whole numbers from -32767 to 32767.
- `mirror` permits any of `left-right`, `up-down`, `diagonal` (about a `\` line) and `antidiagonal`
  (about a `/` line), alone or combined. Without it, only shifts count.
- A part's strokes have to touch or cross, unless a line says `allow gaps`, as `=` would need.
- A word that starts with `#` begins a comment, so a feature can't start with one: `example a: #1` has
  no features, and `example a:#1` is refused. A `#` later in a feature, as in `k#`, is just part of it.
- To leave a symbol out, comment out its strokes as well as its heading. A line of strokes is refused if a
  commented-out heading lies between it and the same symbol's earlier strokes. That's a line that's only a
  comment, has a colon, and has `example` or `test` as its first word after any `#` signs and spaces.
  **It isn't caught if the symbol above has no strokes yet,** since you may keep an old heading above a
  symbol's first strokes. Nor is a heading that's deleted, or one that's commented out and has no colon.
- Some examples may have no features, but the puzzle is refused unless at least one has a feature.

Three slips aren't refused, because each reads as a list of features:
- A setting that has run into an `unwritten` line becomes part of a feature's name, and has no effect. That
  happens in `unwritten a, dual mirror left-right`.
- A second colon in a heading belongs to a feature, so `example pa:: p, a` has the feature `: p`.
- A comma always separates features, so `1,000` is the two features `1` and `000`.

## Parts that stand apart

A shape normally appears in a symbol even where other strokes touch it. So a letter that looks like a
piece of another one has no part. If your letters are drawn clear of each other, say so:

    parts stand apart

    example ga: g, a
      0,0 2,0 2,2              # g is k without its bar
      4,0 4,4; 4,2 5,2
    example gi: g, i
      0,0 2,0 2,2
      4,0 4,4                  # i is a without its tick
    example ka: k, a
      0,0 2,0 2,2; 0,1 2,1
      4,0 4,4; 4,2 5,2
    example ki: k, i
      0,0 2,0 2,2; 0,1 2,1
      4,0 4,4

All four features are then inferred. Without the first line, g and i have no part.

With it, a shape appears only where a copy of it meets or crosses none of the symbol's other strokes,
and one such copy is enough. So a *group*, which is all the strokes that are joined by touching, is never
split:
- A match is one whole group, or with `allow gaps`, one or more. Its pieces are only its whole groups,
  so a corner and a box that both match a feature compete for it.
- Another feature's part is taken out of a match only where it stands clear.
- A group that's in no clear copy of a listed match is left over whole. A test symbol may use such a
  group of an example's, but not a piece of it.

**The setting can't find parts that are joined.** If a feature's part is touched wherever it's drawn in
even one of its examples, that part doesn't match. A test symbol is flagged if one of its parts is
only drawn joined to other strokes.

With or without the setting, a feature with no part gets a hint if a shape would match it with the
setting the other way. The hint changes no verdict.

## Features that aren't written

In Devanagari, a bare consonant is read with the vowel a. No shape stands for that vowel, so it would
have no part. Name such features before the first symbol, and each heading can give the whole answer:

    unwritten a                # a list, as in a heading: unwritten a, present tense

    example ka: k, a
      0,0 1,0
    example ki: k, i
      0,0 1,0; 3,0 3,1
    example ma: m, a
      0,0 1,1
    example mi: m, i
      0,0 1,1; 3,0 3,1
    example ti: t, i
      0,1 1,0; 3,0 3,1
    test ta: t, a
      0,1 1,0

The exit code is then 0, and the report ends like this:

    Unwritten features
      a (examples ka, ma)

    Enough evidence: 4 of 4 features inferred, 1 of 1 test symbol supported.

**It's up to you to judge whether a solver can work out when an unwritten feature applies.** The checker
doesn't. It even supports a test symbol that's drawn just as an example is, but whose answer differs in an
unwritten feature, such as `ki` with the answer `k, i, a`, or `ka` with just `k`.

- The last line doesn't count an unwritten feature, and a test symbol may have it. That symbol is still
  flagged if no example has the feature, or if it separates it from one that's in just the same examples.
- If a shape does match a feature that you named, a solver could go by it. So the feature is inferred or
  ambiguous, and is counted, as if you hadn't named it. That can happen by chance, as when the only two
  consonants that are shown bare have a stroke that no other example has. The report doesn't then mention
  that you named the feature.
- A puzzle still needs one inferred feature to pass.
- Several `unwritten` lines add up. It does no harm to name a feature again on another line, or one that
  no symbol has.

## Reading the report

A shape *matches* a feature if it appears in exactly the examples with that feature. The largest
matches are listed, with their coordinates in the first of those examples, and each stands for its
own *pieces*, which are any smaller shapes in it.

If a feature is only ever shown with a more common one, the match is also listed without that one's
part, where what's left still matches. Every shape that's listed for that feature counts as its
part, however long the chain of features. If parts can be taken out in several ways, the smallest pieces
that they leave are all listed. But if more than ten copies could each be taken out of one largest match,
they're only taken out singly and all together. The report then says that smaller shapes may compete
too, under its count of those that do. It says so only for the feature whose match has those copies.

| A feature is | If |
|-|-|
| inferred | one match is listed, and no other feature is in just the same examples |
| ambiguous | several matches are listed, or one is and another feature is in just the same examples |
| without a part | nothing matches, and it isn't named as `unwritten` |
| unwritten | nothing matches, and it's named as `unwritten` |

A test symbol is flagged if it has a feature that no example has, or one that has no part and isn't
unwritten, if it separates features that the examples only show together, if its strokes disagree with
its features by any match, or if it has strokes that the examples don't explain. That includes a match
that's only a piece of a listed one, which is then printed with its coordinates in the listed one.

The puzzle has enough evidence if at least one feature is inferred, every other is inferred or unwritten, and
every test symbol is *supported*, which means that it isn't flagged.

There are three things to check by eye:
- A new figure is supported if copies of small parts cover it. If one feature is a dash and another is a
  tick, a large box passes as the two, though no example has a corner or a long line.
- Two parts of a test symbol may share a stroke, even if no example shows parts that merge.
- A picture can misdraw a shallow or steep slant. A shallow one may be just a mark at its middle, and a steep
  one may make an `X` beside a stroke that it doesn't cross. The coordinates are right.

## What's proved, and what's tested

The proofs start from the puzzle as it was read, and cover the runs that finish. They're about what the
checker works out, such as each feature's list of shapes. **That the report prints all of that is only
tested.** Of its text, just the closing "Enough evidence" or "Not enough evidence" is proved.

To find a rule's claim, start at `check` in src/checks.stet, whose claims go by the numbered rules in
[NOTES.md](NOTES.md). Most of the others are on `weigh` in src/evidence.stet and on `main`. To check all of
the proofs and tests, run `stet prove --thorough` and then `stet test --thorough --scripts`.

Below, a *step* is the stretch of a stroke from one grid point to the next. A match's strokes have to be
connected, unless gaps are allowed.

These are proved about shapes:
- A stroke that's drawn in two aligned halves has the same steps as one that's drawn whole, and a symbol
  is just the set of its steps.
- The coordinates that are worked out for a shape draw exactly that shape.
- A shape appears in a symbol exactly when some shift puts all of it on the symbol, upright or under
  the puzzle's reflections, alone or combined. No other reflection counts. If parts stand apart, it also
  has to touch none of the symbol's other strokes there. The same goes for a copy or a piece, below.

These are proved about features:
- Every listed match appears in exactly the examples with its feature.
- No match is missed: each one is listed, or is a piece of one that is.
- Every feature of the examples gets the verdict that the table above gives.
- Naming features as unwritten changes no feature's listed shapes. It changes no verdict, except that a
  named feature with no part becomes unwritten.
- Say that a feature is only ever shown with a more common one. If taking one copy of any of that one's
  listed shapes out of a largest match leaves a piece that matches, then that piece is listed, or a smaller
  one inside it is. So the feature is never inferred if its shape still matches without such a copy.
- The same holds for taking out several copies at once, unless the list is marked as cut short by the
  limit of ten.
- For any other feature, no listed match is a copy or a piece of another.

These are proved about test symbols and the verdict:
- A test symbol is supported exactly when all of these hold:
  - Each of its features is in an example, and has a match or is unwritten.
  - It separates no features that are in just the same examples.
  - Every match of its own features appears in it, and no match of any other does, listed or not.
  - Each group in its *leftover*, which is the strokes that no listed match covers, appears in one
    example's leftover.
- So it's never supported with a feature, or even one step, that no example has.
- Whichever match a solver goes by, they're right about whether a supported symbol has that feature. An
  unwritten feature has no match, so this says nothing about whether a solver would get that one right.
- The report ends with "Enough evidence", and the exit code is 0, if at least one feature is inferred,
  every other is inferred or unwritten, and every test symbol is supported. Otherwise it ends with "Not
  enough evidence", and the code is 1. The code is 3 if the report can't be written, and 2 if the puzzle
  can't be read.

These are proved about `parts stand apart`:
- With it, no other stroke touches a listed match, at its coordinates in the first example with its feature.
- With it, each example or supported test symbol has an untouched copy of each listed match of its features.
- With it, an example's leftover is made of whole groups.
- With it or without, a feature gets a hint exactly when no shape matches it, and some shape would with
  the setting the other way. That goes for an unwritten feature too.

These are only tested:
- The file is read as it's written, including its settings, and a mistake is refused with its line.
- The report prints each feature, shape, picture, hint, warning and flagged test symbol in its place. Its last
  line's counts are right, and leave out unwritten features.
- The right reasons are given for flagging a test symbol, such as that other strokes touch a shape.
- Once other features' parts are taken out of a match, only the smallest pieces are listed, each just once.
  On small generated puzzles, the lists and the verdicts are compared with trying every subset of steps.
- Copies are counted correctly toward the limit of ten. A list is marked as cut short only if one match has
  more than ten, and they're then also taken out all together.
- Moving or reordering the symbols, or mirroring them as permitted, changes no verdict, listed shape or
  warning.
- The formula for whether two steps touch, which the proofs rely on, agrees with plain geometry.

Overflow and indexes that aren't proved safe are checked at run time.

## Speed

A puzzle on a coarse grid is quick, even if it has many symbols. A syllabary of 870 examples takes well under a
second. When parts stand apart, long strokes are quick too.

These can take from seconds to minutes, and some need a gigabyte of memory:
- Crowded symbols are slow, such as 20 that have 40 strokes each, under every reflection.
- Strokes of thousands of steps are slow, since time grows with the square of their length. Each test symbol
  adds to that. A long part that fits a longer match in many places also takes a lot of memory, and can leave
  hundreds of pieces to list.
- With `allow gaps`, strokes of hundreds of steps are slow if a short part has to be taken out of them. A chain
  of features, each only shown with the one before, multiplies that. Without `parts stand apart`, even words
  whose letters are 20 steps wide take seconds.
- With both `allow gaps` and `parts stand apart`, a symbol of many hundreds of separate strokes is slow.
- A feature with no part, written or not, is searched for again for its hint. With both of those settings,
  that's slow if some examples lack the feature and letters are about 500 steps wide, or sooner with more
  words or reflections. Without `allow gaps`, it can take as long as the puzzle would if parts could touch.

If your puzzle is slow, first draw it on the coarsest grid that shows its shapes. Then permit only the
reflections that it uses, leave out `allow gaps` unless a part needs it, and say `parts stand apart` if they do.
It also helps to show each feature without the one that it always comes with, and to leave an unwritten
feature out of the headings until your last check.

# Notes

## Rules that must always hold
1. How I enter a puzzle never matters. A stroke may be whole or in aligned pieces, in either direction, once
   or twice. Where I draw a symbol, and the order of my examples, change no verdict, listed shape or warning.
2. A shape is found wherever it's shifted to, and under the reflections that I permit and no others.
3. A shape is matched to a feature only if it's in every example with that feature, and in no other.
4. No competing match is hidden from me: every shape that matches is reported, or is a piece of one that
   is. If the limit of ten applied to the copies in one of a feature's own matches, the report says so
   under that feature.
5. A feature is never called inferred when another shape or another feature competes for it. That
   includes what still matches without any listed shape of a feature that it always comes with, even if a
   solver could settle it by elimination.
6. A test symbol is never passed if it needs a feature or strokes that the examples don't show, or if
   some shape that matches a feature would give the wrong answer for it.
7. A mistake in my file is refused with its line, and never checked as if it were another puzzle.
8. I'm never told "Enough evidence" unless at least one feature was inferred.
9. When parts stand apart, a group of touching strokes is never split: no shape is matched, listed, counted
   toward the ten or found in a test where other strokes touch it.
10. A feature with no part gets its hint exactly when adding or removing `parts stand apart` would give
    it a match, though that match may be ambiguous.
11. Naming a feature as unwritten changes no other feature's verdict or listed shapes.

## Other rules that a user would notice

### Shapes and verdicts
- A shape can start or end only at a grid point, and is never scaled. Strokes that cross between grid
  points do touch.
- A test symbol may move, repeat or mirror a part, even if no example does. A reflection only has to be
  permitted.
- One example is enough to infer a feature, and so is a feature that every example has. The report
  points out the second case.
- A copy counts toward the limit of ten only if a match is left without it. The warning is given once for
  a feature, and changes no verdict. A shape that the limit leaves off one feature's list isn't taken out
  of a rarer feature's matches.
- An example's leftover strokes are reported, but don't fail the puzzle.

### The report
- "Unwritten features" comes straight after "Features with no part". A feature there has the same lines as
  one with no part, except the one that says that no shape appears. If every feature is unwritten, the
  last line has "0 of 0 features inferred".
- When parts stand apart, a test symbol that has a feature, and a clear copy of none of its listed shapes,
  is told that other strokes touch the shape if any one of them is drawn whole.
- A shape that's more than 16 cells wide or tall gets its coordinates, but no picture.

### The file
- Only the first mistake in a file is reported. A symbol is found to have no strokes at the next heading,
  whatever is wrong with that, or at the end of the file. A faulty line before then is reported instead.
- A heading's first word is just `example` or `test`, whether or not it's commented out. So a line with a
  misspelled first word, such as `exmaple flood: water`, isn't a heading, and `# test: by hand` and
  `# Example 2: x` are ordinary comments.
- A setting after the first symbol is told that it's late, whatever else is wrong with it. But a line whose
  first word is `parts`, and that isn't the setting, gets `expected 'parts stand apart'` wherever it is.
- A puzzle needs an example. If no example has a feature, it's refused at the first example's heading,
  whatever its test symbols have. Any other mistake in the file is reported instead, even a later one.
- A symbol needs a stroke, and a name that no other symbol has. There are no dots: a stroke needs two points.
- A list of features, in a heading or an `unwritten` line, can't have a blank feature or the same one
  twice, and an `unwritten` line's can't be empty. Two points with only spaces or semicolons between them
  are refused there, as strokes on the wrong line, even with a comma straight before or after the pair.
  `1,2, 3,4` is four features.
- Names and features may have spaces. Capitals matter, but extra spaces and the encoding of accents
  don't. They can't have a control character or a mark that changes their direction.
- Every kind of space is a space, and invisible characters, such as a soft hyphen or a zero-width
  joiner, are dropped.
- A line ends with LF or CR LF. Any other line break, such as a lone CR, is refused if there's text on
  both sides of it, even in a comment.

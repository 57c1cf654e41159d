# Notes

## Open questions about the spec
- **Should `example a:#1` be refused?** A feature can't start with `#` after a space, since that begins
  a comment. But with no space after the colon or the comma, the `#` is in the middle of a word, and
  the feature `#1` is accepted.

## Rules that must always hold
1. How I enter a stroke never matters: whole or in aligned pieces, in either direction, once or twice.
2. A shape is found wherever it's shifted to, and under the reflections that I permit and no others.
3. A shape is matched to a feature only if it's in every example with that feature, and in no other.
4. No competing match is hidden from me: every shape that matches is reported, or is a piece of one
   that is.
5. A feature is never called inferred when another shape or another feature competes for it.
6. A test symbol is never passed if it needs a feature or strokes that the examples don't show, or if
   some shape that matches a feature would give the wrong answer for it.
7. A mistake in my file is refused with its line, and never checked as if it were another puzzle.
8. Where I draw a symbol, and the order of my examples, change no verdict and no listed shape.
9. I'm never told "Enough evidence" unless at least one feature was inferred.
10. If the limit of ten may have left a shape off a feature's list, the report says so there, wherever
    I draw the symbols and in whatever order.

## Other rules that a user would notice
- The largest matches stand for their pieces. A piece that matches flags a test symbol that has it
  without the feature, and doesn't by itself make the feature ambiguous.
- A feature that's never shown without another is ambiguous if what's left without the other's part
  still matches, even if a solver could settle it by elimination.
- Copies of such parts are taken out of a largest match in every combination, unless more than ten
  could each be taken out of it. Then they're only tried singly and all together, and the report says
  so, once for the feature. A copy counts if a match is left without it. The warning changes no verdict.
- A part is in one piece, of strokes that touch or cross, unless the puzzle says `allow gaps`.
- Permitted reflections combine, so left-right with up-down also permits a half turn. They needn't be
  shown in an example, so a test may mirror a part that no example mirrors.
- Strokes that are thousands of steps long are accepted, and are slow. README.md gives the cost.
- A shape appears in a symbol even if other strokes touch, cross or continue it. So a short line
  appears in a long one. Shapes are never scaled.
- A shape can start or end only at a grid point. Strokes that cross between grid points do touch.
- Where a part is, and how many times it's drawn, mean nothing. A test may move or repeat a part.
- One example is enough to infer a feature, and so is a feature that every example has. The report
  points out the second case.
- An ambiguous feature doesn't flag a test symbol that all of its matches agree on. A symbol with the
  feature needs each listed match whole, and not just a piece that matches.
- An example's strokes that are in no listed match are reported, but don't fail the puzzle. A test
  may use them, or a piece of them.
- A symbol may have no features, but needs a stroke. There are no dots: a stroke needs two points.
- Two points in a row among a symbol's features are refused, as strokes on the wrong line.
- A puzzle needs an example. Symbols' names have to differ, and a symbol can't list a feature twice.
- A puzzle in which no example has a feature is refused at its first example's heading, whatever its
  test symbols have. Any other mistake in the file is reported instead, even a later one.
- Names and features may have spaces. Capitals matter, but extra spaces and the encoding of accents
  don't. A comment begins at a word that starts with `#`.
- Every kind of space is a space, and invisible characters, such as a soft hyphen or a zero-width
  joiner, are dropped. A name can't have a control character or a mark that changes its direction.
- A line ends with LF or CR LF. Any other line break, such as a lone CR, is refused if there's text on
  both sides of it, even in a comment.
- Only the first mistake in a file is reported.
- A shape that's more than 16 cells wide or tall gets its coordinates, but no picture.

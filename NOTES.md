# Notes

## Open questions about the spec
- Is a line with a misspelled first word, such as `exmaple flood: water`, the next heading? For now it isn't,
  since there's no telling it from mistyped strokes. So it's reported even if the symbol above has no strokes.

## Rules that must always hold
1. How I enter a stroke never matters: whole or in aligned pieces, in either direction, once or twice.
2. A shape is found wherever it's shifted to, and under the reflections that I permit and no others.
3. A shape is matched to a feature only if it's in every example with that feature, and in no other.
4. No competing match is hidden from me: every shape that matches is reported, or is a piece of one
   that is.
5. A feature is never called inferred when another shape or another feature competes for it. That
   includes what still matches without any listed shape of a feature that it always comes with.
6. A test symbol is never passed if it needs a feature or strokes that the examples don't show, or if
   some shape that matches a feature would give the wrong answer for it.
7. A mistake in my file is refused with its line, and never checked as if it were another puzzle.
8. Where I draw a symbol, and the order of my examples, change no verdict and no listed shape.
9. I'm never told "Enough evidence" unless at least one feature was inferred.
10. If the limit of ten applied to the copies in one of a feature's own matches, the report says so under
    that feature, wherever I draw the symbols and in whatever order.
11. When parts stand apart, a group of touching strokes is never split: no shape is matched, listed or
    found in a test where other strokes touch it.
12. A feature with no part gets its hint exactly when adding or removing `parts stand apart` would give
    it a match.
13. Naming a feature as unwritten changes no other feature's verdict or listed shapes.
14. Without `unwritten`, no report shows any sign that there's such a setting.

## Other rules that a user would notice
- The largest matches stand for their pieces. A piece that matches flags a test symbol that has it
  without the feature, and doesn't by itself make the feature ambiguous.
- A feature that's never shown without another is ambiguous if what's left without any of the other's
  listed shapes still matches, even if a solver could settle it by elimination.
- Copies of such parts are taken out of a largest match in every combination, unless more than ten
  could each be taken out of it. Then they're only tried singly and all together, and the report says
  so, once for the feature. A copy counts if a match is left without it. The warning changes no verdict.
  A shape that the limit leaves off one feature's list isn't taken out of a rarer feature's matches, and
  that one isn't warned of it.
- A part is in one piece, of strokes that touch or cross, unless the puzzle says `allow gaps`.
- Permitted reflections combine, so left-right with up-down also permits a half turn. They needn't be
  shown in an example, so a test may mirror a part that no example mirrors.
- Strokes that are thousands of steps long are accepted, and are slow. README.md gives the cost.
- Unless parts stand apart, a shape appears in a symbol even if other strokes touch, cross or continue
  it. So a short line appears in a long one. Shapes are never scaled.
- With `parts stand apart`, a shape appears only where a copy of it touches no other stroke, and one
  such copy is enough. Every rule goes by that. So a match's pieces are only its whole groups, and
  another feature's part is taken out of it, or counted toward the ten, only where it stands clear.
- With that setting, a test symbol that has a feature, and a clear copy of none of its listed shapes, is
  told that other strokes touch the shape if any one of them is drawn whole.
- A hint changes no verdict and no exit code. It promises a match, which may still be ambiguous.
- Any other line whose first word is `parts` is refused with `expected 'parts stand apart'`, even if it
  comes after the first symbol.
- A feature that's named as `unwritten`, and that no shape matches, goes under "Unwritten features",
  straight after "Features with no part". It keeps its hint and its other lines, except the one that says
  that no shape appears. The last line doesn't count it, and it doesn't fail the puzzle.
- A feature that's named as `unwritten` is treated as any other if a shape matches it. A puzzle whose
  features are all unwritten fails, with "0 of 0 features inferred".
- A test symbol may have an unwritten feature. It's still flagged if no example has the feature, or if it
  separates it from one that's in just the same examples.
- An `unwritten` line's list is read and refused as a heading's is, and can't be empty. Several lines add
  up, and may repeat each other or name a feature that no symbol has. After the first symbol, such a line
  is told that it's late, whatever else is wrong with it.
- A shape can start or end only at a grid point. Strokes that cross between grid points do touch.
- Where a part is, and how many times it's drawn, mean nothing. A test may move or repeat a part.
- One example is enough to infer a feature, and so is a feature that every example has. The report
  points out the second case.
- An ambiguous feature doesn't flag a test symbol that all of its matches agree on. A symbol with the
  feature needs each listed match whole, and not just a piece that matches.
- An example's strokes that are in no listed match are reported, but don't fail the puzzle. A test
  may use them, or a piece of them. When parts stand apart, it may only use a whole group of them.
- A symbol may have no features, but needs a stroke. There are no dots: a stroke needs two points.
- Two points with only spaces or semicolons between them are refused among a symbol's features, as strokes
  on the wrong line, even with a comma straight before or after the pair. `1,2, 3,4` is four features.
- A puzzle needs an example. Symbols' names have to differ, and a symbol can't list a feature twice.
- A puzzle in which no example has a feature is refused at its first example's heading, whatever its
  test symbols have. Any other mistake in the file is reported instead, even a later one.
- Names and features may have spaces. Capitals matter, but extra spaces and the encoding of accents
  don't. A comment begins at a word that starts with `#`. A feature that starts with `#`, as in
  `example a:#1` or `test b: x,#1`, is refused.
- A heading's first word is just `example` or `test`, whether or not it's commented out. So `# test: by hand`
  and `# Example 2: x` are ordinary comments.
- Every kind of space is a space, and invisible characters, such as a soft hyphen or a zero-width
  joiner, are dropped. A name can't have a control character or a mark that changes its direction.
- A line ends with LF or CR LF. Any other line break, such as a lone CR, is refused if there's text on
  both sides of it, even in a comment.
- Only the first mistake in a file is reported. A symbol is found to have no strokes at the next heading,
  whatever is wrong with that, or at the end of the file. A faulty line before then is reported instead.
- A shape that's more than 16 cells wide or tall gets its coordinates, but no picture.

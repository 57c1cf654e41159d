# Reviews

## 2027-01-07, at 8de1f21

I found one small bug, in reading a heading, and none in the matching or the verdicts.

### What I tried
- A separate model that tries every subset of steps, on 10,000 generated puzzles with every mix of
  settings, many near the grid's edges, and on 200 around the limit of ten. It agreed with the built program
  on every listed shape, verdict, hint, warning, leftover, flagged test symbol, feature count and exit code.
- Odd `unwritten` lines, headings and points, invisible characters and UTF-16.
- An empty file, a folder, a link, a puzzle twice over, the sample cut off at every byte, a report piped
  back in, and a full disk. Nothing panicked.
- About 100 puzzles of up to 20 symbols, with up to six letters each. The slowest took 2.4 s. A puzzle
  with 2,000 features took 9 s, and two strokes of about 10,000 steps took 7 s.

### Bugs
1. **A stroke among the features isn't refused if a comma is right next to it.** (Minor.)

       example river: water,0,0 1,2
         0,0 1,0

   The right answer is exit code 2 and `line 1: strokes go on the lines below a symbol's name and
   features`, which `water, 0,0 1,2` does get. NOTES.md says that two points in a row among a symbol's
   features are refused, and its rule 7 says that a mistake is never checked as another puzzle.

   The program checks the symbol without that stroke, and with the four features `water`, `0`, `0 1` and
   `2`. It ends with "Not enough evidence: 0 of 4 features inferred", and exit code 1.
   `example river: 0,0 1,2, water` and `unwritten a,0,0 1,2` aren't refused either.

### For the owner to decide
The program does what's written down here, or nothing is written, but each could mislead a committee.
"The sample" is README.md's puzzle under "Features that aren't written".

1. **Should an unwritten feature be given a part that it matches by chance?** This is the first open
   question in NOTES.md. It only takes two consonants that share a stroke, and are only shown bare:

       unwritten a
       example ka: k, a
         0,0 1,0 1,1
       example ma: m, a
         0,0 1,0 2,1
       example ti: t, i
         0,1 1,0; 3,0 4,2
       example tu: t, u
         0,1 1,0; 3,0 5,1
       test ta: t, a
         0,1 1,0

   `a` is inferred as the shared top stroke, k and m are ambiguous, and `ta` is flagged for lacking a's
   shape. A solver could well read it so, but the report never says that `a` was named as unwritten. Such a
   puzzle can pass, too: with `unwritten a`, a lone `example ka: a` gets "Enough evidence: 1 of 1".
2. **Should one drawing be supported with two different answers?** Add `test X: k`, drawn just as
   `example ka: k, a` is, to the sample, or `test Y: k, i, a`, drawn just as `ki` is. Both are supported, and
   the exit code is 0. README.md leaves this to you, but here an example contradicts the answer.
3. **Should a setting that has run into an `unwritten` line be refused?** Begin the sample with
   `unwritten a, dual mirror left-right`. The reflection becomes part of an unused name, and the puzzle
   passes. On two lines, it fails.
4. **Should a heading with a second colon be refused?** A long vowel is often typed as a colon. Add
   `example pa:: p, a`, drawn as `0,0 1,2`, to the sample. It passes, with a feature named `: p`.
5. **Should a new figure be supported because copies of small parts cover it?** Add `test X: k, i`, drawn
   as the box `0,0 5,0 5,5 0,5 0,0`, to the sample. It's supported, as ten copies each of k and i, though no
   example has a box, a corner or a long line.
6. **Should a heading be refused if its only feature was read as a comment?** Add `example one: #1` and
   `example two: #2` to the sample, with new strokes, and `test X: #2`, drawn as `one` is. The wrong test is
   supported, and the exit code is 0. The only sign is that those examples' strokes belong to no part.
7. **Should a puzzle pass if all of its features are unwritten?** This is the other open question in
   NOTES.md. It fails, with "0 of 0 features inferred", which is the safer answer.

One blemish: from 1,000 up, the last line writes its numbers in two ways, as in "2000 of 2,000 features".

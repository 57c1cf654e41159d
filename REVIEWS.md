# Reviews

## 2027-01-07, at 8de1f21

I found one small bug, in reading a heading, and none in the matching or the verdicts.

### What I tried
- A separate model that tries every subset of steps, on 10,000 generated puzzles with every mix of
  settings, many near the grid's edges, and on 200 around the limit of ten. It agreed with the built program
  on every listed shape, verdict, hint, warning, leftover, flagged test symbol, feature count and exit code.
- Odd `unwritten` lines, headings and points, invisible characters and UTF-16.
- An empty file, a folder, a link, a puzzle twice over, the sample cut off at every byte, a report piped
  back in, and a full disk. Nothing panicked.
- About 100 puzzles of up to 20 symbols, with up to six letters each. The slowest took 2.4 s. A puzzle
  with 2,000 features took 9 s, and two strokes of about 10,000 steps took 7 s.

### Bugs
1. **A stroke among the features isn't refused if a comma is right next to it.** (Minor.)

       example river: water,0,0 1,2
         0,0 1,0

   The right answer is exit code 2 and `line 1: strokes go on the lines below a symbol's name and
   features`, which `water, 0,0 1,2` does get. NOTES.md says that two points in a row among a symbol's
   features are refused, and its rule 7 says that a mistake is never checked as another puzzle.

   The program checks the symbol without that stroke, and with the four features `water`, `0`, `0 1` and
   `2`. It ends with "Not enough evidence: 0 of 4 features inferred", and exit code 1.
   `example river: 0,0 1,2, water` and `unwritten a,0,0 1,2` aren't refused either.

### For the owner to decide
The program does what's written down here, or nothing is written, but each could mislead a committee.
"The sample" is README.md's puzzle under "Features that aren't written".

1. **Should an unwritten feature be given a part that it matches by chance?** This is the first open
   question in NOTES.md. It only takes two consonants that share a stroke, and are only shown bare:

       unwritten a
       example ka: k, a
         0,0 1,0 1,1
       example ma: m, a
         0,0 1,0 2,1
       example ti: t, i
         0,1 1,0; 3,0 4,2
       example tu: t, u
         0,1 1,0; 3,0 5,1
       test ta: t, a
         0,1 1,0

   `a` is inferred as the shared top stroke, k and m are ambiguous, and `ta` is flagged for lacking a's
   shape. A solver could well read it so, but the report never says that `a` was named as unwritten. Such a
   puzzle can pass, too: with `unwritten a`, a lone `example ka: a` gets "Enough evidence: 1 of 1".
2. **Should one drawing be supported with two different answers?** Add `test X: k`, drawn just as
   `example ka: k, a` is, to the sample, or `test Y: k, i, a`, drawn just as `ki` is. Both are supported, and
   the exit code is 0. README.md leaves this to you, but here an example contradicts the answer.
3. **Should a setting that has run into an `unwritten` line be refused?** Begin the sample with
   `unwritten a, dual mirror left-right`. The reflection becomes part of an unused name, and the puzzle
   passes. On two lines, it fails.
4. **Should a heading with a second colon be refused?** A long vowel is often typed as a colon. Add
   `example pa:: p, a`, drawn as `0,0 1,2`, to the sample. It passes, with a feature named `: p`.
5. **Should a new figure be supported because copies of small parts cover it?** Add `test X: k, i`, drawn
   as the box `0,0 5,0 5,5 0,5 0,0`, to the sample. It's supported, as ten copies each of k and i, though no
   example has a box, a corner or a long line.
6. **Should a heading be refused if its only feature was read as a comment?** Add `example one: #1` and
   `example two: #2` to the sample, with new strokes, and `test X: #2`, drawn as `one` is. The wrong test is
   supported, and the exit code is 0. The only sign is that those examples' strokes belong to no part.
7. **Should a puzzle pass if all of its features are unwritten?** This is the other open question in
   NOTES.md. It fails, with "0 of 0 features inferred", which is the safer answer.

One blemish: from 1,000 up, the last line writes its numbers in two ways, as in "2000 of 2,000 features".

## 2027-01-07, at 2e9a69a

A second look, where the review above didn't go. I found three bugs. None gives a wrong exit code.

### What I tried
- About 20,000 generated puzzles, against a separate model of the reason that's given for each flagged test
  symbol, and the shapes printed with it. They all agreed. Reversing the examples changed no verdict or
  listed shape. Taking each listed shape out of the matches that always come with it found bug 1.
- Syllabaries and words, drawn on finer and finer grids, with and without gaps, `parts stand apart` and a
  reflection. That found bug 2.
- Two mistakes on neighboring lines, odd numbers in points, and pictures of steep and shallow strokes.
- Too few or too many arguments, odd file names, a named pipe, and closed input and output. All were fine.

### Bugs
1. **A feature is called inferred, though it still matches without a listed shape of another feature.**

       example river: water
         0,1 1,1
       example flood: water, big
         0,1 1,1 1,0
       example floods: water, big, plural
         0,2 0,1 1,1 1,0

   `plural` should be ambiguous. It's never shown without `big`, and the report lists the upright
   `1,0 1,1` as one of big's two shapes. Without it, `floods` leaves the corner `0,2 0,1 1,1`, which is in no
   other example. NOTES.md says that such a feature is ambiguous (and see its rule 5). README.md calls it
   proved that the piece is listed, and doesn't say that only the other feature's largest shapes count.

   The program puts `plural` under "Inferred parts", as the whole of `floods`, with no warning, and counts
   "2 of 3 features inferred". Add `example tower: big`, drawn as `1,0 1,1`, to settle `big`, and only then
   does `plural` become ambiguous, with that corner listed. The exit code is 1 both times.

2. **A small, sound puzzle on a fine grid takes minutes once it has an unwritten feature.**

       parts stand apart
       allow gaps
       mirror left-right
       unwritten a
       example km: k, m, a
         0,0 500,0 500,500; 0,250 500,250
         750,0 1250,0 1250,500 750,500 750,0
       example kr: k, r, a
         0,0 500,0 500,500; 0,250 500,250
         750,0 1250,0 1250,250 750,250 750,500 1250,500
       example mr: m, r, a
         0,0 500,0 500,500 0,500 0,0
         750,0 1250,0 1250,250 750,250 750,500 1250,500

   It passes, but takes two minutes. Without `a` in the headings it takes 0.01 s, and the only difference in
   the report is a's entry, with its hint. Seconds should do. README.md does warn that a hint can be slow, but
   its case is strokes of 10,000 steps, at 20 s.

   Longer words need only letters that are 100 units wide. Draw k, m and r at a fifth of that size, and add b
   as `0,0 0,100 100,100 100,0; 0,50 100,50` and s as `0,0 100,0; 0,50 100,50`. Make the examples kmrb, kmrs,
   kmbs, krbs and mrbs, with a letter every 150 units. I stopped that after nine minutes, with nothing
   printed. Without `a` it takes 0.01 s. With `a`, letters 50 wide take 36 s, and letters 20 wide take 1.3 s.

3. **A later mistake is reported ahead of a symbol with no strokes.** (Minor.)

       example river: water
       example flood: water, big,
         0,0 1,0

   NOTES.md says that the first mistake is reported, which is `line 1: the symbol 'river' has no strokes`.
   The program says `line 2: a feature is blank`, and reports line 1 only once line 2 is mended.

### For the owner to decide
1. **Should strokes under a heading that's commented out be refused?** They join the symbol above, with no
   warning. Give a puzzle `test A: stone, plural`, drawn without plural's stroke, and then `test B: plural`.
   It fails for A. Put `#` before B's heading alone, and A gets B's stroke, so the puzzle passes.
2. **Should two parts of a test symbol be allowed to share a stroke?** With k as `0,0 1,0 1,1` and m as
   `0,1 0,0 1,0`, `test T: k, m` is supported when it's drawn as `0,1 0,0 1,0 1,1`. Its one top stroke
   serves both, though no example shows parts that merge.
3. **How should a script for numerals write a thousand?** `example m: 1,000` is checked with the two
   features `1` and `000`.
4. **Should a picture be left out if it can't show a slant?** A shallow step is one mark, at its middle. So
   the box `0,0 3,0 3,1 0,1 0,0` has the same picture with the diagonal `0,0 3,1` as with the short stroke
   `1,0 2,1`. And `0,0 0,5; 0,0 1,5` is drawn with an `X`, though nothing crosses. The coordinates are right.

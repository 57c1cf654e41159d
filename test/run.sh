#!/bin/sh
# Runs the built program, $PROGRAM, on the README's puzzle and on large ones.
set -e
examples=$(dirname "$0")/../examples

# Checks a puzzle, saves the report in the file out, and compares the exit code.
check() {
  code=0
  "$PROGRAM" "$2" > out || code=$?
  [ "$code" = "$1" ] || { echo "$2: expected exit code $1, but got $code"; exit 1; }
}

expect_line() {
  grep -qxF -- "$1" out || { echo "expected '$1', but got:"; cat out; exit 1; }
}

check 1 - < "$examples/landscape.txt"
diff "$examples/landscape.report" out
check 2 missing.txt

# A syllabary of 30 consonants and 30 vowels, which join in three ways. Its tests are the syllables
# that the examples leave out.
awk 'BEGIN {
  print "mirror left-right up-down"
  for (c = 1; c <= 30; c++) for (v = 1; v <= 30; v++) {
    print (c == v ? "test" : "example"), c "-" v ": c" c ", v" v
    print "0,0 0,1 " (c + 1) ",2"
    y = (c + v) % 3 - 1
    print "0," y " -1," y " -2," (y - v - 1)
  }
}' > syllabary.txt
check 0 syllabary.txt
expect_line "Enough evidence: 60 of 60 features inferred, 30 of 30 test symbols supported."

# The same, with a vowel that isn't written.
awk 'BEGIN {
  for (c = 1; c <= 30; c++) print (c <= 2 ? "test" : "example"), c ": c" c ", a\n0,0 0,1 " (c + 1) ",2"
}' | cat syllabary.txt - > abugida.txt
check 1 abugida.txt
expect_line "Not enough evidence: 60 of 61 features inferred, 30 of 32 test symbols supported."
{ echo "unwritten a"; cat abugida.txt; } | check 0 -
expect_line "Enough evidence: 60 of 60 features inferred, 32 of 32 test symbols supported."

# Strokes that span all of the coordinates.
cat > wide.txt <<'PUZZLE'
example 1: long
  -32767,-32767 32767,32767
example 2: long
  32767,32767 0,0; 0,0 -32767,-32767
example 3:
  0,0 1,1
PUZZLE
check 0 wide.txt
expect_line "    in 1: -32767,-32767 32767,32767"

# A match with 200 copies of another feature's part in it, any one of which it needs.
awk 'BEGIN {
  print "example 1: bar\n0,0 0,1\nexample 2:\n0,0 199,0\nexample 3: bar, comb\n0,0 199,0"
  for (x = 0; x < 200; x++) print x ",0 " x ",1"
}' > comb.txt
check 1 comb.txt
expect_line "    201 shapes compete for it."
expect_line "    More than ten copies of other parts could be taken out, so smaller shapes may compete too."

# A syllabary whose letters never touch, but are each a piece of the next one.
awk 'BEGIN {
  for (c = 1; c <= 30; c++) for (v = 1; v <= 30; v++) {
    print (c == v ? "test" : "example"), c "-" v ": c" c ", v" v
    print "0,1 0,0 " c ",0; -2,0 -2," v
  }
}' > nested.txt
check 1 nested.txt
[ "$(grep -cF "A shape would match if the puzzle said 'parts stand apart'." out)" = 58 ]
{ echo "parts stand apart"; cat nested.txt; } | check 0 -
expect_line "Enough evidence: 60 of 60 features inferred, 30 of 30 test symbols supported."

# Neither the setting nor the hint slides one long stroke along another.
cat > lines.txt <<'PUZZLE'
allow gaps
example 1: line
  0,0 30000,0
example 2: line
  0,0 30001,0
example 3:
  -32767,0 32767,0
PUZZLE
check 1 lines.txt
expect_line "Not enough evidence: 0 of 1 feature inferred."
{ echo "parts stand apart"; cat lines.txt; } | check 1 -
expect_line "Not enough evidence: 0 of 1 feature inferred."

# A report that can't be written isn't taken for a verdict.
if [ -w /dev/full ]; then
  code=0
  "$PROGRAM" wide.txt > /dev/full 2> out || code=$?
  [ "$code" = 3 ] || { echo "expected exit code 3 on a full disk, but got $code"; exit 1; }
fi

#!/bin/sh
# Runs the built program, $PROGRAM, on the README's puzzle and on large ones.
set -e
examples=$(dirname "$0")/../examples

# Checks a puzzle, saves the report in the file out, and compares the exit code.
check() {
  code=0
  "$PROGRAM" "$2" > out || code=$?
  [ "$code" = "$1" ] || { echo "$2: expected exit code $1, but got $code"; exit 1; }
}

expect_line() {
  grep -qxF -- "$1" out || { echo "expected '$1', but got:"; cat out; exit 1; }
}

check 1 - < "$examples/landscape.txt"
diff "$examples/landscape.report" out
check 2 missing.txt

# A syllabary of 30 consonants and 30 vowels, which join in three ways. Its tests are the syllables
# that the examples leave out.
awk 'BEGIN {
  print "mirror left-right up-down"
  for (c = 1; c <= 30; c++) for (v = 1; v <= 30; v++) {
    print (c == v ? "test" : "example"), c "-" v ": c" c ", v" v
    print "0,0 0,1 " (c + 1) ",2"
    y = (c + v) % 3 - 1
    print "0," y " -1," y " -2," (y - v - 1)
  }
}' > syllabary.txt
check 0 syllabary.txt
expect_line "Enough evidence: 60 of 60 features inferred, 30 of 30 test symbols supported."

# The same, with a vowel that isn't written.
awk 'BEGIN {
  for (c = 1; c <= 30; c++) print (c <= 2 ? "test" : "example"), c ": c" c ", a\n0,0 0,1 " (c + 1) ",2"
}' | cat syllabary.txt - > abugida.txt
check 1 abugida.txt
expect_line "Not enough evidence: 60 of 61 features inferred, 30 of 32 test symbols supported."
{ echo "unwritten a"; cat abugida.txt; } | check 0 -
expect_line "Enough evidence: 60 of 60 features inferred, 32 of 32 test symbols supported."

# Strokes that span all of the coordinates.
cat > wide.txt <<'PUZZLE'
example 1: long
  -32767,-32767 32767,32767
example 2: long
  32767,32767 0,0; 0,0 -32767,-32767
example 3:
  0,0 1,1
PUZZLE
check 0 wide.txt
expect_line "    in 1: -32767,-32767 32767,32767"

# A match with 200 copies of another feature's part in it, any one of which it needs.
awk 'BEGIN {
  print "example 1: bar\n0,0 0,1\nexample 2:\n0,0 199,0\nexample 3: bar, comb\n0,0 199,0"
  for (x = 0; x < 200; x++) print x ",0 " x ",1"
}' > comb.txt
check 1 comb.txt
expect_line "    201 shapes compete for it."
expect_line "    More than ten copies of other parts could be taken out, so smaller shapes may compete too."

# A chain whose middle feature lists a hundred shapes, each with hundreds of copies in the last one's match.
# That should take a few seconds, and the limit allows for a slow machine.
cat > chain.txt <<'PUZZLE'
allow gaps
example 1: x
  0,0 1,0
example 2: x, y
  0,0 100,0
example 3: x, y, z
  0,0 500,0 500,1
PUZZLE
code=0
timeout 60 "$PROGRAM" chain.txt > out || code=$?
[ "$code" = 1 ] || { echo "chain.txt: expected exit code 1, but got $code"; exit 1; }
expect_line "    in 3: 500,0 500,1"
expect_line "Not enough evidence: 1 of 3 features inferred."

# A syllabary whose letters never touch, but are each a piece of the next one.
awk 'BEGIN {
  for (c = 1; c <= 30; c++) for (v = 1; v <= 30; v++) {
    print (c == v ? "test" : "example"), c "-" v ": c" c ", v" v
    print "0,1 0,0 " c ",0; -2,0 -2," v
  }
}' > nested.txt
check 1 nested.txt
[ "$(grep -cF "A shape would match if the puzzle said 'parts stand apart'." out)" = 58 ]
{ echo "parts stand apart"; cat nested.txt; } | check 0 -
expect_line "Enough evidence: 60 of 60 features inferred, 30 of 30 test symbols supported."

# Neither the setting nor the hint slides one long stroke along another.
cat > lines.txt <<'PUZZLE'
allow gaps
example 1: line
  0,0 30000,0
example 2: line
  0,0 30001,0
example 3:
  -32767,0 32767,0
PUZZLE
check 1 lines.txt
expect_line "Not enough evidence: 0 of 1 feature inferred."
{ echo "parts stand apart"; cat lines.txt; } | check 1 -
expect_line "Not enough evidence: 0 of 1 feature inferred."

# Writes a puzzle whose letters are $1 units wide, with an example for each of the other arguments.
# A word has the unwritten vowel a, unless it has the letter i.
words() {
  width=$1
  shift
  echo "$@" | awk -v half=$((width / 2)) '{
    letter["k"] = "0,0 2,0 2,2 ; 0,1 2,1"
    letter["m"] = "0,0 2,0 2,2 0,2 0,0"
    letter["r"] = "0,0 2,0 2,1 0,1 0,2 2,2"
    letter["b"] = "0,0 0,2 2,2 2,0 ; 0,1 2,1"
    letter["s"] = "0,0 2,0 ; 0,1 2,1"
    letter["i"] = "0,0 2,2"
    print "parts stand apart\nallow gaps\nmirror left-right\nunwritten a"
    for (w = 1; w <= NF; w++) {
      features = ""; strokes = ""
      for (at = 0; at < length($w); at++) {
        name = substr($w, at + 1, 1)
        features = features (at ? ", " : "") name
        count = split(letter[name], points, " ")
        for (p = 1; p <= count; p++) {
          is_point = split(points[p], xy, ",") == 2
          strokes = strokes (is_point ? " " (xy[1] + 3 * at) * half "," xy[2] * half : ";")
        }
        strokes = strokes "\n"
      }
      printf "example %s: %s%s\n%s", $w, features, ($w ~ /i/ ? "" : ", a"), strokes
    }
  }'
}

count_hints() { grep -cF "A shape would match if parts could touch." out || true; }

# Checks such a puzzle, and compares its exit code and its number of hints. That should take a second
# or two, and the limit allows for a slow machine.
check_words() {
  expected="exit code $1, and $2 hints"
  shift 2
  words "$@" > words.txt
  code=0
  timeout 20 "$PROGRAM" words.txt > out || code=$?
  got="exit code $code, and $(count_hints) hints"
  [ "$got" = "$expected" ] || { echo "$*: expected $expected, but got $got"; exit 1; }
}

# An unwritten feature's hint is quick on a fine grid, whether or not some examples lack the feature.
check_words 0 1 500 km kr mr
diff - out <<'REPORT'
Inferred parts
  k (examples km, kr)
    in km: 0,0 500,0; 0,250 500,250; 500,0 500,500
  m (examples km, mr)
    in km: 750,0 750,500; 750,0 1250,0; 750,500 1250,500; 1250,0 1250,500
  r (examples kr, mr)
    in kr: 750,0 1250,0; 750,250 750,500; 750,250 1250,250; 750,500 1250,500; 1250,0 1250,250

Unwritten features
  a (examples km, kr, mr)
    A shape would match if parts could touch.
    No example is without it.

Enough evidence: 3 of 3 features inferred.
REPORT

check_words 0 1 100 kmrb kmrs kmbs krbs mrbs kmi rbi
diff - out <<'REPORT'
Inferred parts
  k (examples kmrb, kmrs, kmbs, krbs, kmi)
    in kmrb: 0,0 100,0; 0,50 100,50; 100,0 100,100
  m (examples kmrb, kmrs, kmbs, mrbs, kmi)
    in kmrb: 150,0 150,100; 150,0 250,0; 150,100 250,100; 250,0 250,100
  r (examples kmrb, kmrs, krbs, mrbs, rbi)
    in kmrb: 300,0 400,0; 300,50 300,100; 300,50 400,50; 300,100 400,100; 400,0 400,50
  b (examples kmrb, kmbs, krbs, mrbs, rbi)
    in kmrb: 450,0 450,100; 450,50 550,50; 450,100 550,100; 550,0 550,100
  s (examples kmrs, kmbs, krbs, mrbs)
    in kmrs: 450,0 550,0; 450,50 550,50
  i (examples kmi, rbi)
    in kmi: 300,0 400,100

Unwritten features
  a (examples kmrb, kmrs, kmbs, krbs, mrbs)
    A shape would match if parts could touch.

Enough evidence: 6 of 6 features inferred.
REPORT

# So it is for any words, whether or not there's a hint to find. These are drawn by a fixed series of
# numbers, and each puzzle has the same verdict and hint as on a coarse grid.
awk 'function below(n) { seed = seed * 75 % 65537; return seed % n }
BEGIN {
  seed = 1
  for (puzzle = 0; puzzle < 40; puzzle++) {
    line = " "; size = 2 + below(3); bare = 2 + below(4)
    for (left = bare + below(5); left > 0;) {
      for (word = ""; length(word) < size;) {
        letter = substr("kmrbs", 1 + below(5), 1)
        if (!index(word, letter)) word = word letter
      }
      if (left > bare) word = word "i"
      if (!index(line, " " word " ")) { line = line word " "; left-- }
    }
    print line
  }
}' > drawn.txt
while read -r drawn; do
  coarse=0
  words 6 $drawn | "$PROGRAM" - > out || coarse=$?
  check_words $coarse "$(count_hints)" 100 $drawn
  if grep -qx "Unwritten features" out; then count_hints >> hints.txt; fi
done < drawn.txt
[ "$(grep -cx 0 hints.txt)" -ge 5 ]
[ "$(grep -cx 1 hints.txt)" -ge 5 ]

# A report that can't be written isn't taken for a verdict.
if [ -w /dev/full ]; then
  code=0
  "$PROGRAM" wide.txt > /dev/full 2> out || code=$?
  [ "$code" = 3 ] || { echo "expected exit code 3 on a full disk, but got $code"; exit 1; }
fi

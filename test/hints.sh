#!/bin/sh
# Words on a fine grid, where the search for a feature's hint could be slow.
. "$(dirname "$0")/helpers.sh"

# Writes a puzzle whose letters are $1 units wide, with an example for each of the other arguments.
# A word has the unwritten vowel a, unless it has the letter i.
words() {
  width=$1
  shift
  echo "$@" | awk -v half=$((width / 2)) '{
    letter["k"] = "0,0 2,0 2,2 ; 0,1 2,1"
    letter["m"] = "0,0 2,0 2,2 0,2 0,0"
    letter["r"] = "0,0 2,0 2,1 0,1 0,2 2,2"
    letter["b"] = "0,0 0,2 2,2 2,0 ; 0,1 2,1"
    letter["s"] = "0,0 2,0 ; 0,1 2,1"
    letter["i"] = "0,0 2,2"
    print "parts stand apart\nallow gaps\nmirror left-right\nunwritten a"
    for (w = 1; w <= NF; w++) {
      features = ""; strokes = ""
      for (at = 0; at < length($w); at++) {
        name = substr($w, at + 1, 1)
        features = features (at ? ", " : "") name
        count = split(letter[name], points, " ")
        for (p = 1; p <= count; p++) {
          is_point = split(points[p], xy, ",") == 2
          strokes = strokes (is_point ? " " (xy[1] + 3 * at) * half "," xy[2] * half : ";")
        }
        strokes = strokes "\n"
      }
      printf "example %s: %s%s\n%s", $w, features, ($w ~ /i/ ? "" : ", a"), strokes
    }
  }'
}

hint="A shape would match if parts could touch."

# Each puzzle should take a second or two, and the limit allows for a slow machine.
time_limit=20

# Checks a puzzle from the other arguments' width and words, and expects the exit code $1 and $2 hints.
check_words() {
  expected_code=$1 expected_hints=$2
  shift 2
  words "$@" > "$*.txt"
  check "$expected_code" "$*.txt"
  expect_count "$expected_hints" "$hint"
}

# An unwritten feature's hint is quick on a fine grid, whether or not some examples lack the feature.
check_words 0 1 500 km kr mr
diff - out <<'REPORT'
Inferred parts
  k (examples km, kr)
    in km: 0,0 500,0; 0,250 500,250; 500,0 500,500
  m (examples km, mr)
    in km: 750,0 750,500; 750,0 1250,0; 750,500 1250,500; 1250,0 1250,500
  r (examples kr, mr)
    in kr: 750,0 1250,0; 750,250 750,500; 750,250 1250,250; 750,500 1250,500; 1250,0 1250,250

Unwritten features
  a (examples km, kr, mr)
    A shape would match if parts could touch.
    No example is without it.

Enough evidence: 3 of 3 features inferred.
REPORT

check_words 0 1 100 kmrb kmrs kmbs krbs mrbs kmi rbi
diff - out <<'REPORT'
Inferred parts
  k (examples kmrb, kmrs, kmbs, krbs, kmi)
    in kmrb: 0,0 100,0; 0,50 100,50; 100,0 100,100
  m (examples kmrb, kmrs, kmbs, mrbs, kmi)
    in kmrb: 150,0 150,100; 150,0 250,0; 150,100 250,100; 250,0 250,100
  r (examples kmrb, kmrs, krbs, mrbs, rbi)
    in kmrb: 300,0 400,0; 300,50 300,100; 300,50 400,50; 300,100 400,100; 400,0 400,50
  b (examples kmrb, kmbs, krbs, mrbs, rbi)
    in kmrb: 450,0 450,100; 450,50 550,50; 450,100 550,100; 550,0 550,100
  s (examples kmrs, kmbs, krbs, mrbs)
    in kmrs: 450,0 550,0; 450,50 550,50
  i (examples kmi, rbi)
    in kmi: 300,0 400,100

Unwritten features
  a (examples kmrb, kmrs, kmbs, krbs, mrbs)
    A shape would match if parts could touch.

Enough evidence: 6 of 6 features inferred.
REPORT

# So it is for any words, whether or not there's a hint to find. These are drawn by a fixed series of
# numbers, and each puzzle has the same verdict and hint as on a coarse grid.
awk 'function below(n) { seed = seed * 75 % 65537; return seed % n }
BEGIN {
  seed = 1
  for (puzzle = 0; puzzle < 40; puzzle++) {
    line = " "; size = 2 + below(3); bare = 2 + below(4)
    for (left = bare + below(5); left > 0;) {
      for (word = ""; length(word) < size;) {
        letter = substr("kmrbs", 1 + below(5), 1)
        if (!index(word, letter)) word = word letter
      }
      if (left > bare) word = word "i"
      if (!index(line, " " word " ")) { line = line word " "; left-- }
    }
    print line
  }
}' > drawn.txt
while read -r drawn; do
  words 6 $drawn > coarse.txt
  run coarse.txt
  check_words "$code" "$(count_lines "$hint")" 100 $drawn
  if grep -qx "Unwritten features" out; then count_lines "$hint" >> hints.txt; fi
done < drawn.txt
[ "$(grep -cx 0 hints.txt)" -ge 5 ]
[ "$(grep -cx 1 hints.txt)" -ge 5 ]

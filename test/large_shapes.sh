#!/bin/sh
# Long strokes, and matches with many copies of other parts in them.
. "$(dirname "$0")/helpers.sh"

# Strokes that span all of the coordinates.
cat > wide.txt <<'PUZZLE'
example 1: long
  -32767,-32767 32767,32767
example 2: long
  32767,32767 0,0; 0,0 -32767,-32767
example 3:
  0,0 1,1
PUZZLE
check 0 wide.txt
expect_line "    in 1: -32767,-32767 32767,32767"

# Neither the setting nor the hint slides one long stroke along another.
cat > lines.txt <<'PUZZLE'
allow gaps
example 1: line
  0,0 30000,0
example 2: line
  0,0 30001,0
example 3:
  -32767,0 32767,0
PUZZLE
check 1 lines.txt
expect_line "Not enough evidence: 0 of 1 feature inferred."
{ echo "parts stand apart"; cat lines.txt; } | check 1 -
expect_line "Not enough evidence: 0 of 1 feature inferred."

# A match with 200 copies of another feature's part in it, any one of which it needs.
awk 'BEGIN {
  print "example 1: bar\n0,0 0,1\nexample 2:\n0,0 199,0\nexample 3: bar, comb\n0,0 199,0"
  for (x = 0; x < 200; x++) print x ",0 " x ",1"
}' > comb.txt
check 1 comb.txt
expect_line "    201 shapes compete for it."
expect_line "    More than ten copies of other parts could be taken out, so smaller shapes may compete too."

# A chain whose middle feature lists a hundred shapes, each with hundreds of copies in the last one's match.
# That should take a few seconds, and the limit allows for a slow machine.
cat > chain.txt <<'PUZZLE'
allow gaps
example 1: x
  0,0 1,0
example 2: x, y
  0,0 100,0
example 3: x, y, z
  0,0 500,0 500,1
PUZZLE
time_limit=60
check 1 chain.txt
expect_line "    in 3: 500,0 500,1"
expect_line "Not enough evidence: 1 of 3 features inferred."

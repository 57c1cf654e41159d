#!/bin/sh
# Puzzles with hundreds of symbols.
. "$(dirname "$0")/helpers.sh"

# A syllabary of 30 consonants and 30 vowels, which join in three ways. Its tests are the syllables
# that the examples leave out.
awk 'BEGIN {
  print "mirror left-right up-down"
  for (c = 1; c <= 30; c++) for (v = 1; v <= 30; v++) {
    print (c == v ? "test" : "example"), c "-" v ": c" c ", v" v
    print "0,0 0,1 " (c + 1) ",2"
    y = (c + v) % 3 - 1
    print "0," y " -1," y " -2," (y - v - 1)
  }
}' > syllabary.txt
check 0 syllabary.txt
expect_line "Enough evidence: 60 of 60 features inferred, 30 of 30 test symbols supported."

# The same, with a vowel that isn't written.
awk 'BEGIN {
  for (c = 1; c <= 30; c++) print (c <= 2 ? "test" : "example"), c ": c" c ", a\n0,0 0,1 " (c + 1) ",2"
}' | cat syllabary.txt - > abugida.txt
check 1 abugida.txt
expect_line "Not enough evidence: 60 of 61 features inferred, 30 of 32 test symbols supported."
{ echo "unwritten a"; cat abugida.txt; } | check 0 -
expect_line "Enough evidence: 60 of 60 features inferred, 32 of 32 test symbols supported."

# A syllabary whose letters never touch, but are each a piece of the next one.
awk 'BEGIN {
  for (c = 1; c <= 30; c++) for (v = 1; v <= 30; v++) {
    print (c == v ? "test" : "example"), c "-" v ": c" c ", v" v
    print "0,1 0,0 " c ",0; -2,0 -2," v
  }
}' > nested.txt
check 1 nested.txt
expect_count 58 "A shape would match if the puzzle said 'parts stand apart'."
{ echo "parts stand apart"; cat nested.txt; } | check 0 -
expect_line "Enough evidence: 60 of 60 features inferred, 30 of 30 test symbols supported."

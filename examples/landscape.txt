# A script for the landscape. Each symbol has a noun, and may have marks for size or number.
mirror left-right

example river: water
  0,0 1,1 2,0 3,1
example mountain: stone
  0,2 1,1 2,2 0,2
example flood: water, big
  0,1 1,0 2,1 3,0        # the wave, mirrored
  3,0 3,2
example peak: stone, big
  0,1 1,0 2,1 0,1
  1,1 1,2; 1,2 1,3       # one stroke, in two halves
example blaze: fire, plural
  0,0 1,0 1,1 0,1 0,0

test A: water, stone
  0,0 1,1 2,0 3,1
  0,2 1,1 2,2 0,2
test B: stone, plural
  0,1 1,0 2,1 0,1
  0,1 0,2 1,2 1,1
test C: water, small
  0,0 1,1 2,0 3,1
  3,1 1,2

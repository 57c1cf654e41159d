example river: water
  0,0 1,1 2,0
example flood: water, big
  0,0 1,1 2,0
  4,0 4,2
example tower: big
  0,0 0,2

test lake: big, water
  0,0 0,2
  1,1 2,2 3,1

Inferred parts
  water (examples river, flood)
    in river: 0,0 1,1; 1,1 2,0; 2,0 3,1
      o       o
        \   /   \
          o       o
  stone (examples mountain, peak)
    in mountain: 0,2 1,1; 0,2 2,2; 1,1 2,2
          o
        /   \
      o---o---o
  big (examples flood, peak)
    in flood: 3,0 3,2
      o
      |
      o
      |
      o

Ambiguous features
  fire (example blaze)
    It's in just the same examples as 'plural'.
    in blaze: 0,0 0,1; 0,0 1,0; 0,1 1,1; 1,0 1,1
      o---o
      |   |
      o---o
  plural (example blaze)
    It's in just the same examples as 'fire'.
    in blaze: 0,0 0,1; 0,0 1,0; 0,1 1,1; 1,0 1,1
      o---o
      |   |
      o---o

Test symbols that depend on something never shown
  B
    It has 'plural' without 'fire', but the examples only show them together.
  C
    No example has the feature 'small'.
    No example explains these strokes: 1,2 3,1
              o
          /
      o

Not enough evidence: 3 of 5 features inferred, 1 of 3 test symbols supported.

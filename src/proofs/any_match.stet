part of matching

proof fn whole_is_distinctive_too(search: Search, part: Shape, whole: Shape) {
  require search.rules.are_closed(),
    search.is_distinctive(part),
    part.occurs_in(whole, search.rules)
  claim search.is_distinctive(whole)

  prove every example in search.examples {
    if whole.occurs_in(example.shape, search.rules) { part.occurs_in(example.shape, search.rules) }
  } by {
    shapes.occurs_in_turn(part, whole, example.shape, search.rules)
  }
}

proof fn match_has_a_copy_in(search: Search, part: Shape, shape: Shape) {
  require search.rules.are_closed(), not search.rules.parts_stand_apart
  require is_match(part, search.examples, search.feature, search.rules)
  require part.occurs_in(shape, search.rules)
  claim search.has_match_cut_from(shape)

  prove every placement: Placement {
    if part.sits_in(shape, placement, search.rules) { search.has_match_cut_from(shape) }
  } by {
    spec drawn = shape.keeping(shape.steps.keys().filter(step => part.reaches(step, placement)))
    prove drawn.is_image_of(part, placement)
    prove drawn.covers(part.steps.key_at(0), placement)
    prove shape.has_copy(drawn, part, search.rules)
    shapes.copy_occurs_in_its_part(shape, drawn, part, search.rules)
    prove part.sits_in(drawn, placement, search.rules)
    whole_is_distinctive_too(search, part, drawn)
    prove every example in search.examples {
      if example.features.has(search.feature) { drawn.occurs_in(example.shape, search.rules) }
    } by {
      shapes.occurs_in_turn(drawn, part, example.shape, search.rules)
    }

    prove is_match(drawn, search.examples, search.feature, search.rules)
  }
}

// The solutions are the numbers of just those steps that match, going by these examples.
spec fn Search.is_stated_by(
  self,
  choices: [List<BitSet>],
  ruled_out: [BitSet],
  steps: [Stroke],
  examples: [Symbol],
) -> Bool {
  opaque
  every numbers: List<Size> {
    every part: Shape {
      if overlaps.picks(numbers, steps, part) {
        subsets.is_solution(numbers, choices, ruled_out)
          == is_match(part, examples, @feature, @rules)
      }
    }
  }
}

proof fn solutions_are_matches(
  search: Search,
  shape: Shape,
  steps: [Stroke],
  every_step: BitSet,
  choices: [List<BitSet>],
  ruled_out: [BitSet],
) {
  require search.is_stated_by(choices, ruled_out, steps, search.examples), steps.size <= 1 << 48
  require every step: Stroke { steps.has(step) == shape.steps.has(step) }
  require every number: Int { every_step.has(number) == (0 <= number < steps.size) }
  claim subsets.is_solvable(every_step, choices, ruled_out) == search.has_match_cut_from(shape)

  prove every numbers: List<Size> {
    if subsets.is_in(numbers, every_step) and subsets.is_solution(numbers, choices, ruled_out) {
      search.has_match_cut_from(shape)
    }
  } by {
    spec part = shape.keeping(numbers.map(number => steps[number]))
    prove overlaps.picks(numbers, steps, part)
  }

  prove every part: Shape {
    if part.is_cut_from(shape) and is_match(part, search.examples, search.feature, search.rules) {
      subsets.is_solvable(every_step, choices, ruled_out)
    }
  } by {
    spec numbers = range_list(0, steps.size)
      .filter(number => part.steps.has(steps[number]))
      .map(number => Size(number))
    prove overlaps.picks(numbers, steps, part)
    prove subsets.is_in(numbers, every_step)
  }
}

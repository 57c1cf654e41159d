part of checks

// What `weigh` says of the findings.
spec fn Outcome.is_weighed(self, puzzle: Puzzle, rules: Rules) -> Bool {
  rules.are_closed() and @covers(puzzle) and every finding in @findings {
    finding.is_right(puzzle.examples, rules)
      and finding.takes_out_companions(finding.search(puzzle.examples, rules), @findings)
  }
}

proof fn statuses_follow(outcome: Outcome, puzzle: Puzzle, rules: Rules) {
  require outcome.is_weighed(puzzle, rules)
  claim outcome.has_right_statuses(puzzle, rules)

  prove every finding in outcome.findings { finding.has_right_status(puzzle.examples, rules) } by {
    evidence.status_follows(finding, puzzle.examples, rules)
  }
}

proof fn no_part_is_spare(outcome: Outcome, puzzle: Puzzle, rules: Rules) {
  require outcome.is_weighed(puzzle, rules)
  claim outcome.infers_no_shape_with_a_spare_part(puzzle, rules)

  prove every finding in outcome.findings {
    every other in outcome.findings {
      if finding.status() == :inferred
          and evidence.comes_with(puzzle.examples, finding.feature, other.feature) {
        every part in other.matches {
          not finding.search(puzzle.examples, rules).matches_without(finding.matches[0], part)
        }
      }
    }
  } by {
    spec search = finding.search(puzzle.examples, rules)
    evidence.inferred_shape_needs_each_part(finding, other, outcome.findings, search)
  }
}

proof fn no_step_is_new(outcome: Outcome, puzzle: Puzzle, rules: Rules) {
  require outcome.is_weighed(puzzle, rules), outcome.has_right_leftovers(puzzle, rules)
  require every at, symbol in puzzle.tests {
    if outcome.supports(at) {
      fairness.are_steps_in_leftovers(symbol.shape, outcome.findings, outcome.leftovers, rules)
    }
  }

  claim outcome.supports_no_new_step(puzzle, rules)

  prove every at, symbol in puzzle.tests {
    if outcome.supports(at) {
      every step in symbol.shape.steps { fairness.is_shown_step(step, puzzle.examples, rules) }
    }
  } by {
    fairness.steps_are_shown(
      symbol.shape, puzzle.examples, outcome.findings, outcome.leftovers, rules,
    )
  }
}

proof fn no_twin_is_alone(outcome: Outcome, puzzle: Puzzle, rules: Rules) {
  require outcome.is_weighed(puzzle, rules), outcome.supports_just_the_fair(puzzle, rules)
  claim outcome.supports_no_lone_twin(puzzle)

  prove every at, symbol in puzzle.tests {
    if outcome.supports(at) {
      every feature in symbol.features {
        every other: Text {
          if evidence.are_twins(puzzle.examples, feature, other) { symbol.features.has(other) }
        }
      }
    }
  } by {
    fairness.twins_stay_together(
      symbol, puzzle.examples, outcome.findings, outcome.leftovers, rules,
    )
  }
}

proof fn no_match_misleads(outcome: Outcome, puzzle: Puzzle, rules: Rules) {
  require outcome.is_weighed(puzzle, rules), outcome.supports_just_the_fair(puzzle, rules)
  claim outcome.supports_nothing_misleading(puzzle, rules)

  prove every at, symbol in puzzle.tests {
    every finding in outcome.findings {
      every part: Shape {
        if outcome.supports(at)
            and matching.is_part(part, rules)
            and matching.is_match(part, puzzle.examples, finding.feature, rules) {
          part.occurs_in(symbol.shape, rules) == symbol.features.has(finding.feature)
        }
      }
    }
  } by {
    fairness.every_match_agrees(symbol, finding, part, puzzle.examples, rules)
  }
}

// When parts stand apart, a shape only appears where a copy of it is untouched.
proof fn copies_are_untouched(outcome: Outcome, puzzle: Puzzle, rules: Rules) {
  require rules.parts_stand_apart
  require outcome.is_weighed(puzzle, rules), outcome.supports_just_the_fair(puzzle, rules)
  claim outcome.finds_untouched_copies(puzzle)

  prove every shape: Shape {
    every drawn: Shape {
      if not shape.steps.is_empty() and shape.occurs_in(drawn, rules) {
        drawn.has_untouched_copy(shape)
      }
    }
  } by {
    shapes.copy_is_untouched(shape, drawn, rules)
  }
}

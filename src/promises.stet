// What the claims on `check` mean, in their order.
part of checks

spec fn Outcome.covers(self, puzzle: Puzzle) -> Bool {
  evidence.covers_features(@findings, puzzle.examples)
    and @leftovers.size == puzzle.examples.size
    and @faults.size == puzzle.tests.size
}

// No shape is reported for a feature unless it's in exactly the examples with that feature.
spec fn Outcome.lists_only_matches(self, puzzle: Puzzle, rules: Rules) -> Bool {
  every finding in @findings {
    every shape in finding.matches {
      matching.is_match(shape, puzzle.examples, finding.feature, rules)
    }
  }
}

// Any shape that matches is listed, or is a piece of one that is.
spec fn Outcome.hides_no_match(self, puzzle: Puzzle, rules: Rules) -> Bool {
  every finding in @findings {
    finding.search(puzzle.examples, rules).is_complete(finding.matches)
  }
}

spec fn Outcome.has_right_statuses(self, puzzle: Puzzle, rules: Rules) -> Bool {
  every finding in @findings { finding.has_right_status(puzzle.examples, rules) }
}

// A feature is never inferred unless some example tells it apart from each of the others.
spec fn Outcome.infers_no_twin(self, puzzle: Puzzle) -> Bool {
  every finding in @findings {
    every other in @findings {
      if finding.status() == :inferred and other.feature != finding.feature {
        any example in puzzle.examples {
          example.features.has(finding.feature) != example.features.has(other.feature)
        }
      }
    }
  }
}

// A feature is never inferred if its shape still matches without one that's listed for a companion.
spec fn Outcome.infers_no_shape_with_a_spare_part(self, puzzle: Puzzle, rules: Rules) -> Bool {
  every finding in @findings {
    every other in @findings {
      if finding.status() == :inferred
          and evidence.comes_with(puzzle.examples, finding.feature, other.feature) {
        every part in other.matches {
          not finding.search(puzzle.examples, rules).matches_without(finding.matches[0], part)
        }
      }
    }
  }
}

spec fn Outcome.has_right_leftovers(self, puzzle: Puzzle, rules: Rules) -> Bool {
  @covers(puzzle) and every at, example in puzzle.examples {
    fairness.is_leftover(@leftovers[at], example.shape, @findings, rules)
  }
}

// The test symbol at that position has no fault.
spec fn Outcome.supports(self, at: Int) -> Bool {
  0 <= at < @faults.size and @faults[at].is_empty()
}

spec fn Outcome.supports_just_the_fair(self, puzzle: Puzzle, rules: Rules) -> Bool {
  every at, symbol in puzzle.tests {
    @supports(at) == fairness.is_fair(symbol, puzzle.examples, @findings, @leftovers, rules)
  }
}

// The next four each rule out a harm, in words that don't depend on what `is_fair` says.
spec fn Outcome.supports_no_new_feature(self, puzzle: Puzzle) -> Bool {
  every at, symbol in puzzle.tests {
    if @supports(at) {
      every feature in symbol.features { evidence.is_shown(puzzle.examples, feature) }
    }
  }
}

spec fn Outcome.supports_no_new_step(self, puzzle: Puzzle, rules: Rules) -> Bool {
  every at, symbol in puzzle.tests {
    if @supports(at) {
      every step in symbol.shape.steps { fairness.is_shown_step(step, puzzle.examples, rules) }
    }
  }
}

// No supported symbol has just one of two features that are only shown together.
spec fn Outcome.supports_no_lone_twin(self, puzzle: Puzzle) -> Bool {
  every at, symbol in puzzle.tests {
    if @supports(at) {
      every feature in symbol.features {
        every other: Text {
          if evidence.are_twins(puzzle.examples, feature, other) { symbol.features.has(other) }
        }
      }
    }
  }
}

// Any shape that matches a feature, listed or not, gives the right answer for a supported symbol.
spec fn Outcome.supports_nothing_misleading(self, puzzle: Puzzle, rules: Rules) -> Bool {
  every at, symbol in puzzle.tests {
    every finding in @findings {
      every part: Shape {
        if @supports(at)
            and matching.is_part(part, rules)
            and matching.is_match(part, puzzle.examples, finding.feature, rules) {
          part.occurs_in(symbol.shape, rules) == symbol.features.has(finding.feature)
        }
      }
    }
  }
}

// Nothing touches an example's leftover, or a listed shape in the example that the report names.
spec fn Outcome.reports_whole_groups(self, puzzle: Puzzle, rules: Rules) -> Bool {
  @covers(puzzle) and every at, example in puzzle.examples {
    @leftovers[at].stands_alone_in(example.shape) and every finding in @findings {
      if finding.search(puzzle.examples, rules).is_first_example(at) {
        every shape in finding.matches { shape.stands_alone_in(example.shape) }
      }
    }
  }
}

// Each example and supported test symbol has an untouched copy of its features' shapes.
spec fn Outcome.finds_untouched_copies(self, puzzle: Puzzle) -> Bool {
  every example in puzzle.examples { @are_untouched_in(example) }
    and every at, symbol in puzzle.tests {
      if @supports(at) { @are_untouched_in(symbol) }
    }
}

spec fn Outcome.are_untouched_in(self, symbol: Symbol) -> Bool {
  every finding in @findings {
    if symbol.features.has(finding.feature) {
      every shape in finding.matches { symbol.shape.has_untouched_copy(shape) }
    }
  }
}

// A feature gets a hint exactly when it has no part, and would have one with the setting changed.
spec fn Outcome.has_right_hints(self, puzzle: Puzzle, rules: Rules) -> Bool {
  changed = Rules { ..rules, parts_stand_apart: not rules.parts_stand_apart }
  every finding in @findings {
    finding.has_hint
      == (finding.status() is :unmatched | :unwritten
        and finding.search(puzzle.examples, changed).can_match())
  }
}

// A feature is let off having a part exactly when the puzzle names it, and no shape matches it.
spec fn Outcome.excuses_just_the_unwritten(self, puzzle: Puzzle, rules: Rules) -> Bool {
  every finding in @findings {
    (finding.status() == :unwritten)
      == (puzzle.settings.unwritten.has(finding.feature)
        and not finding.search(puzzle.examples, rules).can_match())
  }
}

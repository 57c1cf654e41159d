// Checks a whole puzzle.
import ./evidence { Finding }
import ./fairness { Fault }
import ./matching
import ./puzzles { Puzzle }
import ./shapes { Rules, Shape }

pub data Outcome {
  findings: List<Finding>,
  leftovers: List<Shape>,     // For each example, the strokes that no match accounts for.
  faults: List<List<Fault>>,  // For each test symbol.
}

pub fn check(puzzle: Puzzle) -> Outcome {
  // These claims count the reflections that the puzzle permits, and no others.
  spec permitted = puzzle.settings.rules()
  claim puzzle.settings.are_followed_by(permitted)

  claim result.faults.size == puzzle.tests.size

  // No shape is reported for a feature unless it's in exactly the examples with that feature.
  claim every finding in result.findings {
    every shape in finding.matches {
      matching.is_match(shape, puzzle.examples, finding.feature, permitted)
    }
  }

  claim identical(
    result.findings,
    evidence.weigh(puzzle.examples, permitted, puzzle.settings.unwritten),
  )
  claim evidence.covers_features(result.findings, puzzle.examples)

  // Competing matches are all reported: any shape that matches is listed, or is a piece of one that
  // is.
  claim every finding in result.findings {
    every part: Shape {
      if matching.is_part(part, permitted)
          and matching.is_match(part, puzzle.examples, finding.feature, permitted) {
        any listed in finding.matches { part.occurs_in(listed, permitted) }
      }
    }
  }

  claim every finding in result.findings {
    finding.has_right_status(puzzle.examples, permitted)
  } by {
    evidence.status_follows(finding, puzzle.examples, permitted)
  }

  // A feature is never inferred unless some example tells it apart from each of the others.
  claim every finding in result.findings {
    every other in result.findings {
      if finding.status() == :inferred and other.feature != finding.feature {
        any example in puzzle.examples {
          example.features.has(finding.feature) != example.features.has(other.feature)
        }
      }
    }
  }

  // Nor if its shape still matches without one that's listed for a feature that it comes with.
  claim every finding in result.findings {
    every other in result.findings {
      if finding.status() == :inferred
          and evidence.comes_with(puzzle.examples, finding.feature, other.feature) {
        every part in other.matches {
          not finding.search(puzzle.examples, permitted).matches_without(finding.matches[0], part)
        }
      }
    }
  } by {
    evidence.inferred_shape_needs_each_part(
      finding,
      other,
      result.findings,
      finding.search(puzzle.examples, permitted),
    )
  }

  // A feature is let off having a part exactly when the puzzle names it, and no shape matches it.
  claim every finding in result.findings {
    (finding.status() == :unwritten)
      == (puzzle.settings.unwritten.has(finding.feature)
        and not finding.search(puzzle.examples, permitted).can_match())
  }

  // A feature gets a hint exactly when it has no part, and would have one with the setting changed.
  spec changed = Rules { ..permitted, parts_stand_apart: not permitted.parts_stand_apart }

  claim every finding in result.findings {
    finding.has_hint
      == (finding.status() is :unmatched | :unwritten
        and finding.search(puzzle.examples, changed).can_match())
  }

  // No test symbol passes with a feature that the solver was never shown.
  claim every at, symbol in puzzle.tests {
    if result.faults[at].is_empty() {
      every feature in symbol.features {
        any example in puzzle.examples { example.features.has(feature) }
      }
    }
  }

  // Nor if a shape that fits the examples, listed or not, would mislead the solver about it.
  claim every at, symbol in puzzle.tests {
    every finding in result.findings {
      every part: Shape {
        if result.faults[at].is_empty()
            and matching.is_part(part, permitted)
            and matching.is_match(part, puzzle.examples, finding.feature, permitted) {
          part.occurs_in(symbol.shape, permitted) == symbol.features.has(finding.feature)
        }
      }
    }
  } by {
    fairness.every_match_agrees(symbol, finding, part, puzzle.examples, permitted)
  }

  // No test symbol passes if it has just one of two features that are only shown together.
  claim every at, symbol in puzzle.tests {
    if result.faults[at].is_empty() {
      every feature in symbol.features {
        every other: Text {
          if evidence.are_twins(puzzle.examples, feature, other) { symbol.features.has(other) }
        }
      }
    }
  } by {
    fairness.twins_stay_together(
      symbol, puzzle.examples, result.findings, result.leftovers, permitted,
    )
  }

  // No test symbol passes with a step that's in no example.
  claim every at, symbol in puzzle.tests {
    if result.faults[at].is_empty() {
      every step in symbol.shape.steps { fairness.is_shown_step(step, puzzle.examples, permitted) }
    }
  } by {
    fairness.steps_are_shown(
      symbol.shape, puzzle.examples, result.findings, result.leftovers, permitted,
    )
  }

  // Every fair test symbol passes, and no other does.
  claim every at, symbol in puzzle.tests {
    result.faults[at].is_empty()
      == fairness.is_fair(symbol, puzzle.examples, result.findings, result.leftovers, permitted)
  }

  claim result.leftovers.size == puzzle.examples.size and every at, example in puzzle.examples {
    fairness.is_leftover(result.leftovers[at], example.shape, result.findings, permitted)
  }

  // When parts stand apart, no group is split. Nothing touches a listed shape in the example that
  // the report names, or what's left over in any example.
  claim every finding in result.findings {
    every shape in finding.matches {
      every at, example in puzzle.examples {
        if puzzle.settings.parts_stand_apart
            and finding.search(puzzle.examples, permitted).is_first_example(at) {
          shape.stands_alone_in(example.shape)
        }
      }
    }
  }

  claim every at, example in puzzle.examples {
    if puzzle.settings.parts_stand_apart { result.leftovers[at].stands_alone_in(example.shape) }
  }

  // And each example and supported test symbol has an untouched copy of its features' shapes.
  claim every finding in result.findings {
    every shape in finding.matches {
      every example in puzzle.examples {
        if puzzle.settings.parts_stand_apart and example.features.has(finding.feature) {
          example.shape.has_untouched_copy(shape)
        }
      }
    }
  } by {
    shapes.copy_is_untouched(shape, example.shape, permitted)
  }

  claim every finding in result.findings {
    every shape in finding.matches {
      every at, symbol in puzzle.tests {
        if puzzle.settings.parts_stand_apart
            and result.faults[at].is_empty()
            and symbol.features.has(finding.feature) {
          symbol.shape.has_untouched_copy(shape)
        }
      }
    }
  } by {
    // When parts stand apart, a shape only appears where a copy of it is untouched.
    shapes.copy_is_untouched(shape, symbol.shape, permitted)
  }

  rules = puzzle.settings.rules()
  findings = evidence.weigh(puzzle.examples, rules, puzzle.settings.unwritten)
  leftovers = puzzle.examples.map(example => fairness.leftover_of(example.shape, findings, rules))

  // The prover can't follow this call inside a `map`.
  var faults = List<List<Fault>>()
  for symbol in puzzle.tests {
    faults.push(fairness.faults(symbol, puzzle.examples, findings, leftovers, rules))
  }

  Outcome { findings, leftovers, faults }
}

// Each feature has one shape and no twin, or has no shape and needs none. At least one has a shape,
// and no test symbol has a fault.
pub spec fn Outcome.should_pass(self) -> Bool {
  every finding in @findings {
    (finding.matches.size == 1 and finding.twins.is_empty())
      or (finding.matches.is_empty() and finding.needs_no_part)
  }
    and any finding in @findings { not finding.matches.is_empty() }
    and every faults in @faults { faults.is_empty() }
}

pub fn Outcome.has_enough_evidence(self) -> Bool {
  claim result == @should_pass()

  // Rule 8: it's never enough unless at least one feature was inferred.
  claim if result {
    any finding in @findings { finding.status() == :inferred }
  }

  @findings.all(finding => finding.status() is :inferred | :unwritten)
    and @findings.any(finding => finding.status() == :inferred)
    and @faults.all(each => each.is_empty())
}

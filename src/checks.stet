// Checks a whole puzzle.
part promises, proofs/checks

import ./evidence { Finding }
import ./fairness { Fault }
import ./matching
import ./puzzles { Puzzle, Symbol }
import ./shapes { Rules, Shape }

pub data Outcome {
  findings: List<Finding>,
  leftovers: List<Shape>,     // For each example, the strokes that no match accounts for.
  faults: List<List<Fault>>,  // For each test symbol.
}

// The claims go by the numbered rules in NOTES.md, and promises.stet says what each one means.
pub fn check(puzzle: Puzzle) -> Outcome {
  // Rule 2: the claims count the reflections that the puzzle permits, and no others.
  spec permitted = puzzle.settings.rules()
  claim puzzle.settings.are_followed_by(permitted)

  // There's an answer for each feature and symbol, and the claims on `weigh` hold of the findings.
  claim result.covers(puzzle)
  claim identical(
    result.findings,
    evidence.weigh(puzzle.examples, permitted, puzzle.settings.unwritten),
  )

  // Rules 3 and 4: each listed shape matches, and no match is hidden.
  claim result.lists_only_matches(puzzle, permitted)
  claim result.hides_no_match(puzzle, permitted)

  // Rule 5: a feature is inferred only if nothing competes for it.
  claim result.has_right_statuses(puzzle, permitted) by {
    statuses_follow(result, puzzle, permitted)
  }

  claim result.infers_no_twin(puzzle)
  claim result.infers_no_shape_with_a_spare_part(puzzle, permitted) by {
    no_part_is_spare(result, puzzle, permitted)
  }

  // Rule 6: just the fair test symbols are supported, and none of those can catch a solver out.
  claim result.has_right_leftovers(puzzle, permitted)
  claim result.supports_just_the_fair(puzzle, permitted)
  claim result.supports_no_new_feature(puzzle)
  claim result.supports_no_new_step(puzzle, permitted) by {
    no_step_is_new(result, puzzle, permitted)
  }

  claim result.supports_no_lone_twin(puzzle) by { no_twin_is_alone(result, puzzle, permitted) }
  claim result.supports_nothing_misleading(puzzle, permitted) by {
    no_match_misleads(result, puzzle, permitted)
  }

  // Rule 9: when parts stand apart, no group is split.
  claim if puzzle.settings.parts_stand_apart {
    result.reports_whole_groups(puzzle, permitted) and result.finds_untouched_copies(puzzle)
  } by {
    copies_are_untouched(result, puzzle, permitted)
  }

  // Rule 10: a feature gets a hint exactly when changing that setting would give it a part.
  claim result.has_right_hints(puzzle, permitted)

  // Rule 11: naming a feature excuses only that one. See `evidence.naming_changes_no_other` too.
  claim result.excuses_just_the_unwritten(puzzle, permitted)

  rules = puzzle.settings.rules()
  findings = evidence.weigh(puzzle.examples, rules, puzzle.settings.unwritten)
  leftovers = puzzle.examples.map(example => fairness.leftover_of(example.shape, findings, rules))

  // The prover can't follow this call inside a `map`.
  var faults = List<List<Fault>>()
  for symbol in puzzle.tests {
    faults.push(fairness.faults(symbol, puzzle.examples, findings, leftovers, rules))
  }

  Outcome { findings, leftovers, faults }
}

// Each feature has one shape and no twin, or has no shape and needs none. At least one has a shape,
// and no test symbol has a fault.
pub spec fn Outcome.should_pass(self) -> Bool {
  every finding in @findings {
    (finding.matches.size == 1 and finding.twins.is_empty())
      or (finding.matches.is_empty() and finding.needs_no_part)
  }
    and any finding in @findings { not finding.matches.is_empty() }
    and every faults in @faults { faults.is_empty() }
}

pub fn Outcome.has_enough_evidence(self) -> Bool {
  claim result == @should_pass()

  // Rule 8: it's never enough unless at least one feature was inferred.
  claim if result {
    any finding in @findings { finding.status() == :inferred }
  }

  @findings.all(finding => finding.status() is :inferred | :unwritten)
    and @findings.any(finding => finding.status() == :inferred)
    and @faults.all(each => each.is_empty())
}

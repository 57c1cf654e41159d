// Checks a whole puzzle.
import ./evidence { Finding }
import ./mirrors
import ./puzzles { Puzzle }

pub data Outcome { findings: List<Finding> }

pub fn check(puzzle: Puzzle) -> Outcome {
  Outcome { findings: evidence.weigh(puzzle.examples, mirrors.orientations(puzzle.mirrors)) }
}

pub fn Outcome.has_enough_evidence(self) -> Bool {
  @findings.all(finding => finding.status() == :inferred)
}

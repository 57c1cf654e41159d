// Checks a whole puzzle.
import ./evidence { Finding }
import ./fairness { Fault }
import ./mirrors
import ./puzzles { Puzzle }
import ./shapes { Shape }

pub data Outcome {
  findings: List<Finding>,
  fillers: List<Shape>,       // For each example, the strokes that no match accounts for.
  faults: List<List<Fault>>,  // For each test symbol.
}

pub fn check(puzzle: Puzzle) -> Outcome {
  orientations = mirrors.orientations(puzzle.mirrors)
  findings = evidence.weigh(puzzle.examples, orientations, puzzle.allows_gaps)
  fillers = puzzle.examples.map(example => fairness.leftover(example.shape, findings, orientations))
  faults = puzzle.tests.map(symbol => fairness.faults(symbol, findings, fillers, orientations))
  Outcome { findings, fillers, faults }
}

pub fn Outcome.has_enough_evidence(self) -> Bool {
  @findings.all(finding => finding.status() == :inferred) and @faults.all(each => each.is_empty())
}

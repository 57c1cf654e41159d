// Whether a solver who has seen only the examples could read and write a test symbol.
import ./evidence { Finding }
import ./mirrors { Orientation }
import ./puzzles { Symbol }
import ./shapes { Shape }

pub type Fault =
  | unseen_feature(Text)
  | unmatched_feature(Text)
  | separates_twins(listed: Text, left_out: Text)
  | missing_part(Text)
  | unlisted_part(Text)
  | matches_disagree(Text)
  | unseen_strokes(Shape)

// Whichever match a solver goes by, they're right about whether the symbol has the feature.
pub spec fn is_readable(symbol: Symbol, finding: Finding, orientations: [Orientation]) -> Bool {
  is_listed = symbol.features.has(finding.feature)
  (not is_listed or finding.matches.size > 0)
    and every part in finding.matches { part.occurs_in(symbol.shape, orientations) == is_listed }
}

// An ambiguous feature does no harm if each of its matches leads to the right answer.
fn feature_fault(symbol: Symbol, finding: Finding, orientations: [Orientation]) -> Fault? {
  claim if result is none { is_readable(symbol, finding, orientations) }

  feature = finding.feature
  is_any_drawn = finding.matches.any(part => part.appears_in(symbol.shape, orientations))
  are_all_drawn = finding.matches.all(part => part.appears_in(symbol.shape, orientations))
  if not symbol.features.has(feature) {
    if finding.twins.first_where(twin => symbol.features.has(twin)) is some(twin) {
      return :separates_twins(twin, feature)
    }

    if not is_any_drawn { return none }
    return if are_all_drawn { :unlisted_part(feature) } else { :matches_disagree(feature) }
  }

  if finding.matches.is_empty() { return :unmatched_feature(feature) }
  if are_all_drawn { return none }
  if is_any_drawn { :matches_disagree(feature) } else { :missing_part(feature) }
}

// Returns the strokes that aren't in a copy of any match.
pub fn leftover(shape: Shape, findings: [Finding], orientations: [Orientation]) -> Shape {
  var rest = copy shape
  for finding in findings {
    for part in finding.matches {
      for drawn in shape.copies_of(part, orientations) { rest = rest.without(drawn) }
    }
  }

  rest
}

// `fillers` has each example's leftover. A solver has seen those strokes, and can pass over them.
pub fn faults(
  symbol: Symbol,
  findings: [Finding],
  fillers: [Shape],
  orientations: [Orientation],
) -> List<Fault> {
  claim if result.is_empty() {
    every feature in symbol.features {
      any finding in findings { finding.feature == feature }
    }
  }

  claim if result.is_empty() {
    every finding in findings { is_readable(symbol, finding, orientations) }
  }

  var faults = List<Fault>()
  for feature in symbol.features {
    if not findings.any(finding => finding.feature == feature) {
      faults.push(:unseen_feature(feature))
    }
  }

  for finding in findings {
    if feature_fault(symbol, finding, orientations) is some(fault) { faults.push(fault) }
  }

  for piece in leftover(symbol.shape, findings, orientations).pieces() {
    if not fillers.any(filler => piece.appears_in(filler, orientations)) {
      faults.push(:unseen_strokes(piece))
    }
  }

  faults
}

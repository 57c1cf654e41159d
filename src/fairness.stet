// Whether a solver who has seen only the examples could read and write a test symbol.
part proofs/fairness

import ./evidence { Finding }
import ./grid { Stroke }
import ./matching { Search }
import ./mirrors { Placement }
import ./puzzles { Symbol }
import ./shapes { Rules, Shape }

pub type Fault =
  | unseen_feature(Text)
  | unmatched_feature(Text)
  | separates_twins(listed: Text, left_out: Text)
  | missing_part(Text)
  | touched_part(Text)
  | unlisted_part(Text)
  | matches_disagree(Text)
  | matching_pieces(Text, List<Shape>)
  | unseen_strokes(Shape)

// Whichever listed match a solver goes by, they're right about whether the symbol has the feature.
// It can only have a feature with no match if that's unwritten.
pub spec fn is_readable(symbol: Symbol, finding: Finding, rules: Rules) -> Bool {
  is_listed = symbol.features.has(finding.feature)
  (not is_listed or finding.matches.size > 0 or finding.needs_no_part)
    and every part in finding.matches { part.occurs_in(symbol.shape, rules) == is_listed }
}

// The symbol doesn't leave out the feature while it has a shape that matches it, listed or not.
pub spec fn has_no_stray_match(
  symbol: Symbol,
  feature: Str,
  examples: [Symbol],
  rules: Rules,
) -> Bool {
  search = Search { examples, feature, rules }
  symbol.features.has(feature) or not search.has_match_in(symbol.shape)
}

// The symbol doesn't leave out the feature while it has one that's only shown with it.
pub spec fn keeps_twins_together(symbol: Symbol, finding: Finding) -> Bool {
  symbol.features.has(finding.feature)
    or every twin in finding.twins { not symbol.features.has(twin) }
}

spec fn is_in_copy(step: Stroke, shape: Shape, part: Shape, rules: Rules) -> Bool {
  opaque
  any drawn: Shape { shape.has_copy(drawn, part, rules) and drawn.steps.has(step) }
}

// A symbol's leftover is those of its steps that aren't in a copy of any listed match.
pub spec fn is_leftover_step(
  step: Stroke,
  shape: Shape,
  findings: [Finding],
  rules: Rules,
) -> Bool {
  shape.steps.has(step) and every finding in findings {
    every part in finding.matches { not is_in_copy(step, shape, part, rules) }
  }
}

pub spec fn is_leftover(rest: Shape, shape: Shape, findings: [Finding], rules: Rules) -> Bool {
  every step: Stroke {
    rest.steps.has(step) == is_leftover_step(step, shape, findings, rules)
  }
}

// Any leftover strokes that are joined together appear, joined like that, in an example's leftover.
// If parts stand apart, that goes for whole groups, both here and there.
pub spec fn has_only_shown_strokes(
  shape: Shape,
  findings: [Finding],
  leftovers: [Shape],
  rules: Rules,
) -> Bool {
  opaque
  every piece: Shape {
    if not piece.steps.is_empty()
        and piece.is_connected()
        and piece.lifts_out_of(shape, rules)
        and every step in piece.steps { is_leftover_step(step, shape, findings, rules) } {
      any leftover in leftovers { piece.occurs_in(leftover, rules) }
    }
  }
}

pub spec fn shows_feature_fairly(
  symbol: Symbol,
  finding: Finding,
  examples: [Symbol],
  rules: Rules,
) -> Bool {
  is_readable(symbol, finding, rules)
    and has_no_stray_match(symbol, finding.feature, examples, rules)
    and keeps_twins_together(symbol, finding)
}

// The symbol needs nothing that the examples don't show.
pub spec fn is_fair(
  symbol: Symbol,
  examples: [Symbol],
  findings: [Finding],
  leftovers: [Shape],
  rules: Rules,
) -> Bool {
  has_known_features = every feature in symbol.features {
    any finding in findings { finding.feature == feature }
  }

  can_be_read = every finding in findings { shows_feature_fairly(symbol, finding, examples, rules) }

  has_known_features
    and can_be_read
    and has_only_shown_strokes(symbol.shape, findings, leftovers, rules)
}

// Some example has this step too, shifted or in one of the orientations.
pub spec fn is_shown_step(step: Stroke, examples: [Symbol], rules: Rules) -> Bool {
  any example in examples {
    any placement: Placement {
      rules.orientations.has(placement.orientation) and example.shape.covers(step, placement)
    }
  }
}

// An ambiguous feature does no harm if each of its matches leads to the right answer.
fn feature_fault(symbol: Symbol, finding: Finding, examples: [Symbol], rules: Rules) -> Fault? {
  proved require rules.are_closed()
  proved require finding.is_right(examples, rules)
  claim (result is none) == shows_feature_fairly(symbol, finding, examples, rules)

  feature = finding.feature
  is_any_drawn = finding.matches.any(part => part.appears_in(symbol.shape, rules))
  are_all_drawn = finding.matches.all(part => part.appears_in(symbol.shape, rules))
  if not symbol.features.has(feature) {
    if finding.twins.first_where(twin => symbol.features.has(twin)) is some(twin) {
      return :separates_twins(twin, feature)
    }

    if is_any_drawn {
      return if are_all_drawn { :unlisted_part(feature) } else { :matches_disagree(feature) }
    }

    // A listed match stands for its pieces, and a solver could go by any of them that matches.
    search = Search { examples, feature, rules }
    pieces = search.matches_in(symbol.shape, finding.matches)
    return if pieces.is_empty() { none } else { :matching_pieces(feature, pieces) }
  }

  if finding.status() == :unwritten { return none }
  if finding.matches.is_empty() { return :unmatched_feature(feature) }
  if are_all_drawn { return none }
  if is_any_drawn { return :matches_disagree(feature) }
  is_touched =
    rules.parts_stand_apart and finding.matches.any(part => part.is_drawn_in(symbol.shape, rules))
  if is_touched { :touched_part(feature) } else { :missing_part(feature) }
}

// Takes the steps of each copy of the part that's in the shape out of `rest`.
fn erase_copies(edit rest: Shape, shape: Shape, part: Shape, rules: Rules) {
  claim every step: Stroke {
    rest.steps.has(step)
      == ((old rest).steps.has(step) and not is_in_copy(step, shape, part, rules))
  }

  // A long part can have thousands of copies, so only one is held at a time.
  places = shape.places_for(part, rules)
  for at, placement in places {
    invariant rest.is_cut_from(old rest)
    invariant every step in (old rest).steps {
      rest.steps.has(step) or is_in_copy(step, shape, part, rules)
    }

    invariant every earlier in places[..at] {
      every step in part.steps { not rest.covers(step, earlier) }
    }

    drawn = shape.under(part, placement)
    proof shapes.copies_are_places(shape, drawn, part, rules)
    rest = rest.without(drawn)
  }

  prove every drawn: Shape {
    if shape.has_copy(drawn, part, rules) {
      any placement in places { drawn.is_image_of(part, placement) }
    }
  } by {
    shapes.copies_are_places(shape, drawn, part, rules)
  }
}

// Returns the strokes that aren't in a copy of any match.
pub fn leftover_of(shape: Shape, findings: [Finding], rules: Rules) -> Shape {
  claim is_leftover(result, shape, findings, rules)
  claim result.lifts_out_of(shape, rules) by { leftover_lifts_out(result, shape, findings, rules) }

  var rest = copy shape
  for at, finding in findings {
    for done, part in finding.matches {
      invariant every step: Stroke {
        rest.steps.has(step)
          == (is_leftover_step(step, shape, findings[..at], rules)
            and every earlier in finding.matches[..done] {
              not is_in_copy(step, shape, earlier, rules)
            })
      }

      erase_copies(edit rest, shape, part, rules)
    }
  }

  rest
}

// Returns the groups of the shape's leftover that are in no example's.
fn unseen_groups(
  shape: Shape,
  findings: [Finding],
  leftovers: [Shape],
  rules: Rules,
) -> List<Shape> {
  proved require rules.are_closed()
  claim result.is_empty() == has_only_shown_strokes(shape, findings, leftovers, rules)
  claim if result.is_empty() { are_steps_in_leftovers(shape, findings, leftovers, rules) }

  rest = leftover_of(shape, findings, rules)
  groups = rest.groups()
  proof groups_settle_it(shape, findings, leftovers, rules, rest, groups)
  proof groups_show_steps(shape, findings, leftovers, rules, rest, groups)
  groups.filter(group => not leftovers.any(leftover => group.appears_in(leftover, rules)))
}

// `leftovers` has each example's leftover. A solver has seen those strokes, and can pass over them.
pub fn faults(
  symbol: Symbol,
  examples: [Symbol],
  findings: [Finding],
  leftovers: [Shape],
  rules: Rules,
) -> List<Fault> {
  proved require rules.are_closed()
  proved require every finding in findings { finding.is_right(examples, rules) }

  claim result.is_empty() == is_fair(symbol, examples, findings, leftovers, rules)
  claim if result.is_empty() {
    are_steps_in_leftovers(symbol.shape, findings, leftovers, rules)
  }

  var faults = List<Fault>()
  for at, feature in symbol.features {
    invariant faults.is_empty() == every earlier in symbol.features[..at] {
      any finding in findings { finding.feature == earlier }
    }

    if not findings.any(finding => finding.feature == feature) {
      faults.push(:unseen_feature(feature))
    }
  }

  spec has_known_features = faults.is_empty()
  for at, finding in findings {
    invariant faults.is_empty()
      == (has_known_features and every earlier in findings[..at] {
        shows_feature_fairly(symbol, earlier, examples, rules)
      })

    if feature_fault(symbol, finding, examples, rules) is some(fault) { faults.push(fault) }
  }

  for group in unseen_groups(symbol.shape, findings, leftovers, rules) {
    faults.push(:unseen_strokes(group))
  }

  faults
}

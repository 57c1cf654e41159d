part of fairness

proof fn leftover_lifts_out(rest: Shape, shape: Shape, findings: [Finding], rules: Rules) {
  require is_leftover(rest, shape, findings, rules)
  claim rest.lifts_out_of(shape, rules)
}

// Any connected strokes of the leftover are in one of its groups, so it's enough to look for those.
proof fn groups_settle_it(
  shape: Shape,
  findings: [Finding],
  leftovers: [Shape],
  rules: Rules,
  rest: Shape,
  groups: [Shape],
) {
  require rules.are_closed(),
    is_leftover(rest, shape, findings, rules),
    rest.lifts_out_of(shape, rules)
  require every group in groups {
    not group.steps.is_empty() and group.is_connected() and group.stands_alone_in(rest)
  }

  require every step in rest.steps {
    any group in groups { group.steps.has(step) }
  }

  claim has_only_shown_strokes(shape, findings, leftovers, rules) == every group in groups {
    any leftover in leftovers { group.occurs_in(leftover, rules) }
  }

  prove every joined: Shape {
    if not joined.steps.is_empty()
        and joined.is_connected()
        and every step in joined.steps { is_leftover_step(step, shape, findings, rules) } {
      any group in groups { joined.is_cut_from(group) }
    }
  } by {
    prove every group in groups {
      if group.steps.has(joined.steps.key_at(0)) { joined.is_cut_from(group) }
    } by {
      shapes.stays_in_one_group(joined, rest, group, joined.steps.key_at(0))
    }
  }

  prove every group in groups { group.lifts_out_of(shape, rules) }
  prove every joined: Shape {
    every group in groups {
      every leftover in leftovers {
        if joined.lifts_out_of(shape, rules)
            and joined.is_cut_from(group)
            and group.occurs_in(leftover, rules) {
          joined.occurs_in(leftover, rules)
        }
      }
    }
  } by {
    shapes.piece_occurs_too(joined, group, leftover, rules)
  }
}

pub proof fn twins_stay_together(
  symbol: Symbol,
  examples: [Symbol],
  findings: [Finding],
  leftovers: [Shape],
  rules: Rules,
) {
  require evidence.covers_features(findings, examples),
    every finding in findings { finding.has_its_twins(examples) }

  claim if is_fair(symbol, examples, findings, leftovers, rules) {
    every feature in symbol.features {
      every other: Text {
        if evidence.are_twins(examples, feature, other) { symbol.features.has(other) }
      }
    }
  }

  prove every feature in symbol.features {
    every other: Text {
      if evidence.are_twins(examples, feature, other) and evidence.is_shown(examples, feature) {
        any finding in findings { finding.feature == other and finding.twins.has(feature) }
      }
    }
  }
}

pub spec fn are_steps_in_leftovers(
  shape: Shape,
  findings: [Finding],
  leftovers: [Shape],
  rules: Rules,
) -> Bool {
  every step in shape.steps {
    not is_leftover_step(step, shape, findings, rules) or any leftover in leftovers {
      any placement: Placement {
        rules.orientations.has(placement.orientation) and leftover.covers(step, placement)
      }
    }
  }
}

proof fn groups_show_steps(
  shape: Shape,
  findings: [Finding],
  leftovers: [Shape],
  rules: Rules,
  rest: Shape,
  groups: [Shape],
) {
  require is_leftover(rest, shape, findings, rules)
  require every step in rest.steps {
    any group in groups { group.steps.has(step) }
  }

  claim if every group in groups {
    any leftover in leftovers { group.occurs_in(leftover, rules) }
  } {
    are_steps_in_leftovers(shape, findings, leftovers, rules)
  }
}

// A step is either in a copy of a match or in a group that's left over, and both are in an example.
pub proof fn steps_are_shown(
  shape: Shape,
  examples: [Symbol],
  findings: [Finding],
  leftovers: [Shape],
  rules: Rules,
) {
  require rules.are_closed(), are_steps_in_leftovers(shape, findings, leftovers, rules)
  require every finding in findings {
    every part in finding.matches {
      any example in examples { part.occurs_in(example.shape, rules) }
    }
  }

  require every leftover in leftovers {
    any example in examples { leftover.is_cut_from(example.shape) }
  }

  claim every step in shape.steps { is_shown_step(step, examples, rules) }

  prove every step in shape.steps {
    every finding in findings {
      every part in finding.matches {
        if is_in_copy(step, shape, part, rules) { is_shown_step(step, examples, rules) }
      }
    }
  } by {
    copied_step_is_shown(step, shape, part, examples, rules)
  }
}

proof fn copied_step_is_shown(
  step: Stroke,
  shape: Shape,
  part: Shape,
  examples: [Symbol],
  rules: Rules,
) {
  require rules.are_closed(), is_in_copy(step, shape, part, rules)
  require any example in examples { part.occurs_in(example.shape, rules) }
  claim is_shown_step(step, examples, rules)

  prove every drawn: Shape {
    every example in examples {
      if shape.has_copy(drawn, part, rules) and part.occurs_in(example.shape, rules) {
        drawn.occurs_in(example.shape, rules)
      }
    }
  } by {
    shapes.copy_occurs_in_its_part(shape, drawn, part, rules)
    shapes.occurs_in_turn(drawn, part, example.shape, rules)
  }
}

// Every match is a piece of a listed one, so a symbol that has all of those has every match.
pub proof fn every_match_agrees(
  symbol: Symbol,
  finding: Finding,
  part: Shape,
  examples: [Symbol],
  rules: Rules,
) {
  require rules.are_closed(), shows_feature_fairly(symbol, finding, examples, rules)
  require finding.is_right(examples, rules)
  require matching.is_part(part, rules), matching.is_match(part, examples, finding.feature, rules)
  claim part.occurs_in(symbol.shape, rules) == symbol.features.has(finding.feature)

  prove every listed in finding.matches {
    if part.occurs_in(listed, rules) and listed.occurs_in(symbol.shape, rules) {
      part.occurs_in(symbol.shape, rules)
    }
  } by {
    shapes.occurs_in_turn(part, listed, symbol.shape, rules)
  }
}

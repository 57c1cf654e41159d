part of fairness

// Any connected strokes of the leftover are in one of its pieces, so it's enough to look for those.
proof fn pieces_settle_it(
  shape: Shape,
  findings: [Finding],
  fillers: [Shape],
  orientations: [Orientation],
  rest: Shape,
  pieces: [Shape],
) {
  require mirrors.are_closed(orientations), is_leftover(rest, shape, findings, orientations)
  require every piece in pieces {
    not piece.steps.is_empty() and piece.is_connected() and piece.stands_alone_in(rest)
  }

  require every step in rest.steps {
    any piece in pieces { piece.steps.has(step) }
  }

  claim has_only_shown_strokes(shape, findings, fillers, orientations) == every piece in pieces {
    any filler in fillers { piece.occurs_in(filler, orientations) }
  }

  prove every joined: Shape {
    if not joined.steps.is_empty()
        and joined.is_connected()
        and every step in joined.steps { is_unexplained(step, shape, findings, orientations) } {
      any piece in pieces { joined.is_cut_from(piece) }
    }
  } by {
    prove every piece in pieces {
      if piece.steps.has(joined.steps.key_at(0)) { joined.is_cut_from(piece) }
    } by {
      shapes.stays_in_one_piece(joined, rest, piece, joined.steps.key_at(0))
    }
  }
}

pub proof fn twins_stay_together(
  symbol: Symbol,
  puzzle: Puzzle,
  findings: [Finding],
  fillers: [Shape],
  orientations: [Orientation],
) {
  spec examples = puzzle.examples

  require evidence.covers_features(findings, examples),
    every finding in findings { finding.has_its_twins(examples) }

  claim if is_fair(symbol, puzzle, findings, fillers, orientations) {
    every feature in symbol.features {
      every other: Text {
        if evidence.are_twins(examples, feature, other) { symbol.features.has(other) }
      }
    }
  }

  prove every feature in symbol.features {
    every other: Text {
      if evidence.are_twins(examples, feature, other) and evidence.is_shown(examples, feature) {
        any finding in findings { finding.feature == other and finding.twins.has(feature) }
      }
    }
  }
}

spec fn are_steps_in_fillers(
  shape: Shape,
  findings: [Finding],
  fillers: [Shape],
  orientations: [Orientation],
) -> Bool {
  every step in shape.steps {
    not is_unexplained(step, shape, findings, orientations) or any filler in fillers {
      any placement: Placement {
        orientations.has(placement.orientation) and filler.covers(step, placement)
      }
    }
  }
}

proof fn pieces_show_steps(
  shape: Shape,
  findings: [Finding],
  fillers: [Shape],
  orientations: [Orientation],
  rest: Shape,
  pieces: [Shape],
) {
  require is_leftover(rest, shape, findings, orientations)
  require every step in rest.steps {
    any piece in pieces { piece.steps.has(step) }
  }

  claim if every piece in pieces {
    any filler in fillers { piece.occurs_in(filler, orientations) }
  } {
    are_steps_in_fillers(shape, findings, fillers, orientations)
  }
}

// A step is either in a copy of a match or in a piece that's in a filler, and both are in an
// example.
pub proof fn steps_are_shown(
  shape: Shape,
  examples: [Symbol],
  findings: [Finding],
  fillers: [Shape],
  orientations: [Orientation],
) {
  require mirrors.are_closed(orientations),
    are_steps_in_fillers(shape, findings, fillers, orientations)
  require every finding in findings {
    every part in finding.matches {
      any example in examples { part.occurs_in(example.shape, orientations) }
    }
  }

  require every filler in fillers {
    any example in examples { filler.is_cut_from(example.shape) }
  }

  claim every step in shape.steps { is_shown_step(step, examples, orientations) }

  prove every step in shape.steps {
    every finding in findings {
      every part in finding.matches {
        if is_in_copy(step, shape, part, orientations) {
          is_shown_step(step, examples, orientations)
        }
      }
    }
  } by {
    copied_step_is_shown(step, shape, part, examples, orientations)
  }
}

proof fn copied_step_is_shown(
  step: Stroke,
  shape: Shape,
  part: Shape,
  examples: [Symbol],
  orientations: [Orientation],
) {
  require mirrors.are_closed(orientations), is_in_copy(step, shape, part, orientations)
  require any example in examples { part.occurs_in(example.shape, orientations) }
  claim is_shown_step(step, examples, orientations)

  prove every drawn: Shape {
    every example in examples {
      if shape.has_copy(drawn, part, orientations) and part.occurs_in(example.shape, orientations) {
        drawn.occurs_in(example.shape, orientations)
      }
    }
  } by {
    shapes.copy_occurs_in_its_part(shape, drawn, part, orientations)
    shapes.occurs_in_turn(drawn, part, example.shape, orientations)
  }
}

// Every match is a piece of a listed one, so a symbol that has all of those has every match.
pub proof fn every_match_agrees(
  symbol: Symbol,
  finding: Finding,
  part: Shape,
  puzzle: Puzzle,
  orientations: [Orientation],
) {
  require mirrors.are_closed(orientations),
    shows_feature_fairly(symbol, finding, puzzle, orientations)
  require finding.is_right(puzzle.examples, orientations, puzzle.allows_gaps)
  require matching.is_part(part, puzzle.allows_gaps),
    matching.is_match(part, puzzle.examples, finding.feature, orientations)
  claim part.occurs_in(symbol.shape, orientations) == symbol.features.has(finding.feature)

  prove every listed in finding.matches {
    if part.occurs_in(listed, orientations) and listed.occurs_in(symbol.shape, orientations) {
      part.occurs_in(symbol.shape, orientations)
    }
  } by {
    shapes.occurs_in_turn(part, listed, symbol.shape, orientations)
  }
}

part of fairness

// Any connected strokes of the leftover are in one of its pieces, so it's enough to look for those.
proof fn pieces_settle_it(
  shape: Shape,
  findings: [Finding],
  fillers: [Shape],
  orientations: [Orientation],
  rest: Shape,
  pieces: [Shape],
) {
  require mirrors.are_closed(orientations), is_leftover(rest, shape, findings, orientations)
  require every piece in pieces {
    not piece.steps.is_empty() and piece.is_connected() and piece.stands_alone_in(rest)
  }

  require every step in rest.steps {
    any piece in pieces { piece.steps.has(step) }
  }

  claim has_only_shown_strokes(shape, findings, fillers, orientations) == every piece in pieces {
    any filler in fillers { piece.occurs_in(filler, orientations) }
  }

  prove every piece in pieces {
    every step in piece.steps { is_unexplained(step, shape, findings, orientations) }
  }

  prove every joined: Shape {
    if not joined.steps.is_empty()
        and joined.is_connected()
        and every step in joined.steps { is_unexplained(step, shape, findings, orientations) } {
      any piece in pieces { joined.is_cut_from(piece) }
    }
  } by {
    prove joined.is_cut_from(rest)
    prove any piece in pieces { piece.steps.has(joined.steps.key_at(0)) }
    prove every piece in pieces {
      if piece.steps.has(joined.steps.key_at(0)) { joined.is_cut_from(piece) }
    } by {
      shapes.stays_in_one_piece(joined, rest, piece, joined.steps.key_at(0))
    }
  }
}

pub proof fn twins_stay_together(
  symbol: Symbol,
  examples: [Symbol],
  findings: [Finding],
  fillers: [Shape],
  orientations: [Orientation],
) {
  require evidence.covers_features(findings, examples),
    every finding in findings { finding.has_its_twins(examples) }
  claim if is_fair(symbol, findings, fillers, orientations) {
    every feature in symbol.features {
      every other: Text {
        if evidence.are_twins(examples, feature, other) { symbol.features.has(other) }
      }
    }
  }

  prove every feature in symbol.features {
    every other: Text {
      if evidence.are_twins(examples, feature, other) and evidence.is_shown(examples, feature) {
        any finding in findings { finding.feature == other and finding.twins.has(feature) }
      }
    }
  } by {
    prove evidence.is_shown(examples, other) and evidence.are_twins(examples, other, feature)
  }
}

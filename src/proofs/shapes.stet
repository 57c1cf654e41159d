part of shapes

proof fn labeled_piece_is_connected(steps: [Stroke], labels: [Int], label: Int, piece: Shape) {
  require touching.are_joined(steps, labels), touching.share_labels(steps, labels, steps.size)
  require piece.has_label(label, steps, labels), steps.size <= 1 << 48
  claim piece.is_connected()

  prove every a in piece.steps {
    every b in steps {
      if a.touches(b) { piece.steps.has(b) }
    }
  }

  prove every group: List<Stroke> {
    if piece.sets_apart(group) {
      every a in piece.steps {
        every b in piece.steps { group.has(a) == group.has(b) }
      }
    }
  } by {
    spec inside = steps.filter(step => piece.steps.has(step) and group.has(step))
    prove every step in steps {
      inside.has(step) == (piece.steps.has(step) and group.has(step))
    }

    prove touching.is_apart(inside, steps)
    prove every a in piece.steps {
      0 <= label < steps.size and inside.has(a) == inside.has(steps[label])
    }
  }
}

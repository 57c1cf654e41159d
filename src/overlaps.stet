// Works out what some strokes share with a symbol in every placement. It goes a stroke at a time,
// since going a step at a time is too slow on a fine grid.
//
// `Shape.placements_on` and `Shape.overlap` work out the same overlaps, and the program needs both
// ways. This one is for the hint, which only asks whether any shape matches. It holds every overlap
// at once, as a set of step numbers, so that subsets.stet can intersect them quickly. The other is
// for listing matches, which needs each overlap as a Shape, and only one at a time. The order of
// its placements also decides which copy of a match is printed, so swapping them would change
// reports.
import bitset { BitSet }
import ./grid { Stroke }
import ./mirrors { Orientation, Placement }
import ./shapes { Rules, Shape }
import ./subsets

// A step's number is its position in this list, so a stroke's steps have consecutive numbers.
pub fn numbered(strokes: [Stroke]) -> List<Stroke> { strokes.flat_map(stroke => stroke.steps()) }

// The numbers are those of the part's steps.
pub spec fn picks(numbers: [Size], steps: [Stroke], part: Shape) -> Bool {
  every number in numbers { number < steps.size and part.steps.has(steps[number]) }
    and every step in part.steps {
      any number in numbers { steps[number] == step }
    }
}

// A part that's made of these steps appears in the symbol just if its numbers are in one of the
// sets.
pub spec fn are_overlaps(sets: [BitSet], steps: [Stroke], symbol: Shape, rules: Rules) -> Bool {
  opaque
  every numbers: List<Size> {
    every part: Shape {
      if not numbers.is_empty() and picks(numbers, steps, part) {
        subsets.is_in_any(numbers, sets) == part.occurs_in(symbol, rules)
      }
    }
  }
}

spec fn holds(overlaps: Map<Placement, BitSet>, placement: Placement, number: Int) -> Bool {
  overlaps.get(placement) is some(set) and set.has(number)
}

// Slides the steps of one stroke, which are numbered from `start`, along those of another.
fn slide(
  edit overlaps: Map<Placement, BitSet>,
  steps: [Stroke],
  start: Size,
  targets: [Stroke],
  orientation: Orientation,
) {
  proved require orientation.keeps_pace(steps, targets), steps.size > 0, targets.size > 0
  claim every placement: Placement {
    every number: Int {
      holds(overlaps, placement, number)
        == (holds(old overlaps, placement, number)
          or (placement.orientation == orientation
            and start <= number < start + steps.size
            and any target in targets { placement.lands(steps[number - start], target) }))
    }
  }

  for offset in 1 - steps.size..targets.size {
    invariant every placement: Placement {
      every number: Int {
        holds(overlaps, placement, number)
          == (holds(old overlaps, placement, number)
            or (placement.orientation == orientation
              and start <= number < start + steps.size
              and any j, target in targets {
                j - (number - start) < offset and placement.lands(steps[number - start], target)
              }))
      }
    }

    (from, to) = (max(0, -offset), min(steps.size, targets.size - offset))
    prove every placement: Placement {
      every i in from..to {
        if placement.orientation == orientation {
          placement.lands(steps[i], targets[i + offset])
            == placement.lands(steps[from], targets[from + offset])
        }
      }
    }

    placement = orientation.aligning(steps[from], targets[from + offset]) else continue
    add_range_at(edit overlaps, placement, start + from, start + to)
  }
}

fn add_range_at(edit overlaps: Map<Placement, BitSet>, placement: Placement, from: Size, to: Size) {
  claim every each: Placement {
    every number: Int {
      holds(overlaps, each, number)
        == (holds(old overlaps, each, number) or (each == placement and from <= number < to))
    }
  }

  // BitSet.add_range has no claim that a proof could use.
  edit set = overlaps.get_or_insert(placement, BitSet.new())
  for number in from..to { set.add(number) }
}

// Slides the stroke along each of the targets, in each orientation.
fn slide_along_each(
  edit overlaps: Map<Placement, BitSet>,
  stroke: Stroke,
  start: Size,
  targets: [Stroke],
  orientations: [Orientation],
) {
  claim every placement: Placement {
    every number: Int {
      holds(overlaps, placement, number)
        == (holds(old overlaps, placement, number)
          or (orientations.has(placement.orientation)
            and any target in targets { lands_on(number - start, stroke, target, placement) }))
    }
  }

  steps = stroke.steps()
  for target in targets {
    spec before = overlaps
    for tried, orientation in orientations {
      invariant every placement: Placement {
        every number: Int {
          holds(overlaps, placement, number)
            == (holds(before, placement, number)
              or (orientations[..tried].has(placement.orientation)
                and lands_on(number - start, stroke, target, placement)))
        }
      }

      slide(edit overlaps, steps, start, orientation.steps_along(stroke, target), orientation)
    }
  }
}

// The placement puts the stroke's step at that position on one of the target's.
spec fn lands_on(at: Int, stroke: Stroke, target: Stroke, placement: Placement) -> Bool {
  opaque
  0 <= at < stroke.steps().size and any step: Stroke {
    target.has_step(step) and placement.lands(stroke.steps()[at], step)
  }
}

// Returns, for each placement that puts any of the strokes' steps on the symbol, their numbers.
pub fn with_symbol(strokes: [Stroke], symbol: Shape, rules: Rules) -> List<BitSet> {
  proved require not rules.parts_stand_apart
  claim are_overlaps(result, numbered(strokes), symbol, rules)

  targets = symbol.strokes()
  var overlaps = Map<Placement, BitSet>(), steps = List<Stroke>()
  for at, stroke in strokes {
    invariant identical(steps, strokes[..at].flat_map(each => each.steps()))
    invariant every placement: Placement {
      every number: Int {
        holds(overlaps, placement, number)
          == (rules.orientations.has(placement.orientation)
            and 0 <= number < steps.size
            and symbol.covers(steps[number], placement))
      }
    }

    slide_along_each(edit overlaps, stroke, steps.size, targets, rules.orientations)
    prove every placement: Placement {
      every i: Int {
        (any target in targets { lands_on(i, stroke, target, placement) })
          == (0 <= i < stroke.steps().size and symbol.covers(stroke.steps()[i], placement))
      }
    }

    steps.append(stroke.steps())
  }

  prove every numbers: List<Size> {
    every part: Shape {
      every placement: Placement {
        if not numbers.is_empty() and picks(numbers, steps, part) {
          part.sits_in(symbol, placement, rules)
            == (overlaps.get(placement) is some(set) and subsets.is_in(numbers, set))
        }
      }
    }
  } by {
    prove (every number in numbers { holds(overlaps, placement, number) })
      == part.sits_in(symbol, placement, rules)
    prove if part.sits_in(symbol, placement, rules) { holds(overlaps, placement, numbers[0]) }
  }

  overlaps.values()
}

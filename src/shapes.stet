// A shape is the ink that some strokes leave, with no record of how they were entered.
//
// A group is all of a shape's steps that are joined by touching. A piece is any of a shape's steps.
part groups, proofs/groups, proofs/shapes

import ./grid { Stroke }
import ./mirrors { Orientation, Placement }
import ./touching

// Each step runs from one grid point to the next one on its line.
pub type Shape { pub readonly steps: Set<Stroke> }
  claim every step in @steps { step.is_step() }

// All that decides whether a shape matches. A puzzle's come from `Settings.rules`.
pub data Rules {
  orientations: List<Orientation>,  // The ways that a shape may be turned or reflected.
  allows_gaps: Bool,
  parts_stand_apart: Bool,
}

pub spec fn Rules.are_closed(self) -> Bool { mirrors.are_closed(@orientations) }

pub fn Rules.other_way(self) -> Rules {
  Rules { ..self, parts_stand_apart: not @parts_stand_apart }
}

pub fn Shape.of(strokes: [Stroke]) -> Shape {
  claim every step: Stroke {
    result.steps.has(step) == any stroke in strokes { stroke.steps().has(step) }
  }

  // Sorting keeps the order of entry from deciding which copy of a part gets reported.
  Shape { steps: Set.of(strokes.flat_map(stroke => stroke.steps()).sorted()) }
}

pub spec fn Shape.is_drawn_by(self, strokes: [Stroke]) -> Bool {
  every step: Stroke {
    @steps.has(step) == any stroke in strokes { stroke.has_step(step) }
  }
}

// The stroke is in the shape, and the shape has no step that would continue it.
spec fn Shape.has_full_run(self, stroke: Stroke) -> Bool {
  every step: Stroke {
    if stroke.has_step(step) {
      @steps.has(step) and every next in @steps {
        if next.from == step.to and next.span() == step.span() { stroke.has_step(next) }
      }
    }
  }
}

// Returns the stroke that starts with this step, and goes on for as long as the shape does.
fn Shape.run_from(self, first: Stroke) -> Stroke {
  proved require @steps.has(first)
  claim result.has_step(first) and @has_full_run(result)

  proof grid.step_is_its_only_step(first)
  span = first.span()
  var run = first
  while run.to.shifted(span) is some(to) and @steps.has(Stroke { from: run.to, to }) {
    invariant every step: Stroke {
      if run.has_step(step) {
        @steps.has(step)
          and step.span() == span
          and (step.to == run.to or every next in @steps {
            if next.from == step.to and next.span() == span { run.has_step(next) }
          })
      }
    }

    proof grid.stroke_grows_by_a_step(run, Stroke { from: run.to, to })
    run = Stroke { from: run.from, to }
  }

  run
}

// Returns the fewest strokes that draw the shape, in order.
pub fn Shape.strokes(self) -> List<Stroke> {
  claim @is_drawn_by(result)

  steps = @steps.keys().sorted()
  var strokes = List<Stroke>()
  for at, first in steps {
    invariant every stroke in strokes { @has_full_run(stroke) }
    invariant every step in steps[..at] {
      any stroke in strokes { stroke.has_step(step) }
    }

    span = first.span()
    before = first.from.shifted(grid.Shift { x: -span.x, y: -span.y })
    if before is some(from) and @steps.has(Stroke { from, to: first.from }) {
      prove steps[..at].has(Stroke { from, to: first.from })
      continue
    }

    strokes.push(@run_from(first))
  }

  strokes
}

// Writes the shape's strokes, as in "0,0 2,0; 1,0 1,3".
pub fn Shape.outline(self) -> Text {
  @strokes().map(stroke => "{stroke.from.x},{stroke.from.y} {stroke.to.x},{stroke.to.y}").join("; ")
}

pub spec fn Shape.covers(self, step: Stroke, placement: Placement) -> Bool {
  any target in @steps { placement.lands(step, target) }
}

pub spec fn Shape.fits(self, symbol: Shape, placement: Placement) -> Bool {
  every step in @steps { symbol.covers(step, placement) }
}

pub spec fn Shape.reaches(self, target: Stroke, placement: Placement) -> Bool {
  any step in @steps { placement.lands(step, target) }
}

// Where the placement puts the shape, it touches none of the symbol's other steps.
pub spec fn Shape.is_clear_in(self, symbol: Shape, placement: Placement) -> Bool {
  opaque
  every target in symbol.steps {
    every next in symbol.steps {
      if @reaches(target, placement) and target.touches(next) { @reaches(next, placement) }
    }
  }
}

pub spec fn Shape.sits_in(self, symbol: Shape, placement: Placement, rules: Rules) -> Bool {
  rules.orientations.has(placement.orientation)
    and @fits(symbol, placement)
    and (not rules.parts_stand_apart or @is_clear_in(symbol, placement))
}

// What it means for a shape to appear in a symbol: some shift, in one of the orientations, puts
// every one of its steps on a step of the symbol, and clear of the others if parts stand apart.
pub spec fn Shape.occurs_in(self, symbol: Shape, rules: Rules) -> Bool {
  @steps.is_empty() or any placement: Placement { @sits_in(symbol, placement, rules) }
}

// The shape is some of the other's steps, right where they are.
pub spec fn Shape.is_cut_from(self, other: Shape) -> Bool {
  every step in @steps { other.steps.has(step) }
}

pub spec fn Shape.has_same_steps(self, other: Shape) -> Bool {
  @is_cut_from(other) and other.is_cut_from(self)
}

fn Shape.has_placed(self, step: Stroke, placement: Placement) -> Bool {
  claim result == @covers(step, placement)

  placement.of_stroke(step) is some(placed) and @steps.has(placed)
}

fn Shape.has_all_placed(self, part: Shape, placement: Placement) -> Bool {
  require not part.steps.is_empty()
  claim result == part.fits(self, placement)

  // The far end rules out most placements, without a walk along the strokes in between.
  far_end = part.steps.key_at(part.steps.size - 1)
  @has_placed(far_end, placement) and part.steps.all(step => @has_placed(step, placement))
}

// Other strokes of the symbol may touch, cross or continue the shape.
pub fn Shape.is_drawn_in(self, symbol: Shape, rules: Rules) -> Bool {
  claim result == @occurs_in(symbol, Rules { ..rules, parts_stand_apart: false })

  if @steps.is_empty() { return true }

  // Wherever the shape is, its first step is on one of the symbol's.
  anchor = @steps.key_at(0)
  rules.orientations.any(orientation => symbol.steps.any(target => {
    orientation.aligning(anchor, target) is some(placement)
      and symbol.has_all_placed(self, placement)
  }))
}

pub fn Shape.appears_in(self, symbol: Shape, rules: Rules) -> Bool {
  claim result == @occurs_in(symbol, rules)

  // This is much quicker than finding the groups, and usually settles it.
  if not @is_drawn_in(symbol, rules) { return false }
  not rules.parts_stand_apart or @steps.is_empty() or @stands_clear_in(symbol, rules)
}

pub fn Shape.is_copy_of(self, other: Shape, rules: Rules) -> Bool {
  @steps.size == other.steps.size and @appears_in(other, rules)
}

// None of the shape's steps on this side touches one on the other.
pub spec fn Shape.sets_apart(self, side: [Stroke]) -> Bool {
  every a in @steps {
    every b in @steps {
      if a.touches(b) { side.has(a) == side.has(b) }
    }
  }
}

// The shape can't be split into two sides that don't touch.
pub spec fn Shape.is_connected(self) -> Bool {
  opaque
  every side: List<Stroke> {
    if @sets_apart(side) {
      every a in @steps {
        every b in @steps { side.has(a) == side.has(b) }
      }
    }
  }
}

// The shape is cut from the other, and touches none of the rest of it.
pub spec fn Shape.stands_alone_in(self, other: Shape) -> Bool {
  @is_cut_from(other) and every step in @steps {
    every next in other.steps {
      if step.touches(next) { @steps.has(next) }
    }
  }
}

// The shape is cut from the other, and in whole groups if parts stand apart.
pub spec fn Shape.lifts_out_of(self, other: Shape, rules: Rules) -> Bool {
  @is_cut_from(other) and (not rules.parts_stand_apart or @stands_alone_in(other))
}

pub spec fn Shape.has_groups(self, groups: [Shape]) -> Bool {
  every group in groups {
    not group.steps.is_empty() and group.is_connected() and group.stands_alone_in(self)
  }
    and every step in @steps {
      any group in groups { group.steps.has(step) }
    }
}

// Splits the shape into its groups of touching steps.
pub fn Shape.groups(self) -> List<Shape> {
  claim @has_groups(result)

  steps = @steps.keys().sorted()
  labels = touching.label_groups(steps)
  groups = by_label(steps, labels)
  prove every label, group in groups { group.is_connected() } by {
    labeled_group_is_connected(steps, labels, label, group)
  }

  prove every step in @steps {
    any group in groups.values() { group.steps.has(step) }
  } by {
    prove steps.has(step)
  }

  groups.values()
}

spec fn Shape.has_label(self, label: Int, steps: [Stroke], labels: [Int]) -> Bool {
  steps.size == labels.size
    and every step in @steps {
      any k in 0..steps.size { steps[k] == step and labels[k] == label }
    }
    and every k in 0..steps.size {
      if labels[k] == label { @steps.has(steps[k]) }
    }
}

fn by_label(steps: [Stroke], labels: [Int]) -> Map<Int, Shape> {
  proved require steps.size == labels.size, every step in steps { step.is_step() }
  claim every label, group in result {
    not group.steps.is_empty() and group.has_label(label, steps, labels)
  }

  claim every label in labels { result.has(label) }

  var groups = Map<Int, Shape>()
  for i, step in steps {
    invariant every label, group in groups {
      not group.steps.is_empty() and every each in group.steps {
        any k in 0..i { steps[k] == each and labels[k] == label }
      }
    }

    invariant every k in 0..i {
      groups.get(labels[k]) is some(group) and group.steps.has(steps[k])
    }

    groups.get_or_insert(labels[i], Shape { steps: Set() }).steps.add(step)
  }

  groups
}

// Returns each placement that puts at least one of the shape's steps on the symbol. The top of
// overlaps.stet says why the hint doesn't use this.
pub fn Shape.placements_on(self, symbol: Shape, orientations: [Orientation]) -> Set<Placement> {
  claim every placement: Placement {
    result.has(placement)
      == (orientations.has(placement.orientation)
        and any step in @steps { symbol.covers(step, placement) })
  }

  var placements = Set<Placement>()
  for at, orientation in orientations {
    invariant every placement: Placement {
      placements.has(placement)
        == (orientations[..at].has(placement.orientation)
          and any step in @steps { symbol.covers(step, placement) })
    }

    spec before_orientation = placements
    for step in @steps {
      invariant every placement: Placement {
        placements.has(placement)
          == (before_orientation.has(placement)
            or (placement.orientation == orientation
              and any done in @steps { not _rest.has(done) and symbol.covers(done, placement) }))
      }

      spec before_step = placements
      for target in symbol.steps {
        invariant every placement: Placement {
          placements.has(placement)
            == (before_step.has(placement)
              or (placement.orientation == orientation and any done in symbol.steps {
                not _rest.has(done) and placement.lands(step, done)
              }))
        }

        if orientation.aligning(step, target) is some(placement) { placements.add(placement) }
      }
    }
  }

  placements
}

// The part appears among those of the shape's steps that the placement puts on the symbol.
pub spec fn Shape.shares(
  self,
  part: Shape,
  symbol: Shape,
  placement: Placement,
  orientations: [Orientation],
) -> Bool {
  any inside: Placement {
    orientations.has(inside.orientation) and every step in part.steps {
      any own in @steps { inside.lands(step, own) and symbol.covers(own, placement) }
    }
  }
}

// Returns those of the shape's steps that the placement puts on the symbol, where they were before.
pub fn Shape.overlap(self, symbol: Shape, placement: Placement) -> Shape {
  claim result.is_cut_from(self) and result.fits(symbol, placement)
  claim every step in @steps {
    if symbol.covers(step, placement) { result.steps.has(step) }
  }

  Shape { steps: @steps.filter(step => symbol.has_placed(step, placement)) }
}

// The placement puts the part on just this shape's steps.
pub spec fn Shape.is_image_of(self, part: Shape, placement: Placement) -> Bool {
  part.fits(self, placement) and every target in @steps { part.reaches(target, placement) }
}

// Returns the steps of this shape that the placement puts the part on.
pub fn Shape.under(self, part: Shape, placement: Placement) -> Shape {
  proved require part.fits(self, placement)
  claim result.is_cut_from(self) and result.is_image_of(part, placement)

  Shape { steps: Set.of(part.steps.filter_map(step => placement.of_stroke(step))) }
}

// The drawn steps lift out of this shape, and are just where the part lands in one of the
// orientations.
pub spec fn Shape.has_copy(self, drawn: Shape, part: Shape, rules: Rules) -> Bool {
  not drawn.steps.is_empty() and drawn.lifts_out_of(self, rules) and any placement: Placement {
    rules.orientations.has(placement.orientation) and drawn.is_image_of(part, placement)
  }
}

// Some steps of this shape draw the part, and touch none of its other steps.
pub spec fn Shape.has_untouched_copy(self, part: Shape) -> Bool {
  opaque
  any drawn: List<Stroke> {
    @sets_apart(drawn) and any placement: Placement {
      part.fits(self, placement)
        and every step in @steps { drawn.has(step) == part.reaches(step, placement) }
    }
  }
}

// Returns each placement that puts all of the part on this shape.
fn Shape.fitting_places(self, part: Shape, orientations: [Orientation]) -> List<Placement> {
  claim every placement: Placement {
    result.has(placement)
      == (not part.steps.is_empty()
        and orientations.has(placement.orientation)
        and part.fits(self, placement))
  }

  var places = List<Placement>()
  if part.steps.is_empty() { return places }
  anchor = part.steps.key_at(0)
  for at, orientation in orientations {
    invariant every placement: Placement {
      places.has(placement)
        == (orientations[..at].has(placement.orientation) and part.fits(self, placement))
    }

    spec before = places
    for target in @steps {
      invariant every placement: Placement {
        places.has(placement)
          == (before.has(placement)
            or (placement.orientation == orientation
              and part.fits(self, placement)
              and any done in @steps { not _rest.has(done) and placement.lands(anchor, done) }))
      }

      placement = orientation.aligning(anchor, target) else continue
      if @has_all_placed(part, placement) { places.push(placement) }
    }
  }

  places
}

// Returns each placement in which the part appears in this shape.
pub fn Shape.places_for(self, part: Shape, rules: Rules) -> List<Placement> {
  claim every placement: Placement {
    result.has(placement) == (not part.steps.is_empty() and part.sits_in(self, placement, rules))
  }

  if not rules.parts_stand_apart { return @fitting_places(part, rules.orientations) }
  if part.steps.is_empty() or not part.is_drawn_in(self, rules) { return [] }
  groups = @groups()
  likely = part.likely_places(groups, rules)
  places = likely.filter(placement => @has_clear(part, placement, groups))
  prove every placement in places { likely.has(placement) }
  prove every placement in likely {
    if part.sits_in(self, placement, rules) { places.has(placement) }
  }

  places
}

// Returns each copy of the part that's in this shape. Copies may overlap.
pub fn Shape.copies_of(self, part: Shape, rules: Rules) -> List<Shape> {
  claim every drawn in result { @has_copy(drawn, part, rules) } by {
    copies_are_places(self, drawn, part, rules)
  }

  claim every drawn: Shape {
    if @has_copy(drawn, part, rules) {
      any found in result { found.has_same_steps(drawn) }
    }
  } by {
    copy_is_listed(self, drawn, part, rules, result)
  }

  @places_for(part, rules).map(placement => @under(part, placement))
}

pub fn Shape.without(self, other: Shape) -> Shape {
  claim result.is_cut_from(self)
  claim every step in @steps { result.steps.has(step) == not other.steps.has(step) }

  Shape { steps: @steps.filter(step => not other.steps.has(step)) }
}

pub fn Shape.union_of(shapes: [Shape]) -> Shape {
  claim every shape in shapes { shape.is_cut_from(result) }
  claim every step in result.steps {
    any shape in shapes { shape.steps.has(step) }
  }

  var steps = Set<Stroke>()
  for shape in shapes { steps.add_all(shape.steps) }
  Shape { steps }
}

// Drops each shape that has the same steps as an earlier one.
pub fn distinct(take shapes: List<Shape>) -> List<Shape> {
  claim every kept in result {
    any shape in old shapes { identical(kept, shape) }
  }

  claim every shape in old shapes {
    any kept in result { kept.has_same_steps(shape) }
  }

  var firsts = List<Shape>(), seen = Set<List<Stroke>>()
  for at, shape in take shapes {
    invariant every kept in firsts {
      any each in old shapes { identical(kept, each) }
    }

    invariant every strokes in seen {
      any kept in firsts { kept.is_drawn_by(strokes) }
    }

    invariant every earlier in (old shapes)[..at] {
      any kept in firsts { kept.has_same_steps(earlier) }
    }

    if seen.put(shape.strokes()) { firsts.push(shape) }
  }

  firsts
}

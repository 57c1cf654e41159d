// Where a shape is when parts stand apart, so that a group of touching steps is never split.
part of shapes

// Returns each placement that puts the shape on the whole of one of the groups.
fn Shape.places_among(self, groups: [Shape], orientations: [Orientation]) -> List<Placement> {
  proved require not @steps.is_empty()
  claim every placement: Placement {
    result.has(placement)
      == (orientations.has(placement.orientation)
        and any group in groups { group.is_image_of(self, placement) })
  }

  groups
    .filter(group => group.steps.size == @steps.size)
    .flat_map(group => group.fitting_places(self, orientations))
}

// Wherever the shape stands clear, its first group is on the whole of one of the symbol's. Trying
// only those places keeps a long stroke from being slid along a longer one.
fn Shape.likely_places(self, groups: [Shape], orientations: [Orientation]) -> List<Placement> {
  proved require not @steps.is_empty()

  @pieces()[0].places_among(groups, orientations)
}

fn Shape.has_clear(self, part: Shape, placement: Placement, groups: [Shape]) -> Bool {
  proved require not part.steps.is_empty(), @has_groups(groups)
  claim result == (part.fits(self, placement) and part.is_clear_in(self, placement))

  if not @has_all_placed(part, placement) { return false }
  drawn = @under(part, placement)
  groups.all(group => {
    drawn.steps.has_all(group.steps) or not group.steps.any(step => drawn.steps.has(step))
  })
}

// Returns, for each placement that puts any of the shape's groups on the whole of one of the
// symbol's, all of the groups that it does that for. They're where they were before.
pub fn Shape.shared_groups(self, symbol: Shape, rules: Rules) -> List<Shape> {
  proved require rules.are_closed(), rules.parts_stand_apart
  claim every shared in result {
    shared.lifts_out_of(self, rules) and shared.occurs_in(symbol, rules)
  }

  claim every part: Shape {
    if not part.steps.is_empty() and part.occurs_in(self, rules) and part.occurs_in(symbol, rules) {
      any shared in result { part.occurs_in(shared, rules) }
    }
  }

  targets = symbol.pieces()
  var by_placement = Map<Placement, Shape>()
  for group in @pieces() {
    for placement in group.places_among(targets, rules.orientations) {
      by_placement.get_or_insert(placement, Shape { steps: Set() }).steps.add_all(group.steps)
    }
  }

  by_placement.values()
}

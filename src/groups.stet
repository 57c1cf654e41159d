// Where a shape is when parts stand apart, so that a group of touching steps is never split.
part of shapes

// Returns each placement that puts the shape on the whole of one of the groups.
fn Shape.places_among(self, groups: [Shape], orientations: [Orientation]) -> List<Placement> {
  proved require not @steps.is_empty()
  claim every placement: Placement {
    result.has(placement)
      == (orientations.has(placement.orientation)
        and any group in groups { group.is_image_of(self, placement) })
  }

  groups
    .filter(group => group.steps.size == @steps.size)
    .flat_map(group => group.fitting_places(self, orientations))
}

// Wherever the shape stands clear, its first group is on the whole of one of the symbol's. Trying
// only those places keeps a long stroke from being slid along a longer one.
fn Shape.likely_places(self, groups: [Shape], orientations: [Orientation]) -> List<Placement> {
  proved require not @steps.is_empty()

  @pieces()[0].places_among(groups, orientations)
}

fn Shape.has_clear(self, part: Shape, placement: Placement, groups: [Shape]) -> Bool {
  proved require not part.steps.is_empty(), @has_groups(groups)
  claim result == (part.fits(self, placement) and part.is_clear_in(self, placement))

  if not @has_all_placed(part, placement) { return false }
  drawn = @under(part, placement)
  groups.all(group => {
    drawn.steps.has_all(group.steps) or not group.steps.any(step => drawn.steps.has(step))
  })
}

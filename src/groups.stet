// Where a shape is when parts stand apart, so that a group of touching steps is never split.
part of shapes

// Returns each placement that puts the shape on the whole of one of the groups.
fn Shape.places_among(self, groups: [Shape], orientations: [Orientation]) -> List<Placement> {
  proved require not @steps.is_empty()
  claim every placement: Placement {
    result.has(placement)
      == (orientations.has(placement.orientation) and @fills_one_of(groups, placement))
  }

  prove every group in groups {
    every placement: Placement {
      group.is_image_of(self, placement)
        == (@fits(group, placement) and @steps.size == group.steps.size)
    }
  } by {
    same_size_fills(self, group, placement)
  }

  groups
    .filter(group => group.steps.size == @steps.size)
    .flat_map(group => group.fitting_places(self, orientations))
}

// Wherever the shape stands clear, its first group is on the whole of one of the symbol's. Trying
// only those places keeps a long stroke from being slid along a longer one.
fn Shape.likely_places(self, groups: [Shape], rules: Rules) -> List<Placement> {
  proved require not @steps.is_empty(), rules.parts_stand_apart
  claim every placement in result { rules.orientations.has(placement.orientation) }
  claim every symbol: Shape {
    every placement: Placement {
      if symbol.has_groups(groups) and @sits_in(symbol, placement, rules) { result.has(placement) }
    }
  }

  first = @groups()[0]
  prove every symbol: Shape {
    every placement: Placement {
      if symbol.has_groups(groups)
          and @fits(symbol, placement)
          and @is_clear_in(symbol, placement) {
        first.fills_one_of(groups, placement)
      }
    }
  } by {
    group_is_clear(first, self, symbol, placement)
    clear_part_fills_a_group(first, symbol, groups, placement)
  }

  first.places_among(groups, rules.orientations)
}

fn Shape.has_clear(self, part: Shape, placement: Placement, groups: [Shape]) -> Bool {
  proved require not part.steps.is_empty(), @has_groups(groups)
  claim result == (part.fits(self, placement) and part.is_clear_in(self, placement))

  if not @has_all_placed(part, placement) { return false }
  drawn = @under(part, placement)
  proof image_is_clear(part, self, drawn, placement)
  proof splits_no_group(drawn, self, groups)
  groups.all(group => {
    drawn.steps.has_all(group.steps) or not group.steps.any(step => drawn.steps.has(step))
  })
}

fn Shape.stands_clear_in(self, symbol: Shape, rules: Rules) -> Bool {
  proved require not @steps.is_empty(), rules.parts_stand_apart
  claim result == @occurs_in(symbol, rules)

  groups = symbol.groups()
  for placement in @likely_places(groups, rules) {
    if symbol.has_clear(self, placement, groups) { return true }
  }

  false
}

// Returns, for each placement that puts any of the shape's groups on the whole of one of the
// symbol's, all of the groups that it does that for. They're where they were before.
pub fn Shape.shared_groups(self, symbol: Shape, rules: Rules) -> List<Shape> {
  proved require rules.are_closed(), rules.parts_stand_apart
  claim every shared in result {
    shared.lifts_out_of(self, rules) and shared.occurs_in(symbol, rules)
  }

  claim every part: Shape {
    if not part.steps.is_empty() and part.occurs_in(self, rules) and part.occurs_in(symbol, rules) {
      any shared in result { part.occurs_in(shared, rules) }
    }
  }

  groups = @groups()
  targets = symbol.groups()
  by_placement = match_up(groups, targets, rules.orientations)
  prove every placement, shared in by_placement {
    shared.stands_alone_in(self) and shared.sits_in(symbol, placement, rules)
  } by {
    shared_groups_are_clear(shared, self, groups, symbol, targets, placement)
  }

  prove every part: Shape {
    every inside: Placement {
      every onto: Placement {
        if not part.steps.is_empty()
            and part.sits_in(self, inside, rules)
            and part.sits_in(symbol, onto, rules) {
          by_placement.get(inside.undone().then(onto)) is some(shared)
            and part.sits_in(shared, inside, rules)
        }
      }
    }
  } by {
    mirrors.placements_combine(rules.orientations, inside, onto)
    clear_copies_line_up(part, self, groups, symbol, targets, inside, onto)
    spec placement = inside.undone().then(onto)
    prove @covers(part.steps.key_at(0), inside)
    prove part.fits(by_placement[placement], inside)
    sits_in_less(part, by_placement[placement], self, inside, rules)
  }

  by_placement.values()
}

// Returns the groups that each placement puts on the whole of one of the targets, if there are any.
fn match_up(
  groups: [Shape],
  targets: [Shape],
  orientations: [Orientation],
) -> Map<Placement, Shape> {
  proved require every group in groups { not group.steps.is_empty() }
  claim are_matched_up(result, groups, targets, orientations)

  var by_placement = Map<Placement, Shape>()
  for at, group in groups {
    invariant are_matched_up(by_placement, groups[..at], targets, orientations)

    add_at_each(edit by_placement, group.places_among(targets, orientations), group)
  }

  by_placement
}

fn add_at_each(edit by_placement: Map<Placement, Shape>, places: [Placement], group: Shape) {
  claim every placement: Placement {
    by_placement.has(placement) == ((old by_placement).has(placement) or places.has(placement))
  }

  claim every placement: Placement {
    every step: Stroke {
      holds_at(by_placement, placement, step)
        == (holds_at(old by_placement, placement, step)
          or (places.has(placement) and group.steps.has(step)))
    }
  }

  for placement in places {
    by_placement.get_or_insert(placement, Shape { steps: Set() }).steps.add_all(group.steps)
  }
}

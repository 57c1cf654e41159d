// Whether any shape matches a feature, which can take far less work than listing those that do.
part of matching

// Some shape that could be a part matches the feature.
pub spec fn Search.can_match(self) -> Bool {
  opaque
  any part: Shape {
    is_part(part, @rules) and is_match(part, @examples, @feature, @rules)
  }
}

pub fn Search.has_match(self) -> Bool {
  proved require @rules.are_closed(), any example in @examples { example.features.has(@feature) }
  claim result == @can_match()

  // Whole groups are quick to search, however fine the grid is.
  if @rules.parts_stand_apart { return @has_largest_match() }

  // Each match has a copy in every example with the feature, so the smallest will do.
  shown = @examples.filter(example => example.features.has(@feature))
  smallest = shown.min_by(example => example.shape.steps.size) else panic("no example has it")
  prove every part: Shape {
    if is_match(part, @examples, @feature, @rules) {
      @has_match_cut_from(smallest.shape)
        and every example in shown { @is_distinctive(example.shape) }
    }
  } by {
    match_has_a_copy_in(self, part, smallest.shape)
    prove every example in shown { @is_distinctive(example.shape) } by {
      whole_is_distinctive_too(self, part, example.shape)
    }
  }

  if shown.any(example => @is_seen_without_feature(example.shape)) { return false }
  if @has_obvious_match(smallest.shape) { return true }
  if @rules.allows_gaps { @has_matching_steps(smallest.shape) } else { @has_largest_match() }
}

fn Search.has_largest_match(self) -> Bool {
  proved require @rules.are_closed(), any example in @examples { example.features.has(@feature) }
  claim result == @can_match()

  not @largest_matches().is_empty()
}

// A whole component of the shape or a single step of it often matches, and those are quick to try.
fn Search.has_obvious_match(self, shape: Shape) -> Bool {
  claim if result { @can_match() }

  likely = [copy shape] + shape.strokes().map(stroke => Shape.of(stroke.steps()[..1]))
  likely.any(each => @components(each).any(part => @is_matched_by(part)))
}

fn Search.is_matched_by(self, part: Shape) -> Bool {
  claim result == is_match(part, @examples, @feature, @rules)

  not part.steps.is_empty() and @examples.all(example => {
    part.appears_in(example.shape, @rules) == example.features.has(@feature)
  })
}

spec fn Search.has_match_cut_from(self, shape: Shape) -> Bool {
  opaque
  any part: Shape {
    part.is_cut_from(shape) and is_match(part, @examples, @feature, @rules)
  }
}

// Some of the shape's steps match if one placement on each example with the feature covers them
// all, and no placement on any other example does.
fn Search.has_matching_steps(self, shape: Shape) -> Bool {
  proved require not @rules.parts_stand_apart
  claim result == @has_match_cut_from(shape)

  strokes = shape.strokes()
  steps = overlaps.numbered(strokes)

  // Ruling out the empty set keeps a match from having no steps.
  var ruled_out: List<BitSet> = [BitSet.new()], choices = List<List<BitSet>>()
  for at, example in @examples {
    invariant @is_stated_by(choices, ruled_out, steps, @examples[..at])

    all = overlaps.with_symbol(strokes, example.shape, @rules)
    sets = subsets.largest(all, ruled_out)
    if example.features.has(@feature) { choices.push(sets) } else { ruled_out.append(sets) }
  }

  every_step = BitSet.new().complement(steps.size)
  proof solutions_are_matches(self, shape, steps, every_step, choices, ruled_out)
  subsets.solve(every_step, choices, ruled_out) is not none
}

part of evidence

// What has to hold of a feature's shapes, whatever is listed for the other features.
spec fn FeatureShapes.are_right(self, search: Search) -> Bool {
  opaque
  search.are_matches(@listing.shapes)
    and search.is_complete(@listing.shapes)
    and every shape in @listing.shapes { search.is_from_first_example(shape) }
    and (matching.are_rivals(@listing.shapes, search.rules)
      or any other: Text { comes_with(search.examples, search.feature, other) })
}

spec fn parts_of(features: [Text], by_feature: Map<Text, FeatureShapes>) -> [Shape] {
  features.flat_map(feature => if by_feature.has(feature) {
    by_feature[feature].listing.shapes
  } else {
    []
  })
}

// The shapes were listed with those that the map has for the feature's companions.
spec fn FeatureShapes.are_built_on(
  self,
  by_feature: Map<Text, FeatureShapes>,
  search: Search,
) -> Bool {
  opaque
  every other: Text {
    @companions.has(other) == comes_with(search.examples, search.feature, other)
  } and takes_out(search, @listing.shapes, @listing.is_cut_short, parts_of(@companions, by_feature))
}

spec fn are_all_right(
  by_feature: Map<Text, FeatureShapes>,
  examples: [Symbol],
  rules: Rules,
) -> Bool {
  every feature, found in by_feature {
    search = Search { examples, feature, rules }
    found.are_right(search) and found.are_built_on(by_feature, search)
  }
}

spec fn Finding.is_made_from(self, by_feature: Map<Text, FeatureShapes>) -> Bool {
  by_feature.get(@feature) is some(found)
    and identical(@matches, found.listing.shapes)
    and @is_cut_short == found.listing.is_cut_short
    and identical(@companions, found.companions)
}

proof fn companion_is_commoner(examples: [Symbol], feature: Str, other: Str) {
  claim if comes_with(examples, feature, other) {
    examples.count(example => example.features.has(feature))
      < examples.count(example => example.features.has(other))
  }
}

proof fn fewer_are_taken_out_too(search: Search, listing: Listing, parts: [Shape], fewer: [Shape]) {
  require search.rules.are_closed(), takes_out(search, listing.shapes, listing.is_cut_short, parts)
  require every part in fewer {
    any each in parts { identical(each, part) }
  }

  claim takes_out(search, listing.shapes, listing.is_cut_short, fewer)

  prove every whole: Shape {
    if search.lists_all_remainders(listing.shapes, whole, parts) {
      search.lists_all_remainders(listing.shapes, whole, fewer)
    }
  } by {
    matching.fewer_parts_leave_no_more(search, listing.shapes, whole, parts, fewer)
  }
}

// A new feature's shapes leave the others right, unless it's a companion of theirs.
proof fn feature_is_added(
  before: Map<Text, FeatureShapes>,
  after: Map<Text, FeatureShapes>,
  search: Search,
) {
  require search.rules.are_closed(), are_all_right(before, search.examples, search.rules)
  require every other, _ in before { not comes_with(search.examples, other, search.feature) }
  require every other, found in after {
    if other == search.feature {
      found.are_right(search) and found.are_built_on(before, search)
    } else {
      before.has(other) and identical(before[other], found)
    }
  }

  claim are_all_right(after, search.examples, search.rules)

  prove every feature, found in after {
    found.are_built_on(after, Search { ..search, feature })
  } by {
    spec own = Search { ..search, feature }
    prove found.are_built_on(before, own)
    prove not found.companions.has(search.feature)
    fewer_are_taken_out_too(
      own,
      found.listing,
      parts_of(found.companions, before),
      parts_of(found.companions, after),
    )
  }
}

proof fn companions_are_taken_out(
  finding: Finding,
  findings: [Finding],
  by_feature: Map<Text, FeatureShapes>,
  search: Search,
) {
  require search.rules.are_closed(), search.feature == finding.feature
  require are_all_right(by_feature, search.examples, search.rules)
  require finding.is_made_from(by_feature),
    every other in findings { other.is_made_from(by_feature) }

  claim finding.takes_out_companions(search, findings)

  spec found = by_feature[finding.feature]
  prove found.are_built_on(by_feature, search)
  prove every parts: List<Shape> {
    if are_companion_parts(parts, search, findings) {
      takes_out(search, finding.matches, finding.is_cut_short, parts)
    }
  } by {
    fewer_are_taken_out_too(search, found.listing, parts_of(found.companions, by_feature), parts)
  }
}

pub proof fn inferred_shape_needs_each_part(
  finding: Finding,
  other: Finding,
  findings: [Finding],
  search: Search,
) {
  require search.rules.are_closed(), is_shown(search.examples, search.feature)
  require finding.matches.size == 1, search.are_matches(finding.matches)
  require finding.takes_out_companions(search, findings)
  require comes_with(search.examples, search.feature, other.feature)
  require any each in findings { identical(each, other) }

  claim every part in other.matches { not search.matches_without(finding.matches[0], part) } by {
    prove takes_out(search, finding.matches, finding.is_cut_short, other.matches)
    matching.remainder_is_another_shape(search, finding.matches, part)
  }
}

pub proof fn status_follows(finding: Finding, examples: [Symbol], rules: Rules) {
  require finding.is_right(examples, rules)
  claim finding.has_right_status(examples, rules)
}

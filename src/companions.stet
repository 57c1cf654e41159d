// A feature's companions are the more common features that it's never shown without. Their parts
// are in all of its examples, so its matches are also listed without them.
part of evidence

// What's listed for a feature, and the companions whose parts were taken out of its matches.
data FeatureShapes { companions: List<Text>, listing: Listing }

// The feature is never shown without the other, which is also shown without it.
pub spec fn comes_with(examples: [Symbol], feature: Str, other: Str) -> Bool {
  every example in examples {
    if example.features.has(feature) { example.features.has(other) }
  }
    and any example in examples {
      example.features.has(other) and not example.features.has(feature)
    }
}

fn is_companion(examples: [Symbol], feature: Str, other: Str) -> Bool {
  claim result == comes_with(examples, feature, other)

  examples.all(example => not example.features.has(feature) or example.features.has(other))
    and examples.any(example => example.features.has(other) and not example.features.has(feature))
}

// Each of the parts is listed for a more common feature that this one is never shown without.
spec fn are_companion_parts(parts: [Shape], search: Search, findings: [Finding]) -> Bool {
  opaque
  every part in parts {
    any other in findings {
      comes_with(search.examples, search.feature, other.feature)
        and any shape in other.matches { identical(shape, part) }
    }
  }
}

// What's left of each largest match without one copy of a part is listed. So is what's left without
// any combination of copies, unless the list is cut short.
spec fn takes_out(search: Search, listed: [Shape], is_cut_short: Bool, parts: [Shape]) -> Bool {
  opaque
  search.largest_matches() returns _ and every whole in search.largest_matches() {
    any shape in listed { identical(shape, whole) }
      and every part in parts { search.lists_remainders(listed, whole, part) }
      and (is_cut_short or search.lists_all_remainders(listed, whole, parts))
  }
}

// That goes for any of the shapes that are listed for the feature's companions.
pub spec fn Finding.takes_out_companions(self, search: Search, findings: [Finding]) -> Bool {
  every parts: List<Shape> {
    if are_companion_parts(parts, search, findings) {
      takes_out(search, @matches, @is_cut_short, parts)
    }
  }
}

// A companion's part may have been swept into a match, and no example shows whether it belongs.
fn with_remainders(search: Search, largest: [Shape], companion_parts: [Shape]) -> Listing {
  proved require search.rules.are_closed()
  proved require search.are_matches(largest), search.is_complete(largest)
  proved require every whole in largest { search.is_from_first_example(whole) }
  claim every shape in result.shapes { search.is_from_first_example(shape) }
  claim search.are_matches(result.shapes) and search.is_complete(result.shapes)
  claim if companion_parts.is_empty() { identical(result.shapes[..], largest) }
  claim every whole in largest {
    every part in companion_parts { search.lists_remainders(result.shapes, whole, part) }
  }

  claim if not result.is_cut_short {
    every whole in largest {
      search.lists_all_remainders(result.shapes, whole, companion_parts)
    }
  }

  claim every whole in largest {
    any shape in result.shapes { identical(shape, whole) }
  }

  var matches = copy largest, is_cut_short = false
  for at, whole in largest {
    left = search.remainders(whole, companion_parts)
    prove every piece in left.shapes { search.is_from_first_example(piece) } by {
      matching.piece_is_from_there_too(search, piece, whole)
    }

    if left.is_cut_short { is_cut_short = true }
    spec before = matches
    add_unlisted(edit matches, left.shapes, search.rules)
    prove every earlier in largest[..at] {
      every part in companion_parts { search.lists_remainders(matches, earlier, part) }
    } by {
      matching.remainders_stay_listed(search, before, matches, earlier, part)
    }

    prove every part in companion_parts { search.lists_remainders(matches, whole, part) } by {
      matching.copies_do_too(search, left.shapes, matches, whole, part)
    }

    prove every earlier in largest[..at] {
      if not is_cut_short {
        search.lists_all_remainders(matches, earlier, companion_parts)
      }
    } by {
      matching.all_remainders_stay_listed(search, before, matches, earlier, companion_parts)
    }

    prove if not is_cut_short { search.lists_all_remainders(matches, whole, companion_parts) } by {
      matching.copies_do_for_all(search, left.shapes, matches, whole, companion_parts)
    }
  }

  Listing { shapes: matches, is_cut_short }
}

// Adds each piece that isn't a copy of a listed shape.
fn add_unlisted(edit listed: List<Shape>, pieces: [Shape], rules: Rules) {
  proved require rules.are_closed()
  claim if pieces.is_empty() { identical(listed, old listed) }
  claim every earlier in old listed {
    any shape in listed { identical(shape, earlier) }
  }

  claim every shape in listed {
    any earlier in old listed { identical(shape, earlier) }
      or any piece in pieces { identical(shape, piece) }
  }

  claim every piece in pieces {
    any shape in listed { shape.occurs_in(piece, rules) }
  }

  for piece in pieces {
    proof shapes.fits_in_place(piece, piece, rules)
    if not listed.any(shape => shape.is_copy_of(piece, rules)) { listed.push(piece) }
  }
}

fn times_shown(examples: [Symbol], feature: Str) -> Int {
  examples.count(example => example.features.has(feature))
}

fn shapes_for(
  search: Search,
  features: [Text],
  earlier: Map<Text, FeatureShapes>,
) -> FeatureShapes {
  proved require search.rules.are_closed(), is_shown(search.examples, search.feature)
  proved require has_all_features(features, search.examples)
  proved require every other: Text {
    if comes_with(search.examples, search.feature, other) { earlier.has(other) }
  }

  claim result.are_right(search) and result.are_built_on(earlier, search)

  companions = features.filter(other => is_companion(search.examples, search.feature, other))
  parts = companions.flat_map(other => earlier[other].listing.shapes)
  listing = with_remainders(search, search.largest_matches(), parts)
  proof fewer_are_taken_out_too(search, listing, parts, parts_of(companions, earlier))
  FeatureShapes { companions, listing }
}

// Lists the shapes of each feature of the examples.
fn shapes_by_feature(examples: [Symbol], rules: Rules) -> Map<Text, FeatureShapes> {
  proved require rules.are_closed()
  claim are_all_right(result, examples, rules)
  claim every example in examples {
    every feature in example.features { result.has(feature) }
  }

  // A feature's list depends on its companions' lists, and they're in more examples than it is.
  features = features_of(examples)
  commonest_first = features.sorted_by(feature => -times_shown(examples, feature))
  var by_feature = Map<Text, FeatureShapes>()
  for at, feature in commonest_first {
    invariant every other: Text { by_feature.has(other) == commonest_first[..at].has(other) }

    // Each list so far has had all of its companions' listed shapes taken out.
    invariant are_all_right(by_feature, examples, rules)

    search = Search { examples, feature, rules }
    prove every other: Text {
      if comes_with(examples, feature, other) { by_feature.has(other) }
    } by {
      // A companion is in more examples, so it was sorted ahead of this feature.
      companion_is_commoner(examples, feature, other)
      prove commonest_first.has(other)
    }

    prove every other in commonest_first[..at] { not comes_with(examples, other, feature) } by {
      companion_is_commoner(examples, other, feature)
    }

    spec before = by_feature
    by_feature[feature] = shapes_for(search, features, by_feature)
    proof feature_is_added(before, by_feature, search)
  }

  by_feature
}

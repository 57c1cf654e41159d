// What the examples show about each feature.
part companions, proofs/evidence

import ./matching { Listing, Search }
import ./puzzles { Symbol }
import ./shapes { Rules, Shape }

pub type Status = inferred | ambiguous | unmatched | unwritten

pub data Finding {
  feature: Text,
  matches: List<Shape>,
  is_cut_short: Bool,  // The limit on combinations may have left smaller matches off that list.
  twins: List<Text>,  // The other features that are in just the same examples.
  companions: List<Text>,  // The features that are in all of those examples, and in more.
  has_hint: Bool,  // Nothing matches, but a shape would with 'parts stand apart' the other way.
  needs_no_part: Bool,  // The puzzle names it as unwritten.
}

// A solver can see a shape that matches, so it's judged as usual even if no part was intended.
pub fn Finding.status(self) -> Status {
  if @matches.is_empty() {
    return if @needs_no_part { :unwritten } else { :unmatched }
  }

  if @matches.size == 1 and @twins.is_empty() { :inferred } else { :ambiguous }
}

fn features_of(examples: [Symbol]) -> List<Text> {
  claim every feature in result {
    any example in examples { example.features.has(feature) }
  }

  claim every example in examples {
    every feature in example.features { result.has(feature) }
  }

  var features = List<Text>()
  for example in examples {
    for feature in example.features { features.push_unique(feature) }
  }

  features
}

pub spec fn is_shown(examples: [Symbol], feature: Str) -> Bool {
  any example in examples { example.features.has(feature) }
}

// The two features are in just the same examples, so none tells them apart.
pub spec fn are_twins(examples: [Symbol], feature: Str, other: Str) -> Bool {
  other != feature
    and every example in examples { example.features.has(feature) == example.features.has(other) }
}

fn is_twin(examples: [Symbol], feature: Str, other: Str) -> Bool {
  other != feature
    and examples.all(example => example.features.has(feature) == example.features.has(other))
}

pub spec fn Finding.search(self, examples: [Symbol], rules: Rules) -> Search {
  Search { examples, feature: @feature, rules }
}

// Says what a finding has to hold, whatever search produced it.
pub spec fn Finding.is_right(self, examples: [Symbol], rules: Rules) -> Bool {
  search = @search(examples, rules)
  search.are_matches(@matches)
    and search.is_complete(@matches)
    and every shape in @matches { search.is_from_first_example(shape) }
    and @has_its_twins(examples)
}

pub spec fn Finding.has_its_twins(self, examples: [Symbol]) -> Bool {
  every other: Text { @twins.has(other) == are_twins(examples, @feature, other) }
}

// There's a finding for each feature of the examples, and for no other.
pub spec fn covers_features(findings: [Finding], examples: [Symbol]) -> Bool {
  every finding in findings { is_shown(examples, finding.feature) } and every example in examples {
    every feature in example.features {
      any finding in findings { finding.feature == feature }
    }
  }
}

fn twins_of(examples: [Symbol], features: [Text], feature: Str) -> List<Text> {
  proved require is_shown(examples, feature)
  proved require every example in examples {
    every each in example.features { features.has(each) }
  }

  claim every other: Text { result.has(other) == are_twins(examples, feature, other) }

  features.filter(other => is_twin(examples, feature, other))
}

fn matches_other_way(search: Search) -> Bool {
  proved require search.rules.are_closed(), is_shown(search.examples, search.feature)
  claim result == Search { ..search, rules: search.rules.other_way() }.can_match()

  Search { ..search, rules: search.rules.other_way() }.has_match()
}

fn finding_for(search: Search, features: [Text], earlier: Map<Text, Finding>) -> Finding {
  proved require search.rules.are_closed(), is_shown(search.examples, search.feature)
  proved require every example in search.examples {
    every each in example.features { features.has(each) }
  }

  proved require has_companions(earlier, search)
  claim result.is_found_by(search) and result.takes_out_companions(search, earlier)

  companions = features.filter(other => is_companion(search.examples, search.feature, other))
  prove every other: Text {
    if comes_with(search.examples, search.feature, other) { companions.has(other) }
  }

  parts = companions.flat_map(other => earlier[other].matches)
  largest = search.largest_matches()
  listing = with_remainders(search, largest, parts)
  prove every chosen: List<Shape> {
    if are_listed_for_companions(chosen, search, earlier) {
      takes_out(search, listing.shapes, listing.is_cut_short, chosen)
    }
  } by {
    prove every part in chosen {
      any each in parts { identical(each, part) }
    }

    prove every whole in largest {
      listing.is_cut_short or search.lists_all_remainders(listing.shapes, whole, chosen)
    } by {
      if not listing.is_cut_short {
        matching.fewer_parts_leave_no_more(search, listing.shapes, whole, parts, chosen)
      }
    }
  }

  Finding {
    feature: search.feature,
    matches: listing.shapes,
    is_cut_short: listing.is_cut_short,
    twins: twins_of(search.examples, features, search.feature),
    companions,
    has_hint: listing.shapes.is_empty() and matches_other_way(search),
    needs_no_part: false,
  }
}

// Returns each feature's finding, as if none were named as unwritten.
fn findings_by_feature(examples: [Symbol], rules: Rules) -> Map<Text, Finding> {
  proved require rules.are_closed()
  claim are_found(result, examples, rules)
  claim every example in examples {
    every feature in example.features { result.has(feature) }
  }

  // A feature's list depends on its companions' lists, and they're in more examples than it is.
  features = features_of(examples)
  commonest_first = features.sorted_by(feature => -times_shown(examples, feature))
  var findings = Map<Text, Finding>()
  for at, feature in commonest_first {
    invariant every other: Text { findings.has(other) == commonest_first[..at].has(other) }

    // Each finding so far has had all of its companions' listed shapes taken out.
    invariant are_found(findings, examples, rules)

    search = Search { examples, feature, rules }
    prove every other: Text {
      if comes_with(examples, feature, other) { findings.has(other) }
    } by {
      companion_is_commoner(examples, feature, other)
      prove commonest_first.has(other)
    }

    prove every other in commonest_first[..at] { not comes_with(examples, other, feature) } by {
      companion_is_commoner(examples, other, feature)
    }

    spec before = findings
    findings[feature] = finding_for(search, features, findings)
    proof finding_is_added(before, findings, search)
  }

  findings
}

// Returns a finding for each feature of the examples, in the order that they first come up.
pub fn weigh(examples: [Symbol], rules: Rules, unwritten: [Text]) -> List<Finding> {
  proved require rules.are_closed()
  claim covers_features(result, examples)
  claim every finding in result { finding.is_right(examples, rules) }
  claim every finding in result { finding.needs_no_part == unwritten.has(finding.feature) }

  claim every finding in result {
    finding.has_hint
      == (finding.matches.is_empty() and finding.search(examples, rules.other_way()).can_match())
  }

  // A feature is never inferred unless some example tells it apart from each of the others.
  claim every finding in result {
    every other in result {
      if finding.status() == :inferred and other.feature != finding.feature {
        any example in examples {
          example.features.has(finding.feature) != example.features.has(other.feature)
        }
      }
    }
  }

  // Unless a feature always comes with another, no listed match is a copy or a piece of the others.
  claim every finding in result {
    matching.are_rivals(finding.matches, rules)
      or any other in result { comes_with(examples, finding.feature, other.feature) }
  }

  // If it does, what's left of its largest matches without any shape that's listed for that feature
  // is listed too. So is what's left without several, unless the list is marked as cut short.
  claim every finding in result {
    search = finding.search(examples, rules)
    every parts: List<Shape> {
      if are_companion_parts(parts, search, result) {
        takes_out(search, finding.matches, finding.is_cut_short, parts)
      }
    }
  } by {
    spec own = finding.search(examples, rules)
    spec found = findings_by_feature(examples, rules)
    prove every other in result {
      found.has(other.feature) and identical(found[other.feature].matches, other.matches)
    }

    prove found[finding.feature].is_cut_short == finding.is_cut_short
    prove found[finding.feature].takes_out_companions(own, found)
    prove every chosen: List<Shape> {
      if are_companion_parts(chosen, own, result) { are_listed_for_companions(chosen, own, found) }
    }
  }

  // So a feature is never inferred if its shape still matches without one of those.
  claim every finding in result {
    every other in result {
      search = finding.search(examples, rules)
      if finding.status() == :inferred and comes_with(examples, finding.feature, other.feature) {
        every part in other.matches { not search.matches_without(finding.matches[0], part) }
      }
    }
  } by {
    spec own = finding.search(examples, rules)
    prove are_companion_parts(other.matches, own, result)
    lone_shape_needs_each_part(own, finding.matches, finding.is_cut_short, other.matches)
  }

  // A feature's place, shapes and twins don't depend on what's named as unwritten.
  claim result.size == features_of(examples).size and every at, finding in result {
    plain = findings_by_feature(examples, rules)[features_of(examples)[at]]
    identical(finding, Finding { ..plain, needs_no_part: finding.needs_no_part })
  }

  findings = findings_by_feature(examples, rules)
  features_of(examples).map(feature => {
    Finding { ..findings[feature], needs_no_part: unwritten.has(feature) }
  })
}

// A feature is inferred exactly when neither another shape nor another feature competes for it, and
// is said to have no part exactly when no shape matches it.
pub spec fn Finding.has_right_status(self, examples: [Symbol], rules: Rules) -> Bool {
  has_twin = any other: Text { are_twins(examples, @feature, other) }
  has_match = @search(examples, rules).can_match()

  match @status() {
    :inferred => has_match and @matches.size == 1 and not has_twin
    :ambiguous => has_match and (@matches.size > 1 or has_twin)
    :unmatched | :unwritten => not has_match
  }
}

pub proof fn status_follows(finding: Finding, examples: [Symbol], rules: Rules) {
  require finding.is_right(examples, rules)
  claim finding.has_right_status(examples, rules)
}

// Whichever features are named as unwritten, each feature has the same shapes as if none were. It
// has the same verdict too, unless it's named and has no part.
pub proof fn naming_changes_no_other(examples: [Symbol], rules: Rules, unwritten: [Text]) {
  require rules.are_closed()
  claim if weigh(examples, rules, unwritten) returns named {
    if weigh(examples, rules, []) returns plain {
      named.size == plain.size and every at, finding in named {
        is_excused = unwritten.has(finding.feature) and plain[at].status() == :unmatched
        finding.feature == plain[at].feature
          and identical(finding.matches, plain[at].matches)
          and finding.status() == if is_excused { Status.unwritten } else { plain[at].status() }
      }
    }
  }
}

// What the examples show about each feature.
part companions, proofs/evidence

import ./matching { Listing, Search }
import ./puzzles { Symbol }
import ./shapes { Rules, Shape }

pub type Status = inferred | ambiguous | unmatched | unwritten

pub data Finding {
  feature: Text,
  matches: List<Shape>,
  is_cut_short: Bool,  // The limit on combinations may have left smaller matches off that list.
  twins: List<Text>,  // The other features that are in just the same examples.
  companions: List<Text>,  // The features that are in all of those examples, and in more.
  has_hint: Bool,  // Nothing matches, but a shape would with 'parts stand apart' the other way.
  needs_no_part: Bool,  // The puzzle names it as unwritten.
}

// A solver can see a shape that matches, so it's judged as usual even if no part was intended.
pub fn Finding.status(self) -> Status {
  if @matches.is_empty() {
    return if @needs_no_part { :unwritten } else { :unmatched }
  }

  if @matches.size == 1 and @twins.is_empty() { :inferred } else { :ambiguous }
}

pub spec fn is_shown(examples: [Symbol], feature: Str) -> Bool {
  any example in examples { example.features.has(feature) }
}

spec fn has_all_features(features: [Text], examples: [Symbol]) -> Bool {
  every example in examples {
    every feature in example.features { features.has(feature) }
  }
}

// Returns the features in the order that they first come up.
fn features_of(examples: [Symbol]) -> List<Text> {
  claim has_all_features(result, examples)
    and every feature in result { is_shown(examples, feature) }

  var features = List<Text>()
  for example in examples {
    for feature in example.features { features.push_unique(feature) }
  }

  features
}

// The two features are in just the same examples, so none tells them apart.
pub spec fn are_twins(examples: [Symbol], feature: Str, other: Str) -> Bool {
  other != feature
    and every example in examples { example.features.has(feature) == example.features.has(other) }
}

fn is_twin(examples: [Symbol], feature: Str, other: Str) -> Bool {
  other != feature
    and examples.all(example => example.features.has(feature) == example.features.has(other))
}

pub spec fn Finding.search(self, examples: [Symbol], rules: Rules) -> Search {
  Search { examples, feature: @feature, rules }
}

// Says what a finding has to hold, whatever search produced it.
pub spec fn Finding.is_right(self, examples: [Symbol], rules: Rules) -> Bool {
  search = @search(examples, rules)
  search.are_matches(@matches)
    and search.is_complete(@matches)
    and every shape in @matches { search.is_from_first_example(shape) }
    and @has_its_twins(examples)
}

pub spec fn Finding.has_its_twins(self, examples: [Symbol]) -> Bool {
  every other: Text { @twins.has(other) == are_twins(examples, @feature, other) }
}

// There's a finding for each feature of the examples, and for no other.
pub spec fn covers_features(findings: [Finding], examples: [Symbol]) -> Bool {
  every finding in findings { is_shown(examples, finding.feature) } and every example in examples {
    every feature in example.features {
      any finding in findings { finding.feature == feature }
    }
  }
}

fn twins_of(examples: [Symbol], features: [Text], feature: Str) -> List<Text> {
  proved require is_shown(examples, feature), has_all_features(features, examples)
  claim every other: Text { result.has(other) == are_twins(examples, feature, other) }

  features.filter(other => is_twin(examples, feature, other))
}

fn matches_other_way(search: Search) -> Bool {
  proved require search.rules.are_closed(), is_shown(search.examples, search.feature)
  claim result == Search { ..search, rules: search.rules.other_way() }.can_match()

  Search { ..search, rules: search.rules.other_way() }.has_match()
}

// There's a hint exactly when nothing matches, and a shape would with the setting the other way.
pub spec fn Finding.has_right_hint(self, examples: [Symbol], rules: Rules) -> Bool {
  @has_hint == (@matches.is_empty() and @search(examples, rules.other_way()).can_match())
}

fn finding_for(
  search: Search,
  features: [Text],
  found: FeatureShapes,
  unwritten: [Text],
) -> Finding {
  proved require search.rules.are_closed(), is_shown(search.examples, search.feature)
  proved require has_all_features(features, search.examples)

  Finding {
    feature: search.feature,
    matches: found.listing.shapes,
    is_cut_short: found.listing.is_cut_short,
    twins: twins_of(search.examples, features, search.feature),
    companions: found.companions,
    has_hint: found.listing.shapes.is_empty() and matches_other_way(search),
    needs_no_part: unwritten.has(search.feature),
  }
}

// Returns a finding for each feature of the examples, in the order that they first come up.
pub fn weigh(examples: [Symbol], rules: Rules, unwritten: [Text]) -> List<Finding> {
  proved require rules.are_closed()
  claim covers_features(result, examples)
  claim every finding in result {
    finding.is_right(examples, rules)
      and finding.has_right_hint(examples, rules)
      and finding.needs_no_part == unwritten.has(finding.feature)
  }

  // A feature's place, shapes and twins don't depend on what's named as unwritten.
  claim result.size == features_of(examples).size and every at, finding in result {
    finding.feature == features_of(examples)[at]
      and finding.is_made_from(shapes_by_feature(examples, rules))
      and identical(finding.twins, twins_of(examples, features_of(examples), finding.feature))
  }

  // Only a companion can make one listed match a copy or a piece of another.
  claim every finding in result {
    matching.are_rivals(finding.matches, rules)
      or any other in result { comes_with(examples, finding.feature, other.feature) }
  }

  // What's left of a largest match without its companions' listed shapes is listed too.
  claim every finding in result {
    finding.takes_out_companions(finding.search(examples, rules), result)
  } by {
    spec search = finding.search(examples, rules)
    companions_are_taken_out(finding, result, shapes_by_feature(examples, rules), search)
  }

  features = features_of(examples)
  by_feature = shapes_by_feature(examples, rules)
  features.map(feature => {
    finding_for(Search { examples, feature, rules }, features, by_feature[feature], unwritten)
  })
}

// A feature is inferred exactly when neither another shape nor another feature competes for it, and
// is said to have no part exactly when no shape matches it.
pub spec fn Finding.has_right_status(self, examples: [Symbol], rules: Rules) -> Bool {
  has_twin = any other: Text { are_twins(examples, @feature, other) }
  has_match = @search(examples, rules).can_match()

  match @status() {
    :inferred => has_match and @matches.size == 1 and not has_twin
    :ambiguous => has_match and (@matches.size > 1 or has_twin)
    :unmatched | :unwritten => not has_match
  }
}

// Whichever features are named as unwritten, each feature has the same shapes, twins and hint as if
// none were. It has the same verdict too, unless it's named and has no part.
pub proof fn naming_changes_no_other(examples: [Symbol], rules: Rules, unwritten: [Text]) {
  require rules.are_closed()
  claim if weigh(examples, rules, unwritten) returns named {
    if weigh(examples, rules, []) returns plain {
      named.size == plain.size and every at, finding in named {
        is_excused = unwritten.has(finding.feature) and plain[at].status() == :unmatched
        identical(finding, Finding { ..plain[at], needs_no_part: finding.needs_no_part })
          and finding.status() == if is_excused { Status.unwritten } else { plain[at].status() }
      }
    }
  }
}

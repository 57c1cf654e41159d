part of evidence

// What has to hold of a finding, whatever is listed for the other features.
spec fn Finding.is_found_by(self, search: Search) -> Bool {
  opaque
  @feature == search.feature
    and @is_right(search.examples, search.rules)
    and @has_hint
      == (@matches.is_empty() and @search(search.examples, search.rules.other_way()).can_match())
    and (matching.are_rivals(@matches, search.rules)
      or any other: Text { comes_with(search.examples, @feature, other) })
}

spec fn has_companions(findings: Map<Text, Finding>, search: Search) -> Bool {
  every other: Text {
    if comes_with(search.examples, search.feature, other) { findings.has(other) }
  }
}

spec fn are_listed_for_companions(
  parts: [Shape],
  search: Search,
  findings: Map<Text, Finding>,
) -> Bool {
  every part in parts {
    any other, finding in findings {
      comes_with(search.examples, search.feature, other)
        and any shape in finding.matches { identical(shape, part) }
    }
  }
}

spec fn Finding.takes_out_companions(self, search: Search, findings: Map<Text, Finding>) -> Bool {
  opaque
  every parts: List<Shape> {
    if are_listed_for_companions(parts, search, findings) {
      takes_out(search, @matches, @is_cut_short, parts)
    }
  }
}

spec fn are_found(findings: Map<Text, Finding>, examples: [Symbol], rules: Rules) -> Bool {
  every feature, finding in findings {
    search = Search { examples, feature, rules }
    finding.is_found_by(search) and finding.takes_out_companions(search, findings)
  }
}

proof fn companion_is_commoner(examples: [Symbol], feature: Str, other: Str) {
  claim if comes_with(examples, feature, other) {
    examples.count(example => example.features.has(feature))
      < examples.count(example => example.features.has(other))
  }
}

// A new finding leaves the others right, unless it's for a companion of theirs.
proof fn finding_is_added(before: Map<Text, Finding>, after: Map<Text, Finding>, search: Search) {
  require search.rules.are_closed()
  require are_found(before, search.examples, search.rules)
  require every other, _ in before { not comes_with(search.examples, other, search.feature) }
  require every other, finding in after {
    if other == search.feature {
      finding.is_found_by(search) and finding.takes_out_companions(search, before)
    } else {
      before.has(other) and identical(before[other], finding)
    }
  }

  claim are_found(after, search.examples, search.rules)

  prove every feature, finding in after {
    finding.takes_out_companions(Search { ..search, feature }, after)
  } by {
    spec own = Search { ..search, feature }
    prove finding.takes_out_companions(own, before)
    prove not comes_with(search.examples, feature, search.feature)
  }
}

proof fn lone_shape_needs_each_part(
  search: Search,
  listed: [Shape],
  is_cut_short: Bool,
  parts: [Shape],
) {
  require search.rules.are_closed(), is_shown(search.examples, search.feature)
  require listed.size == 1,
    search.are_matches(listed),
    takes_out(search, listed, is_cut_short, parts)
  claim every part in parts { not search.matches_without(listed[0], part) } by {
    matching.remainder_is_another_shape(search, listed, part)
  }
}

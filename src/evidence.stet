// What the examples show about each feature.
import ./matching { Search }
import ./mirrors { Orientation }
import ./puzzles { Symbol }
import ./shapes { Shape }

pub type Status = inferred | ambiguous | unmatched

pub data Finding {
  feature: Text,
  matches: List<Shape>,
  twins: List<Text>,       // The other features that are in just the same examples.
  companions: List<Text>,  // The features that are in all of those examples, and in more.
}

pub fn Finding.status(self) -> Status {
  if @matches.is_empty() { return :unmatched }
  if @matches.size == 1 and @twins.is_empty() { :inferred } else { :ambiguous }
}

fn features_of(examples: [Symbol]) -> List<Text> {
  claim every feature in result {
    any example in examples { example.features.has(feature) }
  }

  claim every example in examples {
    every feature in example.features { result.has(feature) }
  }

  var features = List<Text>()
  for example in examples {
    for feature in example.features { features.push_unique(feature) }
  }

  features
}

fn is_twin(examples: [Symbol], feature: Str, other: Str) -> Bool {
  other != feature
    and examples.all(example => example.features.has(feature) == example.features.has(other))
}

fn is_companion(examples: [Symbol], feature: Str, other: Str) -> Bool {
  examples.all(example => not example.features.has(feature) or example.features.has(other))
    and examples.any(example => example.features.has(other) and not example.features.has(feature))
}

// A companion's part may have been swept into a match, and no example shows whether it belongs.
fn with_remainders(search: Search, largest: [Shape], companion_parts: [Shape]) -> List<Shape> {
  proved require every shape in largest {
    matching.is_match(shape, search.examples, search.feature, search.orientations)
  }

  claim every shape in result {
    matching.is_match(shape, search.examples, search.feature, search.orientations)
  }

  var matches = copy largest
  for whole in largest {
    for piece in search.remainders(whole, companion_parts) {
      if not matches.any(shape => shape.is_copy_of(piece, search.orientations)) {
        matches.push(piece)
      }
    }
  }

  matches
}

// Returns a finding for each feature of the examples, in the order that they first come up.
pub fn weigh(examples: [Symbol], orientations: [Orientation], allows_gaps: Bool) -> List<Finding> {
  claim every finding in result {
    any example in examples { example.features.has(finding.feature) }
  }

  claim every example in examples {
    every feature in example.features {
      any finding in result { finding.feature == feature }
    }
  }

  claim every finding in result {
    every shape in finding.matches {
      matching.is_match(shape, examples, finding.feature, orientations)
    }
  }

  // A feature is never inferred unless some example tells it apart from each of the others.
  claim every finding in result {
    every other in result {
      if finding.status() == :inferred and other.feature != finding.feature {
        any example in examples {
          example.features.has(finding.feature) != example.features.has(other.feature)
        }
      }
    }
  }

  features = features_of(examples)
  largest = features.map(feature => {
    Search { examples, feature, orientations, allows_gaps }.largest_matches()
  })

  findings = List.filled_by(features.size, index => {
    feature = features[index]
    companions = features.filter(other => is_companion(examples, feature, other))
    var companion_parts = List<Shape>()
    for at, other in features {
      if companions.has(other) { companion_parts.extend(largest[at]) }
    }

    search = Search { examples, feature, orientations, allows_gaps }
    Finding {
      feature,
      matches: with_remainders(search, largest[index], companion_parts),
      twins: features.filter(other => is_twin(examples, feature, other)),
      companions,
    }
  })

  prove every finding in findings {
    every other in features {
      if is_twin(examples, finding.feature, other) { finding.twins.has(other) }
    }
  }

  findings
}

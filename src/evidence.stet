// What the examples show about each feature.
import ./matching { Search }
import ./mirrors { Orientation }
import ./puzzles { Symbol }
import ./shapes { Shape }

pub type Status = inferred | ambiguous | unmatched

pub data Finding {
  feature: Text,
  matches: List<Shape>,
  twins: List<Text> = [],       // The other features that are in just the same examples.
  companions: List<Text> = [],  // The features that are in all of those examples, and in more.
}

pub fn Finding.status(self) -> Status {
  if @matches.is_empty() { return :unmatched }
  if @matches.size == 1 and @twins.is_empty() { :inferred } else { :ambiguous }
}

fn always_comes_with(examples: [Symbol], feature: Str, other: Str) -> Bool {
  examples.all(example => not example.features.has(feature) or example.features.has(other))
}

// Returns a finding for each feature of the examples, in the order that they first come up.
pub fn weigh(examples: [Symbol], orientations: [Orientation], allows_gaps: Bool) -> List<Finding> {
  claim every finding in result {
    every shape in finding.matches {
      matching.is_match(shape, examples, finding.feature, orientations)
    }
  }

  features = Set.of(examples.flat_map(example => example.features)).keys()
  largest = features.map(
    feature => Search { examples, feature, orientations, allows_gaps }.largest_matches()
  )
  var findings = List<Finding>()
  for index, feature in features {
    var finding = Finding { feature, matches: largest[index] }, companion_parts = List<Shape>()
    for other_index, other in features {
      if other == feature or not always_comes_with(examples, feature, other) { continue }
      if always_comes_with(examples, other, feature) {
        finding.twins.push(other)
      } else {
        finding.companions.push(other)
        companion_parts.extend(largest[other_index])
      }
    }

    // A companion's part may have been swept into a match. No example shows whether it belongs.
    search = Search { examples, feature, orientations, allows_gaps }
    for whole in largest[index] {
      for piece in search.remainders(whole, companion_parts) {
        is_listed = finding.matches.any(shape => shape.is_copy_of(piece, orientations))
        if not is_listed { finding.matches.push(piece) }
      }
    }

    findings.push(finding)
  }

  findings
}

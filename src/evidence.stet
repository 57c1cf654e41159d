// What the examples show about each feature.
import ./matching
import ./mirrors { Orientation }
import ./puzzles { Symbol }
import ./shapes { Shape }

pub type Status = inferred | ambiguous | unmatched

pub data Finding {
  feature: Text,
  matches: List<Shape>,
  twins: List<Text>,  // The other features that are in just the same examples.
}

pub fn Finding.status(self) -> Status {
  if @matches.is_empty() { return :unmatched }
  if @matches.size == 1 and @twins.is_empty() { :inferred } else { :ambiguous }
}

fn always_comes_with(examples: [Symbol], feature: Str, other: Str) -> Bool {
  examples.all(example => not example.features.has(feature) or example.features.has(other))
}

// Returns a finding for each feature of the examples, in the order that they first come up.
pub fn weigh(examples: [Symbol], orientations: [Orientation]) -> List<Finding> {
  features = Set.of(examples.flat_map(example => example.features)).keys()
  features.map(feature => Finding {
    feature,
    matches: matching.largest_matches(examples, feature, orientations),
    twins: features.filter(other => {
      other != feature
        and always_comes_with(examples, feature, other)
        and always_comes_with(examples, other, feature)
    }),
  })
}

// Looks for some numbers that are all in one set from each of several lists, and aren't all in any
// set that's ruled out.
import bitset { BitSet }

pub spec fn is_in(numbers: [Size], set: BitSet) -> Bool {
  every number in numbers { set.has(number) }
}

pub spec fn is_in_any(numbers: [Size], sets: [BitSet]) -> Bool {
  any set in sets { is_in(numbers, set) }
}

pub spec fn is_solution(numbers: [Size], choices: [List<BitSet>], ruled_out: [BitSet]) -> Bool {
  not is_in_any(numbers, ruled_out) and every sets in choices { is_in_any(numbers, sets) }
}

fn has_superset(sets: [BitSet], set: BitSet) -> Bool {
  claim result == any other in sets { other.has_all(set) }

  // The two ends rule out most sets, without a walk over the numbers in between.
  ends = [set.first_from(0), set.last()].filter_map(end => end).filter(end => set.has(end))
  sets.any(other => ends.all(end => other.has(end)) and other.has_all(set))
}

// Drops each set that's inside another, or inside one that's ruled out. The largest come first.
pub fn largest(take sets: List<BitSet>, ruled_out: [BitSet]) -> List<BitSet> {
  claim every numbers: List<Size> {
    is_in_any(numbers, ruled_out) or is_in_any(numbers, result) == is_in_any(numbers, old sets)
  }

  sets.sort_by_int(set => -set.count())
  var kept = List<BitSet>()
  for at, set in sets {
    invariant every numbers: List<Size> {
      is_in_any(numbers, ruled_out) or is_in_any(numbers, kept) == is_in_any(numbers, sets[..at])
    }

    if not has_superset(kept, set) and not has_superset(ruled_out, set) { kept.push(set) }
  }

  kept
}

// Returns the largest pieces of the sets that are in `within`, and aren't ruled out.
fn cut_down(sets: [BitSet], within: BitSet, ruled_out: [BitSet]) -> List<BitSet> {
  claim every numbers: List<Size> {
    is_in_any(numbers, ruled_out)
      or is_in_any(numbers, result) == (is_in(numbers, within) and is_in_any(numbers, sets))
  }

  var pieces = copy sets
  for edit piece in pieces { piece.retain_all(within) }
  largest(pieces, ruled_out)
}

pub spec fn is_solvable(within: BitSet, choices: [List<BitSet>], ruled_out: [BitSet]) -> Bool {
  opaque
  any numbers: List<Size> {
    is_in(numbers, within) and is_solution(numbers, choices, ruled_out)
  }
}

// Returns some of the numbers in `within` that are a solution, if any are.
pub fn solve(within: BitSet, choices: [List<BitSet>], ruled_out: [BitSet]) -> List<Size>? {
  claim (result is not none) == is_solvable(within, choices, ruled_out)

  if has_superset(ruled_out, within) { return none }
  if choices.is_empty() {
    found = within.list()
    prove is_in(found, within) and not is_in_any(found, ruled_out)
    return found
  }

  // Choosing from the shortest list first finds a dead end soonest.
  left = choices.map(sets => cut_down(sets, within, ruled_out)).sorted_by(sets => sets.size)
  prove every numbers: List<Size> {
    is_solution(numbers, left, ruled_out)
      == (is_in(numbers, within) and is_solution(numbers, choices, ruled_out))
  }

  for set in left[0] {
    if solve(set, left[1..], ruled_out) is some(found) { return found }
  }

  none
}

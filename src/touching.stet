// Works out which steps are joined, by touching each other or through other steps.
import ./grid { Stroke }

// No step on this side touches one on the other.
pub spec fn is_apart(side: [Stroke], steps: [Stroke]) -> Bool {
  every a in steps {
    every b in steps {
      if a.touches(b) { side.has(a) == side.has(b) }
    }
  }
}

// Each label is the position of a step that nothing can set apart from the labeled one.
pub spec fn are_joined(steps: [Stroke], labels: [Int]) -> Bool {
  labels.size == steps.size and every i, label in labels {
    0 <= label <= i and every side: List<Stroke> {
      if is_apart(side, steps) { side.has(steps[i]) == side.has(steps[label]) }
    }
  }
}

// Each of the first `count` steps has the same label as the later ones that it touches.
pub spec fn share_labels(steps: [Stroke], labels: [Int], count: Int) -> Bool {
  labels.size == steps.size and count <= steps.size and every i in 0..count {
    every j in i + 1..steps.size {
      if steps[i].touches(steps[j]) { labels[i] == labels[j] }
    }
  }
}

// Gives two steps the same label exactly when they're joined, and so are in the same group.
pub fn label_groups(steps: [Stroke]) -> List<Int> {
  proved require steps.is_sorted()
  claim are_joined(steps, result) and share_labels(steps, result, steps.size)

  // The steps from `reached` on haven't been joined to any yet.
  var labels = List.filled_by(steps.size, i => i), reached = 0
  for i, step in steps {
    // Steps share a label only if they're joined, and each one so far shares its neighbors'.
    invariant are_joined(steps, labels) and share_labels(steps, labels, i)
    invariant 0 <= reached <= steps.size and every k in reached..steps.size { labels[k] == k }

    for j in i + 1..steps.size {
      invariant are_joined(steps, labels) and share_labels(steps, labels, i)

      // Every point of a step sorts between its ends, so nothing from here on can touch this one.
      if steps[j].from > step.to {
        prove every k in j..steps.size { not step.touches(steps[k]) } by {
          prove steps[j] <= steps[k]
          grid.later_step_is_clear(step, steps[k])
        }

        break
      }

      if labels[i] != labels[j] and grid.steps_touch(step, steps[j]) {
        reached = max(reached, j + 1)
        relabel(edit labels, max(labels[i], labels[j]), min(labels[i], labels[j]), reached)
      }
    }
  }

  labels
}

// Looking only from the label's own step to `end` keeps a long stroke from taking quadratic time.
fn relabel(edit labels: List<Int>, from: Int, to: Int, end: Int) {
  proved require 0 <= from < end <= labels.size
  proved require every k, label in labels { label != from or from <= k < end }
  claim labels.size == old labels.size
  claim every k, label in old labels {
    labels[k] == if label == from { to } else { label }
  }

  for k in from..end {
    if labels[k] == from { labels[k] = to }
  }
}

// A slow, plain version of the rules, which calls none of the code that it's compared with.
import ./mirrors { Mirror }
import ./shapes { Shape }

pub type Spot = (Int, Int)
pub type Ink = List<(Spot, Spot)>

pub fn ink_of(shape: Shape) -> Ink {
  shape.steps.map(step => ((Int(step.from.x), Int(step.from.y)), (Int(step.to.x), Int(step.to.y))))
}

fn reflected(spot: Spot, mirror: Mirror) -> Spot {
  (x, y) = spot
  match mirror {
    :left_right => (-x, y)
    :up_down => (x, -y)
    :diagonal => (y, x)
    :antidiagonal => (-y, -x)
  }
}

// Returns the ink, and all that comes of reflecting it again and again.
fn reflections(ink: Ink, permitted: [Mirror]) -> List<Ink> {
  var all: List<Ink> = [ink]
  for _ in 0..4 {
    for each in copy all {
      for mirror in permitted {
        all.push_unique(each.map(((a, b)) => (reflected(a, mirror), reflected(b, mirror))))
      }
    }
  }

  all
}

// Tries every shift that can matter when both are drawn between 0,0 and 3,3.
pub fn appears(part: Ink, symbol: Ink, permitted: [Mirror]) -> Bool {
  for each in reflections(part, permitted) {
    for dx in -3..=6 {
      for dy in -3..=6 {
        fits = each.all(((a, b)) => {
          from = (a.0 + dx, a.1 + dy)
          to = (b.0 + dx, b.1 + dy)
          symbol.has((from, to)) or symbol.has((to, from))
        })

        if fits { return true }
      }
    }
  }

  false
}

// Solves a + t(b - a) = c + u(d - c), with t and u from 0 to 1.
fn meet(first: (Spot, Spot), second: (Spot, Spot)) -> Bool {
  (a, b) = first
  (c, d) = second
  whole = (b.0 - a.0) * (d.1 - c.1) - (b.1 - a.1) * (d.0 - c.0)
  if whole == 0 { return [a, b].has(c) or [a, b].has(d) }
  t = ((c.0 - a.0) * (d.1 - c.1) - (c.1 - a.1) * (d.0 - c.0)) * whole.sign()
  u = ((c.0 - a.0) * (b.1 - a.1) - (c.1 - a.1) * (b.0 - a.0)) * whole.sign()
  0 <= t <= whole.abs() and 0 <= u <= whole.abs()
}

pub fn is_connected(ink: Ink) -> Bool {
  var reached = copy ink.first_items(1)
  for _ in ink {
    reached = ink.filter(step => reached.any(other => meet(step, other)))
  }

  reached.size == ink.size
}

pub data Example { ink: Ink, has_feature: Bool }

// Tries every subset of the steps of one example that has the feature.
pub fn all_matches(examples: [Example], permitted: [Mirror], allows_gaps: Bool) -> List<Ink> {
  first = examples.first_where(example => example.has_feature) else return []
  var subsets: List<Ink> = [[]]
  for step in first.ink { subsets.append(subsets.map(subset => subset + [step])) }
  subsets.filter(subset => {
    subset.size > 0
      and (allows_gaps or is_connected(subset))
      and examples.all(example => appears(subset, example.ink, permitted) == example.has_feature)
  })
}

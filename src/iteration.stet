// Interval iteration: closes in on each node's chance, from above and from below.
//
// Lower bounds are always rounded down and upper bounds up, so bounds that start out true are still
// true wherever the sweeps stop. A restart in convergence.stet starts from a guess, and its bounds
// can't be trusted until they've stopped moving.
import ./bounds { Bounds, Chance }
import ./mdp { Choice, Node }
import ./truth { Exact, drift, part_at }

// Whether the driver makes the chance as low or as high as it can be.
pub type Extreme = lowest | highest

// The bound that the driver goes by. That keeps the driver's own chance within the bounds, even if
// they're still far apart.
pub fn Extreme.own_bound(self, bounds: Bounds) -> Chance {
  match self {
    :lowest => bounds.upper
    :highest => bounds.lower
  }
}

// Bellman's equation, which the true chances satisfy: a node's chance is the average over the
// outcomes of the choice that makes it lowest, or highest.
spec fn solves_at(exact: Exact, at: Int, choices: [Choice], extreme: Extreme) -> Bool {
  drifts = choices.map(choice => drift(exact, at, choice.outcomes))
  drifts.has(0) and every each in drifts {
    if extreme == :lowest { each >= 0 } else { each <= 0 }
  }
}

spec fn solves(exact: Exact, nodes: [Node], extreme: Extreme) -> Bool {
  every at, node in nodes {
    node.choices.size == 0 or solves_at(exact, at, node.choices, extreme)
  }
}

spec fn encloses_at(bounds: Bounds, exact: Exact, at: Int) -> Bool {
  bounds.lower * exact.whole <= part_at(exact, at) <= bounds.upper * exact.whole
}

spec fn encloses(chances: [Bounds], exact: Exact) -> Bool {
  exact.whole > 0 and every at, bounds in chances { encloses_at(bounds, exact, at) }
}

// Tightens the bounds of a group of nodes until they stop moving or the sweeps run out, and returns
// whether they stopped.
pub fn tighten(
  edit chances: [Bounds],
  nodes: [Node],
  extreme: Extreme,
  group: [Int],
  max_sweeps: Size,
) -> Bool {
  // Exact chances that start within the bounds stay within them.
  claim every exact: Exact {
    if solves(exact, nodes, extreme) and encloses(old chances, exact) { encloses(chances, exact) }
  }

  for _ in 0..max_sweeps {
    if not sweep(edit chances, nodes, extreme, group) { return true }
  }

  false
}

// Returns whether any bound moved.
fn sweep(edit chances: [Bounds], nodes: [Node], extreme: Extreme, group: [Int]) -> Bool {
  claim every exact: Exact {
    if solves(exact, nodes, extreme) and encloses(old chances, exact) { encloses(chances, exact) }
  }

  var has_moved = false
  for at in group {
    bounds = chance_of_node(chances, at, nodes[at].choices, extreme)
    if bounds != chances[at] { has_moved = true }
    chances[at] = bounds
  }

  has_moved
}

fn chance_of_node(chances: [Bounds], at: Int, choices: [Choice], extreme: Extreme) -> Bounds {
  require choices.size > 0
  claim every exact: Exact {
    if solves_at(exact, at, choices, extreme) and encloses(chances, exact) {
      encloses_at(result, exact, at)
    }
  }

  var bounds = chance_of_choice(chances, at, choices[0])
  for index in 1..choices.size {
    // One bound is right after any choice. Both are, once the choice that sets the chance is in.
    invariant every exact: Exact {
      if solves_at(exact, at, choices, extreme) and encloses(chances, exact) {
        (extreme == :highest or part_at(exact, at) <= bounds.upper * exact.whole)
          and (extreme == :lowest or bounds.lower * exact.whole <= part_at(exact, at))
          and every earlier in 0..index {
            if drift(exact, at, choices[earlier].outcomes) == 0 { encloses_at(bounds, exact, at) }
          }
      }
    }

    other = chance_of_choice(chances, at, choices[index])
    bounds = Bounds {
      lower: extreme.pick(bounds.lower, other.lower),
      upper: extreme.pick(bounds.upper, other.upper),
    }
  }

  bounds
}

fn Extreme.pick(self, a: Chance, b: Chance) -> Chance {
  match self {
    :lowest => min(a, b)
    :highest => max(a, b)
  }
}

// The chance for a driver who makes this choice until it leads somewhere else. Leaving out the
// outcomes that stay put settles a retry loop in one step, however unlikely each try is to succeed.
pub fn chance_of_choice(chances: [Bounds], at: Int, choice: Choice) -> Bounds {
  claim every exact: Exact {
    if encloses(chances, exact) and drift(exact, at, choice.outcomes) <= 0 {
      result.lower * exact.whole <= part_at(exact, at)
    }
  }

  claim every exact: Exact {
    if encloses(chances, exact) and drift(exact, at, choice.outcomes) >= 0 {
      part_at(exact, at) <= result.upper * exact.whole
    }
  }

  var weight: i128 = 0, lower: i128 = 0, upper: i128 = 0
  for index, outcome in choice.outcomes {
    invariant every exact: Exact {
      if encloses(chances, exact) {
        lower * exact.whole
          <= drift(exact, at, choice.outcomes[..index]) + weight * part_at(exact, at)
          <= upper * exact.whole
      }
    }

    if outcome.target == at { continue }
    weight += outcome.weight
    lower += i128(outcome.weight) * chances[outcome.target].lower
    upper += i128(outcome.weight) * chances[outcome.target].upper
  }

  if weight == 0 { return chances[at] }
  Bounds { lower: Int(lower / weight), upper: Int((upper + weight - 1) / weight) }
}

// Defines a driver's true chance of meeting a fate. Only claims use this, so none of it runs.
import ./bounds { certainty }
import ./mdp { Choice, Fate, Mdp, Node, Outcome, ending_in, is_haven, is_in, is_trap, keeps_to }

// Exact chances, for proofs. The chance at a node is `parts[node] / whole`, in steps of 10^-18.
pub spec data Exact { parts: List<Int>, whole: Int }

pub spec fn part_at(exact: Exact, at: Int) -> Int { exact.parts.get(at) else 0 }

// How the chance changes on average over these outcomes, times their total weight.
pub spec fn drift(exact: Exact, at: Int, outcomes: [Outcome]) -> Int {
  outcomes.sum(outcome => outcome.weight * (part_at(exact, outcome.target) - part_at(exact, at)))
}

pub spec fn picked(driver: [Size?], at: Int, node: Node) -> Choice? {
  if driver.get(at) is some(some(pick)) { node.choices.get(pick) } else { none }
}

pub spec fn is_complete(driver: [Size?], nodes: [Node]) -> Bool {
  every at, node in nodes {
    node.choices.size == 0 or picked(driver, at, node) is not none
  }
}

// These are the driver's true chances of the fate. A truck that has met it has a chance of one, and
// a truck that the driver can never bring there has none. Any other is the average over the
// outcomes of the driver's choice. If the driver is complete, these equations have exactly one
// solution.
pub spec fn is_chance_of(exact: Exact, nodes: [Node], fate: Fate, driver: [Size?]) -> Bool {
  exact.whole > 0
    and exact.parts.size == nodes.size
    and is_zero_in_traps(exact, nodes, fate, driver)
    and every at, node in nodes {
      if node.choices.size == 0 {
        part_at(exact, at) == if node.fate == fate { certainty * exact.whole } else { 0 }
      } else {
        picked(driver, at, node) is some(choice) and drift(exact, at, choice.outcomes) == 0
      }
    }
}

spec fn is_zero_in_traps(exact: Exact, nodes: [Node], fate: Fate, driver: [Size?]) -> Bool {
  every region: List<Bool> {
    if is_trap(region, nodes, ending_in(nodes, fate), driver) {
      every at in 0..nodes.size {
        if is_in(region, at) { part_at(exact, at) == 0 }
      }
    }
  }
}

// A driver who can't leave a trap is one who keeps to it.
pub proof fn trap_is_haven(
  region: [Bool],
  exact: Exact,
  nodes: [Node],
  fate: Fate,
  driver: [Size?],
) {
  require is_chance_of(exact, nodes, fate, driver)

  claim if is_trap(region, nodes, ending_in(nodes, fate), driver) {
    is_haven(region, nodes, ending_in(nodes, fate))
  }
}

// A guess at each node's chance, in whole steps of 10^-18.
pub spec fn guess(chances: [Int]) -> Exact { Exact { parts: chances, whole: 1 } }

// A guess is too low, or right, if it's zero wherever this driver can't meet the fate, and the
// driver's choices never lower it on average.
pub proof fn floor_is_below(floor: [Int], exact: Exact, mdp: Mdp, fate: Fate, driver: [Size?]) {
  require is_chance_of(exact, mdp.nodes, fate, driver), floor.size == mdp.nodes.size
  require every at, node in mdp.nodes {
    if picked(driver, at, node) is some(choice) {
      drift(guess(floor), at, choice.outcomes) >= 0
    } else {
      floor[at] <= if node.fate == fate { certainty } else { 0 }
    }
  }

  require every region: List<Bool> {
    if is_trap(region, mdp.nodes, ending_in(mdp.nodes, fate), driver) {
      every at, chance in floor {
        if is_in(region, at) { chance == 0 }
      }
    }
  }

  claim every at, chance in floor { chance * exact.whole <= part_at(exact, at) }

  low = scaled(floor, exact.whole)
  prove every at, node in mdp.nodes {
    if picked(driver, at, node) is some(choice) { drift(low, at, choice.outcomes) >= 0 }
  } by {
    if picked(driver, at, node) is some(choice) {
      drift_scales(floor, exact.whole, at, choice.outcomes)
    }
  }

  stays_below(low, exact, mdp, fate, driver)
}

// A guess is too high, or right, if it's one wherever a truck has met the fate, and the driver's
// choices never raise it on average.
pub proof fn ceiling_is_above(ceiling: [Int], exact: Exact, mdp: Mdp, fate: Fate, driver: [Size?]) {
  require is_chance_of(exact, mdp.nodes, fate, driver), ceiling.size == mdp.nodes.size
  require every at, node in mdp.nodes {
    ceiling[at] >= (if node.fate == fate { certainty } else { 0 })
      and if picked(driver, at, node) is some(choice) {
        drift(guess(ceiling), at, choice.outcomes) <= 0
      }
  }

  claim every at, chance in ceiling { part_at(exact, at) <= chance * exact.whole }

  high = scaled(ceiling, exact.whole)
  prove every at, node in mdp.nodes {
    if picked(driver, at, node) is some(choice) { drift(high, at, choice.outcomes) <= 0 }
  } by {
    if picked(driver, at, node) is some(choice) {
      drift_scales(ceiling, exact.whole, at, choice.outcomes)
    }
  }

  stays_below(exact, high, mdp, fate, driver)
}

spec fn scaled(chances: [Int], whole: Int) -> Exact {
  Exact { parts: chances.map(chance => chance * whole), whole }
}

proof fn drift_scales(chances: [Int], whole: Int, at: Int, outcomes: [Outcome]) {
  claim drift(scaled(chances, whole), at, outcomes) == drift(guess(chances), at, outcomes) * whole

  if outcomes.size > 0 {
    drift_scales(chances, whole, at, outcomes[..outcomes.size - 1])
  }
}

spec fn gap(low: Exact, high: Exact, at: Int) -> Int { part_at(low, at) - part_at(high, at) }

spec fn widest_gap(low: Exact, high: Exact, count: Int) -> Int {
  claim result >= 0 and every at in 0..count { gap(low, high, at) <= result }
  claim result == 0 or any at in 0..count { gap(low, high, at) == result }

  if count <= 0 {
    0
  } else {
    max(widest_gap(low, high, count - 1), gap(low, high, count - 1))
  }
}

// The maximum principle. If `low` were anywhere above `high`, the nodes where it's furthest above
// would be a trap for this driver.
proof fn stays_below(low: Exact, high: Exact, mdp: Mdp, fate: Fate, driver: [Size?]) {
  require low.parts.size == mdp.nodes.size, high.parts.size == mdp.nodes.size
  require every at, node in mdp.nodes {
    part_at(low, at) <= part_at(high, at)
      or (picked(driver, at, node) is some(choice)
        and drift(low, at, choice.outcomes) >= drift(high, at, choice.outcomes))
  }

  require every region: List<Bool> {
    if is_trap(region, mdp.nodes, ending_in(mdp.nodes, fate), driver) {
      every at in 0..mdp.nodes.size {
        if is_in(region, at) { part_at(low, at) <= part_at(high, at) }
      }
    }
  }

  claim every at in 0..mdp.nodes.size { part_at(low, at) <= part_at(high, at) }

  widest = widest_gap(low, high, mdp.nodes.size)
  if widest > 0 {
    peak = range_list(0, mdp.nodes.size).map(at => gap(low, high, at) == widest)
    prove every at, node in mdp.nodes {
      if is_in(peak, at) {
        picked(driver, at, node) is some(choice) and keeps_to(choice, peak)
      }
    } by {
      if picked(driver, at, node) is some(choice) {
        falls_from_peak(low, high, at, choice.outcomes)
      }
    }

    // But `low` is never above `high` in a trap, so there's no such gap.
    prove is_trap(peak, mdp.nodes, ending_in(mdp.nodes, fate), driver)
  }
}

// From where the gap is widest, it narrows on average, unless it's as wide after every outcome.
proof fn falls_from_peak(low: Exact, high: Exact, at: Int, outcomes: [Outcome]) {
  claim if every outcome in outcomes { gap(low, high, outcome.target) <= gap(low, high, at) } {
    drift(low, at, outcomes) <= drift(high, at, outcomes)
      and (drift(low, at, outcomes) < drift(high, at, outcomes)
        or every outcome in outcomes { gap(low, high, outcome.target) == gap(low, high, at) })
  }

  if outcomes.size > 0 {
    falls_from_peak(low, high, at, outcomes[..outcomes.size - 1])
  }
}

// Claims about true chances would say nothing if no chances could meet `is_chance_of`. So here's
// one that does: a driver who retries a road that's twice as likely to arrive as to strand risks a
// third.
pub proof fn a_retry_has_a_chance(nodes: [Node], retry: Choice) {
  require nodes.size == 3, nodes[0].choices == [retry]
  require nodes[1].fate == :arrived, nodes[2].fate == :stranded
  require retry.outcomes == [
    Outcome { target: 0, weight: 7 },
    Outcome { target: 1, weight: 2 },
    Outcome { target: 2, weight: 1 },
  ]

  spec a_third = Exact { parts: [certainty, 0, 3 * certainty], whole: 3 }
  claim is_chance_of(a_third, nodes, :stranded, [some(0)])
}

// On a road that's twice as likely to arrive as to be late, the chance of arriving is two thirds.
pub proof fn a_road_has_a_chance(nodes: [Node], road: Choice) {
  require nodes.size == 3, nodes[0].choices == [road]
  require nodes[1].fate == :arrived, nodes[2].fate == :late
  require road.outcomes == [Outcome { target: 1, weight: 2 }, Outcome { target: 2, weight: 1 }]

  spec two_thirds = Exact { parts: [2 * certainty, 3 * certainty, 0], whole: 3 }
  claim is_chance_of(two_thirds, nodes, :arrived, [some(0)])
}

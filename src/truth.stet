// Defines a driver's true chance of being stranded. Only claims use this, so none of it runs.
import ./bounds { certainty }
import ./mdp { Choice, Mdp, Node, Outcome, is_haven, is_in, is_trap, keeps_to, stranded_in }

// Exact chances, for proofs. The chance at a node is `parts[node] / whole`, in steps of 10^-18.
pub spec data Exact { parts: List<Int>, whole: Int }

pub spec fn part_at(exact: Exact, at: Int) -> Int { exact.parts.get(at) else 0 }

// How the chance changes on average over these outcomes, times their total weight.
pub spec fn drift(exact: Exact, at: Int, outcomes: [Outcome]) -> Int {
  outcomes.sum(outcome => outcome.weight * (part_at(exact, outcome.target) - part_at(exact, at)))
}

pub spec fn picked(driver: [Size?], at: Int, node: Node) -> Choice? {
  if driver.get(at) is some(some(pick)) { node.choices.get(pick) } else { none }
}

pub spec fn is_complete(driver: [Size?], nodes: [Node]) -> Bool {
  every at, node in nodes {
    node.choices.size == 0 or picked(driver, at, node) is not none
  }
}

// These are the driver's true chances. A stranded truck's is one, and one that the driver can never
// strand has none. Any other is the average over the outcomes of the driver's choice. If the driver
// is complete, these equations have exactly one solution.
pub spec fn is_chance_of(exact: Exact, nodes: [Node], driver: [Size?]) -> Bool {
  exact.whole > 0
    and exact.parts.size == nodes.size
    and is_zero_in_traps(exact, nodes, driver)
    and every at, node in nodes {
      if node.choices.size == 0 {
        part_at(exact, at) == if node.is_stranded { certainty * exact.whole } else { 0 }
      } else {
        picked(driver, at, node) is some(choice) and drift(exact, at, choice.outcomes) == 0
      }
    }
}

spec fn is_zero_in_traps(exact: Exact, nodes: [Node], driver: [Size?]) -> Bool {
  every region: List<Bool> {
    if is_trap(region, nodes, stranded_in(nodes), driver) {
      every at in 0..nodes.size {
        if is_in(region, at) { part_at(exact, at) == 0 }
      }
    }
  }
}

// A driver who can't leave a trap is one who keeps to it.
pub proof fn trap_is_haven(region: [Bool], exact: Exact, nodes: [Node], driver: [Size?]) {
  require is_chance_of(exact, nodes, driver)

  claim if is_trap(region, nodes, stranded_in(nodes), driver) {
    is_haven(region, nodes, stranded_in(nodes))
  }
}

// A guess at each node's chance, in whole steps of 10^-18.
pub spec fn guess(chances: [Int]) -> Exact { Exact { parts: chances, whole: 1 } }

// A guess is too low, or right, if it's zero wherever this driver can't be stranded, and the
// driver's choices never lower it on average.
pub proof fn floor_is_below(floor: [Int], exact: Exact, mdp: Mdp, driver: [Size?]) {
  require is_chance_of(exact, mdp.nodes, driver), floor.size == mdp.nodes.size
  require every at, node in mdp.nodes {
    if picked(driver, at, node) is some(choice) {
      drift(guess(floor), at, choice.outcomes) >= 0
    } else {
      floor[at] <= if node.is_stranded { certainty } else { 0 }
    }
  }

  require every region: List<Bool> {
    if is_trap(region, mdp.nodes, stranded_in(mdp.nodes), driver) {
      every at, chance in floor {
        if is_in(region, at) { chance == 0 }
      }
    }
  }

  claim every at, chance in floor { chance * exact.whole <= part_at(exact, at) }

  low = scaled(floor, exact.whole)
  prove every at, node in mdp.nodes {
    if picked(driver, at, node) is some(choice) { drift(low, at, choice.outcomes) >= 0 }
  } by {
    if picked(driver, at, node) is some(choice) {
      drift_scales(floor, exact.whole, at, choice.outcomes)
    }
  }

  stays_below(low, exact, mdp, driver)
}

// A guess is too high, or right, if it's one wherever a truck is stranded, and the driver's choices
// never raise it on average.
pub proof fn ceiling_is_above(ceiling: [Int], exact: Exact, mdp: Mdp, driver: [Size?]) {
  require is_chance_of(exact, mdp.nodes, driver), ceiling.size == mdp.nodes.size
  require every at, node in mdp.nodes {
    ceiling[at] >= (if node.is_stranded { certainty } else { 0 })
      and if picked(driver, at, node) is some(choice) {
        drift(guess(ceiling), at, choice.outcomes) <= 0
      }
  }

  claim every at, chance in ceiling { part_at(exact, at) <= chance * exact.whole }

  high = scaled(ceiling, exact.whole)
  prove every at, node in mdp.nodes {
    if picked(driver, at, node) is some(choice) { drift(high, at, choice.outcomes) <= 0 }
  } by {
    if picked(driver, at, node) is some(choice) {
      drift_scales(ceiling, exact.whole, at, choice.outcomes)
    }
  }

  stays_below(exact, high, mdp, driver)
}

spec fn scaled(chances: [Int], whole: Int) -> Exact {
  Exact { parts: chances.map(chance => chance * whole), whole }
}

proof fn drift_scales(chances: [Int], whole: Int, at: Int, outcomes: [Outcome]) {
  claim drift(scaled(chances, whole), at, outcomes) == drift(guess(chances), at, outcomes) * whole

  if outcomes.size > 0 {
    drift_scales(chances, whole, at, outcomes[..outcomes.size - 1])
  }
}

spec fn gap(low: Exact, high: Exact, at: Int) -> Int { part_at(low, at) - part_at(high, at) }

spec fn widest_gap(low: Exact, high: Exact, count: Int) -> Int {
  claim result >= 0 and every at in 0..count { gap(low, high, at) <= result }
  claim result == 0 or any at in 0..count { gap(low, high, at) == result }

  if count <= 0 {
    0
  } else {
    max(widest_gap(low, high, count - 1), gap(low, high, count - 1))
  }
}

// The maximum principle. If `low` were anywhere above `high`, the nodes where it's furthest above
// would be a trap for this driver.
proof fn stays_below(low: Exact, high: Exact, mdp: Mdp, driver: [Size?]) {
  require low.parts.size == mdp.nodes.size, high.parts.size == mdp.nodes.size
  require every at, node in mdp.nodes {
    part_at(low, at) <= part_at(high, at)
      or (picked(driver, at, node) is some(choice)
        and drift(low, at, choice.outcomes) >= drift(high, at, choice.outcomes))
  }

  require every region: List<Bool> {
    if is_trap(region, mdp.nodes, stranded_in(mdp.nodes), driver) {
      every at in 0..mdp.nodes.size {
        if is_in(region, at) { part_at(low, at) <= part_at(high, at) }
      }
    }
  }

  claim every at in 0..mdp.nodes.size { part_at(low, at) <= part_at(high, at) }

  widest = widest_gap(low, high, mdp.nodes.size)
  if widest > 0 {
    peak = range_list(0, mdp.nodes.size).map(at => gap(low, high, at) == widest)
    prove every at, node in mdp.nodes {
      if is_in(peak, at) {
        picked(driver, at, node) is some(choice) and keeps_to(choice, peak)
      }
    } by {
      if picked(driver, at, node) is some(choice) {
        falls_from_peak(low, high, at, choice.outcomes)
      }
    }

    // But `low` is never above `high` in a trap, so there's no such gap.
    prove is_trap(peak, mdp.nodes, stranded_in(mdp.nodes), driver)
  }
}

// From where the gap is widest, it narrows on average, unless it's as wide after every outcome.
proof fn falls_from_peak(low: Exact, high: Exact, at: Int, outcomes: [Outcome]) {
  claim if every outcome in outcomes { gap(low, high, outcome.target) <= gap(low, high, at) } {
    drift(low, at, outcomes) <= drift(high, at, outcomes)
      and (drift(low, at, outcomes) < drift(high, at, outcomes)
        or every outcome in outcomes { gap(low, high, outcome.target) == gap(low, high, at) })
  }

  if outcomes.size > 0 {
    falls_from_peak(low, high, at, outcomes[..outcomes.size - 1])
  }
}

// Claims about true chances would say nothing if no chances could meet `is_chance_of`. So here's
// one that does: a driver who retries a road that's twice as likely to arrive as to strand risks a
// third.
pub proof fn a_retry_has_a_chance(nodes: [Node], retry: Choice) {
  require nodes.size == 3, nodes[0].choices == [retry], nodes[1].has_arrived(), nodes[2].is_stranded
  require retry.outcomes == [
    Outcome { target: 0, weight: 7 },
    Outcome { target: 1, weight: 2 },
    Outcome { target: 2, weight: 1 },
  ]

  claim is_chance_of(Exact { parts: [certainty, 0, 3 * certainty], whole: 3 }, nodes, [some(0)])
}

// Checks the solver's answer against the original graph, in time that's linear in its size. The
// check is proved, so a slip in the solver can stop a run, but can't give a wrong chance.
import ./bounds { Bounds, certainty }
import ./iteration { Extreme }
import ./mdp {
  Choice, Fate, Mdp, Node, Strategy, ending_in, is_largest_haven, is_largest_trap, start,
}
import ./truth {
  Exact, ceiling_is_above, drift, floor_is_below, guess, is_chance_of, is_complete, part_at, picked,
}

pub data Solution { chance: Bounds, strategy: Strategy }

// A driver who follows the strategy has a chance of the fate that's within the bounds. No driver's
// chance is below the bounds on the lowest, or above those on the highest. So they hold the true
// extreme.
pub spec fn is_right(solution: Solution, nodes: [Node], fate: Fate, extreme: Extreme) -> Bool {
  is_complete(solution.strategy, nodes) and every driver: Strategy {
    every exact: Exact {
      if is_chance_of(exact, nodes, fate, driver) {
        (if extreme == :lowest or driver == solution.strategy {
          solution.chance.lower * exact.whole <= part_at(exact, start)
        })
          and if extreme == :highest or driver == solution.strategy {
            part_at(exact, start) <= solution.chance.upper * exact.whole
          }
      }
    }
  }
}

// Takes the bounds on every node's chance as evidence, and returns none unless they bear out the
// bounds at the start.
pub fn confirm(
  mdp: Mdp,
  fate: Fate,
  extreme: Extreme,
  chances: [Bounds],
  take strategy: Strategy,
) -> Solution? {
  require chances.size == mdp.nodes.size, strategy.size == mdp.nodes.size
  claim if result is some(solution) { is_right(solution, mdp.nodes, fate, extreme) }

  is_target = mdp.nodes.map(node => node.fate == fate)
  is_clear = match extreme {
    :lowest => mdp.can_avoid(is_target)
    :highest => mdp.cannot_reach(is_target, strategy)
  }

  for at, node in mdp.nodes {
    // These two facts about each node are all that the lemmas below need.
    invariant every done in 0..at {
      holds_at(chances, done, mdp.nodes[done], strategy, fate, extreme)
        and (chances[done].lower == 0 or not is_clear[done])
    }

    if is_clear[at] and chances[at].lower > 0 { return none }
    if not check_node(chances, at, node, strategy, fate, extreme) { return none }
  }

  prove every driver: Strategy {
    every exact: Exact {
      if is_chance_of(exact, mdp.nodes, fate, driver)
          and (extreme == :lowest or driver == strategy) {
        every at, bounds in chances { bounds.lower * exact.whole <= part_at(exact, at) }
      }
    }
  } by {
    lower_bounds_hold(mdp, fate, extreme, chances, strategy, is_clear, driver, exact)
  }

  prove every driver: Strategy {
    every exact: Exact {
      if is_chance_of(exact, mdp.nodes, fate, driver)
          and (extreme == :highest or driver == strategy) {
        every at, bounds in chances { part_at(exact, at) <= bounds.upper * exact.whole }
      }
    }
  } by {
    upper_bounds_hold(mdp, fate, extreme, chances, strategy, driver, exact)
  }

  Solution { chance: chances[start], strategy }
}

spec fn lowers(chances: [Bounds]) -> [Int] { chances.map(bounds => Int(bounds.lower)) }

spec fn uppers(chances: [Bounds]) -> [Int] { chances.map(bounds => Int(bounds.upper)) }

// On average, the picked choice neither lowers the lower bound nor raises the upper one. No other
// choice does the first for the lowest chance, or the second for the highest.
spec fn holds_at(
  chances: [Bounds],
  at: Int,
  node: Node,
  strategy: [Size?],
  fate: Fate,
  extreme: Extreme,
) -> Bool {
  (node.fate != fate or part_at(guess(uppers(chances)), at) == certainty)
    and (node.choices.size > 0 or node.fate == fate or part_at(guess(lowers(chances)), at) == 0)
    and (node.choices.size == 0 or picked(strategy, at, node) is not none)
    and every index, choice in node.choices {
      is_picked = strategy.get(at) is some(some(pick)) and pick == index
      (if is_picked or extreme == :lowest {
        drift(guess(lowers(chances)), at, choice.outcomes) >= 0
      })
        and if is_picked or extreme == :highest {
          drift(guess(uppers(chances)), at, choice.outcomes) <= 0
        }
    }
}

fn check_node(
  chances: [Bounds],
  at: Int,
  node: Node,
  strategy: [Size?],
  fate: Fate,
  extreme: Extreme,
) -> Bool {
  claim if result { holds_at(chances, at, node, strategy, fate, extreme) }

  if node.fate == fate { return chances[at].upper == certainty }
  if node.choices.is_empty() { return chances[at].lower == 0 }

  pick = strategy[at] else return false
  for index, choice in node.choices {
    (lower, upper) = drifts(chances, at, choice)
    if lower < 0 and (index == pick or extreme == :lowest) { return false }
    if upper > 0 and (index == pick or extreme == :highest) { return false }
  }

  pick < node.choices.size
}

// How a choice changes the lower and the upper bound on average, times its total weight.
fn drifts(chances: [Bounds], at: Int, choice: Choice) -> (i128, i128) {
  claim result.0 == drift(guess(lowers(chances)), at, choice.outcomes)
  claim result.1 == drift(guess(uppers(chances)), at, choice.outcomes)

  var lower: i128 = 0, upper: i128 = 0
  for index, outcome in choice.outcomes {
    invariant lower == drift(guess(lowers(chances)), at, choice.outcomes[..index])
    invariant upper == drift(guess(uppers(chances)), at, choice.outcomes[..index])

    lower += i128(outcome.weight) * (chances[outcome.target].lower - chances[at].lower)
    upper += i128(outcome.weight) * (chances[outcome.target].upper - chances[at].upper)
  }

  (lower, upper)
}

proof fn lower_bounds_hold(
  mdp: Mdp,
  fate: Fate,
  extreme: Extreme,
  chances: [Bounds],
  strategy: [Size?],
  is_clear: [Bool],
  driver: [Size?],
  exact: Exact,
) {
  require is_chance_of(exact, mdp.nodes, fate, driver), extreme == :lowest or driver == strategy
  require chances.size == mdp.nodes.size, is_clear.size == mdp.nodes.size
  require every at, node in mdp.nodes { holds_at(chances, at, node, strategy, fate, extreme) }
  require every at, bounds in chances { bounds.lower == 0 or not is_clear[at] }
  require match extreme {
    :lowest => is_largest_haven(is_clear, mdp.nodes, ending_in(mdp.nodes, fate))
    :highest => is_largest_trap(is_clear, mdp.nodes, ending_in(mdp.nodes, fate), strategy)
  }

  claim every at, bounds in chances { bounds.lower * exact.whole <= part_at(exact, at) }

  floor_is_below(lowers(chances), exact, mdp, fate, driver)
}

proof fn upper_bounds_hold(
  mdp: Mdp,
  fate: Fate,
  extreme: Extreme,
  chances: [Bounds],
  strategy: [Size?],
  driver: [Size?],
  exact: Exact,
) {
  require is_chance_of(exact, mdp.nodes, fate, driver), extreme == :highest or driver == strategy
  require chances.size == mdp.nodes.size
  require every at, node in mdp.nodes { holds_at(chances, at, node, strategy, fate, extreme) }
  claim every at, bounds in chances { part_at(exact, at) <= bounds.upper * exact.whole }

  ceiling_is_above(uppers(chances), exact, mdp, fate, driver)
}

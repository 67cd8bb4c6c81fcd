// Small state graphs for tests, and a slow, exact solver to compare the real one with. It tries
// every strategy, solves each one's linear equations, and calls none of the code that it checks.
import random
import ./bounds { Bounds, certainty }
import ./mdp { Choice, Fate, Mdp, Node, Outcome, Strategy }

// Limits for a test that isn't about running into them.
pub const plenty_of_sweeps = 100_000
pub const plenty_of_states = 100_000

pub fn stranded() -> Node { Node { fate: :stranded } }

pub fn arrived() -> Node { Node { fate: :arrived } }

// Each choice is a list of (target, weight).
pub fn choosing(choices: [List<(Int, Int)>]) -> Node {
  Node {
    choices: List.filled_by(choices.size, action => Choice {
      action,
      outcomes: choices[action].map(((target, weight)) => Outcome { target, weight }),
    }),
  }
}

// Up to five nodes with choices, then one that has arrived and one that's stranded.
pub fn random_mdp(seed: Int) -> Mdp {
  var rng = random.new(u64.wrap(seed)), nodes = List<Node>()
  size = 1 + rng.below(5)
  for _ in 0..size {
    choices = List.filled_by(1 + rng.below(3), _ => {
      List.filled_by(1 + rng.below(3), _ => (rng.below(size + 2), 1 + rng.below(4)))
    })

    nodes.push(choosing(choices))
  }

  Mdp(nodes + [arrived(), stranded()])
}

pub data ExactChance { part: Int, whole: Int } where whole > 0

// Returns -1, 0 or 1, as this is below, at or above part / whole.
pub fn ExactChance.compare(self, part: Int, whole: Int) -> Int {
  Int((i128(@part) * whole - i128(part) * @whole).sign())
}

pub fn ExactChance.is_within(self, bounds: Bounds) -> Bool {
  @compare(bounds.lower, certainty) >= 0 and @compare(bounds.upper, certainty) <= 0
}

// The least and the greatest chance of a fate, from one node.
pub fn exact_extremes(nodes: [Node], fate: Fate, from: Int) -> (ExactChance, ExactChance) {
  var chances = all_strategies(nodes).map(strategy => exact_chance(nodes, fate, strategy, from))
  chances.sort_with((a, b) => a.compare(b.part, b.whole) < 0)
  (chances[0], chances[chances.size - 1])
}

pub fn all_strategies(nodes: [Node]) -> List<Strategy> {
  last = nodes.last() else return [[]]
  var picks: Strategy = List.filled_by(last.choices.size, index => index)
  if picks.is_empty() { picks.push(none) }
  all_strategies(nodes[..nodes.size - 1]).flat_map(earlier => picks.map(pick => earlier + [pick]))
}

// The chance of a fate under one strategy, by Cramer's rule.
pub fn exact_chance(nodes: [Node], fate: Fate, strategy: Strategy, from: Int) -> ExactChance {
  is_possible = leads_to(nodes, strategy, node => node.fate == fate)
  var matrix = List.filled(nodes.size, List.filled(nodes.size, 0))
  for at, node in nodes {
    if strategy[at] is some(pick) and is_possible[at] {
      for outcome in node.choices[pick].outcomes {
        matrix[at][at] += outcome.weight
        matrix[at][outcome.target] -= outcome.weight
      }
    } else {
      matrix[at][at] = 1
    }
  }

  whole = determinant(matrix)
  for at, node in nodes {
    matrix[at][from] = if node.fate == fate { 1 } else { 0 }
  }

  ExactChance { part: determinant(matrix), whole }
}

// Flags the nodes from which the strategy may lead to one that passes `is_goal`.
pub fn leads_to(nodes: [Node], strategy: Strategy, is_goal: fn(Node) -> Bool) -> List<Bool> {
  var flags = nodes.map(is_goal)
  for _ in nodes {
    for at, node in nodes {
      pick = strategy[at] else continue
      if node.choices[pick].outcomes.any(outcome => flags[outcome.target]) { flags[at] = true }
    }
  }

  flags
}

// The nodes that a trip can come to from this one, each with the fewest steps that it takes.
pub fn steps_from(nodes: [Node], from: Int) -> Map<Int, Int> {
  var steps = Map.of_pairs([(from, 0)]), pending = Deque<Int>()
  pending.push_back(from)
  while pending.pop_front() is some(at) {
    for choice in nodes[at].choices {
      for Outcome { target, .. } in choice.outcomes {
        if steps.has(target) { continue }
        steps[target] = steps[at] + 1
        pending.push_back(target)
      }
    }
  }

  steps
}

// The nodes that a trip can come to from this one, and where it isn't over.
pub fn on_the_road(nodes: [Node], from: Int) -> List<Int> {
  steps_from(nodes, from).keys().filter(at => not nodes[at].choices.is_empty())
}

// Bareiss's algorithm, whose divisions are exact.
fn determinant(take matrix: List<List<Int>>) -> Int {
  var sign = 1, previous = 1
  for k in 0..matrix.size {
    offset = matrix[k..].find_where(row => row[k] != 0) else return 0
    matrix.swap(k, k + offset)
    if offset > 0 { sign = -sign }
    for i in k + 1..matrix.size {
      for j in k + 1..matrix.size {
        matrix[i][j] = (matrix[i][j] * matrix[k][k] - matrix[i][k] * matrix[k][j]) / previous
      }
    }

    previous = matrix[k][k]
  }

  sign * previous
}

// An exact solver for graphs that have too many strategies to try them all. It improves a strategy
// until no choice is better, in numbers of any size, and calls none of the code that it checks.
import big { Integer }
import random
import ./bounds { Bounds, certainty }
import ./iteration { Extreme }
import ./mdp { Choice, Fate, Mdp, Node, Strategy }
import ./samples { arrived, choosing, exact_extremes, leads_to, random_mdp, stranded }

// The chance of a fate from a node is `parts[node] / whole`.
pub data Chances { parts: List<Integer>, whole: Integer }

// Returns -1, 0 or 1, as the chance at a node is below, at or above part / whole.
pub fn Chances.compare(self, at: Int, part: Int, whole: Int) -> Int {
  @parts[at].mul_int(whole).compare(@whole.mul_int(part))
}

pub fn Chances.is_within(self, at: Int, risk: Bounds) -> Bool {
  @compare(at, risk.lower, certainty) >= 0 and @compare(at, risk.upper, certainty) <= 0
}

// At least 6 nodes, with ends of both kinds anywhere among them, and odds as long as 10^18 to 1.
// Most outcomes lead to a node nearby, which makes chains of loops.
pub fn large_mdp(seed: Int, max_size: Size = 30) -> Mdp {
  var rng = random.new(u64.wrap(seed))
  size = rng.between(6, max_size)
  heaviest = [4, 100, 1_000_000, 1_000_000_000_000_000_000][rng.below(4)]
  Mdp(List.filled_by(size, at => {
    if at > 0 and rng.below(5) == 0 {
      return if rng.below(2) == 0 { arrived() } else { stranded() }
    }

    choosing(List.filled_by(rng.between(1, 3), _ => {
      outcome_count = if rng.below(8) == 0 { 1 } else { rng.between(2, 4) }
      List.filled_by(outcome_count, _ => {
        target = if rng.below(8) == 0 { rng.below(size) } else { at + rng.between(-2, 3) }
        (target.floor_mod(size), rng.between(1, if rng.below(3) == 0 { heaviest } else { 4 }))
      })
    }))
  }))
}

// The least or the greatest chance of a fate, from each node.
pub fn extreme_chances(nodes: [Node], fate: Fate, extreme: Extreme) -> Chances {
  var strategy = cautious_strategy(nodes, fate)
  loop {
    chances = chances_under(nodes, fate, strategy)
    before = copy strategy
    for at, node in nodes {
      better = node.choices.find_where(choice => {
        trend(chances, at, choice) == if extreme == :lowest { -1 } else { 1 }
      })

      strategy[at] = better else strategy[at]
    }

    if strategy == before { return chances }
  }
}

// Avoids the fate wherever that's possible. Improving one choice at a time could miss such a plan.
fn cautious_strategy(nodes: [Node], fate: Fate) -> Strategy {
  var is_clear = nodes.map(node => node.fate != fate)
  var strategy: Strategy = List.filled(nodes.size, none)
  for _ in nodes {
    for at, node in nodes {
      if node.choices.is_empty() { continue }
      clear = node.choices.find_where(choice => choice.outcomes.all(each => is_clear[each.target]))
      is_clear[at] = clear is not none
      strategy[at] = clear else 0
    }
  }

  strategy
}

// Returns -1, 0 or 1, as making this choice once would lower, keep or raise the chance.
fn trend(chances: Chances, at: Int, choice: Choice) -> Int {
  var total = Integer.from_int(0)
  for outcome in choice.outcomes {
    total = total.add(chances.parts[outcome.target].sub(chances.parts[at]).mul_int(outcome.weight))
  }

  total.sign()
}

pub fn chances_under(nodes: [Node], fate: Fate, strategy: Strategy) -> Chances {
  is_possible = leads_to(nodes, strategy, node => node.fate == fate)
  solve(List.filled_by(nodes.size, at => {
    var row = List.filled(nodes.size + 1, 0)
    if strategy[at] is some(pick) and is_possible[at] {
      for outcome in nodes[at].choices[pick].outcomes {
        row[at] += outcome.weight
        row[outcome.target] -= outcome.weight
      }
    } else {
      row[at] = 1
      if nodes[at].fate == fate { row[nodes.size] = 1 }
    }

    row.map(number => Integer.from_int(number))
  }))
}

// Bareiss's algorithm, on rows that end with their right-hand sides. Every pivot is positive, since
// each node that's left to solve has a way to the fate.
fn solve(take rows: List<List<Integer>>) -> Chances {
  size = rows.size
  var pivot = Integer.from_int(1)
  for k in 0..size {
    for i in k + 1..size {
      for j in k + 1..=size {
        if rows[i][j].is_zero() and (rows[i][k].is_zero() or rows[k][j].is_zero()) { continue }
        rows[i][j] = divided(rows[i][j].mul(rows[k][k]).sub(rows[i][k].mul(rows[k][j])), pivot)
      }
    }

    pivot = rows[k][k]
  }

  var parts = List.filled(size, Integer.from_int(0))
  for i in reverse 0..size {
    var rest = rows[i][size].mul(pivot)
    for j in i + 1..size { rest = rest.sub(rows[i][j].mul(parts[j])) }
    parts[i] = divided(rest, rows[i][i])
  }

  Chances { parts, whole: pivot }
}

fn divided(number: Integer, pivot: Integer) -> Integer {
  division = number.div_rem_truncated(pivot) else panic("no pivot is zero")
  division.quotient
}

test "improving a strategy gives the same chances as trying them all" {
  for seed in 0..300 {
    nodes = random_mdp(seed).nodes
    (lowest, highest) = exact_extremes(nodes, :stranded, 0)
    expect extreme_chances(nodes, :stranded, :lowest).compare(0, lowest.part, lowest.whole) == 0
    expect extreme_chances(nodes, :stranded, :highest).compare(0, highest.part, highest.whole) == 0
  }
}

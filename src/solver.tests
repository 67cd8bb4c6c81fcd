import random
import ./mdp { Choice, Node, Outcome, start }
import ./oracle { chances_under, extreme_chances, large_mdp }
import ./samples {
  arrived, choosing, exact_chance, exact_extremes, plenty_of_sweeps, random_mdp, stranded,
}

// Compares both solutions with the exact chances, after each number of sweeps.
fn check(mdp: Mdp, fate: Fate) {
  (lowest, highest) = exact_extremes(mdp.nodes, fate, start)
  for max_sweeps in [0, 1, 2, 5, plenty_of_sweeps] {
    analysis = analyze(mdp, fate, max_sweeps)
    for (solution, exact) in [(analysis.lowest, lowest), (analysis.highest, highest)] {
      Solution { chance, strategy } = solution
      for at, node in mdp.nodes { expect (strategy[at] is none) == node.choices.is_empty() }
      expect exact.is_within(chance)
      expect exact_chance(mdp.nodes, fate, strategy, start).is_within(chance)
      if exact.part == 0 { expect chance == Bounds.exactly(0) }
      if exact.part == exact.whole { expect chance == Bounds.exactly(certainty) }
      if max_sweeps == plenty_of_sweeps { expect chance.upper - chance.lower < 1000 }
    }
  }
}

test "the bounds hold the exact chances and the strategies' own, however early iteration stops" {
  for seed in 0..2000 { check(random_mdp(seed), :stranded) }
}

test "if any driver is sure to arrive, the best case's driver is" {
  for seed in 0..1000 {
    mdp = random_mdp(seed)
    (_, likeliest) = exact_extremes(mdp.nodes, :arrived, start)
    strategy = analyze(mdp, :stranded, plenty_of_sweeps).lowest.strategy
    arrival = exact_chance(mdp.nodes, :arrived, strategy, start)
    expect (arrival.part == arrival.whole) == (likeliest.part == likeliest.whole)

    risk = exact_chance(mdp.nodes, :stranded, strategy, start)
    expect mdp.may_never_end(strategy) == (arrival.compare(risk.whole - risk.part, risk.whole) < 0)
  }
}

test "a fair walk among 100 levels has the odds of the gambler's ruin" {
  walk = List.filled_by(99, step => choosing([[(step + 1, 1), (step + 3, 1)], [(step + 2, 1)]]))
  mdp = Mdp([choosing([[(31, 1)]]), stranded()] + walk + [arrived()])
  analysis = analyze(mdp, :stranded, plenty_of_sweeps)
  expect "{analysis.highest.chance.rounded(12)}" == "69.9999999999% to 70.0000000001%"
  expect analysis.lowest.chance == Bounds.exactly(0) and mdp.may_never_end(analysis.lowest.strategy)
}

test "on large graphs too, the bounds hold the exact chances and the strategies' own" {
  extreme = each(Extreme.all)
  var unsettled_count = 0
  for seed in 0..1000 {
    mdp = large_mdp(seed)
    exact = extreme_chances(mdp.nodes, :stranded, extreme)
    is_settled = exact.compare(start, 0, 1) == 0 or exact.compare(start, 1, 1) == 0
    if not is_settled { unsettled_count += 1 }
    for max_sweeps in [0, 2, 300] {
      Solution { chance, strategy } = analyze(mdp, :stranded, max_sweeps).solution(extreme)
      expect exact.is_within(start, chance)
      expect chances_under(mdp.nodes, :stranded, strategy).is_within(start, chance)
      if is_settled { expect chance.lower == chance.upper }
    }
  }

  // The samples have to need iteration often enough to try it.
  expect unsettled_count >= 200
}

// A failed audit panics, so this tries the solver on graphs that are too large to solve exactly.
test "answers pass their audit on graphs of up to 2,000 nodes, and more sweeps only tighten them" {
  for seed in 0..25 {
    mdp = large_mdp(seed, 2000)
    (early, late) = (analyze(mdp, :stranded, 1), analyze(mdp, :stranded, 20))
    for (wide, narrow) in [
      (early.lowest.chance, late.lowest.chance),
      (early.highest.chance, late.highest.chance),
    ] {
      expect wide.lower <= narrow.lower <= narrow.upper <= wide.upper
    }
  }
}

// Each choice has one outcome that's all but sure, so a chance may be nearer to 0 or 1 than bounds
// can show.
fn lopsided(seed: Int) -> Mdp {
  var nodes = copy large_mdp(seed, 12).nodes
  for edit node in nodes {
    node = Node {
      ..node,
      choices: node.choices.map(choice => {
        var changed = copy choice
        changed.outcomes[0].weight = 5 * certainty
        changed
      }),
    }
  }

  Mdp(nodes)
}

test "a case's driver is sure to be safe, or to be stranded, just where that's true of the case" {
  (extreme, max_sweeps) = (each(Extreme.all), each(300, 2, 0))
  for seed in 0..300 {
    mdp = lopsided(seed)
    strategy = analyze(mdp, :stranded, max_sweeps).solution(extreme).strategy
    (own, exact) = (
      chances_under(mdp.nodes, :stranded, strategy),
      extreme_chances(mdp.nodes, :stranded, extreme),
    )
    for at in 0..mdp.nodes.size {
      for chance in [0, 1] {
        expect own.compare(at, chance, 1) == exact.compare(at, chance, 1)
      }
    }
  }
}

// A route of up to six stops, with a node for each stop at each hour. A driver may drive, try a
// charger that sends a third of the trucks back a stop, or rest. A rest may end in `mishap`, at
// odds of up to 10^18 to 1.
fn route_with_rests(seed: Int, mishap: Node) -> Mdp {
  var rng = random.new(u64(seed))
  (stops, hours) = (rng.between(1, 6), rng.between(2, 4))
  (home, lost, unlucky) = (stops * hours, stops * hours + 1, stops * hours + 2)
  odds = 10.pow(rng.between(3, 18))
  nodes = List.filled_by(stops * hours, at => {
    (stop, next_hour) = (at / hours, (at + 1) % hours)
    ahead = min((stop + 1) * hours + next_hour, home)
    behind = max(stop - 1, 0) * hours + rng.below(hours)
    var choices: List<List<(Int, Int)>> = [
      [(ahead, rng.between(1, 99)), (lost, rng.between(1, 9))],
      [(stop * hours + next_hour, odds), (stop * hours + rng.below(hours), odds), (unlucky, 1)],
    ]
    if rng.below(2) == 0 { choices.push([(ahead, 19), (behind, 10), (lost, 1)]) }
    rng.shuffle(edit choices)
    choosing(choices)
  })

  Mdp(nodes + [arrived(), stranded(), mishap])
}

// A deadline's best case is a highest chance, for which a mishap counts as safe.
test "a loop that a case's driver has no use for doesn't keep its bounds apart" {
  (extreme, mishap) = each((Extreme.lowest, stranded()), (Extreme.highest, arrived()))
  for seed in 0..200 {
    mdp = route_with_rests(seed, mishap)
    Solution { chance, strategy } = analyze(mdp, :stranded, 2000).solution(extreme)
    expect extreme_chances(mdp.nodes, :stranded, extreme).is_within(start, chance)
    expect chances_under(mdp.nodes, :stranded, strategy).is_within(start, chance)
    expect chance.upper - chance.lower < 1000
  }
}

test "a driver who may circle forever has no chance of arriving in the worst case" {
  depot = choosing([[(2, 9), (3, 1)], [(1, 1)]])
  analysis = analyze(Mdp([depot, choosing([[(0, 1)]]), arrived(), stranded()]), :arrived, 1)
  expect analysis.highest.chance == Bounds.exactly(certainty / 10 * 9)
  expect analysis.lowest.chance == Bounds.exactly(0)
  expect analysis.highest.strategy[start] == 0 and analysis.lowest.strategy[start] == 1
}

test "the bounds hold the exact chances of arriving, however early iteration stops" {
  for seed in 0..500 { check(random_mdp(seed), :arrived) }
}

import ./bounds { Bounds }
import ./samples { arrived, choosing, exact_chance, exact_extremes, random_mdp, stranded }

test "a driver who may circle forever has no chance of arriving in the worst case" {
  depot = choosing([[(2, 9), (3, 1)], [(1, 1)]])
  analysis = analyze(Mdp([depot, choosing([[(0, 1)]]), arrived(), stranded()]), 1)
  expect analysis.highest.chance == Bounds.exactly(certainty / 10 * 9)
  expect analysis.lowest.chance == Bounds.exactly(0)
  expect analysis.highest.strategy[start] == 0 and analysis.lowest.strategy[start] == 1
}

test "the bounds hold the exact chances of arriving, however early iteration stops" {
  for seed in 0..500 {
    mdp = random_mdp(seed)

    // With the two ends in each other's places, the exact solver gives the chance of arriving.
    var swapped = copy mdp.nodes
    swapped.swap(swapped.size - 2, swapped.size - 1)
    (lowest, highest) = exact_extremes(swapped, start)
    for max_sweeps in [0, 2, 100_000] {
      analysis = analyze(mdp, max_sweeps)
      for (Solution { chance, strategy }, extreme) in [
        (analysis.highest, highest),
        (analysis.lowest, lowest),
      ] {
        for exact in [extreme, exact_chance(swapped, strategy, start)] {
          expect exact.compare(chance.lower, certainty) >= 0
          expect exact.compare(chance.upper, certainty) <= 0
        }

        if max_sweeps > 2 { expect chance.upper - chance.lower < 1000 }
      }
    }
  }
}

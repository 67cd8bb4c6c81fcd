import ./oracle { extreme_chances, large_mdp }
import ./samples { arrived, choosing, exact_extremes, random_mdp, stranded }

test "each outlook is found" {
  mdp = Mdp([
    arrived(),
    stranded(),
    choosing([[(0, 1)], [(1, 1)]]),
    choosing([[(0, 1), (1, 1)]]),
    choosing([[(4, 999_999), (1, 1)]]),  // A tiny risk that's run again and again is a certainty.
  ])
  expect classify(mdp, :stranded) == [:impossible, :certain, :avoidable, :left_to_chance, :certain]
}

test "outlooks agree with the exact chances" {
  for seed in 0..500 {
    mdp = random_mdp(seed)
    for at, found in classify(mdp, :stranded) {
      (best, worst) = exact_extremes(mdp.nodes, :stranded, at)
      expect (found == :certain) == (best.part == best.whole)
      expect (found == :avoidable) == (best.part == 0 and worst.part > 0)
      expect (found == :impossible) == (worst.part == 0)
    }
  }
}

test "outlooks agree with the exact chances on large graphs" {
  for seed in 0..200 {
    mdp = large_mdp(seed)
    (best, worst) = (
      extreme_chances(mdp.nodes, :stranded, :lowest),
      extreme_chances(mdp.nodes, :stranded, :highest),
    )
    for at, found in classify(mdp, :stranded) {
      expect (found == :certain) == (best.compare(at, 1, 1) == 0)
      expect (found is :avoidable | :impossible) == (best.compare(at, 0, 1) == 0)
      expect (found == :impossible) == (worst.compare(at, 0, 1) == 0)
    }
  }
}

test "probabilities that add up to one become weights" {
  expect weights_of([Fraction(1, 2), Fraction(1, 3), Fraction(1, 6)]) == [3, 2, 1]
  expect weights_of([Fraction.whole(0), Fraction.whole(1)]) == [0, 1]
  expect weights_of(List.filled(10, Fraction(1, 10))).size == 10
}

test "a total that's off by any amount is refused" {
  almost_a_third = Fraction(333_333_333_333_333_333, 1_000_000_000_000_000_000)
  expect weights_of(List.filled(3, almost_a_third)) fails :wrong_total(_)
  expect weights_of([Fraction(1, 2), Fraction(2, 3)]) fails :wrong_total(_)
  expect weights_of([]) fails :wrong_total(_)
}

test "a negative probability can't make up for a large one" {
  expect weights_of([Fraction(3, 2), Fraction(-1, 2)]) fails :not_a_probability(_)
  expect weights_of([Fraction(3, 4), Fraction(3, 4), Fraction(-1, 2)]) fails :not_a_probability(_)
}

test "any shares of a whole are accepted" (first: u16, others: List<u16>) {
  shares = [Int(first) + 1] + others.map(share => Int(share))
  weights = weights_of(shares.map(share => Fraction(share, shares.sum())))
  for i, share in shares { expect weights[i] * shares.sum() == share * weights.sum() }
}

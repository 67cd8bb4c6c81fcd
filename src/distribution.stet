// Checks that an action's probabilities add up to exactly one, and turns them into whole weights.
import ./fraction { ArithmeticError, Fraction, Positive }

pub type Weight = Int where it >= 0
pub type DistributionError = not_a_probability(Fraction) | wrong_total(Fraction)

pub fn DistributionError.message(self) -> Text {
  match self {
    :not_a_probability(number) => "the probability {number} isn't between 0 and 1"
    :wrong_total(total) => "the probabilities add up to {total}, and have to add up to exactly 1"
  }
}

pub spec fn is_share(weight: Int, total: Int, probability: Fraction) -> Bool {
  weight * probability.denominator == probability.numerator * total
}

// Returns a weight for each probability, such as [1, 3] for 25% and 75%.
pub fn weights_of(probabilities: [Fraction]) -> List<Weight> {
  // Each probability is exactly its weight's share of the total. The shares of a total add up to
  // one, so the probabilities do too.
  claim if succeeds {
    result.size == probabilities.size
      and result.sum() > 0
      and every i, probability in probabilities { is_share(result[i], result.sum(), probability) }
  }

  denominator = common_denominator(probabilities)
  var weights = List<Weight>(), total: i128 = 0
  for probability in probabilities {
    if not probability.is_probability() { fail DistributionError.not_a_probability(probability) }

    weight = probability.numerator * (denominator / probability.denominator)
    weights.push(weight)
    total += weight
  }

  if total != denominator {
    fail DistributionError.wrong_total(Fraction(total, denominator))
  }

  weights
}

fn common_denominator(fractions: [Fraction]) -> Positive {
  claim if succeeds {
    every each in fractions { result % each.denominator == 0 }
  }

  var common: Positive = 1
  for each in fractions {
    factor = each.denominator / each.denominator.gcd(common)
    common = common.checked_mul(factor) else fail ArithmeticError.too_large
  }

  common
}

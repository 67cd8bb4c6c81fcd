fn at_most(limit: Fraction) -> Threshold { Threshold { limit, is_strict: false } }

fn below(limit: Fraction) -> Threshold { Threshold { limit, is_strict: true } }

test "the verdict depends on where the threshold is among the bounds" {
  risk = Bounds { lower: certainty / 10, upper: certainty / 5 }
  expect judge(risk, at_most(Fraction(1, 4))) == :passed
  expect judge(risk, at_most(Fraction(1, 5))) == :passed
  expect judge(risk, below(Fraction(1, 5))) == :undecided
  expect judge(risk, at_most(Fraction(1, 7))) == :undecided
  expect judge(risk, at_most(Fraction(1, 10))) == :undecided
  expect judge(risk, below(Fraction(1, 10))) == :failed
  expect judge(risk, at_most(Fraction(1, 11))) == :failed
}

test "a threshold isn't rounded" {
  expect judge(Bounds.exactly(certainty / 3), below(Fraction(1, 3))) == :passed
  expect judge(Bounds.exactly(certainty / 3 + 1), at_most(Fraction(1, 3))) == :failed
}

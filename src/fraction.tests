test "arithmetic is exact, and results are in lowest terms" {
  expect Fraction(1, 10).plus(Fraction(2, 10)) == Fraction(3, 10)
  expect "{Fraction(2, 3).times(Fraction(3, 4))}" == "1/2"
  expect "{Fraction(1, 2).divided_by(Fraction(-1, 4))}" == "-2"
  expect Fraction(0, -7) == Fraction.whole(0)
}

test "floor rounds down and ceil rounds up, on both sides of zero" {
  expect Fraction(7, 2).floor().to_whole() == 3 and Fraction(7, 2).ceil().to_whole() == 4
  expect Fraction(-7, 2).floor().to_whole() == -4 and Fraction(-7, 2).ceil().to_whole() == -3
  expect Fraction(7, 2).to_whole() is none
}

test "a result that can't be held exactly is refused" {
  largest = Fraction.whole(Int.max_value())
  expect largest.plus(Fraction.whole(1)) fails :too_large
  expect largest.negated().plus(Fraction.whole(-1)) fails :too_large
  expect Fraction(1, 2).divided_by(largest) fails :too_large
  expect largest.divided_by(Fraction.whole(0)) fails :division_by_zero
}

test "subtracting undoes adding" (a: Fraction, b: Fraction) {
  sum = a.plus(b) catch :too_large { return }
  expect sum.plus(b.negated()) == Fraction(a.numerator, a.denominator)
  expect a.is_below(sum) == (b.numerator > 0)
}

// Exact fractions. Every number in a model is one, so 0.1 + 0.2 is exactly 0.3.

// This leaves out the least Int, so that any numerator can be negated.
pub type Whole = Int where it > Int.min_value()
pub type Positive = Int where it >= 1

// It's kept in lowest terms, so `==` compares values.
pub type Fraction { pub readonly numerator: Whole, pub readonly denominator: Positive }

pub table ArithmeticError | message: Str {
  division_by_zero        | "this divides by zero"
  too_large               | "a number here is too large or too fine to be held exactly in 64 bits"
}

pub fn Fraction.whole(number: Whole) -> Fraction { Fraction { numerator: number, denominator: 1 } }

spec fn Fraction.equals(self, top: Int, bottom: Int) -> Bool {
  bottom != 0 and @numerator * bottom == top * @denominator
}

pub fn Fraction.new(numerator: i128, denominator: i128) -> Fraction {
  claim if succeeds { result.equals(numerator, denominator) }

  if denominator == 0 { fail ArithmeticError.division_by_zero }

  var top = numerator, bottom = denominator
  if denominator != 1 {
    divisor = gcd(numerator.abs(), denominator.abs()) * denominator.sign()
    top /= divisor
    bottom /= divisor
    prove top * divisor == numerator
    prove bottom * divisor == denominator
  }

  Fraction {
    numerator: Whole.of(top) else fail ArithmeticError.too_large,
    denominator: Positive.of(bottom) else fail ArithmeticError.too_large,
  }
}

fn gcd(a: i128, b: i128) -> i128 {
  claim if a >= 0 and b >= 0 and a + b > 0 { result > 0 and a % result == 0 and b % result == 0 }

  if b == 0 { a } else { gcd(b, a % b) }
}

pub fn Fraction.to_whole(self) -> Whole? {
  if @denominator == 1 { @numerator } else { none }
}

pub fn Fraction.negated(self) -> Fraction { Fraction { ..self, numerator: -@numerator } }

pub fn Fraction.abs(self) -> Fraction { Fraction { ..self, numerator: @numerator.abs() } }

pub fn Fraction.plus(self, other: Fraction) -> Fraction {
  spec top = @numerator * other.denominator + other.numerator * @denominator
  claim if succeeds { result.equals(top, @denominator * other.denominator) }

  Fraction(
    i128(@numerator) * other.denominator + i128(other.numerator) * @denominator,
    i128(@denominator) * other.denominator,
  )
}

pub fn Fraction.times(self, other: Fraction) -> Fraction {
  claim if succeeds {
    result.equals(@numerator * other.numerator, @denominator * other.denominator)
  }

  Fraction(i128(@numerator) * other.numerator, i128(@denominator) * other.denominator)
}

pub fn Fraction.divided_by(self, other: Fraction) -> Fraction {
  claim if succeeds {
    result.equals(@numerator * other.denominator, @denominator * other.numerator)
  }

  Fraction(i128(@numerator) * other.denominator, i128(@denominator) * other.numerator)
}

pub fn Fraction.floor(self) -> Fraction {
  claim result.denominator == 1 and 0 <= @numerator - result.numerator * @denominator < @denominator

  Fraction.whole(@numerator.floor_div(@denominator))
}

pub fn Fraction.ceil(self) -> Fraction {
  claim result.denominator == 1 and 0 <= result.numerator * @denominator - @numerator < @denominator

  @negated().floor().negated()
}

pub fn Fraction.is_below(self, other: Fraction) -> Bool {
  i128(@numerator) * other.denominator < i128(other.numerator) * @denominator
}

pub fn Fraction.is_probability(self) -> Bool { 0 <= @numerator <= @denominator }

// One minus this probability.
pub fn Fraction.complement(self) -> Fraction {
  require @is_probability()

  Fraction { ..self, numerator: @denominator - @numerator }
}

pub Fraction is Shown {
  fn text(self) -> Text {
    if @denominator == 1 { "{@numerator}" } else { "{@numerator}/{@denominator}" }
  }
}

// A model's expressions, and their values in a state, which has a whole number for each variable.
import ./fraction { Fraction, Whole }
import ./mistake { Mistake, Position }

pub type Number =
  | literal(Fraction)
  | variable(Size)
  | negated(Number)
  | floor(Number)
  | ceil(Number)
  | arithmetic(Operator, Number, Number, Position)
  | conditional(Condition, Number, Number)

pub type Condition =
  | comparison(Relation, Number, Number)
  | opposite(Condition)
  | both(Condition, Condition)
  | either(Condition, Condition)

pub table Operator | symbol: Str {
  plus             | "+"
  minus            | "-"
  times            | "*"
  divide           | "/"
  least            | "min"
  greatest         | "max"
}

pub table Relation | symbol: Str {
  equal            | "=="
  unequal          | "!="
  below            | "<"
  at_most          | "<="
  above            | ">"
  at_least         | ">="
}

pub fn Number.value(self, values: [Whole]) -> Fraction fails Mistake {
  claim if self is :literal(number) { succeeds and result == number }

  match self {
    :literal(number) => number
    :variable(slot) => Fraction.whole(values[slot])
    :negated(inner) => inner.value(values).negated()
    :floor(inner) => inner.value(values).floor()
    :ceil(inner) => inner.value(values).ceil()
    :arithmetic(operator, left, right, position) => {
      (a, b) = (left.value(values), right.value(values))
      operator.apply(a, b) catch problem { fail position.mistake(problem.message) }
    }
    :conditional(condition, if_true, if_false) => {
      if condition.holds(values) { if_true.value(values) } else { if_false.value(values) }
    }
  }
}

pub fn Condition.holds(self, values: [Whole]) -> Bool fails Mistake {
  match self {
    :comparison(relation, left, right) => relation.holds(left.value(values), right.value(values))
    :opposite(inner) => not inner.holds(values)
    :both(first, second) => first.holds(values) and second.holds(values)
    :either(first, second) => first.holds(values) or second.holds(values)
  }
}

fn Operator.apply(self, a: Fraction, b: Fraction) -> Fraction {
  match self {
    :plus => a.plus(b)
    :minus => a.plus(b.negated())
    :times => a.times(b)
    :divide => a.divided_by(b)
    :least => if a.is_below(b) { a } else { b }
    :greatest => if a.is_below(b) { b } else { a }
  }
}

fn Relation.holds(self, a: Fraction, b: Fraction) -> Bool {
  spec excess = a.numerator * b.denominator - b.numerator * a.denominator
  claim result == match self {
    :equal => excess == 0
    :unequal => excess != 0
    :below => excess < 0
    :at_most => excess <= 0
    :above => excess > 0
    :at_least => excess >= 0
  }

  match self {
    :equal => not a.is_below(b) and not b.is_below(a)
    :unequal => a.is_below(b) or b.is_below(a)
    :below => a.is_below(b)
    :at_most => not b.is_below(a)
    :above => b.is_below(a)
    :at_least => not a.is_below(b)
  }
}

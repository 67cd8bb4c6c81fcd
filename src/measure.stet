// What a number in a model measures, as far as its wording shows. `battery < 20%` and `charge 100%`
// look like shares of the battery, but would mean 0.2 and 1 unit, so the parser follows percentages
// through names and arithmetic, and refuses them where a level belongs. A portion may be either,
// and scale.stet judges that by its size.
import ./expression { Operator }
import ./fraction { Fraction }

pub type Measure =
  | percentage  // of nothing in particular, such as `20%` or `1 - 80%`
  | portion     // a percentage times something, such as `20% * 400` or `2 * 10%`
  | level       // in a variable's own units, such as `battery` or `2 * battery - 1`
  | mixed       // both at once, such as `battery - 20%`
  | whole       // a whole constant, such as `400`
  | other       // anything else, such as `0.25` or `battery / 400`

pub fn Measure.of_literal(written: Str, number: Fraction) -> Measure {
  if written.ends_with("%") { return :percentage }
  if number.to_whole() is none { :other } else { :whole }
}

pub fn Measure.after(self, operator: Operator, right: Measure) -> Measure {
  match operator {
    :plus | :minus | :least | :greatest => side_by_side(self, right)
    :times => product(self, right)
    :divide => quotient(self, right)
  }
}

// For two numbers that should be in the same units, as when they're added or compared.
pub table side_by_side(left: Measure, right: Measure) -> Measure {
  :mixed      | _           => :mixed
  _           | :mixed      => :mixed
  :level      | :percentage => :mixed
  :percentage | :level      => :mixed
  :level      | _           => :level
  _           | :level      => :level
  :percentage | _           => :percentage
  _           | :percentage => :percentage
  :portion    | _           => :portion
  _           | :portion    => :portion
  :whole      | :whole      => :whole
  _           | _           => :other
}

table product(left: Measure, right: Measure) -> Measure {
  :mixed                  | _                       => :mixed
  _                       | :mixed                  => :mixed
  :percentage             | :percentage             => :percentage
  :percentage or :portion | _                       => :portion
  _                       | :percentage or :portion => :portion
  :whole                  | :whole                  => :whole
  :level or :whole        | :level or :whole        => :level
  _                       | _                       => :other
}

table quotient(left: Measure, right: Measure) -> Measure {
  :mixed      | _           => :mixed
  _           | :mixed      => :mixed
  _           | :percentage => :portion
  :percentage | _           => :percentage
  :portion    | _           => :portion
  _           | _           => :other
}

// After `floor` or `ceil`, a number is too coarse to be a share.
pub table rounded(inner: Measure) -> Measure {
  :percentage                  => :percentage
  :mixed                       => :mixed
  :whole                       => :whole
  :level or :portion or :other => :level
}

// A chance that's known to lie between two numbers.

// Chances are counted in steps of 10^-18. The steps are decimal so that sums and products of the
// percentages that planners write come out exact, as long as they fit in 18 places.
pub const certainty = 1_000_000_000_000_000_000
const one_percent = certainty / 100

pub type Chance = Int where 0 <= it <= certainty
pub type Digits = Int where 1 <= it <= 18

pub data Bounds { lower: Chance, upper: Chance }

pub fn Bounds.exactly(chance: Chance) -> Bounds { Bounds { lower: chance, upper: chance } }

pub fn Bounds.unknown() -> Bounds { Bounds { lower: 0, upper: certainty } }

// The bounds on the chance of the opposite.
pub fn Bounds.complement(self) -> Bounds {
  Bounds { lower: certainty - @upper, upper: certainty - @lower }
}

// Rounds each bound outward, to this many significant digits.
pub fn Bounds.rounded(self, digits: Digits) -> Bounds {
  claim result.lower <= @lower and @upper <= result.upper

  Bounds {
    lower: @lower - @lower % last_place(@lower, digits),
    upper: @upper.round_up(last_place(@upper, digits)),
  }
}

// The value of the last digit that's kept.
fn last_place(chance: Chance, digits: Digits) -> Int {
  claim result >= 1

  var place = 1
  while chance / place >= 10.pow(digits) { place *= 10 }
  place
}

pub Bounds is Shown {
  fn text(self) -> Text {
    if @lower == @upper {
      percentage(@lower)
    } else {
      "{percentage(@lower)} to {percentage(@upper)}"
    }
  }
}

fn percentage(chance: Chance) -> Text {
  digits = "{chance / one_percent}.{(chance % one_percent).zero_pad(16)}"
  "{digits.without_trailing_zeros()}%"
}

// Wording can't tell `battery < 2 * 10%` from `battery < 400 * 10%`, or `battery * 0.9 < 20%` from
// `battery / 400 < 20%`. Their sizes can, so this works out both sides in a few sample states.
import ./expression { Number }
import ./fraction { Fraction, Whole }
import ./model { Variable, battery_name }

// Two states that differ only in the battery, which is half full in one and full in the other.
data Sample { half: List<Whole> = [], full: List<Whole> = [] }

// Its samples have the other variables at their lowest, their initial and their highest values.
pub type Scale { samples: List<Sample> }

pub fn Scale.new() -> Scale { Scale { samples: List.filled(3, Sample {}) } }

pub fn Scale.add(edit self, variable: Variable) {
  Variable { name, low, high, initial, .. } = variable
  middle = Int(high - (i128(high) - low) / 2)
  for index, value in [low, initial, high] {
    @samples[index].half.push(if name == battery_name { middle } else { value })
    @samples[index].full.push(if name == battery_name { high } else { value })
  }
}

// Whether `share`, which has a percentage in it, is far too small to be compared with `amount`. It
// has to be a part of one unit in some sample, and dwarfed in them all.
pub fn Scale.is_mismatch(self, share: Number, amount: Number) -> Bool {
  // No trip need come to a sample, so it's no mistake if a side can't be worked out there.
  readings = @samples.filter_map(sample => sample.reading(share, amount) catch _ { none })
  readings.any(each => each.is_part_of_one) and readings.all(each => each.is_dwarfed)
}

data Reading { is_part_of_one: Bool, is_dwarfed: Bool }

fn Sample.reading(self, share: Number, amount: Number) -> Reading {
  size = share.value(@full).abs()

  // What a whole battery adds to the amount. That's at most one if the amount is itself a share.
  span = amount.value(@full).plus(amount.value(@half).negated()).abs().times(Fraction.whole(2))
  Reading {
    is_part_of_one: 0 < size.numerator < size.denominator,
    is_dwarfed: Fraction.whole(1).is_below(span) and size.times(Fraction.whole(100)).is_below(span),
  }
}

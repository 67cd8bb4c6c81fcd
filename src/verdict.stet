// Judges a reliability claim, given bounds on the chance of being stranded.
import ./bounds { Bounds, Chance, certainty }
import ./fraction { Fraction }

// The chance of being stranded has to be at most `limit`, or below it if `is_strict`.
pub data Threshold { limit: Fraction, is_strict: Bool } where limit.is_probability()

pub table Verdict | label: Str {
  passed          | "PASS"
  failed          | "FAIL"
  undecided       | "UNDECIDED"
}

// A fraction of any size.
pub spec data Ratio { part: Int, whole: Int }

spec fn lies_within(chance: Ratio, bounds: Bounds) -> Bool {
  chance.whole > 0
    and bounds.lower * chance.whole <= chance.part * certainty <= bounds.upper * chance.whole
}

pub spec fn meets(chance: Ratio, threshold: Threshold) -> Bool {
  margin = threshold.limit.numerator * chance.whole - chance.part * threshold.limit.denominator
  margin > 0 or (margin == 0 and not threshold.is_strict)
}

// What a claim's number is the chance of.
pub type Subject = stranded | safe

pub fn Threshold.on(subject: Subject, written: Fraction, is_strict: Bool) -> Threshold {
  require written.is_probability()

  // `stranded <= X` is met by just the risks that are at most X, and `safe >= X` by just those that
  // leave at least X as the chance of being safe. With `<` or `>`, a tie isn't enough.
  claim every risk: Ratio {
    x = written.numerator * risk.whole
    stranded = risk.part * written.denominator
    safe = (risk.whole - risk.part) * written.denominator
    meets(risk, result) == match subject {
      :stranded => if is_strict { stranded < x } else { stranded <= x }
      :safe => if is_strict { safe > x } else { safe >= x }
    }
  }

  Threshold { limit: if subject == :safe { written.complement() } else { written }, is_strict }
}

pub fn judge(risk: Bounds, threshold: Threshold) -> Verdict {
  spec upper_meets = meets(Ratio { part: risk.upper, whole: certainty }, threshold)
  spec lower_meets = meets(Ratio { part: risk.lower, whole: certainty }, threshold)
  claim (result == :passed) == upper_meets
  claim (result == :undecided) == (lower_meets and not upper_meets)

  if threshold.allows(risk.upper) { return :passed }
  if threshold.allows(risk.lower) { :undecided } else { :failed }
}

// Wherever the true chance is between its bounds, an unsafe plan never passes, and a safe one never
// fails.
pub proof fn verdict_never_misleads(truth: Ratio, risk: Bounds, threshold: Threshold) {
  require lies_within(truth, risk)

  claim if judge(risk, threshold) == :passed { meets(truth, threshold) }
  claim if judge(risk, threshold) == :failed { not meets(truth, threshold) }
}

// A pass holds for a driver who's safer than the worst, too.
pub proof fn pass_covers_lower_risks(truth: Ratio, risk: Bounds, threshold: Threshold) {
  require truth.whole > 0, truth.part * certainty <= risk.upper * truth.whole

  claim if judge(risk, threshold) == :passed { meets(truth, threshold) }
}

fn Threshold.allows(self, chance: Chance) -> Bool {
  scaled_chance = i128(chance) * @limit.denominator
  scaled_limit = i128(@limit.numerator) * certainty
  if @is_strict { scaled_chance < scaled_limit } else { scaled_chance <= scaled_limit }
}

// A limit that no percentage gives exactly, such as 1/3, is shown as a fraction.
pub Threshold is Shown {
  fn text(self) -> Text {
    relation = if @is_strict { "<" } else { "<=" }
    if certainty % @limit.denominator != 0 { return "stranded {relation} {@limit}" }
    "stranded {relation} {Bounds.exactly(certainty / @limit.denominator * @limit.numerator)}"
  }
}

// Judges a reliability claim, given bounds on its risk: that of being stranded, or of not being on
// time.
import ./bounds { Bounds, Chance, certainty }
import ./fraction { Fraction }

// The risk has to be at most `limit`, or below it if `is_strict`.
pub data Threshold { limit: Fraction, is_strict: Bool } where limit.is_probability()

pub table Verdict | label: Str {
  passed          | "PASS"
  failed          | "FAIL"
  undecided       | "UNDECIDED"
}

// A fraction of any size.
pub spec data Ratio { part: Int, whole: Int }

spec fn lies_within(chance: Ratio, bounds: Bounds) -> Bool {
  chance.whole > 0
    and bounds.lower * chance.whole <= chance.part * certainty <= bounds.upper * chance.whole
}

pub spec fn meets(chance: Ratio, threshold: Threshold) -> Bool {
  margin = threshold.limit.numerator * chance.whole - chance.part * threshold.limit.denominator
  margin > 0 or (margin == 0 and not threshold.is_strict)
}

// What a claim's number is the chance of.
pub type Subject = arrived | stranded | safe

pub fn Threshold.on(subject: Subject, written: Fraction, is_strict: Bool) -> Threshold {
  require written.is_probability()

  // `stranded <= X` is met by just the risks that are at most X, and `safe >= X` by just those that
  // leave at least X as the chance of being safe. `arrived` goes like `safe`. With `<` or `>`, a
  // tie isn't enough.
  claim every risk: Ratio {
    x = written.numerator * risk.whole
    stranded = risk.part * written.denominator
    safe = (risk.whole - risk.part) * written.denominator
    meets(risk, result) == match subject {
      :stranded => if is_strict { stranded < x } else { stranded <= x }
      :safe | :arrived => if is_strict { safe > x } else { safe >= x }
    }
  }

  Threshold { limit: if subject == :stranded { written } else { written.complement() }, is_strict }
}

pub fn judge(risk: Bounds, threshold: Threshold) -> Verdict {
  spec upper_meets = meets(Ratio { part: risk.upper, whole: certainty }, threshold)
  spec lower_meets = meets(Ratio { part: risk.lower, whole: certainty }, threshold)
  claim (result == :passed) == upper_meets
  claim (result == :undecided) == (lower_meets and not upper_meets)

  if threshold.allows(risk.upper) { return :passed }
  if threshold.allows(risk.lower) { :undecided } else { :failed }
}

// Wherever the true chance is between its bounds, an unsafe plan never passes, and a safe one never
// fails.
pub proof fn verdict_never_misleads(truth: Ratio, risk: Bounds, threshold: Threshold) {
  require lies_within(truth, risk)

  claim if judge(risk, threshold) == :passed { meets(truth, threshold) }
  claim if judge(risk, threshold) == :failed { not meets(truth, threshold) }
}

// A pass holds for a driver who's safer than the worst, too.
pub proof fn pass_covers_lower_risks(truth: Ratio, risk: Bounds, threshold: Threshold) {
  require truth.whole > 0, truth.part * certainty <= risk.upper * truth.whole

  claim if judge(risk, threshold) == :passed { meets(truth, threshold) }
}

fn Threshold.allows(self, chance: Chance) -> Bool {
  scaled_chance = i128(chance) * @limit.denominator
  scaled_limit = i128(@limit.numerator) * certainty
  if @is_strict { scaled_chance < scaled_limit } else { scaled_chance <= scaled_limit }
}

// As the most that the risk may be, such as "<= 1%".
pub fn Threshold.as_ceiling(self) -> Text {
  relation = if @is_strict { "<" } else { "<=" }
  "{relation} {show(@limit)}"
}

// As the least that the chance of success may be, such as ">= 99%".
pub fn Threshold.as_floor(self) -> Text {
  relation = if @is_strict { ">" } else { ">=" }
  "{relation} {show(@limit.complement())}"
}

// A limit that no percentage gives exactly, such as 1/3, is shown as a fraction.
fn show(limit: Fraction) -> Text {
  if certainty % limit.denominator != 0 { return "{limit}" }
  "{Bounds.exactly(certainty / limit.denominator * limit.numerator)}"
}

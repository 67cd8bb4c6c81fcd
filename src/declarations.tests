const battery = "battery: 0..9 = 5\n"
const waiting = `action wait { 1: spend 1 } `

// What's wrong with these lines, which follow a battery.
fn mistake_in(lines: Str) -> Text {
  _ = parse(battery + lines) catch mistake { return "{mistake}" }
  "nothing"
}

test "variables have ranges or labels" {
  model = parse(battery + `let n = 2 var hour: -n..n * 3 = n var at: {a, b, c} = b`)
  expect model.variables == [
    Variable { name: "battery", low: 0, high: 9, initial: 5 },
    Variable { name: "hour", low: -2, high: 6, initial: 2 },
    Variable { name: "at", low: 0, high: 2, initial: 1, labels: ["a", "b", "c"] },
  ]
}

test "a variable starts at a whole number within its range" {
  expect mistake_in("var n: 0..3 = 4") == "2:5: `n` starts at 4, outside its range 0..3"
  expect mistake_in("var n: 3..0 = 1") == "2:5: `n` starts at 1, outside its range 3..0"
  expect mistake_in("var n: 0..2.5 = 1") == "2:11: 5/2 isn't a whole number"
  expect mistake_in("var n: 0..battery = 1") == "2:11: this can't depend on a variable"
  expect mistake_in(`var at: {a} = b`) == "2:15: expected a label of `at` here"
}

test "a model has exactly one battery, and it's a number" {
  expect parse(each("", "let battery = 1", `battery: {a} = a`)) fails _
  expect mistake_in(battery) == "2:1: `battery` is already declared"
}

test "a name means one thing, but a whole list of labels can be shared" {
  expect mistake_in(`var p: {a, b} = a var q: {a, b} = b arrived when p == q`) == "nothing"
  expect mistake_in(`var p: {a, b} = a var q: {b, a} = b`) == "2:27: `b` is already declared"
  expect mistake_in(`var p: {a, a} = a`) == "2:12: `a` is already declared"
  expect mistake_in("let use = 1") == "2:5: expected a name, but found `use`"
}

test "fixed probabilities have to add up to one, even if the action is never open" {
  expect mistake_in(`action go { 0.1: use 1; 20%: nothing; 7/10: use 2, charge 1 }`) == "nothing"
  expect mistake_in(`action go when 1 > 2 { 0.333: use 1; 2/3: use 2 }`)
    == "2:8: in `go`, the probabilities add up to 2999/3000, and have to add up to exactly 1"
  expect mistake_in(`action go { 1/9999999967: use 1; 1/9999999943: use 2 }`).contains("too fine")
  expect mistake_in(`action go {}`).contains("add up to 0,")
  expect mistake_in(`action go { 70: use 1 }`)
    == "2:8: in `go`, the probability 70 isn't between 0 and 1"
}

test "an effect changes a variable, by a value of its kind" {
  expect mistake_in(`let n = 1 action go { 1: n = 2 }`)
    == "2:26: `n` isn't a variable that's declared above this line"
  expect mistake_in(`var at: {a} = a action go { 1: at = 0 }`)
    == "2:37: expected a label of `at` here"
  expect mistake_in(`var at: {a} = a action go { 1: use a }`) == "2:36: expected a number here"
}

test "`spend` is an effect, and may also be a variable" {
  model = parse(battery + `var spend: 0..1 = 0 action go { 1: spend = 1, spend spend, spend (2) }`)
  expect model.actions[0].branches[0].effects.map(effect => effect.change)
    == [:assign, :spend, :spend]
  expect mistake_in(`action go { 1: spend = 1 }`)
    == "2:16: `spend` isn't a variable that's declared above this line"
}

test "a claim limits the chance of being stranded" {
  claims = parse(battery + `claim "a": safe > 99% claim "b": stranded <= 1/3`).claims
  expect claims[0].threshold == Threshold { limit: Fraction(1, 100), is_strict: true }
  expect claims[1].threshold == Threshold { limit: Fraction(1, 3), is_strict: false }
  expect mistake_in(`claim "a": stranded >= 1%`) == "2:21: expected `<=` or `<`, but found `>=`"
  expect mistake_in(`claim "a": stranded <= 5`) == "2:24: a threshold has to be from 0% to 100%"
}

test "a claim may have a deadline, and its `arrived` line may come later" {
  line =
    `let hour = 60 claim "a": arrived within 5 * hour + 50% * hour > 95% arrived when battery < 1`
  asked = parse(battery + waiting + line).claims[0]
  expect asked.topic == Topic { policy: free_choice, deadline: 330 }
  expect asked.threshold == Threshold { limit: Fraction(1, 20), is_strict: true }
  expect mistake_in(`claim "a": safe > 0 claim "b": arrived within 0 > 0`)
    == "2:27: this claim has a deadline, but the model has no `arrived` line"
}

test "a deadline is accepted just if some effect is a `spend`, wherever it stands" {
  (effect, place) = (each("spend 0", "spend spend", "spend = 1", "nothing"), each(0..8))
  effects = List.filled_by(8, at => if at == place { effect } else { "use 1" })
  (timed, claim_first) = (each(true, false), each(true, false))
  asked = if timed { `claim "a": arrived within 1 > 0` } else { `claim "a": safe > 0` }
  route = """
    var spend: 0..1 = 0 arrived when battery < 5
    action go \{ 1: {effects[0]}, {effects[1]}; 0: {effects[2]}, {effects[3]} }
    action shut when 1 < 0 \{ 50%: {effects[4]}, {effects[5]}; 50%: {effects[6]}, {effects[7]} }
    """
  mistake = mistake_in(if claim_first { "{asked}\n{route}" } else { "{route}\n{asked}" })
  if timed and effect is "spend = 1" | "nothing" {
    expect mistake.ends_with(":7: this claim has a deadline, but the model has no `spend` effect")
  } else {
    expect mistake == "nothing"
  }
}

// What's wrong with a claim that has these words after `arrived`.
fn mistake_after_arrived(words: Str) -> Text {
  mistake_in("{waiting}let all = 100% arrived when battery < 1 claim \"a\": arrived\n{words}")
}

test mistake_after_arrived {
  "within 0 >= 0"                       => "nothing"
  "within 9223372036854775807 > 1"      => "nothing"
  "within (if 1 < 2 then 3 else 4) > 0" => "nothing"
  "within -1 > 0"                       => "3:8: a deadline can't be negative"
  "within 2.5 > 0"                      => "3:8: 5/2 isn't a whole number"
  "within battery > 0"                  => "3:8: this can't depend on a variable"
  "within elapsed > 0"                  => "3:8: `elapsed` isn't declared above this line"
  "within (1 < 2) > 0"                  => "3:8: expected a number here"
  "within 5 <= 1%"                      => "3:10: expected `>=` or `>`, but found `<=`"
  "within 5 >= 95"                      => "3:13: a threshold has to be from 0% to 100%"
  ">= 95%"                              => "3:1: expected `within`, but found `>=`"
}

test "a deadline can't be a bare percentage, or be nested without end" {
  expect mistake_after_arrived("within {each("0%", "300%", "all", "1 + all")} > 0")
    .contains("percentage")
  expect mistake_after_arrived("within {"(".repeat(999)}").contains("nested too deeply")
}

test "names that double an expression again and again are refused" {
  lines = List.filled_by(60, n => "let a{n + 1} = a{n} + a{n}\n")
  expect mistake_in("let a0 = battery\n" + lines.join("")).ends_with("this expression is too long")
}

test "a misspelled action or policy is refused" {
  expect mistake_in(`policy p { forbid go }`)
    == "2:19: `go` isn't an action that's declared above this line"
  expect mistake_in(`claim "a" under p: safe > 0`)
    == "2:17: `p` isn't a policy that's declared above this line"
  expect mistake_in(`policy p {} policy p {}`) == "2:20: there's already a policy named `p`"
}

test "a percentage can't be mistaken for a share of the battery" {
  line =
    each("stranded when battery < 20%", "arrived when 20% < battery", `action a { 1: charge 100% }`)
  expect mistake_in(line).contains("a percentage isn't a level")
  expect mistake_in(`action a when battery < 20% * 9 { 1: charge 100% * 9 }`) == "nothing"
}

const names = "let low = 20% let lower = low - 5% let left = battery - 1 let full = 9\n"

test "a percentage can't hide behind a name or arithmetic" {
  share = each(
    "20%",
    "low",
    "lower",
    "(20%)",
    "-20%",
    "1 - 80%",
    "40% / 2",
    "50% * 40%",
    "min(low, 1)",
    "ceil(low)",
    "(if battery > 3 then low else 2)",
  )
  level = each(
    "battery",
    "battery - 1",
    "left",
    "-battery",
    "2 * battery",
    "max(battery, 1)",
    "floor(battery * 0.9)",
    "(if battery > 3 then 0 else battery)",
  )
  for line in [
    "stranded when {level} < {share}",
    "stranded when {share} >= {level}",
    "stranded when 2 * ({level} - {share}) / 3 < 0",
    "action a \{ 1: use {share} }",
    "action a \{ 1: battery = {level} + {share} }",
  ] {
    expect mistake_in(names + line).contains("a percentage isn't a level")
  }
}

test "a percentage can't be a variable's start, or an end of its range" {
  line = each("var n: 0..400 = 100%", "var n: 0..100% = 1", "let all = 100% var n: all..400 = 9")
  expect mistake_in(line).contains("a percentage isn't a level")
}

test "a percentage of something is a level, and a share can be compared with a percentage" {
  line = each(
    "stranded when battery < low * full",
    "stranded when battery - 1 < (1 - low) * 9",
    "stranded when battery / full < low",
    "stranded when battery * 10% + 5% < low",
    "stranded when (if battery > 3 then low else lower) > 18%",
    `action a { 1: use ceil(3 * (1 + low)), charge floor(4 / 90%) }`,
    `action a { low: nothing; 1 - low: use 1 }`,
    `var busy: 0..1 = 0 action a { busy: nothing; 100% - busy: use 1 }`,
    `claim "a": stranded <= low`,
    "var n: 0..400 = low * 400",
  )
  expect mistake_in(names + line) == "nothing"
}

// What's wrong with being stranded on this condition, if the battery holds this much.
fn mistake_when(condition: Str, capacity: Int = 400) -> Text {
  text = """
    var weather: \{mild, cold} = mild
    battery: 0..{capacity} = {capacity}
    var legs: 0..2 = 0
    let full = {capacity}
    stranded when {condition}
    """
  _ = parse(text) catch mistake { return mistake.message }
  "nothing"
}

test "a factor doesn't make a level of a percentage, or a share of a level" {
  condition = each("battery < 2 * 10%", "battery * 0.9 < 20%", "100 * battery / 400 < 20%")
  expect mistake_when(condition).contains("a percentage isn't a level")
}

type Capacity = Int where 1 <= it <= 1_000_000
type Percent = Int where 0 <= it <= 100
type Tenths = Int where 5 <= it <= 20

test "a percentage that isn't of the battery is refused, however either side is scaled" (
  spare: Capacity,
  drawn: Percent,
  a: Tenths,
  b: Tenths,
) {
  // From 1% to 49%, so that it's below one unit even if it's doubled.
  low = "{1 + drawn % 49}%"
  for share in [
    copy low,
    "{a}/10 * {low}",
    "{low} / {10 * a}%",
    "{low} * legs",
    "{low} * (if weather == cold then {a}/10 else 1)",
    "max({low} * {a} / 10, 0.01)",
  ] {
    for level in [
      "battery",
      "battery - 100 * legs",
      "full - battery",
      "battery * {10 * b}%",
      "battery / ({b}/10)",
      "100 * battery / full",
      "battery * (if weather == cold then {b}/10 else 1)",
      "battery / legs",
    ] {
      for condition in ["{level} < {share}", "{share} >= {level}"] {
        expect mistake_when(condition, 200 + spare).contains("a percentage isn't a level")
      }
    }
  }
}

test "any whole percentage of any battery is accepted" (capacity: Capacity, percent: Percent) {
  for condition in [
    "battery < {percent}% * full",
    "full - battery > full * {percent}%",
    "battery < {percent}% * full * legs",
    "battery < {percent}% * (1 + full * legs)",
    "battery < ceil({percent}% * 4)",
    "battery < 4 + {percent}% * 4",
    "battery / full < {percent}%",
    "battery / full < {percent}% / 10",
    "0.9 * battery / full < 2 * {percent}%",
    "battery / 3 < 1 + {percent}%",
    "battery > 0 and full / 4 / battery > {percent}%",
  ] {
    expect mistake_when(condition, capacity) == "nothing"
  }
}

import random { Rng }
import ./fraction { Fraction }
import ./model { Variable }

// Evaluates in a state where x is 6, and the light, which is one of {red, green}, is green.
fn evaluate(text: Str) -> Text {
  {
    var parser = Parser(text)
    parser.scale.add(Variable { name: "x", low: 0, high: 9, initial: 6 })
    parser.scale.add(Variable { name: "light", low: 0, high: 1, initial: 1 })
    parser.names["x"] = Definition { value: :number(:variable(0)), is_constant: false }
    parser.names["light"] = Definition { value: :label("light", :variable(1)), is_constant: false }
    parser.names["red"] = Definition {
      value: :label("light", :literal(Fraction.whole(0))),
      is_constant: true,
    }

    match parser.expression().value {
      :number(number) | :label(_, number) => "{number.value([6, 1])}"
      :condition(condition) => "{condition.holds([6, 1])}"
    }
  } catch mistake {
    "{mistake}"
  }
}

test "arithmetic is exact, and has the usual precedence" {
  expect evaluate("1 + 2 * x - 4 - 3") == "6"
  expect evaluate("-(1 + 2) / x / 2") == "-1/4"
  expect evaluate("0.1 + 0.2 == 30%") == "true"
  expect evaluate("floor(x / 4) + 10 * ceil(x / 4)") == "21"
  expect evaluate("min(x, 2) + 10 * max(x, 2)") == "62"
  expect evaluate("1 + if x > 5 then 10 else 20 + 1") == "11"
}

test "each relation is right below, at and above a number" {
  answers = Relation.all.map(relation => {
    [5, 6, 7].map(n => evaluate("{n} {relation.symbol} x").first_bytes(1) + "").join("")
  })

  expect answers == ["ftf", "tft", "tff", "ttf", "fft", "ftt"]
}

test "`not` binds tighter than `and`, and `and` than `or`" {
  expect evaluate("x == 6 or x == 1 and x == 2") == "true"
  expect evaluate("not x == 6 and x == 1") == "false"
}

test "a part that isn't needed isn't evaluated" {
  expect evaluate("x == 6 or 1 / 0 > 1") == "true"
  expect evaluate("if 0 > 0 then 1 / 0 else 2") == "2"
  expect evaluate("1 / (x - 6)") == "1:3: this divides by zero"
}

test "labels compare in the order of their list, and don't mix with numbers" {
  expect evaluate("light > red") == "true"
  expect evaluate("(if x > 0 then red else light) == red") == "true"
  expect evaluate("light == 1") == "1:10: expected a label of `light` here"
  expect evaluate("light + 1") == "1:1: expected a number here"
  expect evaluate("x and x") == "1:1: expected a condition here, such as `a == b`"
}

test "a malformed expression is refused" {
  expect evaluate("y") == "1:1: `y` isn't declared above this line"
  expect evaluate("1 + when") == "1:5: expected a number or a name, but found `when`"
  expect evaluate("(1") == "1:3: expected `)`, but found the end of the model"
}

test "no expression overflows the stack" {
  expect evaluate(each("(", "-", "not ", "if ").repeat(10_000)).ends_with("nested too deeply")
  expect evaluate("x" + "+x".repeat(max_operands - 1)) == "{6 * max_operands}"
  expect evaluate("x" + "+x".repeat(max_operands)).ends_with("this expression is too long")
}

// An expression's text, how tightly it binds, and its value, which is `top / bottom`. A condition's
// is 0 or 1.
data Written { text: Text, rank: Int, top: i128, bottom: i128 = 1 }

fn Written.at_rank(self, rank: Int) -> Text {
  if @rank < rank { "({@text})" } else { @text }
}

fn random_number(edit rng: Rng, depth: Int) -> Written {
  if depth == 0 {
    digit = rng.below(10)
    return match rng.below(3) {
      0 => Written { text: "x", rank: 3, top: 6 }
      1 => Written { text: "{digit}", rank: 3, top: digit }
      else => Written { text: "0.{digit}", rank: 3, top: digit, bottom: 10 }
    }
  }

  a = random_number(edit rng, depth - 1)
  b = random_number(edit rng, depth - 1)
  (left, right, bottom) = (a.top * b.bottom, b.top * a.bottom, a.bottom * b.bottom)
  match rng.below(9) {
    0 => Written { text: "{a.at_rank(1)} + {b.at_rank(2)}", rank: 1, top: left + right, bottom }
    1 => Written { text: "{a.at_rank(1)} - {b.at_rank(2)}", rank: 1, top: left - right, bottom }
    2 => Written { text: "{a.at_rank(2)} * {b.at_rank(3)}", rank: 2, top: a.top * b.top, bottom }
    3 if right != 0 => Written {
      text: "{a.at_rank(2)} / {b.at_rank(3)}",
      rank: 2,
      top: left * right.sign(),
      bottom: right.abs(),
    }
    4 => Written { text: "min({a.text}, {b.text})", rank: 3, top: min(left, right), bottom }
    5 => Written { text: "max({a.text}, {b.text})", rank: 3, top: max(left, right), bottom }
    6 => if rng.below(2) == 0 {
      Written {
        text: "floor({a.text})",
        rank: 3,
        top: left / bottom + min((left % bottom).sign(), 0),
      }
    } else {
      Written {
        text: "ceil({a.text})",
        rank: 3,
        top: left / bottom + max((left % bottom).sign(), 0),
      }
    }
    7 => {
      condition = random_condition(edit rng, depth - 1)
      chosen = if condition.top == 1 { copy a } else { copy b }
      Written { ..chosen, text: "if {condition.text} then {a.text} else {b.text}", rank: 0 }
    }
    else => Written { text: "-{a.at_rank(3)}", rank: 3, top: -left, bottom }
  }
}

fn written_condition(take text: Text, rank: Int, holds: Bool) -> Written {
  Written { text, rank, top: if holds { 1 } else { 0 } }
}

fn random_condition(edit rng: Rng, depth: Int) -> Written {
  if depth == 0 or rng.below(3) == 0 {
    a = random_number(edit rng, depth)
    b = random_number(edit rng, depth)
    (left, right) = (a.top * b.bottom, b.top * a.bottom)
    pick = rng.below(6)
    symbol = ["==", "!=", "<", "<=", ">", ">="][pick]
    holds =
      [left == right, left != right, left < right, left <= right, left > right, left >= right][pick]
    return written_condition("{a.at_rank(1)} {symbol} {b.at_rank(1)}", 2, holds)
  }

  a = random_condition(edit rng, depth - 1)
  b = random_condition(edit rng, depth - 1)
  match rng.below(3) {
    0 => written_condition("{a.text} or {b.text}", 0, a.top + b.top > 0)
    1 => written_condition("{a.at_rank(1)} and {b.at_rank(1)}", 1, a.top + b.top == 2)
    else => written_condition("not {a.at_rank(2)}", 2, a.top == 0)
  }
}

test "a random expression has the value that it was built to have" (seed: u64) {
  var rng = random.new(seed)
  for depth in 0..4 {
    number = random_number(edit rng, depth)
    expect evaluate(number.text) == "{Fraction(number.top, number.bottom)}"
    condition = random_condition(edit rng, depth)
    expect evaluate(condition.text) == "{condition.top == 1}"
  }
}

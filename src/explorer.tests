import ./declarations
import ./model { Deadline }
import ./refusals { max_steps_shown }

// The states of a model with a battery of 2..9 that starts at 5, or else its mistake.
fn states_of(lines: Str) -> Text {
  {
    model = declarations.parse("battery: 2..9 = 5\n" + lines)
    explore(model, Policy {}, 1000, 0).states
      .map(state => state.describe(model.variables))
      .join("; ")
  } catch mistake {
    "{mistake}"
  }
}

test "the last unit of energy can be used, and needing more strands the truck" {
  expect states_of(`action go { 1: use 3 }`) == "battery = 5; battery = 2; stranded midway"
  expect states_of(`action go { 1: use 4, charge 4 }`) == "battery = 5; stranded midway"
  expect states_of(`action go { 1: charge 4, use 4 }`) == "battery = 5"
}

test "charging stops at a full battery" {
  expect states_of(`action go { 1: charge 3 }`) == "battery = 5; battery = 8; battery = 9"
  expect states_of(`action go { 1: charge 9223372036854775807 }`) == "battery = 5; battery = 9"
}

test "an outcome that has no chance doesn't happen" {
  expect states_of(`action go { 0: battery = 99; 1: nothing }`) == "battery = 5"
}

test "a trip ends on arrival, and being stranded comes first" {
  model =
    declarations.parse("battery: 0..1 = 0 arrived when battery == 0 stranded when battery < 1")
  expect explore(model, Policy {}, 1000, 0).mdp.nodes == [Node { fate: :stranded }]
  expect states_of(`action go { 1: use 1 } arrived when battery == 4`) == "battery = 5; battery = 4"
}

test "no later effect happens to a truck that's stranded before a refill, even a wrong one" {
  refill =
    each("charge 0", "charge -1", "battery = 2", "battery = 99", "charge 4, use 1 / (battery - 7)")
  expect states_of("stranded when battery < 4 action go \{ 1: use 2, {refill} }")
    == "battery = 5; stranded midway"
}

test "a level outside the range is refused, with a shortest trip to it" {
  expect states_of(`action idle { 1: use 1 } action swap { 1: battery = battery + 2 }`) == """
    2:43: this sets `battery` to 11, outside its range 2..9
    A trip that comes to this:
      battery = 5, then swap
      battery = 7, then swap
      battery = 9
    """
  expect states_of(`action go { 1: battery = 1 }`).contains("to 1, outside its range")
}

test "an amount of energy is whole, and isn't negative" {
  expect states_of(`action go { 1: use battery / 2 }`).starts_with("2:16: 5/2 isn't a whole number")
  expect states_of(`action go { 1: use -1 }`).starts_with("2:16: can't use a negative amount")
  expect states_of(`action go { 1: charge -1 }`).starts_with("2:16: can't charge a negative amount")
}

test "an amount of time is refused just where that amount of energy is" {
  amount = each("0", "-1", "1/2", "100%", "50% * 2", "battery / 2", "battery - 6", "1 / 0", "1 < 2")
  before = each("nothing", "charge 1", "use 9")
  outcomes = ["use", "spend"].map(word => {
    states_of(
      "var n: 0..1 = 0 arrived when n == 1 action go \{ 1: n = 1, {before}, {word}\n{amount} }"
    )
  })

  if outcomes[0].starts_with("battery = 5") {
    expect outcomes[1].starts_with("battery = 5")
  } else {
    expect outcomes[1] == outcomes[0].replace("can't use", "can't spend")
  }
}

test "probabilities that depend on the state are checked in each state" {
  expect states_of(`action go { battery / 10: use 1; 50%: nothing }`) == """
    2:8: in `go`, the probabilities add up to 9/10, and have to add up to exactly 1
    A trip that comes to this:
      battery = 5, then go
      battery = 4
    """
}

test "a dead end is refused, and so is a decision that could mean two things" {
  expect states_of(`action go when battery > 4 { 1: use 1 }`)
    .starts_with("the model leaves no action")
  expect states_of(`action go { 1: use 1 } action go when battery < 4 { 1: use 2 }`)
    .starts_with("2:31: two actions named `go` are open at once")
}

test "only the end of a long trip is shown" {
  lines = states_of(`var n: 0..99 = 0 action go { 1: n = n + 1 }`).lines().map(line => "{line}")
  expect lines.size == max_steps_shown + 3 and lines[2] == "  ..."
  expect lines.last() == "  battery = 5, n = 99"
}

table Written | text: Str {
  using       | "use 2"
  charging    | "charge 3"
  setting     | "n = 1 - n"
  spending    | "spend battery + n"
  nothing     | "nothing"
}

test "an outcome can list any effects in any order, and each does its part" (
  first: Written,
  rest: List<Written>,
) {
  var level = 5, n = 0
  effects = [first] + rest
  for effect in effects {
    if level < 2 { break }
    match effect {
      :using => level -= 2
      :charging => level = min(level + 3, 9)
      :setting => n = 1 - n
      :spending | :nothing => {}
    }
  }

  listed = effects.map(effect => effect.text).join(", ")
  reached = if level < 2 { "stranded midway" } else { "battery = {level}, n = {n}, done = 1" }
  for outcome in ["{listed}, done = 1", "done = 1, {listed}"] {
    lines = "var n: 0..1 = 0 var done: 0..1 = 0 arrived when done == 1 action go \{ 1: {outcome} }"
    expect states_of(lines) == "battery = 5, n = 0, done = 0; {reached}"
  }
}

// The states of a trip of one step, which has these effects, on a clock that runs to the deadline.
fn timed_states(effects: Str, deadline: Deadline) -> List<Text> {
  model = declarations.parse(
    "battery: 0..9 = 5 action go \{ 1: {effects} } var n: 0..1 = 0 arrived when battery < 5"
  ).with_clock(deadline)
  explore(model, Policy {}, 1000, 0).states.map(state => state.describe(model.variables))
}

test "a clock starts at 0, and each `spend` sees the changes before it" {
  expect timed_states("spend battery, use 2, spend battery", 8)
    == ["battery = 5, n = 0, elapsed = 0", "battery = 3, n = 0, elapsed = 8"]
}

test "a truck is late if any part of its last outcome passes the deadline" {
  most = Int.max_value()
  expect timed_states("spend battery, use 2, spend battery", 7)[1] == "late"
  expect timed_states("use 1, spend {most}", most)[1] == "battery = 4, n = 0, elapsed = {most}"
  expect timed_states("use 1, spend {most}, spend {each(1, most)}", most)[1] == "late"
}

import random
import ./bounds { Bounds, certainty }
import ./declarations
import ./mistake { Mistake }
import ./networks { idling_network, policy_names }
import ./samples { plenty_of_states }

const capacity = 9

type Energy = Int where 0 <= it <= capacity
type Tenths = Int where 0 <= it <= 10

// A leg starts at a charger, which the driver may try once.
data Leg { busy: Tenths, gain: Energy, heavy: Tenths, light_use: Energy, heavy_use: Energy }

// Each leg adds two decimal places to a chance, so nine legs still come out exact.
type Route = List<Leg> where it.size <= 9

fn model_text(route: [Leg], level: Energy) -> Text {
  var text = "battery: 0..{capacity} = {level} var leg: 0..9 = 0 var tried: 0..1 = 0\n"
  for at, leg in route {
    text += """
      action plug when leg == {at} and tried == 0 \{
        {leg.busy}/10: tried = 1, use 1
        1 - {leg.busy}/10: tried = 1, charge {leg.gain}
      }
      action drive when leg == {at} \{
        {10 * leg.heavy}%: use {leg.heavy_use}, leg = leg + 1, tried = 0
        {100 - 10 * leg.heavy}%: use {leg.light_use}, leg = leg + 1, tried = 0
      }

      """
  }

  "{text}arrived when leg == {route.size}\n"
}

// The least and the greatest risk from each battery level, worked back from the end of the route.
fn plain_risks(route: [Leg]) -> List<(Int, Int)> {
  leg = route.first() else return List.filled(capacity + 1, (0, 0))
  later = plain_risks(route[1..])
  driving = List.filled_by(capacity + 1, level => {
    mix(later, leg.heavy, level - leg.heavy_use, level - leg.light_use)
  })

  List.filled_by(capacity + 1, level => {
    plugging = mix(driving, leg.busy, level - 1, min(level + leg.gain, capacity))
    (min(driving[level].0, plugging.0), max(driving[level].1, plugging.1))
  })
}

fn mix(risks: [(Int, Int)], tenths: Tenths, level: Int, other_level: Int) -> (Int, Int) {
  a = if level < 0 { (certainty, certainty) } else { risks[level] }
  b = if other_level < 0 { (certainty, certainty) } else { risks[other_level] }
  (a.0 / 10 * tenths + b.0 / 10 * (10 - tenths), a.1 / 10 * tenths + b.1 / 10 * (10 - tenths))
}

test "a route's chances and verdict match a plain calculation" (
  route: Route,
  level: Energy,
  limit: Tenths,
) {
  text = model_text(route, level) + "claim \"a\": stranded <= {limit}/10"
  findings = check(declarations.parse(text), 1, plenty_of_states)
  (best, worst) = plain_risks(route)[level]
  expect findings.studies[0].solution(:best).chance == Bounds.exactly(best)
  expect findings.studies[0].solution(:worst).chance == Bounds.exactly(worst)
  expect findings.overall() == if worst <= certainty / 10 * limit { :passed } else { :failed }
}

table Step | text: Str {
  climb    | "use 3"
  descend  | "charge 2"
  swap     | "battery = 6"
  park     | "parked = 1 - parked"
  wait     | "spend 1"
}

// Whether a truck that starts full is ever caught below its reserve, or runs out. A parked truck
// needs no reserve.
fn is_caught(steps: [Step], reserve: Energy) -> Bool {
  var level = capacity, is_parked = false
  for step in steps {
    if step is :descend | :swap and level < reserve and not is_parked { return true }
    match step {
      :climb => level -= 3
      :descend => level = min(level + 2, capacity)
      :swap => level = 6
      :park => is_parked = not is_parked
      :wait => {}
    }

    if level < 0 { return true }
  }

  level < reserve and not is_parked
}

test "a reserve counts just before each refill and at an outcome's end, with or without a deadline" {
  for seed in 0..1000 {
    var rng = random.new(u64(seed))
    steps = List.filled_by(rng.between(1, 6), _ => Step.all[rng.below(Step.all.size)])
    reserve = rng.below(capacity + 1)
    text = """
      var parked: 0..1 = 0 battery: 0..{capacity} = {capacity} var done: 0..1 = 0
      action go \{ 1: spend 1, {steps.map(step => step.text).join(", ")}, done = 1 }
      stranded when battery < 0
      stranded when battery < {reserve} and parked == 0
      arrived when done == 1
      claim "a": safe >= 100%
      claim "b": arrived within 9 >= 100%
      """
    findings = check(declarations.parse(text), 1, plenty_of_states)
    verdict: Verdict = if is_caught(steps, reserve) { :failed } else { :passed }
    expect findings.model.claims.map(asked => findings.verdict_on(asked)) == [verdict, verdict]
  }
}

fn refusal_of(text: Str, max_states: StateCount = plenty_of_states) -> Mistake? {
  _ = check(declarations.parse(text), 0, max_states) catch mistake { return mistake }
  none
}

test "a model is refused just if a trip may have no way to end, and a shortest one is shown" {
  set_time_limit(120s)
  var blame_counts = Map<Int?, Int>()
  for seed in 0..300 {
    var rng = random.new(u64(seed))
    network = idling_network(edit rng)
    endless = List.filled_by(policy_names.size, policy => network.endless_states(policy))
    blamed = endless.find_where(states => not states.is_empty())
    blame_counts.increment(blamed)

    refusal = refusal_of(network.text())
    expect (refusal is none) == (blamed is none)
    (some(Mistake { message, trip, .. }), some(policy)) = (refusal, blamed) else continue
    expect message.contains("never end")
    expect message.starts_with(
      if policy == 0 { "the model" } else { "policy `{policy_names[policy]}`" }
    )
    expect endless[policy].get(trip[trip.size - 1]) == trip.size - 1
    expect endless[policy].values().min() == trip.size - 1
  }

  // Some models were accepted, and some were refused for each section.
  expect blame_counts.size == policy_names.size + 1 and blame_counts.all((_, count) => count >= 5)
}

// Each step moves it on by its stride, and it starts again after this many values.
data Dial { value_count: Tenths, stride: Tenths }

test "the variable that's blamed has taken the most values, and is the first of any that tie" (
  dials: [Dial; 3],
  limit: Tenths,
) {
  var text = "", effects = "use 0"
  for at, Dial { value_count, stride } in dials {
    text += "var dial_{at}: 0..999 = 0\n"
    last = value_count * (stride + 1)
    effects += ", dial_{at} = if dial_{at} == {last} then 0 else dial_{at} + {stride + 1}"
  }

  // The battery has one value, and the dials are all back at 0 after `state_count` steps.
  text += "battery: 0..9999 = 1 action turn \{ 1: {effects} }"
  var state_count = 1
  while dials.any(dial => state_count % (dial.value_count + 1) != 0) { state_count += 1 }

  refusal = refusal_of(text, limit)
  expect (refusal is none) == (state_count <= limit)
  if refusal is some(Mistake { message, .. }) {
    counts = dials.map(dial => min(dial.value_count + 1, limit + 1))
    blamed = counts.find_where(count => count == counts.max()) else panic("one has the most")
    expect message.contains("`dial_{blamed}`")
  }
}

test "`elapsed` loses a tie for the blame, even to a variable that's declared after the claim" {
  text = """
    battery: 0..9 = 9
    claim "a": arrived within 99 > 0
    var leg: 0..9 = 0
    action drive \{ 1: spend 10, leg = leg + 1 }
    arrived when leg == 9
    """
  expect refusal_of(text, 12) is some(refusal) and refusal.message.contains("`leg`")
}

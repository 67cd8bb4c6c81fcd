// What a model's text means: its lines, its effects and its reserves, and the slips that are
// refused.
import server/scenarios
import ./tool { checked_report, circuit, excerpt, refusal_of, run_on }

with scenarios

// It has its own file, since Stet refuses full-width braces in source code.
const full_width: Str = embed "full-width.truck"

test "a comment that ends with a lone CR doesn't hide the next line" {
  model = "{circuit}# The road is closed.\rstranded when at == road\nclaim \"a\": stranded <= 40%"
  expect run_on(model).exit_code == 1
}

test "`nothing` can stand beside other effects" {
  model = """
    battery: 0..100 = 50
    var at: 0..1 = 0
    action drive \{ 75%: use 40, nothing, at = 1; 25%: nothing, use 60, at = 1, nothing }
    arrived when at == 1
    claim "Mostly": safe >= 75%
    """
  report = checked_report("nothing", model)
  expect excerpt(report, ["Worst case"]) == """
    Worst case: 25% chance of being stranded
      No decision makes a difference.
    """
}

test "a charge doesn't rescue a truck that has broken its reserve" {
  model = """
    battery: 0..400 = 400
    var at: \{depot, port} = depot
    action drive \{ 1: use 390, charge 60, at = port }
    stranded when battery < 40
    arrived when at == port
    claim "Keeps its reserve": safe >= 100%
    """
  report = checked_report("charge-after-reserve", model, exit_code: 1)
  expect excerpt(report, ["Best case"]) == """
    Best case: 100% chance of being stranded
      No decision makes a difference.
    """
}

test "a reserve is judged before a charge or a swap, and not between other effects" {
  model = """
    # The reserve doesn't apply in the yard. Only the 20% on the hill and the 5% on the flat break it.
    battery: 0..400 = 400
    var at: \{depot, yard, port} = depot
    action hill when at == depot \{
      80%: use 360, charge 60, spend 50, at = port
      20%: use 361, charge 60, spend 50, at = port
    }
    action flat when at == depot \{
      50%: use 390, at = yard, battery = 400, spend 70, at = port
      45%: use 390, spend 70, at = yard
      5%: use 390, battery = 400, spend 70, at = port
    }
    action swap when at == yard \{ 1: battery = 400, spend 10, at = port }
    stranded when battery < 40 and at != yard
    arrived when at == port
    claim "Keeps its reserve": safe >= 90%
    claim "Makes the slot": arrived within 80 >= 80%
    """
  report = checked_report("reserve-in-the-yard", model, exit_code: 1)
  expect excerpt(report, ["Best case"]) == """
    Best case: 5% chance of being stranded
      at     battery  decision
      depot  400      flat
    """
  expect excerpt(report, ["Worst case"]) == """
    Worst case: 20% chance of being stranded
      at     battery  decision
      depot  400      hill
    """
}

test "a model may have Chinese names and full-width digits and punctuation" {
  report = checked_report("full-width", full_width)
  expect excerpt(report, ["Best case"]) == """
    Best case: 0% chance of being stranded
      位置  battery  decision
      无锡  130      充电
    """
  expect excerpt(report, ["PASS"]) == """
    PASS: 冬季，满载
      claimed     stranded <= 5%, for drivers who choose freely
      worst case  5%, which meets the threshold
      best case   0%, which meets the threshold
    """
}

test "probabilities that add up at the start are still checked after it" {
  model = """
    # These add up to one with a full battery, and not after the first leg.
    battery: 0..100 = 100
    var leg: 0..2 = 0
    action drive \{ battery / 200: use 20, leg = leg + 1; 50%: use 20, leg = leg + 1 }
    arrived when leg == 2
    """
  expect refusal_of(model) == """
    -:4:8: in `drive`, the probabilities add up to 9/10, and have to add up to exactly 1
    A trip that comes to this:
      battery = 100, leg = 0, then drive
      battery = 80, leg = 1

    """
}

test "setting the battery above its range is refused" {
  model = """
    battery: 0..100 = 70
    var at: \{depot, port} = depot
    action swap when battery < 100 \{ 1: battery = battery + 20 }
    action drive \{ 1: use 60, at = port }
    arrived when at == port
    """
  expect refusal_of(model) == """
    -:3:37: this sets `battery` to 110, outside its range 0..100
    A trip that comes to this:
      battery = 70, at = depot, then swap
      battery = 90, at = depot

    """
}

test "a percentage isn't a level, even under a name" {
  model = """
    battery: 0..400 = 400
    var at: \{depot, port} = depot
    let reserve = 20%
    action drive \{ 1: use 390, at = port }
    stranded when battery < reserve
    arrived when at == port
    claim "Keeps its reserve": safe >= 100%
    """
  expect refusal_of(model)
    == "-:5:25: a percentage isn't a level. Say what it's a share of, as in `20% * 400`\n"
}

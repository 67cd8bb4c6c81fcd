// What a model's text means: its lines, its effects and its reserves.
import server/scenarios
import ./tool { checked_report, circuit, excerpt, run_on }

with scenarios

test "a comment that ends with a lone CR doesn't hide the next line" {
  model = "{circuit}# The road is closed.\rstranded when at == road\nclaim \"a\": stranded <= 40%"
  expect run_on(model).exit_code == 1
}

test "`nothing` can stand beside other effects" {
  model = """
    battery: 0..100 = 50
    var at: 0..1 = 0
    action drive \{ 75%: use 40, nothing, at = 1; 25%: nothing, use 60, at = 1, nothing }
    arrived when at == 1
    claim "Mostly": safe >= 75%
    """
  report = checked_report("nothing", model)
  expect excerpt(report, ["Worst case"]) == """
    Worst case: 25% chance of being stranded
      No decision makes a difference.
    """
}

test "a charge doesn't rescue a truck that has broken its reserve" {
  model = """
    battery: 0..400 = 400
    var at: \{depot, port} = depot
    action drive \{ 1: use 390, charge 60, at = port }
    stranded when battery < 40
    arrived when at == port
    claim "Keeps its reserve": safe >= 100%
    """
  report = checked_report("charge-after-reserve", model, exit_code: 1)
  expect excerpt(report, ["Best case"]) == """
    Best case: 100% chance of being stranded
      No decision makes a difference.
    """
}

test "a reserve is judged before a charge or a swap, and not between other effects" {
  model = """
    # The reserve doesn't apply in the yard. Only the 20% on the hill and the 5% on the flat break it.
    battery: 0..400 = 400
    var at: \{depot, yard, port} = depot
    action hill when at == depot \{
      80%: use 360, charge 60, spend 50, at = port
      20%: use 361, charge 60, spend 50, at = port
    }
    action flat when at == depot \{
      50%: use 390, at = yard, battery = 400, spend 70, at = port
      45%: use 390, spend 70, at = yard
      5%: use 390, battery = 400, spend 70, at = port
    }
    action swap when at == yard \{ 1: battery = 400, spend 10, at = port }
    stranded when battery < 40 and at != yard
    arrived when at == port
    claim "Keeps its reserve": safe >= 90%
    claim "Makes the slot": arrived within 80 >= 80%
    """
  report = checked_report("reserve-in-the-yard", model, exit_code: 1)
  expect excerpt(report, ["Best case"]) == """
    Best case: 5% chance of being stranded
      at     battery  decision
      depot  400      flat
    """
  expect excerpt(report, ["Worst case"]) == """
    Worst case: 20% chance of being stranded
      at     battery  decision
      depot  400      hill
    """
}

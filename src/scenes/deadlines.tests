// The chance of being on time, and the models whose time or deadline is refused.
import server/scenarios
import ./tool { checked_report, excerpt, refusal_of }

with scenarios

const delivery_slot: Str = embed "../../examples/delivery-slot.truck"

test "a policy may be safe and still miss its delivery slot" {
  report = checked_report("delivery-slot", delivery_slot, exit_code: 1)
  expect excerpt(report, ["Claims"]) == """
    Claims: 1 passed, 1 failed, 0 undecided
      PASS: Topping up is safe
        claimed     stranded <= 1%, for drivers who follow top_up
        worst case  0.96%, which meets the threshold
        best case   0.96%, which meets the threshold
      FAIL: Topping up makes the slot
        claimed     arrived within 300 >= 80%, for drivers who follow top_up
        worst case  48.64%, which breaks the threshold
        best case   73.84%, which breaks the threshold
    """
}

test "each policy and deadline gets one section, and a minute can change a verdict" {
  model = """
    battery: 0..200 = 80
    var step: 0..2 = 0
    let day = 24 * 60
    action slow_charge when step == 0 \{ 1: spend 10 * (200 - battery), charge 200, spend 200 - battery, step = 1 }
    action swap when step == 0 \{ 1: spend 10, battery = 150, step = 1 }
    action drive when step == 1 \{
      80%: spend 200, use 100, spend 40, step = 2
      15%: spend 241, use 100, step = 2
      5%: spend 100, use 150, step = 2
    }
    arrived when step == 2
    stranded when battery == 0
    policy no_swap \{ forbid swap }
    claim "A day" under no_swap: arrived within day >= 85%
    claim "A minute less": arrived within day - 1 >= 5%
    claim "A day, strictly" under no_swap: arrived within 1440 > 85%
    claim "A minute more" under no_swap: arrived within day + 1 >= 100%
    claim "At once": arrived within 0 > 0%
    """
  report = checked_report("many-deadlines", model, exit_code: 1, options: "--brief")
  expect excerpt(report, ["within 1440"]) == """
    Drivers who follow no_swap, to arrive within 1440
      States on the road: 2
      Best case: 85% chance of being on time
      Worst case: 85% chance of being on time
    """
  expect excerpt(report, ["within 1441"]) == """
    Drivers who follow no_swap, to arrive within 1441
      States on the road: 2
      Best case: 100% chance of being on time
      Worst case: 100% chance of being on time
    """
}

test "a driver who may wait forever is never on time in the worst case" {
  model = """
    battery: 0..100 = 100
    var at: \{depot, port} = depot
    action idle \{ 1: nothing }
    action drive \{ 90%: use 40, spend 50, at = port; 10%: use 40, spend 70, at = port }
    arrived when at == port
    claim "Never stranded": stranded <= 0%
    claim "Within the hour": arrived within 60 >= 90%
    """
  report = checked_report("may-wait-forever", model, exit_code: 1)
  expect excerpt(report, ["within 60", "Worst case"]) == """
    Worst case: 0% chance of being on time
      at     elapsed  battery  decision
      depot  0        100      idle
    """
}

test "`spend`, `within` and `elapsed` are still free to be names" {
  model = """
    battery: 0..10 = 10
    var spend: 0..1 = 0
    let within = 7
    let elapsed = 3
    action drive \{
      1/3: spend = 1, spend elapsed + spend
      2/3: spend = 1, spend within + spend
    }
    arrived when spend == 1
    claim "A third": arrived within within >= 1/3
    """
  report = checked_report("free-names", model, exit_code: 3, options: "--max-states 2")
  expect excerpt(report, ["within 7", "Worst case"]) == """
    Worst case: 33.3333% to 33.3334% chance of being on time
      No decision makes a difference.
    """
}

test "a deadline needs an `arrived` line" {
  model = """
    battery: 0..100 = 100
    action shuttle \{ 1: use 60, spend 90, charge 100 }
    claim "On time": arrived within 600 >= 50%
    """
  expect refusal_of(model)
    == "-:3:7: this claim has a deadline, but the model has no `arrived` line\n"
}

test "a deadline needs a `spend` effect, and a variable of that name isn't one" {
  model = """
    # The variable named spend is money. Nothing here takes time.
    battery: 0..280 = 260
    var at: \{shanghai, nanjing} = shanghai
    var spend: 0..100 = 0
    action drive \{ 1: use 220, spend = 80, at = nanjing }
    arrived when at == nanjing
    claim "One minute is enough": arrived within 1 >= 99%
    """
  expect refusal_of(model)
    == "-:7:7: this claim has a deadline, but the model has no `spend` effect\n"
}

test "an amount of time has to be whole, even if there's no deadline" {
  model = """
    battery: 0..100 = 45
    var at: 0..1 = 0
    action drive \{ 1: spend (100 - battery) / 2, charge 100, use 60, at = 1 }
    arrived when at == 1
    claim "Safe": safe >= 99%
    """
  expect refusal_of(model) == """
    -:3:19: 55/2 isn't a whole number, so round it with `floor` or `ceil`
    A trip that comes to this:
      battery = 45, at = 0

    """
}

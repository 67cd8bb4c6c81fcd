// Trips that may never end: which are refused, and which get a warning.
import server/scenarios
import ./tool { checked_report, circuit, excerpt, refusal_of, run_on }

with scenarios

// The charger at Wuxi may fail, and then the truck has too little energy for the last leg.
const broken_charger = """
  battery: 0..280 = 260
  var at: \{shanghai, wuxi, nanjing} = shanghai
  var tries: 0..1 = 0
  action drive when at == shanghai \{ 1: use 130, at = wuxi }
  action plug_in when at == wuxi and tries == 0 and battery < 280 \{
    60%: charge 280
    40%: tries = 1
  }
  action wait when at == wuxi \{ 1: nothing }
  action drive when at == wuxi \{ 1: use 150, at = nanjing }
  arrived when at == nanjing

  """

const careful_is_safe = `claim "Careful is safe" under careful: safe >= 100%`

test "a policy can't pass a claim by forbidding everything" {
  model = circuit + `policy idle { forbid drive } claim "a" under idle: stranded <= 0`
  expect refusal_of(model) == """
    -: policy `idle` leaves no action to a truck that hasn't arrived and isn't stranded
    A trip that comes to this:
      battery = 1, at = yard, then leave
      battery = 1, at = road

    """
}

test "a policy can't pass a claim by parking the truck for good" {
  policy = `policy careful { forbid drive when at == wuxi and battery < 150 } `
  model = broken_charger + policy + each(careful_is_safe, "")
  expect refusal_of(model) == """
    -: policy `careful` lets a truck come to a state from which its trip can never end
    A trip that comes to this:
      battery = 260, at = shanghai, tries = 0, then drive
      battery = 130, at = wuxi, tries = 0, then plug_in
      battery = 130, at = wuxi, tries = 1

    """
}

test "a loop with no way out is refused, even if the driver can keep clear of it" {
  model = """
    battery: 0..100 = 100
    var at: \{depot, yard, port} = depot
    var gate: \{shut, jammed} = shut
    action highway when at == depot \{ 1: use 40, at = port }
    action shortcut when at == depot \{ 99%: use 20, at = port; 1%: use 10, at = yard }
    action wait when at == yard \{ 50%: gate = shut; 50%: gate = jammed; 0%: at = port }
    arrived when at == port
    claim "Either road": stranded <= 0%
    """
  expect refusal_of(model) == """
    -: the model lets a truck come to a state from which its trip can never end
    A trip that comes to this:
      battery = 100, at = depot, gate = shut, then shortcut
      battery = 90, at = yard, gate = shut

    """
}

test "a driver who could move on may still wait forever" {
  policy = `policy careful { forbid drive when at == wuxi and battery < 150 and tries == 0 } `
  model = broken_charger + policy + careful_is_safe
  report = checked_report("could-move-on", model, exit_code: 1)
  expect excerpt(report, ["follow careful", "Best case"]) == """
    Best case: 0% chance of being stranded
      at    tries  battery  decision
      wuxi  0      130      plug_in
      wuxi  1      130      wait
      Warning: this driver may never arrive, and a trip that never ends counts as safe.
    """
}

test "a best case that's only safe because the driver waits forever gets a warning" {
  waiting = circuit + `action wait { 1: nothing } `
  expect run_on(waiting).stdout.contains("this driver may never arrive")
  expect not run_on(waiting + `action tow { 1: at = home }`).stdout.contains("Warning")
}

test "a model that doesn't say where a trip arrives may go on forever" {
  model = """
    battery: 0..100 = 100
    var at: \{mine, port} = mine
    action haul when at == mine \{ 50%: use 60, at = port; 50%: use 70, at = port }
    action go_back when at == port \{ 1: use 30, at = mine, charge 100 }
    claim "The shuttle never runs out": stranded <= 0%
    """
  report = checked_report("shuttle", model)
  expect excerpt(report, ["Best case"]) == """
    Best case: 0% chance of being stranded
      No decision makes a difference.
      Warning: this driver may never arrive, and a trip that never ends counts as safe.
    """
}

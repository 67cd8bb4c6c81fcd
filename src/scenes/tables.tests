// Tables of decisions, and how a deadline's table joins its times into runs.
import server/scenarios
import ./tool { checked_report, excerpt }

with scenarios

// A truck comes from a depot to a fork by one of the legs, and its driver picks a road to the port.
fn fork(legs: [Str], roads: Str, variables: Str = "") -> Text {
  """
    battery: 0..100 = 100
    var at: \{depot, fork, port} = depot
    {variables}
    action leave when at == depot \{ {legs.map(leg => "{leg}, at = fork").join("; ")} }
    {roads}
    arrived when at == port

    """
}

// Driving on may need 60 units, and topping up may take too long.
const drive_or_top_up = """
  action drive when at == fork \{ 50%: use 30, spend 40, at = port; 50%: use 60, spend 40, at = port }
  action top_up when at == fork \{
    80%: charge 60, use 60, spend 60, at = port
    20%: charge 60, use 60, spend 120, at = port
  }
  """

// The flat road is safe but slow.
const flat_or_hill = """
  action flat when at == fork \{ 1: use 50, spend 70, at = port }
  action hill when at == fork \{ 75%: use 50, spend 40, at = port; 25%: use 70, spend 40, at = port }
  """

test "actions that share a name are one decision, in every table" {
  model = """
    battery: 0..100 = 100
    var at: \{depot, fork, port} = depot
    action go when at == depot \{ 50%: use 20, spend 20, at = fork; 50%: use 60, spend 30, at = fork }
    action drive when at == fork and battery >= 50 \{ 1: use 30, spend 10, at = port }
    action drive when at == fork and battery < 50 \{ 1: use 20, spend 15, at = port }
    action rest when at == fork \{ 90%: spend 60; 10%: use 200 }
    arrived when at == port
    claim "On time": arrived within 50 >= 50%
    """
  report = checked_report("shared-name", model, exit_code: 1)
  expect excerpt(report, ["choose freely", "Best case"]) == """
    Best case: 0% chance of being stranded
      at    battery  decision
      fork  40..80   drive
    """
  expect excerpt(report, ["within 50", "Best case"]) == """
    Best case: 100% chance of being on time
      at    elapsed  battery  decision
      fork  20..30   40..80   drive
    """
}

test "a driver may decide by the time" {
  // Only an early truck has time for the flat road.
  legs = [
    "30%: use 40, spend 30",
    "30%: use 45, spend 30",
    "30%: use 40, spend 60",
    "10%: use 40, spend 90",
  ]
  model =
    fork(legs, flat_or_hill) + `claim "Over two in five are on time": arrived within 100 > 40%`
  report = checked_report("decide-by-time", model)
  expect excerpt(report, ["within 100", "Best case"]) == """
    Best case: 82.5% chance of being on time
      at    elapsed  battery  decision
      fork  30       55..60   flat
      fork  60       60       hill
    """
}

test "successive times with one decision share a row" {
  // Three times with one decision, at different levels.
  legs = ["50%: use 50, spend 9", "30%: use 45, spend 10", "20%: use 60, spend 35"]
  model = fork(legs, drive_or_top_up) + `claim "Half are on time": arrived within 100 >= 50%`
  report = checked_report("one-decision", model)
  expect excerpt(report, ["within 100", "Best case"]) == """
    Best case: 80% chance of being on time
      at    elapsed  battery  decision
      fork  9..35    40..55   top_up
    """
}

test "times that list the same decisions share their rows" {
  // Two times have the same pair of decisions, and a third has only one of them.
  legs = [
    "10%: use 60, spend 20",
    "10%: use 55, spend 20",
    "20%: use 20, spend 20",
    "20%: use 65, spend 30",
    "20%: use 30, spend 30",
    "20%: use 25, spend 40",
  ]
  model = fork(legs, drive_or_top_up) + `claim "Most are on time": arrived within 100 > 50%`
  report = checked_report("shared-rows", model)
  expect excerpt(report, ["within 100", "Best case"]) == """
    Best case: 92% chance of being on time
      at    elapsed  battery  decision
      fork  20..30   35..45   top_up
      fork  20..30   70..80   drive
      fork  40       75       drive
    """
}

test "each deadline has its own runs of times" {
  // The flat road suits an early truck, and the hill a later one.
  legs = [
    "25%: use 40, spend 20",
    "25%: use 40, spend 30",
    "25%: use 40, spend 45",
    "25%: use 40, spend 60",
  ]
  model = fork(legs, flat_or_hill)
    + `claim "The early slot": arrived within 100 >= 50% `
    + `claim "The late slot": arrived within 115 >= 50%`
  report = checked_report("two-deadlines", model, exit_code: 1)
  expect excerpt(report, ["within 100", "Best case"]) == """
    Best case: 87.5% chance of being on time
      at    elapsed  battery  decision
      fork  20..30   60       flat
      fork  45..60   60       hill
    """
  expect excerpt(report, ["within 115", "Best case"]) == """
    Best case: 93.75% chance of being on time
      at    elapsed  battery  decision
      fork  20..45   60       flat
      fork  60       60       hill
    """
}

test "a time with a different list ends a run" {
  // A decision comes back after another one.
  legs = [
    "20%: use 60, spend 10",
    "20%: use 55, spend 15",
    "20%: use 20, spend 20",
    "20%: use 60, spend 25",
    "20%: use 50, spend 30",
  ]
  model = fork(legs, drive_or_top_up) + `claim "Most are on time": arrived within 100 > 50%`
  report = checked_report("different-list", model)
  expect excerpt(report, ["within 100", "Best case"]) == """
    Best case: 84% chance of being on time
      at    elapsed  battery  decision
      fork  10..15   40..45   top_up
      fork  20       80       drive
      fork  25..30   40..50   top_up
    """
}

test "a time that has no rows doesn't end a run" {
  // Under the policy, a truck that takes 25 minutes has no choice, so that time has no row.
  legs = ["40%: use 60, spend 20", "20%: use 10, spend 25", "40%: use 50, spend 30"]
  model = fork(legs, drive_or_top_up)
    + `policy thrifty { forbid top_up when battery >= 80 } `
    + `claim "Three in five" under thrifty: arrived within 100 >= 60%`
  report = checked_report("time-without-rows", model)
  expect excerpt(report, ["within 100", "Best case"]) == """
    Best case: 84% chance of being on time
      at    elapsed  battery  decision
      fork  20..30   40..50   top_up
    """
}

test "a variable keeps runs apart, even one named `elapsed`" {
  legs = [
    "25%: use 60, spend 20",
    "25%: use 55, spend 30",
    "25%: use 60, spend 25, elapsed = 1",
    "25%: use 60, spend 35, elapsed = 1",
  ]
  model = fork(legs, drive_or_top_up, variables: "var elapsed: 0..1 = 0")
    + `claim "Nine in ten": arrived within 100 >= 90%`
  report = checked_report("variable-named-elapsed", model, exit_code: 1)
  expect excerpt(report, ["within 100", "Best case"]) == """
    Best case: 80% chance of being on time
      at    elapsed  elapsed  battery  decision
      fork  0        20..30   40..45   top_up
      fork  1        25..35   40       top_up
    """
}

test "a run of times ends at a truck that the policy leaves one action" {
  model = """
    battery: 0..100 = 100
    var at: \{depot, fork, port} = depot
    action leave when at == depot \{
      1/3: use 20, spend 20, at = fork
      1/3: use 40, spend 30, at = fork
      1/3: use 60, spend 40, at = fork
    }
    action drive when at == fork \{ 90%: use 30, spend 30, at = port; 10%: use 30, spend 90, at = port }
    action top_up when at == fork \{ 50%: spend 40, charge 50, use 30, at = port; 50%: spend 90, charge 50, use 30, at = port }
    arrived when at == port
    policy p \{ forbid drive when at == fork and battery >= 50 and battery <= 70 }
    claim "Half are on time" under p: arrived within 100 >= 50%
    """
  report = checked_report("one-action-left", model)
  expect excerpt(report, ["within 100", "Best case"]) == """
    Best case: 76.6666% to 76.6667% chance of being on time
      at    elapsed  battery  decision
      fork  20       80       drive
      fork  40       40       drive
    """
}

test "a run of times ends at a truck that's late either way" {
  model = """
    battery: 0..100 = 100
    var at: \{depot, fork, port} = depot
    action go when at == depot \{
      40%: use 20, spend 20, at = fork; 20%: use 70, spend 20, at = fork
      20%: use 20, spend 40, at = fork; 20%: use 70, spend 40, at = fork
    }
    action hill when at == fork \{
      90%: use 20, spend (if battery < 50 then 60 else 30), at = port
      10%: use 60, spend 30, at = port
    }
    action flat when at == fork \{ 1: use 10, spend 90, at = port }
    arrived when at == port
    claim "On time": arrived within 80 >= 0%
    """
  report = checked_report("late-either-way", model)
  expect excerpt(report, ["within 80", "Best case"]) == """
    Best case: 78% chance of being on time
      at    elapsed  battery  decision
      fork  20       30..80   hill
      fork  40       80       hill
    """
}

test "a time starts a new run if the level at which the decision changes has moved" {
  model = """
    # An emptier truck takes longer to charge, so one with 40 has time to at 20, but not at 30.
    battery: 0..100 = 100
    var at: \{depot, fork, port} = depot
    action leave when at == depot \{
      10%: use 70, spend 20, at = fork
      20%: use 60, spend 20, at = fork
      30%: use 60, spend 30, at = fork
      40%: use 50, spend 30, at = fork
    }
    action drive when at == fork \{ 50%: use 30, at = port; 50%: use 60, at = port }
    action top_up when at == fork \{ 1: spend 100 - battery, charge 100, use 60, at = port }
    arrived when at == port
    claim "A third are on time": arrived within 80 >= 1/3
    """
  report = checked_report("moving-level", model, exit_code: 1)
  expect excerpt(report, ["within 80", "Best case"]) == """
    Best case: 80% chance of being on time
      at    elapsed  battery  decision
      fork  20       30       drive
      fork  20       40       top_up
      fork  30       40       drive
      fork  30       50       top_up
    """
}

test "rows go by time and level, wherever the battery is declared and however low it goes" {
  model = """
    # The battery is declared last and its range goes below 0. The trip is over at 6, and at -2 it's stranded too.
    var leg: 0..2 = 0
    var load: \{light, heavy} = heavy
    battery: -2..9 = 9
    action leave when leg == 0 \{
      10%: leg = 1, spend 10, use 5
      20%: leg = 1, spend 9, use 1
      20%: leg = 1, spend 9, use 2
      20%: leg = 1, spend 9, use 3
      20%: leg = 1, spend 9, use 4
      10%: leg = 2, spend 9, use 11
    }
    action hurry when leg == 1 \{ 1: leg = 2 }
    action dawdle when leg == 1 \{ 1: leg = 2, spend 2 }
    arrived when leg == 2 or battery == 6
    stranded when battery < 0
    claim "One in five": arrived within 10 >= 20%
    """
  report = checked_report("battery-declared-last", model)
  expect excerpt(report, ["within 10", "Best case"]) == """
    Best case: 90% chance of being on time
      leg  load   elapsed  battery  decision
      1    heavy  9        5        hurry
      1    heavy  9        7..8     hurry
      1    heavy  10       4        hurry
    """
}

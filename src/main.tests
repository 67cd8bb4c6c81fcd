// These tests run the real main on a simulated machine.
import server/scenarios { CommandResult, run_command }

const one_stop: [u8] = embed "../examples/one-stop.truck"
const winter: [u8] = embed "../examples/jinghu-winter.truck"

// A third of the trips strand in the end, which iteration can only close in on.
const circuit = """
  battery: 0..1 = 1
  var at: \{yard, road, home} = yard
  action leave when at == yard \{ 1: at = road }
  action drive when at == road \{ 10%: use 2; 20%: at = home; 70%: at = yard }
  arrived when at == home

  """

fn with_tool(scene: fn()) {
  scenarios.run(main, autostart: false, files: [("one-stop.truck", one_stop)], scene)
}

test "the example's report" with scenarios {
  // Only a truck that used 130 on the first leg is at risk: 30% * 20% if it drives on, and
  // 30% * 40% * 40% * 20% if it tries the charger twice.
  expected = """
    Drivers who choose freely
      States on the road: 9
        0  where stranding is certain, whatever the driver does
        4  where it isn't certain, but no driver can rule it out
        0  where it's avoidable, by the right decisions
        5  where it can't happen
      Best case: 0.96% chance of being stranded
        at    tries  battery  decision
        wuxi  0      130      plug_in
        wuxi  1      125      plug_in
      Worst case: 6% chance of being stranded
        at    tries  battery  decision
        wuxi  0      130      drive

    Drivers who follow top_up
      States on the road: 9
        0  where stranding is certain, whatever the driver does
        4  where it isn't certain, but no driver can rule it out
        0  where it's avoidable, by the right decisions
        5  where it can't happen
      Best case: 0.96% chance of being stranded
        No decision makes a difference.
      Worst case: 0.96% chance of being stranded
        No decision makes a difference.

    Claims: 1 passed, 1 failed, 0 undecided
      FAIL: Drivers can be left to choose
        claimed     stranded <= 1%, for drivers who choose freely
        worst case  6%, which breaks the threshold
        best case   0.96%, which meets the threshold
      PASS: Topping up is enough
        claimed     stranded <= 1%, for drivers who follow top_up
        worst case  0.96%, which meets the threshold
        best case   0.96%, which meets the threshold

    """
  with_tool(() => {
    expect run_command("one-stop.truck") == CommandResult { exit_code: 1, stdout: expected }
  })
}

test "a model in Chinese gets its verdicts, and its tables line up" with scenarios {
  scenarios.run(main, autostart: false, files: [("winter.truck", winter)], () => {
    report = run_command("winter.truck").stdout
    expect report.contains("FAIL: 按需充电") and report.contains("PASS: 逢站必充")
    expect report.contains(
      "位置  天气  排队  battery   decision\n    天津  温和  0     216..240  充电\n"
    )
  })
}

test "a brief report leaves out the decisions" with scenarios {
  with_tool(() => {
    expect run_command("one-stop.truck --brief").stdout.contains("being stranded\n  Worst case: 6%")
  })
}

test "a best case that's only safe because the driver waits forever gets a warning" with scenarios {
  waiting = circuit + `action wait { 1: nothing } `
  with_tool(() => {
    expect run_command("-", input: waiting).stdout.contains("this driver may never arrive")
    expect not run_command("-", input: waiting + `action tow { 1: at = home }`).stdout
      .contains("Warning")
  })
}

test "the exit code gives the verdict on all the claims" with scenarios {
  (passes, ties, breaks) =
    (`claim "a": safe > 66% `, `claim "b": safe >= 2/3 `, `claim "c": safe > 67%`)
  with_tool(() => {
    expect run_command("-", input: circuit).stdout.ends_with("The model makes no claims.\n")
    expect run_command("-", input: circuit + passes).exit_code == 0
    expect run_command("-", input: circuit + passes + ties).exit_code == 3
    expect run_command("-", input: circuit + passes + ties + breaks).exit_code == 1
  })
}

test "a claim is undecided until there have been enough sweeps" with scenarios {
  input = circuit + `claim "a": stranded <= 40%`
  with_tool(() => {
    early = run_command("- --max-sweeps 2", input: input)
    expect early.exit_code == 3 and early.stdout.contains("UNDECIDED: a\n")
    expect early.stdout.contains("worst case  17% to 66%, which straddles the threshold\n")
    expect run_command("-", input: input).exit_code == 0
  })
}

test "a close call is shown with enough digits" with scenarios {
  with_tool(() => {
    report = run_command("-", input: circuit + `claim "a": stranded <= 33.333333%`).stdout
    expect report.contains("worst case  33.3333333% to 33.3333334%, which breaks the threshold")
  })
}

test "a model that's wrong or unreadable gets no report" with scenarios {
  with_tool(() => {
    expect run_command("-", input: "battery: 0..9 = 10") == CommandResult {
      exit_code: 2,
      stderr: "-:1:1: `battery` starts at 10, outside its range 0..9\n",
    }

    expect run_command("x")
      == CommandResult { exit_code: 2, stderr: "stranded: \"x\": no such file or folder\n" }
    scenarios.write_file("gbk", [0xc9, 0xcf, 0xba, 0xa3])
    expect run_command("gbk").stderr.starts_with("gbk: this isn't UTF-8 text")
  })
}

test "a policy can't pass a claim by forbidding everything" with scenarios {
  input = circuit + `policy idle { forbid drive } claim "a" under idle: stranded <= 0`
  expected = """
    -: policy `idle` leaves no action to a truck that hasn't arrived and isn't stranded
    A trip that comes to this:
      battery = 1, at = yard, then leave
      battery = 1, at = road

    """
  with_tool(() => {
    expect run_command("-", input: input) == CommandResult { exit_code: 2, stderr: expected }
  })
}

test "a comment that ends with a lone CR doesn't hide the next line" with scenarios {
  input = "{circuit}# The road is closed.\rstranded when at == road\nclaim \"a\": stranded <= 40%"
  with_tool(() => { expect run_command("-", input: input).exit_code == 1 })
}

test "the worst case takes the risky decision, even if that risk is only 10^-20" with scenarios {
  input = """
    battery: 0..400 = 290
    var leg: 0..10 = 0
    action plug_in when leg == 0 and battery < 400 \{ 1: charge 400 }
    action drive \{ 99%: use 20, leg = leg + 1; 1%: use 30, leg = leg + 1 }
    arrived when leg == 10
    """
  with_tool(() => {
    expect run_command("-", input: input).stdout.cut_text("Worst case") is (best, some(worst))
      and best.contains("290      plug_in")
      and worst.contains("290      drive")
  })
}

// The charger at Wuxi may fail, and then the truck has too little energy for the last leg.
const broken_charger = """
  battery: 0..280 = 260
  var at: \{shanghai, wuxi, nanjing} = shanghai
  var tries: 0..1 = 0
  action drive when at == shanghai \{ 1: use 130, at = wuxi }
  action plug_in when at == wuxi and tries == 0 and battery < 280 \{
    60%: charge 280
    40%: tries = 1
  }
  action wait when at == wuxi \{ 1: nothing }
  action drive when at == wuxi \{ 1: use 150, at = nanjing }
  arrived when at == nanjing

  """

const careful_is_safe = `claim "Careful is safe" under careful: safe >= 100%`

test "a policy can't pass a claim by parking the truck for good" with scenarios {
  policy = `policy careful { forbid drive when at == wuxi and battery < 150 } `
  expected = """
    -: policy `careful` lets a truck come to a state from which its trip can never end
    A trip that comes to this:
      battery = 260, at = shanghai, tries = 0, then drive
      battery = 130, at = wuxi, tries = 0, then plug_in
      battery = 130, at = wuxi, tries = 1

    """
  with_tool(() => {
    expect run_command("-", input: broken_charger + policy + each(careful_is_safe, ""))
      == CommandResult { exit_code: 2, stderr: expected }
  })
}

test "a driver who could move on may still wait forever" with scenarios {
  policy = `policy careful { forbid drive when at == wuxi and battery < 150 and tries == 0 } `
  expected = """
    Drivers who choose freely
      States on the road: 4
        0  where stranding is certain, whatever the driver does
        0  where it isn't certain, but no driver can rule it out
        3  where it's avoidable, by the right decisions
        1  where it can't happen
      Best case: 0% chance of being stranded
        at    tries  battery  decision
        wuxi  0      130      plug_in
        wuxi  1      130      wait
        Warning: this driver may never arrive, and a trip that never ends counts as safe.
      Worst case: 100% chance of being stranded
        at    tries  battery  decision
        wuxi  0      130      drive

    Drivers who follow careful
      States on the road: 4
        0  where stranding is certain, whatever the driver does
        0  where it isn't certain, but no driver can rule it out
        3  where it's avoidable, by the right decisions
        1  where it can't happen
      Best case: 0% chance of being stranded
        at    tries  battery  decision
        wuxi  0      130      plug_in
        wuxi  1      130      wait
        Warning: this driver may never arrive, and a trip that never ends counts as safe.
      Worst case: 40% chance of being stranded
        at    tries  battery  decision
        wuxi  0      130      plug_in
        wuxi  1      130      drive

    Claims: 0 passed, 1 failed, 0 undecided
      FAIL: Careful is safe
        claimed     stranded <= 0%, for drivers who follow careful
        worst case  40%, which breaks the threshold
        best case   0%, which meets the threshold

    """
  with_tool(() => {
    expect run_command("-", input: broken_charger + policy + careful_is_safe)
      == CommandResult { exit_code: 1, stdout: expected }
  })
}

test "a loop with no way out is refused, even if the driver can keep clear of it" with scenarios {
  input = """
    battery: 0..100 = 100
    var at: \{depot, yard, port} = depot
    var gate: \{shut, jammed} = shut
    action highway when at == depot \{ 1: use 40, at = port }
    action shortcut when at == depot \{ 99%: use 20, at = port; 1%: use 10, at = yard }
    action wait when at == yard \{ 50%: gate = shut; 50%: gate = jammed; 0%: at = port }
    arrived when at == port
    claim "Either road": stranded <= 0%
    """
  expected = """
    -: the model lets a truck come to a state from which its trip can never end
    A trip that comes to this:
      battery = 100, at = depot, gate = shut, then shortcut
      battery = 90, at = yard, gate = shut

    """
  with_tool(() => {
    expect run_command("-", input: input) == CommandResult { exit_code: 2, stderr: expected }
  })
}

test "a model that doesn't say where a trip arrives may go on forever" with scenarios {
  input = """
    battery: 0..100 = 100
    var at: \{mine, port} = mine
    action haul when at == mine \{ 50%: use 60, at = port; 50%: use 70, at = port }
    action go_back when at == port \{ 1: use 30, at = mine, charge 100 }
    claim "The shuttle never runs out": stranded <= 0%
    """
  expected = """
    Drivers who choose freely
      States on the road: 3
        0  where stranding is certain, whatever the driver does
        0  where it isn't certain, but no driver can rule it out
        0  where it's avoidable, by the right decisions
        3  where it can't happen
      Best case: 0% chance of being stranded
        No decision makes a difference.
        Warning: this driver may never arrive, and a trip that never ends counts as safe.
      Worst case: 0% chance of being stranded
        No decision makes a difference.

    Claims: 1 passed, 0 failed, 0 undecided
      PASS: The shuttle never runs out
        claimed     stranded <= 0%, for drivers who choose freely
        worst case  0%, which meets the threshold
        best case   0%, which meets the threshold

    """
  with_tool(() => {
    expect run_command("-", input: input) == CommandResult { exit_code: 0, stdout: expected }
  })
}

test "a model with too many states is refused, and the variable to blame is named" with scenarios {
  input = """
    battery: 0..100 = 100
    var minutes: 0..1000000000 = 0
    var at: 0..1 = 0
    action wait when minutes < 1000000000 \{ 1: minutes = minutes + 1 }
    action drive \{ 1: use 50, at = 1 }
    arrived when at == 1
    """
  expected = """
    -: the model has more than 1,000 states on the road, in all its sections together
    `minutes` had taken the most different values, so try making it coarser.
    --max-states raises the limit.

    """
  with_tool(() => {
    expect run_command("- --max-states 1000", input: input)
      == CommandResult { exit_code: 2, stderr: expected }
  })
}

test "the limit is on the states of all the sections together" with scenarios {
  with_tool(() => {
    usual = run_command("one-stop.truck --brief")
    expect usual.exit_code == 1 and usual.stdout.count("States on the road: 9\n") == 2
    limit = each(18, Int.max_value())
    expect run_command("one-stop.truck --brief --max-states {limit}") == usual

    refused = run_command("one-stop.truck --brief --max-states 17")
    expect refused.exit_code == 2 and refused.stdout == ""
    expect refused.stderr.contains("more than 17 states")
      and refused.stderr.contains("--max-states")
  })
}

test "a deadline's states count toward the limit, and `elapsed` may be to blame" with scenarios {
  input = """
    battery: 0..100 = 100
    var at: 0..1 = 0
    action wait \{ 1: spend 1 }
    action drive \{ 1: use 50, spend 60, at = 1 }
    arrived when at == 1
    claim "Some day": arrived within 1000000000 >= 50%
    """
  expected = """
    -: the model has more than 1,000 states on the road, in all its sections together
    `elapsed` had taken the most different values, so try making it coarser.
    --max-states raises the limit.

    """
  with_tool(() => {
    expect run_command("- --max-states 1000", input: input)
      == CommandResult { exit_code: 2, stderr: expected }
  })
}

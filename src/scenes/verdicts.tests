// Verdicts, and the bounds that they rest on.
import server/scenarios
import ./tool { checked_report, circuit, excerpt, run_on }

with scenarios

test "the exit code gives the verdict on all the claims" {
  (passes, ties, breaks) =
    (`claim "a": safe > 66% `, `claim "b": safe >= 2/3 `, `claim "c": safe > 67%`)
  expect run_on(circuit).stdout.ends_with("The model makes no claims.\n")
  expect run_on(circuit + passes).exit_code == 0
  expect run_on(circuit + passes + ties).exit_code == 3
  expect run_on(circuit + passes + ties + breaks).exit_code == 1
}

test "a claim is undecided until there have been enough sweeps" {
  model = circuit + `claim "a": stranded <= 40%`
  early = run_on(model, "--max-sweeps 2")
  expect early.exit_code == 3 and early.stdout.contains("UNDECIDED: a\n")
  expect early.stdout.contains("worst case  17% to 66%, which straddles the threshold\n")
  expect run_on(model).exit_code == 0
}

test "a close call is shown with enough digits" {
  report = run_on(circuit + `claim "a": stranded <= 33.333333%`).stdout
  expect report.contains("worst case  33.3333333% to 33.3333334%, which breaks the threshold")
}

test "the worst case takes the risky decision, even if that risk is only 10^-20" {
  model = """
    battery: 0..400 = 290
    var leg: 0..10 = 0
    action plug_in when leg == 0 and battery < 400 \{ 1: charge 400 }
    action drive \{ 99%: use 20, leg = leg + 1; 1%: use 30, leg = leg + 1 }
    arrived when leg == 10
    """
  expect run_on(model).stdout.cut_text("Worst case") is (best, some(worst))
    and best.contains("290      plug_in")
    and worst.contains("290      drive")
}

// One trip in six is stranded in the end.
const short_circuit = """
  battery: 0..1 = 1
  var at: \{yard, road, home} = yard
  action leave when at == yard \{ 1: at = road }
  action drive when at == road \{ 10%: use 2; 50%: at = home; 40%: at = yard }
  arrived when at == home

  """

test "a few sweeps leave both cases as bounds" {
  model = short_circuit + `claim "One in five": stranded <= 20%`
  report = checked_report("few-sweeps", model, exit_code: 3, options: "--brief --max-sweeps 3")
  expect excerpt(report, ["UNDECIDED"]) == """
    UNDECIDED: One in five
      claimed     stranded <= 20%, for drivers who choose freely
      worst case  15.6% to 22%, which straddles the threshold
      best case   15.6% to 22%, which straddles the threshold
    """
}

test "each claim gets the digits that its own verdict needs" {
  model = short_circuit
    + `claim "Just over": stranded < 16.666667% `
    + `claim "Just under": safe >= 83.33334%`
  report = checked_report("close-calls", model, exit_code: 1, options: "--brief")
  expect excerpt(report, ["Claims"]) == """
    Claims: 1 passed, 1 failed, 0 undecided
      PASS: Just over
        claimed     stranded < 16.666667%, for drivers who choose freely
        worst case  16.6666666% to 16.6666667%, which meets the threshold
        best case   16.6666666% to 16.6666667%, which meets the threshold
      FAIL: Just under
        claimed     stranded <= 16.66666%, for drivers who choose freely
        worst case  16.666666% to 16.666667%, which breaks the threshold
        best case   16.666666% to 16.666667%, which breaks the threshold
    """
}

// These tests read the report on a random model as a planner would, and compare what it says with
// the exact chances in a plain graph of that model.
import random
import ./bounds { certainty }
import ./declarations
import ./iteration { Extreme }
import ./mdp { Node }
import ./networks { Network, Spot, action_names, policy_names, random_network }
import ./oracle { extreme_chances }
import ./random_claims {
  Delivery, Wording, claims_near, million, nearest_millionths, random_delivery,
}
import ./report_reader {
  Advice, advice_in, bounds_in, covers, has_many_times, lines_after, section_on,
}
import ./ridges { random_ridge, ridge_text }
import ./samples { on_the_road, plenty_of_states, plenty_of_sweeps, steps_from }

fn findings_on(take text: Text, max_sweeps: Size, max_states: Size = plenty_of_states) -> Findings {
  checker.check(declarations.parse(text), max_sweeps, max_states)
}

test "each verdict follows the worst case of the claim's own policy, however the claim is worded" {
  set_time_limit(120s)
  max_sweeps = each(1, plenty_of_sweeps)
  var seen = Set<(Wording, Verdict)>()
  for seed in 0..60 {
    var rng = random.new(u64(seed))
    network = random_network(edit rng)
    from = network.node_of(network.start)
    graphs = List.filled_by(policy_names.size, policy => network.nodes(policy))
    best = graphs.map(nodes => extreme_chances(nodes, :stranded, :lowest))
    worst = graphs.map(nodes => extreme_chances(nodes, :stranded, :highest))
    claims = (best + worst).flat_map(chances => claims_near(chances, from, edit rng))
    var text = network.text()
    for index, asked in claims { text += asked.text("claim {index}") }

    report = render(findings_on(text, max_sweeps), true)
    for index, asked in claims {
      lines = lines_after(report, ": claim {index}")
      shown = bounds_in(lines[1])
      expect worst[asked.policy].is_within(from, shown)
      expect best[asked.policy].is_within(from, bounds_in(lines[2]))
      if max_sweeps == plenty_of_sweeps {
        expect shown.upper - shown.lower <= 2 * certainty / million
      }

      var verdict = Verdict.failed
      if asked.is_true_of(shown.lower) { verdict = :undecided }
      if asked.is_true_of(shown.upper) { verdict = :passed }
      expect report.contains("{verdict.label}: claim {index}\n")
      seen.add((asked.wording, verdict))
    }
  }

  expect seen.size == Wording.all.size * Verdict.all.size
}

// The graph for a driver who does what the rows say, and anything at all where they're silent.
fn following(advice: Advice, network: Network, policy: Int) -> List<Node> {
  var nodes = network.nodes(policy)
  for at, spot in network.spots() {
    for row in advice.rows {
      if not covers(row, spot) { continue }
      choices = nodes[at].choices.filter(choice => action_names[choice.action] == row["decision"])
      expect choices.size == 1 and nodes[at].choices.size > 1
      nodes[at] = Node { choices }
    }
  }

  nodes
}

test "a driver who follows a case's rows runs the risk that's shown for it" {
  set_time_limit(120s)
  (case, max_sweeps) = (each(Case.all), each(1, plenty_of_sweeps))
  var mattered_count = 0
  for seed in 0..110 {
    var rng = random.new(u64(seed))
    network = random_network(edit rng)
    from = network.node_of(network.start)
    report = render(findings_on(network.text(), max_sweeps), false)
    for policy in 0..policy_names.size {
      advice = advice_in(section_on(policy, report), case)
      nodes = following(advice, network, policy)
      for elsewhere in Extreme.all {
        expect extreme_chances(nodes, :stranded, elsewhere).is_within(from, advice.chance)
      }

      if advice.rows.size > 1 and 0 < advice.chance.lower < certainty { mattered_count += 1 }
    }
  }

  expect mattered_count >= 75
}

test "the counts of certain and avoidable states agree with the exact chances" {
  set_time_limit(120s)
  for seed in 0..150 {
    var rng = random.new(u64(seed))
    network = random_network(edit rng)
    policy = rng.below(policy_names.size)
    nodes = network.nodes(policy)
    (best, worst) =
      (extreme_chances(nodes, :stranded, :lowest), extreme_chances(nodes, :stranded, :highest))
    phrases = on_the_road(nodes, network.node_of(network.start)).map(at => {
      if worst.compare(at, 0, 1) == 0 { return "can't happen" }
      if best.compare(at, 0, 1) == 0 { return "avoidable" }
      if best.compare(at, 1, 1) == 0 { "is certain" } else { "isn't certain" }
    })

    report = render(findings_on(network.text(), 0), true)
    lines = section_on(policy, report)
    expect lines[0] == "  States on the road: {phrases.size}"
    for line in lines[1..5] {
      expect line.words().first() == "{phrases.count(phrase => line.contains(phrase))}"
    }
  }
}

test "a limit on states refuses just the models that pass it, and changes no report" {
  set_time_limit(120s)
  for seed in 0..60 {
    var rng = random.new(u64(seed))
    network = random_network(edit rng)
    text = network.text() + `claim "a" under careful: safe >= 50%`
    from = network.node_of(network.start)
    total = List
      .filled_by(policy_names.size, policy => on_the_road(network.nodes(policy), from))
      .sum(section => section.size)
    usual = render(findings_on(text, 10), false)
    for limit in [total, total + 1 + rng.below(20)] {
      expect render(findings_on(text, 10, limit), false) == usual
    }

    for limit in [0, rng.below(total), total - 1] { expect findings_on(text, 10, limit) fails _ }
  }
}

test "a deadline's verdict follows the lowest chance of being on time" {
  set_time_limit(120s)
  var seen = Set<(Bool, Verdict)>()
  for seed in 0..60 {
    delivery = random_delivery(seed)
    nodes = delivery.timetable.nodes
    (best, worst) =
      (extreme_chances(nodes, :arrived, :highest), extreme_chances(nodes, :arrived, :lowest))
    var claims = Map<Text, (Bool, Int)>()
    for offset in -1..=1 {
      millionths = (nearest_millionths(worst, 0) + offset).clamp(0, million)
      claims[">= {millionths}/{million}"] = (false, certainty / million * millionths)
      claims["> {millionths}/{million}"] = (true, certainty / million * millionths + 1)
    }

    text = delivery.network.text() + claims.map((title, _) => delivery.claim_text(title)).join("")
    for max_sweeps in [1, plenty_of_sweeps] {
      report = render(findings_on(text, max_sweeps), true)
      for title, (is_strict, enough) in claims {
        lines = lines_after(report, ": {title}")
        shown = bounds_in(lines[1])
        expect worst.is_within(0, shown) and best.is_within(0, bounds_in(lines[2]))
        if max_sweeps == plenty_of_sweeps {
          expect shown.upper - shown.lower <= 2 * certainty / million
        }

        var verdict = Verdict.failed
        if shown.upper >= enough { verdict = :undecided }
        if shown.lower >= enough { verdict = :passed }
        expect report.contains("{verdict.label}: {title}\n")
        seen.add((is_strict, verdict))
      }
    }
  }

  expect seen.size == 2 * Verdict.all.size
}

// Flags the stops that a case's driver comes to. The report doesn't say what that driver does where
// its fate is settled, so this asks the findings.
fn visited_stops(delivery: Delivery, findings: Findings, case: Case) -> List<Bool> {
  study = findings.studies[findings.studies.size - 1]
  variables = findings.model.with_clock(delivery.deadline).variables
  var states = Set<Text>()
  for at, is_visited in study.space.mdp.visited_by(study.solution(case).strategy) {
    if is_visited {
      states.add(study.space.states.key_at(at).describe(variables))
    }
  }

  delivery.timetable.stops.map(
    stop => states.has("{delivery.network.describe(stop.spot)}, elapsed = {stop.elapsed}")
  )
}

test "a deadline's rows cover just the stops that matter, and give the chance that's shown" {
  set_time_limit(120s)
  max_sweeps = each(1, plenty_of_sweeps)
  var mattered_count = 0

  // With the last three, like times lie on both sides of a stop where no decision matters.
  for seed in List.filled_by(50, index => index) + [111, 250, 492] {
    delivery = random_delivery(seed)
    text = delivery.network.text() + delivery.claim_text("> 0")
    findings = findings_on(text, max_sweeps)
    lines = lines_after(render(findings, false), "within {delivery.deadline}")
    nodes = delivery.timetable.nodes
    expect lines[0] == "  States on the road: {on_the_road(nodes, 0).size}"

    (best, worst) =
      (extreme_chances(nodes, :arrived, :highest), extreme_chances(nodes, :arrived, :lowest))
    matters = List.filled_by(nodes.size, at => {
      nodes[at].choices.size > 1 and best.compare(at, 0, 1) != 0 and worst.compare(at, 1, 1) != 0
    })

    for case in Case.all {
      advice = advice_in(lines, case)
      advised = delivery.timetable.stops.map(stop => advice.row_for(stop.spot, stop.elapsed))
      followed = List.filled_by(nodes.size, at => {
        row = advised[at] else return nodes[at]
        choices = nodes[at].choices.filter(choice => action_names[choice.action] == row["decision"])
        expect choices.size == 1
        Node { choices }
      })

      for elsewhere in Extreme.all {
        expect extreme_chances(followed, :arrived, elsewhere).is_within(0, advice.chance)
      }

      is_visited = visited_stops(delivery, findings, case)
      expect is_visited[0]
      for at, _ in steps_from(followed, 0) {
        if advised[at] is some(row) {
          expect matters[at] or (has_many_times(row) and not is_visited[at])
        } else {
          expect not matters[at]
        }
      }

      if advice.rows.size > 1 and 0 < advice.chance.lower < certainty { mattered_count += 1 }
    }
  }

  expect mattered_count >= 20
}

// The random networks seldom join times, and never close an action between two levels where it's
// open.
test "a truck is in a row just if it has a decision to make, and is then told the right one" {
  case = each(Case.all)
  var joined_count = 0
  for seed in 0..400 {
    var rng = random.new(u64(seed))
    ridges = List.filled_by(6, _ => random_ridge(edit rng))
    trucks = List.filled_by(rng.between(3, 10), _ => (rng.below(5), rng.below(ridges.size)))
    report = render(findings_on(ridge_text(trucks, ridges), 1), false)
    advice = advice_in(lines_after(report, "within 6"), case)
    for (time, level) in trucks {
      ridge = ridges[level]
      (can_drive, can_detour) = (time + ridge.drive_hours <= 6, time + ridge.detour_hours <= 6)
      row = advice.row_for(Spot { place: 1, weather: 0, level }, time)
      decision = row.map(cells => copy cells["decision"])
      if ridge.detour == :open and can_drive != can_detour {
        expect decision == if can_drive == (case == :best) { "drive" } else { "detour" }
      } else {
        expect decision is none
      }
    }

    if advice.rows.any(row => has_many_times(row)) { joined_count += 1 }
  }

  expect joined_count >= 100
}

test "declaring each action in two parts changes no report" {
  set_time_limit(120s)
  for seed in 0..60 {
    delivery = random_delivery(seed)
    reports = [none, some(delivery.network.low + 1 + seed % 5)].map(split_level => {
      render(
        findings_on(delivery.network.text(split_level) + delivery.claim_text("> 0"), 10),
        false,
      )
    })

    expect reports[1] == reports[0]
  }
}

test "time changes no section or verdict on stranding" {
  set_time_limit(120s)
  claimed = `claim "a" under careful: safe >= 50% `
  for seed in 0..40 {
    var rng = random.new(u64(seed))
    network = random_network(edit rng)
    usual = render(findings_on(network.text() + claimed, 10), false)
    timed = network.with_times(edit rng).text() + claimed
    expect render(findings_on(timed, 10), false) == usual

    (sections, _) = usual.cut_text("Claims:")
    report = render(findings_on(timed + `claim "b": arrived within 2 > 0`, 10), false)
    expect report.starts_with(sections)
    expect report.contains(lines_after(usual, " undecided").join("\n"))
  }
}

test "a deadline's section counts toward the limit on states, once for all its claims" {
  set_time_limit(120s)
  for seed in 0..40 {
    delivery = random_delivery(seed)
    network = delivery.network
    text = network.text() + delivery.claim_text("> 0") + delivery.claim_text(">= 1")
    var total = on_the_road(delivery.timetable.nodes, 0).size
    for policy in 0..policy_names.size {
      total += on_the_road(network.nodes(policy), network.node_of(network.start)).size
    }

    expect render(findings_on(text, 10, total), false) == render(findings_on(text, 10), false)
    expect findings_on(text, 10, total - 1) fails _
  }
}

test "a deadline's rows sort by time, and don't span a level at which the trip is over" {
  text = """
    battery: 0..9 = 9
    var elapsed: 0..2 = 0
    action leave when elapsed == 0 \{
      20%: elapsed = 1, spend 10, use 5
      20%: elapsed = 1, spend 9, use 1
      20%: elapsed = 1, spend 9, use 2
      20%: elapsed = 1, spend 9, use 3
      20%: elapsed = 1, spend 9, use 4
    }
    action hurry when elapsed == 1 \{ 1: elapsed = 2 }
    action dawdle when elapsed == 1 \{ 1: elapsed = 2, spend 2 }
    arrived when elapsed == 2 or battery == 6
    claim "a": arrived within 10 > 0
    """
  expect lines_after(render(findings_on(text, 1), false), "within 10")[1..6] == [
    "  Best case: 100% chance of being on time",
    "    elapsed  elapsed  battery  decision",
    "    1        9        5        hurry",
    "    1        9        7..8     hurry",
    "    1        10       4        hurry",
  ]
}

test "a trip that starts at its end is on time, unless it's stranded there too" {
  text = `battery: 0..1 = 1 action wait { 1: spend 1 } arrived when battery == 1 `
    + `claim "a": arrived within 0 >= 100% `
  expect findings_on(text, 0).overall() == :passed
  expect findings_on(text + "stranded when battery == 1", 0).overall() == :failed
}

test "a slim chance of being on time is shown with the digits that its verdict needs" {
  text = """
    battery: 0..1 = 1
    action drive \{ 1/3000: use 1; 2999/3000: use 1, spend 1 }
    arrived when battery == 0
    claim "far": arrived within 0 > 0
    claim "near": arrived within 0 > 0.033333333%
    """
  report = render(findings_on(text, 1), true)
  expect lines_after(report, "PASS: far")[1].contains(" 0.0333333% to 0.0333334%, which meets")
  expect lines_after(report, "PASS: near")[1]
    .contains(" 0.0333333333% to 0.0333333334%, which meets")
}

test "times don't share rows that would give one truck two decisions" {
  // An emptier truck takes longer to charge, so one with 40 has time to at 20, but not at 30.
  text = """
    battery: 0..100 = 100
    var at: \{depot, fork, port} = depot
    action leave when at == depot \{
      25%: use 70, spend 20, at = fork
      25%: use 60, spend 20, at = fork
      25%: use 60, spend 30, at = fork
      25%: use 50, spend 30, at = fork
    }
    action drive when at == fork \{ 50%: use 30, at = port; 50%: use 60, at = port }
    action top_up when at == fork \{ 1: spend 100 - battery, charge 100, use 60, at = port }
    arrived when at == port
    claim "a": arrived within 80 > 0
    """
  expect lines_after(render(findings_on(text, 1), false), "within 80")[1..7] == [
    "  Best case: 75% chance of being on time",
    "    at    elapsed  battery  decision",
    "    fork  20       30       drive",
    "    fork  20       40       top_up",
    "    fork  30       40       drive",
    "    fork  30       50       top_up",
  ]
}

// These tests read the report on a random model as a planner would, and compare what it says with
// the exact chances in a plain graph of that model.
import random { Rng }
import ./bounds { certainty }
import ./declarations
import ./iteration { Case }
import ./mdp { Node }
import ./networks { Network, Spot, action_names, places, policy_names, random_network, weathers }
import ./oracle { Chances, extreme_chances }

const plenty = 100_000
const million = 1_000_000

fn findings_on(take text: Text, max_sweeps: Size, max_states: Size = plenty) -> Findings {
  checker.check(declarations.parse(text), max_sweeps, max_states)
}

// Reads the percentages in a line, such as "12.5%" or "1% to 2%".
fn bounds_in(line: Str) -> Bounds {
  chances = line.replace(",", "").words().filter_map(word => {
    (units, decimals) = (try word.strip_suffix("%")).cut('.')
    "{units}{(decimals else "").pad_end(16, '0')}".to_int()
  })

  Bounds { lower: chances[0], upper: chances[chances.size - 1] }
}

// What follows the first line that ends with this.
fn lines_after(text: Str, ending: Str) -> List<Text> {
  (_, some(rest)) = text.cut_text("{ending}\n") else panic("no line ends with {ending}")
  rest.lines().map(line => "{line}")
}

table Wording | words: Str {
  at_most     | "stranded <="
  below       | "stranded <"
  safe_enough | "safe >="
  safer       | "safe >"
}

data Asked { policy: Int, wording: Wording, millionths: Int }

fn Asked.text(self, title: Str) -> Text {
  under = if @policy == 0 { "" } else { "under {policy_names[@policy]}" }
  percent = "{@millionths / 10_000}.{(@millionths % 10_000).zero_pad(4)}%"
  "claim \"{title}\" {under}: {@wording.words} {percent}\n"
}

fn Asked.is_true_of(self, chance: Int) -> Bool {
  written = certainty / million * @millionths
  match @wording {
    :at_most => chance <= written
    :below => chance < written
    :safe_enough => certainty - chance >= written
    :safer => certainty - chance > written
  }
}

// Claims on or right beside a chance, under every policy and in every wording.
fn claims_near(chances: Chances, at: Int, edit rng: Rng) -> List<Asked> {
  chance = chances.parts[at].divide_to_float(chances.whole) else panic("a chance is finite")
  nearest = (chance * F64(million)).round().to_int_clamped(0, million)
  var claims = List<Asked>()
  for policy in 0..policy_names.size {
    for wording in Wording.all {
      limit = (nearest + rng.between(-1, 1)).clamp(0, million)
      millionths = if wording is :at_most | :below { limit } else { million - limit }
      claims.push(Asked { policy, wording, millionths })
    }
  }

  claims
}

test "each verdict follows the worst case of the claim's own policy, however the claim is worded" {
  set_time_limit(120s)
  max_sweeps = each(1, plenty)
  var seen = Set<(Wording, Verdict)>()
  for seed in 0..60 {
    var rng = random.new(u64(seed))
    network = random_network(edit rng)
    from = network.node_of(network.start)
    graphs = List.filled_by(policy_names.size, policy => network.nodes(policy))
    best = graphs.map(nodes => extreme_chances(nodes, :best))
    worst = graphs.map(nodes => extreme_chances(nodes, :worst))
    claims = (best + worst).flat_map(chances => claims_near(chances, from, edit rng))
    var text = network.text()
    for index, asked in claims { text += asked.text("claim {index}") }

    report = render(findings_on(text, max_sweeps), true)
    for index, asked in claims {
      lines = lines_after(report, ": claim {index}")
      shown = bounds_in(lines[1])
      expect worst[asked.policy].is_within(from, shown)
      expect best[asked.policy].is_within(from, bounds_in(lines[2]))
      if max_sweeps == plenty { expect shown.upper - shown.lower <= 2 * certainty / million }

      var verdict = Verdict.failed
      if asked.is_true_of(shown.lower) { verdict = :undecided }
      if asked.is_true_of(shown.upper) { verdict = :passed }
      expect report.contains("{verdict.label}: claim {index}\n")
      seen.add((asked.wording, verdict))
    }
  }

  expect seen.size == Wording.all.size * Verdict.all.size
}

fn section_on(policy: Int, report: Str) -> List<Text> {
  drivers = if policy == 0 { "choose freely" } else { "follow {policy_names[policy]}" }
  lines_after(report, "Drivers who {drivers}")
}

// A case as it's printed. Each row gives its cells by their headings.
data Advice { risk: Bounds, rows: List<Map<Text, Text>> }

fn advice_in(lines: [Text], case: Case) -> Advice {
  heading = if case == :best { "  Best case:" } else { "  Worst case:" }
  top = lines.find_where(line => line.starts_with(heading)) else panic("each case is shown")
  below = lines[top + 1..]
  size = below.find_where(line => not line.starts_with("    ") or line.contains("Warning"))
  cells = below[..size else below.size].map(line => line.words().map(word => "{word}"))
  rows = cells[1..].map(row => Map.of_pairs(List.filled_by(row.size, i => (cells[0][i], row[i]))))
  Advice { risk: bounds_in(lines[top]), rows }
}

fn covers(row: Map<Text, Text>, spot: Spot) -> Bool {
  ends = row["battery"].split_text("..").filter_map(end => end.to_int())
  row["at"] == places[spot.place]
    and row["weather"] == weathers[spot.weather]
    and ends[0] <= spot.level <= ends[ends.size - 1]
}

// The graph for a driver who does what the rows say, and anything at all where they're silent.
fn Advice.followed(self, network: Network, policy: Int) -> List<Node> {
  var nodes = network.nodes(policy)
  for at, spot in network.spots() {
    for row in @rows {
      if not covers(row, spot) { continue }
      choices = nodes[at].choices.filter(choice => action_names[choice.action] == row["decision"])
      expect choices.size == 1 and nodes[at].choices.size > 1
      nodes[at] = Node { choices }
    }
  }

  nodes
}

test "a driver who follows a case's rows runs the risk that's shown for it" {
  set_time_limit(120s)
  (case, max_sweeps) = (each(Case.all), each(1, plenty))
  var mattered_count = 0
  for seed in 0..110 {
    var rng = random.new(u64(seed))
    network = random_network(edit rng)
    from = network.node_of(network.start)
    report = render(findings_on(network.text(), max_sweeps), false)
    for policy in 0..policy_names.size {
      advice = advice_in(section_on(policy, report), case)
      nodes = advice.followed(network, policy)
      for elsewhere in Case.all {
        expect extreme_chances(nodes, elsewhere).is_within(from, advice.risk)
      }

      if advice.rows.size > 1 and 0 < advice.risk.lower < certainty { mattered_count += 1 }
    }
  }

  expect mattered_count >= 75
}

// The nodes that a trip can come to, and where it isn't over.
fn on_the_road(nodes: [Node], from: Int) -> List<Int> {
  var found: List<Int> = [from], done = 0
  while done < found.size {
    for choice in nodes[found[done]].choices {
      for outcome in choice.outcomes { found.push_unique(outcome.target) }
    }

    done += 1
  }

  found.filter(at => not nodes[at].choices.is_empty())
}

test "the counts of certain and avoidable states agree with the exact chances" {
  set_time_limit(120s)
  for seed in 0..150 {
    var rng = random.new(u64(seed))
    network = random_network(edit rng)
    policy = rng.below(policy_names.size)
    nodes = network.nodes(policy)
    (best, worst) = (extreme_chances(nodes, :best), extreme_chances(nodes, :worst))
    phrases = on_the_road(nodes, network.node_of(network.start)).map(at => {
      if worst.compare(at, 0, 1) == 0 { return "can't happen" }
      if best.compare(at, 0, 1) == 0 { return "avoidable" }
      if best.compare(at, 1, 1) == 0 { "is certain" } else { "isn't certain" }
    })

    report = render(findings_on(network.text(), 0), true)
    lines = section_on(policy, report)
    expect lines[0] == "  States on the road: {phrases.size}"
    for line in lines[1..5] {
      expect line.words().first() == "{phrases.count(phrase => line.contains(phrase))}"
    }
  }
}

test "a limit on states refuses just the models that pass it, and changes no report" {
  set_time_limit(120s)
  for seed in 0..60 {
    var rng = random.new(u64(seed))
    network = random_network(edit rng)
    text = network.text() + `claim "a" under careful: safe >= 50%`
    from = network.node_of(network.start)
    total = List
      .filled_by(policy_names.size, policy => on_the_road(network.nodes(policy), from))
      .sum(section => section.size)
    usual = render(findings_on(text, 10), false)
    for limit in [total, total + 1 + rng.below(20)] {
      expect render(findings_on(text, 10, limit), false) == usual
    }

    for limit in [0, rng.below(total), total - 1] { expect findings_on(text, 10, limit) fails _ }
  }
}

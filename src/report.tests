// These tests read the report on a random model as a planner would, and compare what it says with
// the exact chances in a plain graph of that model.
import random { Rng }
import ./bounds { certainty }
import ./declarations
import ./networks { policy_names, random_network }
import ./oracle { Chances, extreme_chances }

const plenty = 100_000
const million = 1_000_000

fn findings_on(take text: Text, max_sweeps: Size) -> Findings {
  checker.check(declarations.parse(text), max_sweeps)
}

// Reads the percentages in a line, such as "12.5%" or "1% to 2%".
fn bounds_in(line: Str) -> Bounds {
  chances = line.replace(",", "").words().filter_map(word => {
    (units, decimals) = (try word.strip_suffix("%")).cut('.')
    "{units}{(decimals else "").pad_end(16, '0')}".to_int()
  })

  Bounds { lower: chances[0], upper: chances[chances.size - 1] }
}

// What follows the first line that ends with this.
fn lines_after(text: Str, ending: Str) -> List<Str> {
  (_, some(rest)) = text.cut_text("{ending}\n") else panic("no line ends with {ending}")
  rest.lines()
}

table Wording | words: Str {
  at_most     | "stranded <="
  below       | "stranded <"
  safe_enough | "safe >="
  safer       | "safe >"
}

data Asked { policy: Int, wording: Wording, millionths: Int }

fn Asked.text(self, title: Str) -> Text {
  under = if @policy == 0 { "" } else { "under {policy_names[@policy]}" }
  percent = "{@millionths / 10_000}.{(@millionths % 10_000).zero_pad(4)}%"
  "claim \"{title}\" {under}: {@wording.words} {percent}\n"
}

fn Asked.is_true_of(self, chance: Int) -> Bool {
  written = certainty / million * @millionths
  match @wording {
    :at_most => chance <= written
    :below => chance < written
    :safe_enough => certainty - chance >= written
    :safer => certainty - chance > written
  }
}

// Claims on or right beside a chance, under every policy and in every wording.
fn claims_near(chances: Chances, at: Int, edit rng: Rng) -> List<Asked> {
  chance = chances.parts[at].divide_to_float(chances.whole) else panic("a chance is finite")
  nearest = (chance * F64(million)).round().to_int_clamped(0, million)
  var claims = List<Asked>()
  for policy in 0..policy_names.size {
    for wording in Wording.all {
      limit = (nearest + rng.between(-1, 1)).clamp(0, million)
      millionths = if wording is :at_most | :below { limit } else { million - limit }
      claims.push(Asked { policy, wording, millionths })
    }
  }

  claims
}

test "each verdict follows the worst case of the claim's own policy, however the claim is worded" {
  max_sweeps = each(1, plenty)
  var seen = Set<(Wording, Verdict)>()
  for seed in 0..60 {
    var rng = random.new(u64(seed))
    network = random_network(edit rng)
    from = network.node_of(network.start)
    graphs = List.filled_by(policy_names.size, policy => network.nodes(policy))
    best = graphs.map(nodes => extreme_chances(nodes, :best))
    worst = graphs.map(nodes => extreme_chances(nodes, :worst))
    claims = (best + worst).flat_map(chances => claims_near(chances, from, edit rng))
    var text = network.text()
    for index, asked in claims { text += asked.text("claim {index}") }

    report = render(findings_on(text, max_sweeps), true)
    for index, asked in claims {
      lines = lines_after(report, ": claim {index}")
      shown = bounds_in(lines[1])
      expect worst[asked.policy].is_within(from, shown)
      expect best[asked.policy].is_within(from, bounds_in(lines[2]))
      if max_sweeps == plenty { expect shown.upper - shown.lower <= 2 * certainty / million }

      var verdict = Verdict.failed
      if asked.is_true_of(shown.lower) { verdict = :undecided }
      if asked.is_true_of(shown.upper) { verdict = :passed }
      expect report.contains("{verdict.label}: claim {index}\n")
      seen.add((asked.wording, verdict))
    }
  }

  expect seen.size == Wording.all.size * Verdict.all.size
}

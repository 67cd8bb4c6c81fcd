// Claims to add to the random models in networks.tests.
import random { Rng }
import ./bounds { certainty }
import ./networks { Network, Timetable, policy_names, random_network }
import ./oracle { Chances }

pub const million = 1_000_000

fn under(policy: Int) -> Text {
  if policy == 0 { "" } else { "under {policy_names[policy]}" }
}

pub table Wording | words: Str {
  at_most         | "stranded <="
  below           | "stranded <"
  safe_enough     | "safe >="
  safer           | "safe >"
}

pub data Asked { policy: Int, wording: Wording, millionths: Int }

pub fn Asked.text(self, title: Str) -> Text {
  percent = "{@millionths / 10_000}.{(@millionths % 10_000).zero_pad(4)}%"
  "claim \"{title}\" {under(@policy)}: {@wording.words} {percent}\n"
}

pub fn Asked.is_true_of(self, chance: Int) -> Bool {
  written = certainty / million * @millionths
  match @wording {
    :at_most => chance <= written
    :below => chance < written
    :safe_enough => certainty - chance >= written
    :safer => certainty - chance > written
  }
}

pub fn nearest_millionths(chances: Chances, at: Int) -> Int {
  chance = chances.parts[at].divide_to_float(chances.whole) else panic("a chance is finite")
  (chance * F64(million)).round().to_int_clamped(0, million)
}

// Claims on or right beside a chance, under every policy and in every wording.
pub fn claims_near(chances: Chances, at: Int, edit rng: Rng) -> List<Asked> {
  nearest = nearest_millionths(chances, at)
  var claims = List<Asked>()
  for policy in 0..policy_names.size {
    for wording in Wording.all {
      limit = (nearest + rng.between(-1, 1)).clamp(0, million)
      millionths = if wording is :at_most | :below { limit } else { million - limit }
      claims.push(Asked { policy, wording, millionths })
    }
  }

  claims
}

// A random model whose outcomes take time, with one of its policies and a deadline.
pub data Delivery { network: Network, policy: Int, deadline: Int, timetable: Timetable }

pub fn random_delivery(seed: Int) -> Delivery {
  var rng = random.new(u64(seed))
  network = random_network(edit rng).with_times(edit rng)
  (policy, deadline) = (rng.below(policy_names.size), rng.below(5))
  Delivery { network, policy, deadline, timetable: network.timetable(policy, deadline) }
}

pub fn Delivery.claim_text(self, threshold: Str) -> Text {
  "claim \"{threshold}\" {under(@policy)}: arrived within {@deadline} {threshold}\n"
}

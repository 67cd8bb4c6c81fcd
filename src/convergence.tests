import ./bounds { certainty }
import ./mdp { Choice, Outcome }
import ./oracle { extreme_chances, large_mdp }
import ./samples { arrived, choosing, stranded }

fn starting_chances(nodes: [Node]) -> List<Bounds> {
  nodes.map(node => {
    if not node.choices.is_empty() { return Bounds.unknown() }
    Bounds.exactly(if node.fate == :stranded { certainty } else { 0 })
  })
}

fn with_choices(nodes: [Node]) -> List<Int> {
  List.filled_by(nodes.size, at => at).filter(at => not nodes[at].choices.is_empty())
}

// Each node gets a rest, which all but surely leads to another node. Any other choice may end the
// trip either way, so no driver can go on forever.
fn with_rests(seed: Int) -> List<Node> {
  var nodes = copy large_mdp(seed, 12).nodes
  road = with_choices(nodes)
  ends = List.filled_by(2, i => Outcome { target: nodes.size + i, weight: 1 })
  for index, at in road {
    onward = Outcome { target: road[(index + 1) % road.size], weight: 10.pow(seed % 19) }
    choices = nodes[at].choices.map(choice => Choice { ..choice, outcomes: choice.outcomes + ends })
    nodes[at] = Node {
      choices: choices + [Choice { action: 3, outcomes: [onward, ends[seed % 2]] }],
    }
  }

  nodes + [stranded(), arrived()]
}

// The decisions that are shown go by the driver's own bounds, so those mustn't change.
test "the driver's bounds are those of plain sweeps, and the others are true and no wider" {
  extreme = each(Extreme.all)
  var closer_count = 0
  for seed in 0..200 {
    nodes = with_rests(seed)
    exact = extreme_chances(nodes, :stranded, extreme)
    for max_sweeps in [0, 33, 70, 600] {
      var plain = starting_chances(nodes), quick = starting_chances(nodes)
      _ = tighten(edit plain, nodes, extreme, with_choices(nodes), max_sweeps)
      close_in(edit quick, nodes, extreme, with_choices(nodes), max_sweeps)
      for at, bounds in quick {
        expect exact.is_within(at, bounds)
        expect plain[at].lower <= bounds.lower and bounds.upper <= plain[at].upper
        expect if extreme == :lowest {
          bounds.upper == plain[at].upper
        } else {
          bounds.lower == plain[at].lower
        }
      }

      if quick != plain { closer_count += 1 }
    }
  }

  expect closer_count >= 50
}

// The best case at a depot with a road that risks 10%. A rest of two steps all but never leads to a
// road that's safer by `gain`.
fn depot_risk(gain: Int) -> Bounds {
  risk = certainty / 10
  nodes: List<Node> = [
    choosing([[(3, 9), (4, 1)], [(1, certainty), (2, 1)]]),
    choosing([[(0, 1)]]),
    choosing([[(3, certainty - risk + gain), (4, risk - gain)]]),
    arrived(),
    stranded(),
  ]
  var chances = starting_chances(nodes)
  close_in(edit chances, nodes, :lowest, [2, 1, 0], 1000)
  chances[0]
}

test "a rest that gains nothing leaves the chance exact" {
  expect depot_risk(each(0, -1, -certainty / 2)) == Bounds.exactly(certainty / 10)
}

test "a rest that gains less than a hair leaves the bounds close" {
  gain = each(1, 500, hair / 2)
  risk = depot_risk(gain)
  expect risk.upper == certainty / 10 and gain <= risk.upper - risk.lower <= hair
}

test "a rest that gains more isn't overlooked" {
  gain = each(2 * hair, certainty / 20)
  expect depot_risk(gain).lower <= certainty / 10 - gain
}

import ./oracle { large_mdp }
import ./samples { arrived, choosing, exact_extremes, random_mdp, stranded }

test "nodes that a driver can circle among become one, and the driver heads for its exit" {
  original = Mdp([
    choosing([[(2, 1)], [(0, 1)], [(1, 1)]]),
    choosing([[(0, 1)], [(2, 1), (3, 1)]]),
    arrived(),
    stranded(),
  ])
  collapsed = collapse(original)
  depot = collapsed.merged_into[0]
  expect collapsed.merged_into[1] == depot and collapsed.mdp.nodes[depot].choices.size == 2

  var strategy: Strategy = [none, none, none]
  strategy[depot] = 1
  expect collapsed.expand(original, strategy) == [2, 1, none, none]
}

test "collapsing keeps the worst case, and leaves no way to go on forever" {
  for seed in 0..500 {
    original = random_mdp(seed)
    collapsed = collapse(original)
    nodes = collapsed.mdp.nodes
    expect not collapsed.mdp.can_avoid(nodes.map(node => node.choices.is_empty())).has(true)

    (_, before) = exact_extremes(original.nodes, :stranded, 0)
    (_, after) = exact_extremes(nodes, :stranded, collapsed.merged_into[0])
    expect before.compare(after.part, after.whole) == 0
  }
}

// Whether the choices lead from one node to another, for each pair.
fn reach_in(choices: [List<Choice>]) -> List<List<Bool>> {
  List.filled_by(choices.size, from => {
    var is_reached = List.filled(choices.size, false), pending: List<Int> = [from]
    while pending.pop() is some(at) {
      if is_reached[at] { continue }
      is_reached[at] = true
      for choice in choices[at] {
        for outcome in choice.outcomes { pending.push(outcome.target) }
      }
    }

    is_reached
  })
}

// The same, by the choices that a driver can always come back from.
fn circling_in(choices: [List<Choice>]) -> List<List<Bool>> {
  reach = reach_in(choices)
  kept = List.filled_by(choices.size, at => {
    choices[at].filter(choice => choice.outcomes.all(outcome => reach[outcome.target][at]))
  })

  if kept == choices { reach } else { circling_in(kept) }
}

test "two nodes are merged just if a driver can circle between them forever" {
  var merged_count = 0
  for seed in 0..1000 {
    for original in [random_mdp(seed), large_mdp(seed)] {
      collapsed = collapse(original)
      for from, row in circling_in(original.nodes.map(node => node.choices)) {
        expect collapsed.merged_into.map(merged => merged == collapsed.merged_into[from]) == row
      }

      if collapsed.mdp.nodes.size < original.nodes.size { merged_count += 1 }
    }
  }

  expect merged_count >= 200
}

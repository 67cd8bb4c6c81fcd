import ./oracle { large_mdp }
import ./samples { arrived, choosing, exact_extremes, random_mdp, steps_from, stranded }

test "nodes that a driver can circle among become one, and the driver heads for its exit" {
  original = Mdp([
    choosing([[(2, 1)], [(0, 1)], [(1, 1)]]),
    choosing([[(0, 1)], [(2, 1), (3, 1)]]),
    arrived(),
    stranded(),
  ])
  collapsed = collapse(original)
  depot = collapsed.merged_into[0]
  expect collapsed.merged_into[1] == depot and collapsed.mdp.nodes[depot].choices.size == 2

  var strategy: Strategy = [none, none, none]
  strategy[depot] = 1
  expect collapsed.expand(original, strategy) == [2, 1, none, none]
}

test "collapsing keeps the worst case, and leaves no way to go on forever" {
  for seed in 0..500 {
    original = random_mdp(seed)
    collapsed = collapse(original)
    nodes = collapsed.mdp.nodes
    expect not collapsed.mdp.can_avoid(nodes.map(node => node.choices.is_empty())).has(true)

    (_, before) = exact_extremes(original.nodes, :stranded, 0)
    (_, after) = exact_extremes(nodes, :stranded, collapsed.merged_into[0])
    expect before.compare(after.part, after.whole) == 0
  }
}

// For each pair of nodes, whether a driver can get from one to the other by choices that there's
// always a way back from.
fn circling_in(nodes: [Node]) -> List<List<Bool>> {
  reach = List.filled_by(nodes.size, from => {
    steps = steps_from(nodes, from)
    List.filled_by(nodes.size, to => steps.has(to))
  })

  kept = List.filled_by(nodes.size, at => Node {
    ..nodes[at],
    choices: nodes[at].choices.filter(
      choice => choice.outcomes.all(each => reach[each.target][at])
    ),
  })

  if kept == nodes { reach } else { circling_in(kept) }
}

test "two nodes are merged just if a driver can circle between them forever" {
  var merged_count = 0
  for seed in 0..1000 {
    for original in [random_mdp(seed), large_mdp(seed)] {
      collapsed = collapse(original)
      for from, row in circling_in(original.nodes) {
        expect collapsed.merged_into.map(merged => merged == collapsed.merged_into[from]) == row
      }

      if collapsed.mdp.nodes.size < original.nodes.size { merged_count += 1 }
    }
  }

  expect merged_count >= 200
}

import ./samples { arrived, choosing, exact_extremes, random_mdp, stranded }

test "nodes that a driver can circle among become one, and the driver heads for its exit" {
  original = Mdp([
    choosing([[(2, 1)], [(0, 1)], [(1, 1)]]),
    choosing([[(0, 1)], [(2, 1), (3, 1)]]),
    arrived(),
    stranded(),
  ])
  collapsed = collapse(original)
  depot = collapsed.merged_into[0]
  expect collapsed.merged_into[1] == depot and collapsed.mdp.nodes[depot].choices.size == 2

  var strategy: Strategy = [none, none, none]
  strategy[depot] = 1
  expect collapsed.expand(original, strategy) == [2, 1, none, none]
}

test "collapsing keeps the worst case, and leaves no way to go on forever" {
  for seed in 0..500 {
    original = random_mdp(seed)
    collapsed = collapse(original)
    nodes = collapsed.mdp.nodes
    expect not collapsed.mdp.can_avoid(nodes.map(node => node.choices.is_empty())).has(true)

    (_, before) = exact_extremes(original.nodes, 0)
    (_, after) = exact_extremes(nodes, collapsed.merged_into[0])
    expect before.compare(after.part, after.whole) == 0
  }
}

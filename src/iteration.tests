import ./bounds { certainty }
import ./samples { arrived, choosing, stranded }

// The bounds at node 2, given the nodes from there on. Node 0 has arrived, and node 1 is stranded.
fn bounds_of(open: List<Node>, extreme: Extreme, max_sweeps: Size) -> Bounds {
  var chances = [Bounds.exactly(0), Bounds.exactly(certainty)] + open.map(_ => Bounds.unknown())
  group = List.filled_by(open.size, i => i + 2)
  _ = tighten(edit chances, [arrived(), stranded()] + open, extreme, group, max_sweeps)
  chances[2]
}

test "the best case takes the safest choice, and the worst the riskiest" {
  fork = choosing([[(0, 9), (1, 1)], [(0, 3), (1, 1)], [(0, 4), (1, 1)]])
  expect "{bounds_of([fork], :lowest, 1)}" == "10%"
  expect "{bounds_of([fork], :highest, 1)}" == "25%"
}

test "a retry loop is settled in one sweep, with each bound rounded outward" {
  retry = choosing([[(0, 2), (1, 1), (2, 1_000_000_000_000)]])
  expect bounds_of([retry], :highest, 1)
    == Bounds { lower: certainty / 3, upper: certainty / 3 + 1 }
}

test "each sweep of a longer loop tightens both bounds" {
  circuit: List<Node> = [choosing([[(0, 1), (1, 1), (3, 2)]]), choosing([[(2, 1)]])]
  expect "{bounds_of(circuit, :highest, 0)}" == "0% to 100%"
  expect "{bounds_of(circuit, :highest, 1)}" == "25% to 75%"
  expect "{bounds_of(circuit, :highest, 2)}" == "37.5% to 62.5%"
}

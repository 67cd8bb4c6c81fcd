// Finds the lowest and highest chance of arriving, which on a clock is the chance of being on time.
// It isn't one minus the chance of being stranded or late, since a trip may also never end.
import ./audit { Solution, is_right }
import ./bounds { certainty }
import ./iteration { Extreme }
import ./mdp {
  Choice, Mdp, Node, Outcome, Strategy, arrived_in, has_ends_swapped, is_in, is_trap, start,
}
import ./solver { Analysis }
import ./truth { Exact, drift, is_complete, part_at, picked }

// These are the driver's true chances of arriving. That of a truck that has arrived is one, and one
// that the driver can never bring there has none. Any other is the average over the outcomes of the
// driver's choice.
pub spec fn is_arrival_chance_of(exact: Exact, nodes: [Node], driver: [Size?]) -> Bool {
  exact.whole > 0
    and exact.parts.size == nodes.size
    and is_zero_where_hopeless(exact, nodes, driver)
    and every at, node in nodes {
      if node.choices.size == 0 {
        part_at(exact, at) == if node.is_stranded { 0 } else { certainty * exact.whole }
      } else {
        picked(driver, at, node) is some(choice) and drift(exact, at, choice.outcomes) == 0
      }
    }
}

spec fn is_zero_where_hopeless(exact: Exact, nodes: [Node], driver: [Size?]) -> Bool {
  every region: List<Bool> {
    if is_trap(region, nodes, arrived_in(nodes), driver) {
      every at in 0..nodes.size {
        if is_in(region, at) { part_at(exact, at) == 0 }
      }
    }
  }
}

// A driver who follows the strategy has a chance that's within the bounds. No driver's is below the
// bounds on the lowest, or above those on the highest.
spec fn bounds_arrival(solution: Solution, nodes: [Node], extreme: Extreme) -> Bool {
  is_complete(solution.strategy, nodes) and every driver: Strategy {
    every exact: Exact {
      if is_arrival_chance_of(exact, nodes, driver) {
        (if extreme == :lowest or driver == solution.strategy {
          solution.chance.lower * exact.whole <= part_at(exact, start)
        })
          and if extreme == :highest or driver == solution.strategy {
            part_at(exact, start) <= solution.chance.upper * exact.whole
          }
      }
    }
  }
}

pub spec fn is_arrival_analysis_of(analysis: Analysis, nodes: [Node]) -> Bool {
  bounds_arrival(analysis.lowest, nodes, :lowest)
    and bounds_arrival(analysis.highest, nodes, :highest)
}

// Its outlooks are on arriving too, so `certain` means that every driver is sure to arrive.
pub fn analyze(mdp: Mdp, max_sweeps: Size) -> Analysis {
  claim is_arrival_analysis_of(result, mdp.nodes)

  solver.analyze(mdp.with_ends_swapped(), max_sweeps)
}

// Claims about these chances would say nothing if none could meet `is_arrival_chance_of`. So here's
// one that does: on a road that's twice as likely to arrive as to be late, it's two thirds.
pub proof fn a_road_has_a_chance(nodes: [Node], road: Choice) {
  require nodes.size == 3, nodes[0].choices == [road], nodes[1].has_arrived(), nodes[2].is_stranded
  require road.outcomes == [Outcome { target: 1, weight: 2 }, Outcome { target: 2, weight: 1 }]

  claim is_arrival_chance_of(Exact { parts: [2 * certainty, 3 * certainty, 0], whole: 3 }, nodes, [
    some(0),
  ])
}

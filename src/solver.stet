// Finds the lowest and highest chance that a trip meets a fate, and a strategy that produces each.
// The graph settles the nodes whose chance is exactly 0 or 1, and iteration bounds the rest.
//
// A trip that never ends meets no fate, so one fate's chance can't be had from the others'.
import ./audit { Solution, is_right }
import ./bounds { Bounds, certainty }
import ./convergence
import ./end_components { Collapsed }
import ./iteration { Extreme }
import ./mdp { Fate, Mdp, Node, Strategy }
import ./outlook { Outlook, are_outlooks_of }

pub data Analysis { outlooks: List<Outlook>, lowest: Solution, highest: Solution }

pub fn Analysis.solution(self, extreme: Extreme) -> read Solution {
  match extreme {
    :lowest => @lowest
    :highest => @highest
  }
}

pub spec fn is_analysis_of(analysis: Analysis, nodes: [Node], fate: Fate) -> Bool {
  are_outlooks_of(analysis.outlooks, nodes, fate)
    and is_right(analysis.lowest, nodes, fate, :lowest)
    and is_right(analysis.highest, nodes, fate, :highest)
}

pub fn analyze(mdp: Mdp, fate: Fate, max_sweeps: Size) -> Analysis {
  // The outlooks are proved outright. The two solutions are right because each is audited on every
  // call.
  claim is_analysis_of(result, mdp.nodes, fate)

  outlooks = outlook.classify(mdp, fate)
  collapsed = end_components.collapse(mdp)
  lowest = solve_lowest(mdp, fate, collapsed, outlooks, max_sweeps)
  Analysis { outlooks, lowest, highest: solve_highest(mdp, fate, collapsed, max_sweeps) }
}

// A driver can avoid the fate in an end component, so none is left among the nodes that are open.
fn solve_lowest(
  mdp: Mdp,
  fate: Fate,
  collapsed: Collapsed,
  outlooks: [Outlook],
  max_sweeps: Size,
) -> Solution {
  claim is_right(result, mdp.nodes, fate, :lowest)

  settled = outlooks.map(each => settle(each is :avoidable | :impossible, each == :certain))
  chances = bound_the_rest(mdp, settled, :lowest, max_sweeps)
  var strategy = pick_choices(mdp, chances, :lowest)
  prefer_ending(mdp, fate, collapsed, edit strategy)
  audited(mdp, fate, :lowest, chances, strategy)
}

fn solve_highest(original: Mdp, fate: Fate, collapsed: Collapsed, max_sweeps: Size) -> Solution {
  claim is_right(result, original.nodes, fate, :highest)

  mdp = collapsed.mdp
  is_zero = mdp.cannot_reach(mdp.nodes.map(node => node.fate == fate))

  // Every trip in this graph stops, so a driver who always keeps some chance is sure of the fate.
  is_one = mdp.can_avoid(is_zero)
  settled = List.filled_by(mdp.nodes.size, at => settle(is_zero[at], is_one[at]))
  chances = bound_the_rest(mdp, settled, :highest, max_sweeps)
  strategy = collapsed.expand(original, pick_choices(mdp, chances, :highest))
  audited(original, fate, :highest, collapsed.merged_into.map(merged => chances[merged]), strategy)
}

fn audited(
  mdp: Mdp,
  fate: Fate,
  extreme: Extreme,
  chances: [Bounds],
  take strategy: Strategy,
) -> Solution {
  audit.confirm(mdp, fate, extreme, chances, strategy)
    else panic("the solver's answer failed its audit")
}

fn settle(is_zero: Bool, is_one: Bool) -> Bounds {
  if is_zero { return Bounds.exactly(0) }
  if is_one { Bounds.exactly(certainty) } else { Bounds.unknown() }
}

// Works back from the end of the trip, so that only the nodes on a loop need many sweeps.
fn bound_the_rest(
  mdp: Mdp,
  take chances: List<Bounds>,
  extreme: Extreme,
  max_sweeps: Size,
) -> List<Bounds> {
  is_open = chances.map(bounds => bounds.lower < bounds.upper)
  var groups = mdp.graph_of((at, _) => is_open[at]).strongly_connected_components().to_lists()
  groups.retain(group => is_open[group[0]])

  // Nodes are numbered as the trip comes to them, so this order carries a bound furthest in a
  // sweep.
  for edit group in groups { group.sort_by_int(at => -at) }
  for group in groups {
    // Most groups are a single node, which one sweep settles.
    if group.size == 1 {
      _ = iteration.tighten(edit chances, mdp.nodes, extreme, group, min(1, max_sweeps))
    } else {
      convergence.close_in(edit chances, mdp.nodes, extreme, group, max_sweeps)
    }
  }

  chances
}

// At each node, picks the choice that does best by the driver's own bound.
fn pick_choices(mdp: Mdp, chances: [Bounds], extreme: Extreme) -> Strategy {
  // Where that bound is still at 100% or 0%, it can't tell a slim chance from none. So from there
  // the driver heads for a node where it has moved.
  unmoved = extreme.own_bound(Bounds.unknown())
  has_moved = chances.map(bounds => extreme.own_bound(bounds) != unmoved)
  approach = mdp.head_for(has_moved, mdp.all_choices())
  List.filled_by(mdp.nodes.size, at => {
    if approach[at] is some(pick) { return pick }

    // The best choice is the one that moves it furthest.
    mdp.nodes[at].choices.find_max_by(choice => {
      (extreme.own_bound(iteration.chance_of_choice(chances, at, choice)) - unmoved).abs()
    })
  })
}

// Waiting forever avoids the fate, but it's poor advice. So wherever a driver can be sure to end
// the trip in another way, as by arriving where the fate is stranding, this picks the choices that
// do.
fn prefer_ending(mdp: Mdp, fate: Fate, collapsed: Collapsed, edit strategy: Strategy) {
  is_sure = collapsed.can_surely_end_without(fate)
  allowed = mdp.nodes.map(node => {
    node.choices.map(choice => choice.outcomes.all(outcome => is_sure[outcome.target]))
  })

  way_out = mdp.head_for(mdp.nodes.map(node => node.has_fate_other_than(fate)), allowed)
  for at, pick in way_out { strategy[at] = pick else strategy[at] }
}

// Finds the lowest and highest chance of being stranded on a trip, and a strategy that produces
// each. The graph settles the nodes whose chance is exactly 0 or 1, and iteration bounds the rest.
import ./audit { Solution, is_right }
import ./bounds { Bounds, certainty }
import ./end_components { Collapsed }
import ./iteration { Extreme }
import ./mdp { Mdp, Node, Strategy }
import ./outlook { Outlook, are_outlooks_of }
import ./shortcut

pub data Analysis { outlooks: List<Outlook>, lowest: Solution, highest: Solution }

pub fn Analysis.solution(self, extreme: Extreme) -> read Solution {
  match extreme {
    :lowest => @lowest
    :highest => @highest
  }
}

pub spec fn is_analysis_of(analysis: Analysis, nodes: [Node]) -> Bool {
  are_outlooks_of(analysis.outlooks, nodes)
    and is_right(analysis.lowest, nodes, :lowest)
    and is_right(analysis.highest, nodes, :highest)
}

pub fn analyze(mdp: Mdp, max_sweeps: Size) -> Analysis {
  // The outlooks are proved outright. The two solutions are right because each is audited on every
  // call.
  claim is_analysis_of(result, mdp.nodes)

  outlooks = outlook.classify(mdp)
  collapsed = end_components.collapse(mdp)
  lowest = solve_lowest(mdp, collapsed, outlooks, max_sweeps)
  Analysis { outlooks, lowest, highest: solve_highest(mdp, collapsed, max_sweeps) }
}

// A driver can stay safe in an end component, so none is left among the nodes that are at risk.
fn solve_lowest(mdp: Mdp, collapsed: Collapsed, outlooks: [Outlook], max_sweeps: Size) -> Solution {
  claim is_right(result, mdp.nodes, :lowest)

  settled = outlooks.map(each => settle(each is :avoidable | :impossible, each == :certain))
  chances = bound_the_rest(mdp, settled, :lowest, max_sweeps)
  var strategy = pick_choices(mdp, chances, :lowest)
  prefer_arriving(mdp, collapsed, edit strategy)
  audited(mdp, :lowest, chances, strategy)
}

fn solve_highest(original: Mdp, collapsed: Collapsed, max_sweeps: Size) -> Solution {
  claim is_right(result, original.nodes, :highest)

  mdp = collapsed.mdp
  is_safe = mdp.cannot_reach(mdp.nodes.map(node => node.is_stranded))

  // Every trip in this graph ends, so a driver who never becomes safe is sure to be stranded.
  is_lost = mdp.can_avoid(is_safe)
  settled = List.filled_by(mdp.nodes.size, at => settle(is_safe[at], is_lost[at]))
  chances = bound_the_rest(mdp, settled, :highest, max_sweeps)
  strategy = collapsed.expand(original, pick_choices(mdp, chances, :highest))
  audited(original, :highest, collapsed.merged_into.map(merged => chances[merged]), strategy)
}

fn audited(mdp: Mdp, extreme: Extreme, chances: [Bounds], take strategy: Strategy) -> Solution {
  audit.confirm(mdp, extreme, chances, strategy) else panic("the solver's answer failed its audit")
}

fn settle(is_safe: Bool, is_lost: Bool) -> Bounds {
  if is_safe { return Bounds.exactly(0) }
  if is_lost { Bounds.exactly(certainty) } else { Bounds.unknown() }
}

// Works back from the end of the trip, so that only the nodes on a loop need many sweeps.
fn bound_the_rest(
  mdp: Mdp,
  take chances: List<Bounds>,
  extreme: Extreme,
  max_sweeps: Size,
) -> List<Bounds> {
  is_open = chances.map(bounds => bounds.lower < bounds.upper)
  var groups = mdp.graph_of((at, _) => is_open[at]).strongly_connected_components().to_lists()
  groups.retain(group => is_open[group[0]])

  // Nodes are numbered as the trip comes to them, so this order carries a bound furthest in a
  // sweep.
  for edit group in groups { group.sort_by_int(at => -at) }
  for group in groups {
    shortcut.close_in(edit chances, mdp.nodes, extreme, group, max_sweeps)
  }

  chances
}

// The lowest chance goes by upper bounds and the highest by lower bounds. That keeps the strategy's
// own risk within the bounds, even if they're still far apart.
fn pick_choices(mdp: Mdp, chances: [Bounds], extreme: Extreme) -> Strategy {
  // Where that bound is still at 100% or 0%, it can't tell a slim chance from none. So from there
  // the driver heads for a node where it has moved.
  has_moved = chances.map(bounds => if extreme == :lowest {
    bounds.upper < certainty
  } else {
    bounds.lower > 0
  })

  approach = mdp.head_for(has_moved, mdp.all_choices())
  List.filled_by(mdp.nodes.size, at => {
    if approach[at] is some(pick) { return pick }
    options = mdp.nodes[at].choices.map(choice => iteration.chance_of_choice(chances, at, choice))
    match extreme {
      :lowest => options.find_min_by(bounds => bounds.upper)
      :highest => options.find_max_by(bounds => bounds.lower)
    }
  })
}

// Waiting forever is as safe as arriving, but it's poor advice. So wherever a driver can be sure to
// arrive, this picks the choices that do.
fn prefer_arriving(mdp: Mdp, collapsed: Collapsed, edit strategy: Strategy) {
  is_sure = collapsed.can_surely_arrive(mdp)
  allowed = mdp.nodes.map(node => {
    node.choices.map(choice => choice.outcomes.all(outcome => is_sure[outcome.target]))
  })

  way_home = mdp.head_for(mdp.nodes.map(node => node.has_arrived()), allowed)
  for at, pick in way_home { strategy[at] = pick else strategy[at] }
}

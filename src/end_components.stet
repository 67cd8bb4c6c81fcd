// An end component is a set of nodes in which a driver can stay forever, and get from any one to
// any other, as by waiting at a depot. For the highest chance, its nodes would hold each other's
// upper bounds at one. They all have the chance of its likeliest way out, so each component is
// merged into one node.
import graph { Components }
import ./mdp { Choice, ChoiceFlags, ChoiceId, Fate, Mdp, Node, Outcome, Strategy }

// A component that has no way out becomes a node with no choices and no fate.
pub type Collapsed {
  pub readonly mdp: Mdp,                // It has no end components, so every trip in it stops.
  pub readonly merged_into: List<u32>,  // for each original node, its node in `mdp`
  exits: List<List<ChoiceId>>,          // for each choice in `mdp`, the original one
  stays_inside: ChoiceFlags,
}

pub fn collapse(original: Mdp) -> Collapsed {
  (components, stays_inside) = find_components(original)
  labels = components.labels
  var nodes = List.filled(components.count, Node {})
  var exits = List.filled(components.count, List<ChoiceId>())
  for at, node in original.nodes {
    merged = labels[at]
    if node.fate is not none { nodes[merged] = node }
    for index, choice in node.choices {
      if not may_leave(choice, merged, labels) { continue }
      outcomes =
        choice.outcomes.map(outcome => Outcome { ..outcome, target: labels[outcome.target] })
      nodes[merged].choices.push(Choice { action: choice.action, outcomes })
      exits[merged].push(ChoiceId { node: at, index })
    }
  }

  Collapsed { mdp: Mdp(nodes), merged_into: labels, exits, stays_inside }
}

// Turns a strategy for the collapsed graph into one for the original, with the same chance. Inside
// a component, the driver heads for the exit that was picked.
pub fn Collapsed.expand(self, original: Mdp, strategy: Strategy) -> Strategy {
  var picked: Strategy = List.filled(original.nodes.size, none)
  for merged, pick in strategy {
    exit = @exits[merged][pick else continue]
    picked[exit.node] = exit.index
  }

  approach = original.head_for(picked.map(pick => pick is not none), @stays_inside)
  List.filled_by(original.nodes.size, at => {
    if original.nodes[at].choices.is_empty() { return none }
    has_no_exit = @exits[@merged_into[at]].is_empty()  // Then one choice is as good as another.
    if has_no_exit { 0 } else { picked[at] else approach[at] }
  })
}

// Flags the original nodes from which some driver is sure to end the trip with another fate. Every
// trip in the collapsed graph stops, so it's enough to avoid all the other places where one can.
pub fn Collapsed.can_surely_end_without(self, fate: Fate) -> List<Bool> {
  is_unwanted =
    @mdp.nodes.map(node => node.choices.is_empty() and not node.has_fate_other_than(fate))
  is_sure = @mdp.can_avoid(is_unwanted)
  @merged_into.map(merged => is_sure[merged])
}

// Returns the largest end components, with each other node as a component of its own, and the
// choices that move about inside them.
fn find_components(mdp: Mdp) -> (Components, ChoiceFlags) {
  var stays_inside = mdp.all_choices(), max_pocket: Size = 1
  loop {
    components =
      mdp.graph_of((at, index) => stays_inside[at][index]).strongly_connected_components()
    changed = drop_leaving_choices(mdp, components.labels, edit stays_inside)
    if changed.is_empty() { return (components, stays_inside) }

    // A round may split off just one place to wait, of thousands in a row, so the small ones are
    // followed up here. Few can be larger than the square root, and those are left to the rounds.
    mdp.seal_pockets(changed, max_pocket, edit stays_inside)
    max_pocket = min(2 * max_pocket, mdp.nodes.size.isqrt())
  }
}

// Returns the nodes that had any.
fn drop_leaving_choices(mdp: Mdp, labels: [u32], edit stays_inside: ChoiceFlags) -> Set<Size> {
  var changed = Set<Size>()
  for at, node in mdp.nodes {
    for index, choice in node.choices {
      if not stays_inside[at][index] or not may_leave(choice, labels[at], labels) { continue }
      stays_inside[at][index] = false
      changed.add(at)
    }
  }

  changed
}

fn may_leave(choice: Choice, component: u32, labels: [u32]) -> Bool {
  choice.outcomes.any(outcome => labels[outcome.target] != component)
}

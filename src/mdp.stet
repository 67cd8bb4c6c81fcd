// The state graph, as a Markov decision process: at each node the driver makes a choice, and then
// chance picks one of that choice's outcomes. The searches here ignore how likely an outcome is.
import graph { Graph }
import ./fraction { Positive }

pub const start = 0  // Every trip begins at this node.

// An outcome's probability is its share of the choice's total weight.
pub data Outcome { target: Size, weight: Positive }
pub data Choice { action: Size, outcomes: List<Outcome> }

// A trip ends at a node that has no choices.
pub data Node { choices: List<Choice> = [], is_stranded: Bool = false }
  where not is_stranded or choices.is_empty()

pub data ChoiceId { node: Size, index: Size }

// For each node, the index of the choice to make there, if one has been picked.
pub type Strategy = List<Size?>

// For each node, a flag for each of its choices.
pub type ChoiceFlags = List<List<Bool>>

pub type Mdp {
  pub readonly nodes: List<Node>,
  sources: List<List<ChoiceId>>,  // for each node, the choices that may lead to it
}

pub fn Node.has_arrived(self) -> Bool { @choices.is_empty() and not @is_stranded }

pub fn Mdp.new(take nodes: List<Node>) -> Mdp {
  var sources = List.filled(nodes.size, List<ChoiceId>())
  for at, node in nodes {
    for index, choice in node.choices {
      for outcome in choice.outcomes { sources[outcome.target].push(ChoiceId { node: at, index }) }
    }
  }

  Mdp { nodes, sources }
}

// The graph of the choices that pass `should_keep`, which is given a node and a choice's index.
pub fn Mdp.graph_of(self, should_keep: fn(Int, Int) -> Bool) -> Graph {
  Graph.filled_by(@nodes.size, (edit edges, at) => {
    for index, choice in @nodes[at].choices {
      if not should_keep(at, index) { continue }
      for outcome in choice.outcomes { edges.add(outcome.target) }
    }
  })
}

pub fn Mdp.graph(self) -> Graph { @graph_of((_, _) => true) }

// Flags the nodes from which some driver has some chance of reaching a target.
pub fn Mdp.can_reach(self, is_target: [Bool]) -> List<Bool> { @graph().ancestors(is_target) }

// Flags the nodes from which some driver is sure never to reach a target.
pub fn Mdp.can_avoid(self, is_target: [Bool]) -> List<Bool> {
  var allowed = List<List<Bool>>(), targets = List<Size>()
  for at, node in @nodes {
    allowed.push(List.filled(node.choices.size, not is_target[at]))
    if is_target[at] { targets.push(at) }
  }

  @cut_off(targets, edit allowed)
  List.filled_by(@nodes.size, at => {
    not is_target[at] and (allowed[at].is_empty() or allowed[at].has(true))
  })
}

// Flags every choice but those that only stay put. With those left out, `cut_off` can follow a
// chain of nodes to its end, even if a driver could wait at each of them.
pub fn Mdp.moving_choices(self) -> ChoiceFlags {
  List.filled_by(@nodes.size, at => {
    @nodes[at].choices.map(choice => choice.outcomes.any(outcome => outcome.target != at))
  })
}

// Disallows each choice that may lead to one of these nodes. A node that loses its last choice is
// cut off in turn.
pub fn Mdp.cut_off(self, take pending: List<Size>, edit allowed: ChoiceFlags) {
  while pending.pop() is some(target) {
    for source in @sources[target] {
      if not allowed[source.node][source.index] { continue }
      allowed[source.node][source.index] = false
      if not allowed[source.node].has(true) { pending.push(source.node) }
    }
  }
}

// At each node that can reach a target by allowed choices, picks the one that starts a shortest way
// there. It picks none at the targets themselves.
pub fn Mdp.head_for(self, is_target: [Bool], allowed: ChoiceFlags) -> Strategy {
  var strategy: Strategy = List.filled(@nodes.size, none), pending = Deque<Size>()
  for at in 0..@nodes.size {
    if is_target[at] { pending.push_back(at) }
  }

  while pending.pop_front() is some(target) {
    for ChoiceId { node, index } in @sources[target] {
      if is_target[node] or strategy[node] is not none or not allowed[node][index] { continue }
      strategy[node] = index
      pending.push_back(node)
    }
  }

  strategy
}

// Flags the nodes that a driver who follows the strategy may come to.
pub fn Mdp.visited_by(self, strategy: Strategy) -> List<Bool> {
  @graph_following(strategy).descendants(List.filled_by(@nodes.size, at => at == start))
}

// Whether a driver who follows the strategy has some chance of neither arriving nor being stranded.
pub fn Mdp.may_never_end(self, strategy: Strategy) -> Bool {
  moves = @graph_following(strategy)
  can_end = moves.ancestors(@nodes.map(node => node.choices.is_empty()))
  moves.shortest_path(start, at => not can_end[at]) is not none
}

fn Mdp.graph_following(self, strategy: Strategy) -> Graph {
  @graph_of((at, index) => strategy[at] == index)
}

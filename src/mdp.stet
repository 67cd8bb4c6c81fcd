// The state graph, as a Markov decision process: at each node the driver makes a choice, and then
// chance picks one of that choice's outcomes. The searches here ignore how likely an outcome is.
part mdp_terms

import graph { Graph }
import ./fraction { Positive }

pub const start = 0  // Every trip begins at this node.

// An outcome's probability is its share of the choice's total weight.
pub data Outcome { target: Size, weight: Positive }
pub data Choice { action: Size, outcomes: List<Outcome> }

// How a trip ends. Only a deadline's graph has late trucks, and any that arrives there is on time.
pub type Fate = arrived | stranded | late

// A trip stops at a node that has no choices, and only such a node has a fate.
pub data Node { choices: List<Choice> = [], fate: Fate? = none }
  where fate is none or choices.is_empty()

pub data ChoiceId { node: Size, index: Size }

// For each node, the index of the choice to make there, if one has been picked.
pub type Strategy = List<Size?>

// For each node, a flag for each of its choices.
pub type ChoiceFlags = List<List<Bool>>

pub type Mdp {
  pub readonly nodes: List<Node>,
  sources: List<List<ChoiceId>>,  // for each node, the choices that may lead to it
}
  claim @sources.size == @nodes.size and are_sources(@sources, @nodes)
  claim every at, node in @nodes { lists_choices(@sources, at, node.choices) }

// A region is a flag for each node.
pub spec fn is_in(region: [Bool], at: Int) -> Bool { region.get(at) == true }

pub spec fn ending_in(nodes: [Node], fate: Fate) -> [Bool] { nodes.map(node => node.fate == fate) }

pub spec fn is_part_of(region: [Bool], larger: [Bool]) -> Bool {
  every at, flag in larger { flag or not is_in(region, at) }
}

pub spec fn keeps_to(choice: Choice, region: [Bool]) -> Bool {
  every outcome in choice.outcomes { is_in(region, outcome.target) }
}

// Where a strategy has no pick, the driver may make any choice.
pub spec fn permits(strategy: [Size?], at: Int, index: Int) -> Bool {
  if strategy.get(at) is some(some(pick)) { pick == index } else { true }
}

// A region that has no target in it, and that no driver who follows the strategy can leave.
pub spec fn is_trap(region: [Bool], nodes: [Node], is_target: [Bool], strategy: [Size?]) -> Bool {
  every at, node in nodes {
    if is_in(region, at) {
      not is_in(is_target, at) and every index, choice in node.choices {
        if permits(strategy, at, index) { keeps_to(choice, region) }
      }
    }
  }
}

// From every node, some choices and some luck lead to an end. Otherwise the nodes that a trip could
// go on to would be a trap with no end in it.
pub spec fn can_always_end(nodes: [Node]) -> Bool {
  every region: List<Bool> {
    if is_trap(region, nodes, nodes.map(node => node.choices.size == 0), []) {
      every at in 0..nodes.size { not is_in(region, at) }
    }
  }
}

// A region that has no target in it, and that some driver never leaves.
pub spec fn is_haven(region: [Bool], nodes: [Node], is_target: [Bool]) -> Bool {
  every at, node in nodes {
    if is_in(region, at) {
      not is_in(is_target, at)
        and (node.choices.size == 0 or any choice in node.choices { keeps_to(choice, region) })
    }
  }
}

pub spec fn is_largest_trap(
  trap: [Bool],
  nodes: [Node],
  is_target: [Bool],
  strategy: [Size?],
) -> Bool {
  trap.size == nodes.size
    and is_trap(trap, nodes, is_target, strategy)
    and every other: List<Bool> {
      if is_trap(other, nodes, is_target, strategy) { is_part_of(other, trap) }
    }
}

pub spec fn is_largest_haven(haven: [Bool], nodes: [Node], is_target: [Bool]) -> Bool {
  haven.size == nodes.size and is_haven(haven, nodes, is_target) and every other: List<Bool> {
    if is_haven(other, nodes, is_target) { is_part_of(other, haven) }
  }
}

pub fn Node.has_fate_other_than(self, fate: Fate) -> Bool { @fate is some(own) and own != fate }

pub fn count_on_the_road(nodes: [Node]) -> Size { nodes.count(node => not node.choices.is_empty()) }

pub fn Mdp.new(take nodes: List<Node>) -> Mdp {
  claim result.nodes == old nodes

  var sources = List.filled(nodes.size, List<ChoiceId>())
  for at, node in nodes {
    // Each choice so far is listed at every node that it may lead to.
    invariant every done in 0..at { lists_choices(sources, done, nodes[done].choices) }

    for index, choice in node.choices {
      for outcome in choice.outcomes { sources[outcome.target].push(ChoiceId { node: at, index }) }
    }
  }

  Mdp { nodes, sources }
}

// The graph of the choices that pass `should_keep`, which is given a node and a choice's index.
pub fn Mdp.graph_of(self, should_keep: fn(Int, Int) -> Bool) -> Graph {
  Graph.filled_by(@nodes.size, (edit edges, at) => {
    for index, choice in @nodes[at].choices {
      if not should_keep(at, index) { continue }
      for outcome in choice.outcomes { edges.add(outcome.target) }
    }
  })
}

// Flags the nodes from which no driver who follows the strategy has any chance of reaching a
// target.
pub fn Mdp.cannot_reach(self, is_target: [Bool], strategy: [Size?] = []) -> List<Bool> {
  require is_target.size == @nodes.size
  claim is_largest_trap(result, @nodes, is_target, strategy)

  var is_clear = List.filled(@nodes.size, true), pending = List<Size>()
  for at in 0..@nodes.size {
    invariant every done in 0..at {
      if is_target[done] { pending.has(done) }
    }

    if is_target[at] { pending.push(at) }
  }

  while pending.pop() is some(target) {
    invariant every at, flag in is_target {
      if flag { is_due(at, is_clear, pending) }
    }

    invariant every at, ids in @sources {
      is_clear[at] or are_due(ids, strategy, is_clear, pending)
    }

    invariant every region: List<Bool> {
      if is_trap(region, @nodes, is_target, strategy) {
        is_part_of(region, is_clear) and every each in pending { not is_in(region, each) }
      }
    }

    if not is_clear[target] { continue }
    is_clear[target] = false
    for count, source in @sources[target] {
      invariant every at, ids in @sources {
        at == target or is_clear[at] or are_due(ids, strategy, is_clear, pending)
      }

      invariant are_due(@sources[target][..count], strategy, is_clear, pending)

      if strategy.get(source.node) is some(some(pick)) and pick != source.index { continue }
      if is_clear[source.node] { pending.push(source.node) }
    }
  }

  is_clear
}

// The first node from which no choices and no luck lead to an end.
pub fn Mdp.first_endless(self) -> Size? {
  claim (result is none) == can_always_end(@nodes)

  @cannot_reach(@nodes.map(node => node.choices.is_empty())).find(true)
}

// Flags the nodes from which some driver is sure never to reach a target.
pub fn Mdp.can_avoid(self, is_target: [Bool]) -> List<Bool> {
  claim is_largest_haven(result, @nodes, is_target)

  var allowed = List<List<Bool>>(), targets = List<Size>()
  for at, node in @nodes {
    invariant allowed.size == at
    invariant every done, flags in allowed {
      flags.size == @nodes[done].choices.size
        and every flag in flags { flag != is_in(is_target, done) }
    }

    invariant every done in 0..at {
      if is_in(is_target, done) { targets.has(done) }
    }

    invariant every target in targets { target < at and is_in(is_target, target) }

    allowed.push(List.filled(node.choices.size, not is_target[at]))
    if is_target[at] { targets.push(at) }
  }

  @cut_off(targets, edit allowed)
  prove every at, node in @nodes {
    every index, choice in node.choices {
      if is_allowed(allowed, at, index) {
        every outcome in choice.outcomes {
          not is_in(is_target, outcome.target)
            and (@nodes[outcome.target].choices.size == 0 or has_choice(allowed, outcome.target))
        }
      }
    }
  }

  List.filled_by(@nodes.size, at => {
    not is_target[at] and (allowed[at].is_empty() or allowed[at].has(true))
  })
}

// Disallows each choice that may lead to one of these nodes. A node that loses its last choice is
// cut off in turn.
fn Mdp.cut_off(self, take pending: List<Size>, edit allowed: ChoiceFlags) {
  claim is_narrower(allowed, old allowed)
  claim every at, ids in @sources {
    if is_cut(at, old pending, old allowed, allowed) { are_barred(ids, allowed) }
  }

  claim every region: List<Bool> {
    if can_stay(region, @nodes, old pending, old allowed) { can_stay(region, @nodes, [], allowed) }
  }

  var counts = allowed.map(flags => flags.count(flag => flag))
  while pending.pop() is some(target) {
    invariant are_counts(counts, allowed)

    // A node that's been cut off is pending until every choice that leads to it is disallowed.
    invariant every at, ids in @sources {
      if is_cut(at, old pending, old allowed, allowed) {
        pending.has(at) or are_barred(ids, allowed)
      }
    }

    invariant every region: List<Bool> {
      if can_stay(region, @nodes, old pending, old allowed) {
        can_stay(region, @nodes, pending, allowed)
      }
    }

    for count, source in @sources[target] {
      invariant are_counts(counts, allowed)
      invariant are_barred(@sources[target][..count], allowed)
      invariant every at, ids in @sources {
        if at != target and is_cut(at, old pending, old allowed, allowed) {
          pending.has(at) or are_barred(ids, allowed)
        }
      }

      if not allowed[source.node][source.index] { continue }
      allowed[source.node][source.index] = false
      counts[source.node] -= 1
      if counts[source.node] == 0 { pending.push(source.node) }
    }
  }
}

pub fn Mdp.all_choices(self) -> ChoiceFlags {
  @nodes.map(node => List.filled(node.choices.size, true))
}

// A pocket is a set of nodes that no allowed choice leads out of. This looks for a small one from
// each pending node, and disallows the choices that lead into it. Their nodes are pending in turn.
pub fn Mdp.seal_pockets(self, take pending: Set<Size>, max_size: Size, edit allowed: ChoiceFlags) {
  while not pending.is_empty() {
    from = pending.key_at(pending.size - 1)
    pending.swap_remove(from)
    pocket = @pocket_from(from, max_size, allowed) else continue
    for member in pocket {
      pending.swap_remove(member)
      for ChoiceId { node, index } in @sources[member] {
        if not allowed[node][index] or pocket.has(node) { continue }
        allowed[node][index] = false
        pending.add(node)
      }
    }
  }
}

// The nodes that allowed choices lead to from this one, unless there are more than `max_size`.
fn Mdp.pocket_from(self, from: Size, max_size: Size, allowed: ChoiceFlags) -> Set<Size>? {
  var found = Set.of([from]), done = 0
  while done < found.size {
    at = found.key_at(done)
    done += 1
    for index, choice in @nodes[at].choices {
      if not allowed[at][index] { continue }
      for outcome in choice.outcomes { found.add(outcome.target) }
      if found.size > max_size { return none }
    }
  }

  found
}

// At each node that can reach a target by allowed choices, picks the one that starts a shortest way
// there. It picks none at the targets themselves.
pub fn Mdp.head_for(self, is_target: [Bool], allowed: ChoiceFlags) -> Strategy {
  var strategy: Strategy = List.filled(@nodes.size, none), pending = Deque<Size>()
  for at in 0..@nodes.size {
    if is_target[at] { pending.push_back(at) }
  }

  while pending.pop_front() is some(target) {
    for ChoiceId { node, index } in @sources[target] {
      if is_target[node] or strategy[node] is not none or not allowed[node][index] { continue }
      strategy[node] = index
      pending.push_back(node)
    }
  }

  strategy
}

// Flags the nodes that a driver who follows the strategy may come to.
pub fn Mdp.visited_by(self, strategy: Strategy) -> List<Bool> {
  @graph_following(strategy).descendants(List.filled_by(@nodes.size, at => at == start))
}

// Whether a driver who follows the strategy has some chance of going on forever.
pub fn Mdp.may_never_end(self, strategy: Strategy) -> Bool {
  moves = @graph_following(strategy)
  can_end = moves.ancestors(@nodes.map(node => node.choices.is_empty()))
  moves.shortest_path(start, at => not can_end[at]) is not none
}

fn Mdp.graph_following(self, strategy: Strategy) -> Graph {
  @graph_of((at, index) => strategy[at] == index)
}

// Builds the graph of all the states that a trip can come to.
import ./fraction { Whole }
import ./mdp { Choice, Mdp, Node, Outcome, can_always_end, count_on_the_road, start }
import ./meaning {
  are_allowed, follow, has_odds_of, has_right_targets, has_shares, is_graph_of, is_initial,
  is_node_for, possible_branches,
}
import ./model { Action, Model, Policy, Variable, is_banned, is_met }
import ./refusals
import ./state { State, fits, is_in_range }
import ./state_limit { StateCount, Tally, is_on_the_road, is_tally_of, is_up_to_date, road_flags }

// Each state has the position of its node.
pub data StateSpace { states: Set<State>, mdp: Mdp }

// The search is breadth first, so a mistake comes with a shortest trip that meets it. The
// `earlier_count` states on the road in earlier sections count toward `max_states` too.
pub fn explore(
  model: Model,
  policy: Policy,
  max_states: StateCount,
  earlier_count: StateCount,
) -> StateSpace {
  require earlier_count <= max_states

  // In every state, the battery and each other variable are within their declared ranges.
  claim if succeeds { all_in_range(result.states, model.variables) }

  // The graph has just the choices that the policy allows, each with its action's exact
  // probabilities and effects.
  claim if succeeds { is_graph_of(result.mdp.nodes, result.states, model, policy) }
  claim if succeeds and model.arrived_when.size > 0 { can_always_end(result.mdp.nodes) }
  claim if succeeds {
    earlier_count + count_on_the_road(result.mdp.nodes) <= max_states
  }

  var states = Set<State>()
  var nodes = List<Node>()
  var tally = Tally { room: max_states - earlier_count }
  states.put(State.initial(model.variables))
  while nodes.size < states.size {
    // Without the first of these, the proof takes a long search.
    invariant states.size > 0 and is_initial(states.key_at(start), model.variables)
    invariant nodes.size <= states.size
    invariant every at, node in nodes { is_node_for(node, states.key_at(at), model, policy) }
    invariant every at, node in nodes {
      has_right_targets(node.choices, states.key_at(at), model, states)
    }

    invariant nodes.map(node => node.choices.size > 0) == road_flags(model, states, nodes.size)
    invariant is_tally_of(tally, model, states) and tally.room == max_states - earlier_count
    invariant nodes.size < states.size or is_up_to_date(tally, states)

    // A state counts as soon as it's found, since far more may be waiting than have nodes.
    if not tally.catch_up(model, states) {
      fail refusals.too_large(model.variables, states, tally.seen, max_states)
    }

    state = copy states.key_at(nodes.size)
    node = expand(model, policy, state, edit states) catch mistake {
      fail refusals.with_trip(mistake, model, states, nodes)
    }

    nodes.push(node)
  }

  mdp = Mdp(nodes)

  // A truck that's parked for good would count as safe, so it could make a claim pass.
  if not model.arrived_when.is_empty() and mdp.first_endless() is some(at) {
    fail refusals.with_trip(refusals.no_way_to_end(policy), model, states, mdp.nodes[..at])
  }

  StateSpace { states, mdp }
}

// Makes a state's node, and adds the states that it leads to.
fn expand(model: Model, policy: Policy, state: State, edit states: Set<State>) -> Node {
  claim if is_in_range(state, model.variables) and all_in_range(old states, model.variables) {
    all_in_range(states, model.variables)
  }

  claim if succeeds { is_node_for(result, state, model, policy) }
  claim if succeeds { has_right_targets(result.choices, state, model, states) }
  claim if succeeds { (result.choices.size > 0) == is_on_the_road(model, state) }
  claim extends(states, old states)

  :running(values) = state else return Node { fate: if state == :late { :late } else { :stranded } }
  if model.fate_at(values) is some(fate) { return Node { fate } }

  var choices = List<Choice>()
  allowed = allowed_actions(model, policy, values)
  for index, action in allowed {
    invariant choices.map(choice => choice.action) == allowed[..index]
    invariant every choice in choices {
      model.actions.get(choice.action) is some(taken)
        and has_odds_of(choice.outcomes, taken, values)
    }

    outcomes = outcomes_of(model.actions[action], values, model, edit states)
    choices.push(Choice { action, outcomes })
  }

  Node { choices }
}

// The positions of the actions that the driver can choose from.
fn allowed_actions(model: Model, policy: Policy, values: [Whole]) -> List<Size> {
  // A dead end would count as a safe arrival, so a forgotten action could make a claim pass.
  claim if succeeds { result.size > 0 }
  claim if succeeds { are_allowed(result, model, policy, values) }

  var allowed = List<Size>()
  open = open_actions(model, values)
  for done, at in open {
    invariant every index, action in model.actions {
      allowed.has(index) == (open[..done].has(index) and not is_banned(action, policy, values))
    }

    if not policy.forbids(model.actions[at], values) { allowed.push(at) }
  }

  if allowed.is_empty() { fail refusals.no_action(policy) }
  allowed
}

fn open_actions(model: Model, values: [Whole]) -> List<Size> {
  claim if succeeds {
    every index, action in model.actions { result.has(index) == is_met(action.condition, values) }
  }

  var open = List<Size>()
  for index, action in model.actions {
    if not action.is_open(values) { continue }
    if open.any(other => model.actions[other].name == action.name) {
      fail refusals.open_twice(action)
    }

    open.push(index)
  }

  open
}

fn outcomes_of(
  action: Action,
  values: [Whole],
  model: Model,
  edit states: Set<State>,
) -> List<Outcome> {
  claim if fits(values, model.variables) and all_in_range(old states, model.variables) {
    all_in_range(states, model.variables)
  }

  claim if succeeds { has_odds_of(result, action, values) }
  claim if succeeds {
    follow(result, possible_branches(action.branches, values), values, model, states)
  }

  claim extends(states, old states)

  var outcomes = List<Outcome>()
  weights = action.weights(values)

  // A list would otherwise have room for several, which spreads the graph out and slows its
  // searches.
  if weights.size == 1 { outcomes.reserve_exact(1) }
  for index, weight in weights {
    spec done = possible_branches(action.branches[..index], values)

    invariant outcomes.sum(outcome => outcome.weight) == weights[..index].sum()
    invariant has_shares(outcomes, done, values, weights.sum())
    invariant follow(outcomes, done, values, model, states)

    if weight == 0 { continue }
    next = State.after(values, action.branches[index].effects, model)
    target = states.position(next) else states.size
    if target == states.size { states.put(next) }
    outcomes.push(Outcome { target, weight })
  }

  outcomes
}

spec fn extends(states: Set<State>, earlier: Set<State>) -> Bool {
  earlier.size <= states.size
    and every at in 0..earlier.size { states.key_at(at) == earlier.key_at(at) }
}

spec fn all_in_range(states: Set<State>, variables: [Variable]) -> Bool {
  every state in states { is_in_range(state, variables) }
}

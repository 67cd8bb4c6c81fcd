// Builds the graph of all the states that a trip can come to.
import ./distribution { is_share }
import ./fraction { Whole }
import ./mdp { Choice, Mdp, Node, Outcome, start }
import ./mistake { Mistake }
import ./model { Action, Branch, Model, Policy, Variable }
import ./state { State, fits, is_in_range }

const max_steps_shown = 20

// Each state has the position of its node.
pub data StateSpace { states: Set<State>, mdp: Mdp }

// The search is breadth first, so a mistake comes with a shortest trip that meets it.
pub fn explore(model: Model, policy: Policy) -> StateSpace {
  // In every state, the battery and each other variable are within their declared ranges.
  claim if succeeds { all_in_range(result.states, model.variables) }

  // Each choice has its action's exact probabilities.
  claim if succeeds { is_graph_of(result, model) }

  var states = Set<State>(), nodes = List<Node>()
  states.put(State.initial(model.variables))
  while nodes.size < states.size {
    invariant nodes.size <= states.size
    invariant every at, node in nodes { is_node_for(node, states.key_at(at), model) }

    state = copy states.key_at(nodes.size)
    node = expand(model, policy, state, edit states) catch mistake {
      fail Mistake { ..mistake, trip: describe_trip(model, states, nodes) }
    }

    nodes.push(node)
  }

  StateSpace { states, mdp: Mdp(nodes) }
}

spec fn extends(states: Set<State>, earlier: Set<State>) -> Bool {
  earlier.size <= states.size
    and every at in 0..earlier.size { states.key_at(at) == earlier.key_at(at) }
}

spec fn all_in_range(states: Set<State>, variables: [Variable]) -> Bool {
  every state in states { is_in_range(state, variables) }
}

pub spec fn is_graph_of(space: StateSpace, model: Model) -> Bool {
  space.mdp.nodes.size == space.states.size
    and every at, node in space.mdp.nodes { is_node_for(node, space.states.key_at(at), model) }
}

spec fn is_node_for(node: Node, state: State, model: Model) -> Bool {
  :running(values) = state else return node.is_stranded
  every choice in node.choices {
    model.actions.get(choice.action) is some(action)
      and has_odds_of(choice.outcomes, action, values)
  }
}

spec fn possible_branches(branches: [Branch], values: [Whole]) -> [Branch] {
  branches.filter(branch => branch.probability_in(values) is some(exact) and exact.numerator != 0)
}

// There's an outcome for each branch that can happen, and its share of the total weight is exactly
// that branch's probability. So those probabilities add up to one.
spec fn has_odds_of(outcomes: [Outcome], action: Action, values: [Whole]) -> Bool {
  total = outcomes.sum(outcome => outcome.weight)
  total > 0 and has_shares(outcomes, possible_branches(action.branches, values), values, total)
}

spec fn has_shares(outcomes: [Outcome], branches: [Branch], values: [Whole], total: Int) -> Bool {
  outcomes.size == branches.size and every i, branch in branches {
    branch.probability_in(values) is some(exact) and is_share(outcomes[i].weight, total, exact)
  }
}

// Makes a state's node, and adds the states that it leads to.
fn expand(model: Model, policy: Policy, state: State, edit states: Set<State>) -> Node {
  claim if is_in_range(state, model.variables) and all_in_range(old states, model.variables) {
    all_in_range(states, model.variables)
  }

  claim if succeeds { is_node_for(result, state, model) }
  claim extends(states, old states)

  :running(values) = state else return Node { is_stranded: true }
  if model.stranded_when.any(each => each.holds(values)) { return Node { is_stranded: true } }
  if model.arrived_when.any(each => each.holds(values)) { return Node {} }

  var choices = List<Choice>()
  for action in allowed_actions(model, policy, values) {
    outcomes = outcomes_of(model.actions[action], values, model.variables, edit states)
    choices.push(Choice { action, outcomes })
  }

  Node { choices }
}

// The positions of the actions that the driver can choose from.
fn allowed_actions(model: Model, policy: Policy, values: [Whole]) -> List<Size> {
  // A dead end would count as a safe arrival, so a forgotten action could make a claim pass.
  claim if succeeds { result.size > 0 }

  var allowed = open_actions(model, values)
  allowed.retain(action => not policy.forbids(model.actions[action], values))
  if allowed.is_empty() {
    culprit = if policy.name is some(name) { "policy `{name}`" } else { "the model" }
    fail Mistake {
      message: "{culprit} leaves no action to a truck that hasn't arrived and isn't stranded",
    }
  }

  allowed
}

fn open_actions(model: Model, values: [Whole]) -> List<Size> {
  var open = List<Size>()
  for index, action in model.actions {
    if not action.is_open(values) { continue }
    if open.any(other => model.actions[other].name == action.name) {
      fail action.position.mistake("two actions named `{action.name}` are open at once")
    }

    open.push(index)
  }

  open
}

fn outcomes_of(
  action: Action,
  values: [Whole],
  variables: [Variable],
  edit states: Set<State>,
) -> List<Outcome> {
  claim if fits(values, variables) and all_in_range(old states, variables) {
    all_in_range(states, variables)
  }

  claim if succeeds { has_odds_of(result, action, values) }
  claim extends(states, old states)

  var outcomes = List<Outcome>()
  weights = action.weights(values)
  for index, weight in weights {
    invariant outcomes.sum(outcome => outcome.weight) == weights[..index].sum()
    invariant has_shares(
      outcomes,
      possible_branches(action.branches[..index], values),
      values,
      weights.sum(),
    )

    if weight == 0 { continue }
    next = State.after(values, action.branches[index].effects, variables)
    target = states.position(next) else states.size
    if target == states.size { states.put(next) }
    outcomes.push(Outcome { target, weight })
  }

  outcomes
}

// The last steps of a shortest trip to the first state that has no node yet.
fn describe_trip(model: Model, states: Set<State>, nodes: [Node]) -> List<Text> {
  var at = nodes.size
  var steps: List<Text> = [states.key_at(at).describe(model.variables)]
  while at != start and steps.size < max_steps_shown {
    (from, action) = first_step_to(at, nodes)
    steps.push("{states.key_at(from).describe(model.variables)}, then {model.actions[action].name}")
    at = from
  }

  if at != start { steps.push("...") }
  steps.reversed()
}

// The node and the action by which the search first came to a state.
fn first_step_to(target: Size, nodes: [Node]) -> (Size, Size) {
  for at, node in nodes {
    for choice in node.choices {
      if choice.outcomes.any(outcome => outcome.target == target) { return (at, choice.action) }
    }
  }

  panic("each state but the first was found from an earlier one")
}

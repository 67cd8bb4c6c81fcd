// What it means for a graph to be a model's. Only claims use this, so none of it runs.
import ./distribution { is_share }
import ./fraction { Whole }
import ./mdp { Choice, Node, Outcome, start }
import ./model { Action, Branch, Model, Policy, Variable, is_any_met, is_banned, is_met }
import ./state { State }

pub spec fn is_graph_of(nodes: [Node], states: Set<State>, model: Model, policy: Policy) -> Bool {
  nodes.size == states.size
    and nodes.size > 0
    and is_initial(states.key_at(start), model.variables)
    and every at, node in nodes {
      is_node_for(node, states.key_at(at), model, policy)
        and has_right_targets(node.choices, states.key_at(at), model, states)
    }
}

pub spec fn is_initial(state: State, variables: [Variable]) -> Bool {
  state is :running(values) and values == variables.map(variable => variable.initial)
}

// A trip ends just where the model says so. Elsewhere the driver has a choice for each action
// that's open and that the policy doesn't forbid, and no others.
pub spec fn is_node_for(node: Node, state: State, model: Model, policy: Policy) -> Bool {
  if state == :late { return node.fate == :late }
  :running(values) = state else return node.fate == :stranded
  if is_any_met(model.stranded_when, values) { return node.fate == :stranded }
  if is_any_met(model.arrived_when, values) { return node.fate == :arrived }

  node.choices.size > 0
    and are_allowed(node.choices.map(choice => choice.action), model, policy, values)
    and every choice in node.choices {
      model.actions.get(choice.action) is some(action)
        and has_odds_of(choice.outcomes, action, values)
    }
}

pub spec fn are_allowed(actions: [Size], model: Model, policy: Policy, values: [Whole]) -> Bool {
  every index, action in model.actions {
    actions.has(index)
      == (is_met(action.condition, values) and not is_banned(action, policy, values))
  }
}

pub spec fn possible_branches(branches: [Branch], values: [Whole]) -> [Branch] {
  branches.filter(branch => branch.probability_in(values) is some(exact) and exact.numerator != 0)
}

// There's an outcome for each branch that can happen, and its share of the total weight is exactly
// that branch's probability. So those probabilities add up to one.
pub spec fn has_odds_of(outcomes: [Outcome], action: Action, values: [Whole]) -> Bool {
  total = outcomes.sum(outcome => outcome.weight)
  total > 0 and has_shares(outcomes, possible_branches(action.branches, values), values, total)
}

pub spec fn has_shares(
  outcomes: [Outcome],
  branches: [Branch],
  values: [Whole],
  total: Int,
) -> Bool {
  outcomes.size == branches.size and every i, branch in branches {
    branch.probability_in(values) is some(exact) and is_share(outcomes[i].weight, total, exact)
  }
}

pub spec fn has_right_targets(
  choices: [Choice],
  from: State,
  model: Model,
  states: Set<State>,
) -> Bool {
  :running(values) = from else return true
  every choice in choices {
    model.actions.get(choice.action) is some(action)
      and follow(choice.outcomes, possible_branches(action.branches, values), values, model, states)
  }
}

// Each outcome leads to the state that its branch's effects make.
pub spec fn follow(
  outcomes: [Outcome],
  branches: [Branch],
  values: [Whole],
  model: Model,
  states: Set<State>,
) -> Bool {
  outcomes.size == branches.size and every i, outcome in outcomes {
    outcome.target < states.size
      and state_after(branches[i], values, model) == states.key_at(outcome.target)
  }
}

// It's none if it meets a mistake in the model.
fn state_after(branch: Branch, values: [Whole], model: Model) -> State? {
  State.after(values, branch.effects, model) catch _ { return none }
}

// Builds the graph of all the states that a trip can come to.
import ./fraction { Whole }
import ./mdp { Choice, Fate, Mdp, Node, Outcome, can_always_end, count_on_the_road, start }
import ./meaning {
  are_allowed, follow, has_odds_of, has_right_targets, has_shares, is_graph_of, is_node_for,
  possible_branches,
}
import ./mistake { Mistake }
import ./model { Action, Model, Policy, Variable, any_holds, is_banned, is_met }
import ./state { State, fits, is_in_range }

const max_steps_shown = 20

pub type StateCount = Int where it >= 0

// Each state has the position of its node.
pub data StateSpace { states: Set<State>, mdp: Mdp }

// The search is breadth first, so a mistake comes with a shortest trip that meets it. The
// `earlier_count` states on the road in earlier sections count toward `max_states` too.
pub fn explore(
  model: Model,
  policy: Policy,
  max_states: StateCount,
  earlier_count: StateCount,
) -> StateSpace {
  require earlier_count <= max_states

  // In every state, the battery and each other variable are within their declared ranges.
  claim if succeeds { all_in_range(result.states, model.variables) }

  // The graph has just the choices that the policy allows, each with its action's exact
  // probabilities and effects.
  claim if succeeds { is_graph_of(result.mdp.nodes, result.states, model, policy) }
  claim if succeeds and model.arrived_when.size > 0 { can_always_end(result.mdp.nodes) }
  claim if succeeds {
    earlier_count + count_on_the_road(result.mdp.nodes) <= max_states
  }

  var states = Set<State>()
  var nodes = List<Node>()
  var tally = Tally { room: max_states - earlier_count }
  states.put(State.initial(model.variables))
  while nodes.size < states.size {
    invariant nodes.size <= states.size
    invariant every at, node in nodes { is_node_for(node, states.key_at(at), model, policy) }
    invariant every at, node in nodes {
      has_right_targets(node.choices, states.key_at(at), model, states)
    }

    invariant nodes.map(node => node.choices.size > 0) == road_flags(model, states, nodes.size)
    invariant is_tally_of(tally, model, states) and tally.room == max_states - earlier_count
    invariant nodes.size < states.size or is_up_to_date(tally, states)

    // A state counts as soon as it's found, since far more may be waiting than have nodes.
    if not tally.catch_up(model, states) {
      fail too_large(model.variables, states, tally.seen, max_states)
    }

    state = copy states.key_at(nodes.size)
    node = expand(model, policy, state, edit states) catch mistake {
      fail Mistake { ..mistake, trip: describe_trip(model, states, nodes) }
    }

    nodes.push(node)
  }

  mdp = Mdp(nodes)

  // A truck that's parked for good would count as safe, so it could make a claim pass.
  if not model.arrived_when.is_empty() and mdp.first_endless() is some(at) {
    fail Mistake {
      message: "{culprit(policy)} lets a truck come to a state from which its trip can never end",
      trip: describe_trip(model, states, mdp.nodes[..at]),
    }
  }

  StateSpace { states, mdp }
}

// Of the first `seen` states, `on_the_road` are on the road, and there's room for `room`.
data Tally { room: StateCount, seen: Size = 0, on_the_road: Size = 0 }

// Counts the new states, and returns false at the first that there's no room for. None needs
// looking at while there's room for them all.
fn Tally.catch_up(edit self, model: Model, states: Set<State>) -> Bool {
  claim @room == old @room
  claim if result and is_tally_of(old self, model, states) {
    is_tally_of(self, model, states) and is_up_to_date(self, states)
  }

  while states.size > @room and @seen < states.size {
    invariant if is_tally_of(old self, model, states) { is_tally_of(self, model, states) }

    if is_on_the_road(model, states.key_at(@seen)) { @on_the_road += 1 }
    @seen += 1
    if @on_the_road > @room { return false }
  }

  true
}

spec fn is_tally_of(tally: Tally, model: Model, states: Set<State>) -> Bool {
  tally.seen <= states.size
    and tally.on_the_road == road_flags(model, states, tally.seen).count(flag => flag)
    and tally.on_the_road <= tally.room
}

spec fn is_up_to_date(tally: Tally, states: Set<State>) -> Bool {
  states.size <= tally.room or tally.seen == states.size
}

// For each of the first `count` states, whether it's on the road.
spec fn road_flags(model: Model, states: Set<State>, count: Int) -> [Bool] {
  states.keys().first_items(max(count, 0)).map(state => is_on_the_road(model, state))
}

// Names the variable that has the most different values in the first `seen` states.
fn too_large(variables: [Variable], states: Set<State>, seen: Size, limit: StateCount) -> Mistake {
  value_counts = List.filled_by(variables.size, slot => {
    var taken = Set<Whole>()
    for at in 0..seen {
      if states.key_at(at) is :running(values) { taken.add(values[slot]) }
    }

    taken.size
  })

  slot = value_counts.find_max_by(count => count) else panic("every model has a battery")
  Mistake {
    message: """
      the model has more than {limit.with_commas()} states on the road, in all its sections together
      `{variables[slot].name}` had taken the most different values, so try making it coarser.
      --max-states raises the limit.
      """,
  }
}

fn culprit(policy: Policy) -> Text {
  if policy.name is some(name) { "policy `{name}`" } else { "the model" }
}

spec fn extends(states: Set<State>, earlier: Set<State>) -> Bool {
  earlier.size <= states.size
    and every at in 0..earlier.size { states.key_at(at) == earlier.key_at(at) }
}

spec fn all_in_range(states: Set<State>, variables: [Variable]) -> Bool {
  every state in states { is_in_range(state, variables) }
}

// Makes a state's node, and adds the states that it leads to.
fn expand(model: Model, policy: Policy, state: State, edit states: Set<State>) -> Node {
  claim if is_in_range(state, model.variables) and all_in_range(old states, model.variables) {
    all_in_range(states, model.variables)
  }

  claim if succeeds { is_node_for(result, state, model, policy) }
  claim if succeeds { has_right_targets(result.choices, state, model, states) }
  claim if succeeds { (result.choices.size > 0) == is_on_the_road(model, state) }
  claim extends(states, old states)

  :running(values) = state else return Node { fate: if state == :late { :late } else { :stranded } }
  if fate_at(model, values) is some(fate) { return Node { fate } }

  var choices = List<Choice>()
  allowed = allowed_actions(model, policy, values)
  for index, action in allowed {
    invariant choices.map(choice => choice.action) == allowed[..index]
    invariant every choice in choices {
      model.actions.get(choice.action) is some(taken)
        and has_odds_of(choice.outcomes, taken, values)
    }

    outcomes = outcomes_of(model.actions[action], values, model, edit states)
    choices.push(Choice { action, outcomes })
  }

  Node { choices }
}

// It's none unless the model says that the trip is over.
fn fate_at(model: Model, values: [Whole]) -> Fate? {
  if any_holds(model.stranded_when, values) { return :stranded }
  if any_holds(model.arrived_when, values) { :arrived } else { none }
}

// A mistake is left for `expand` to meet in its turn, with the trip that comes to it.
fn is_on_the_road(model: Model, state: State) -> Bool {
  :running(values) = state else return false
  (fate_at(model, values) is none) catch _ { false }
}

// The positions of the actions that the driver can choose from.
fn allowed_actions(model: Model, policy: Policy, values: [Whole]) -> List<Size> {
  // A dead end would count as a safe arrival, so a forgotten action could make a claim pass.
  claim if succeeds { result.size > 0 }
  claim if succeeds { are_allowed(result, model, policy, values) }

  var allowed = List<Size>()
  open = open_actions(model, values)
  for done, at in open {
    invariant every index, action in model.actions {
      allowed.has(index) == (open[..done].has(index) and not is_banned(action, policy, values))
    }

    if not policy.forbids(model.actions[at], values) { allowed.push(at) }
  }

  if allowed.is_empty() {
    fail Mistake {
      message: "{culprit(policy)} leaves no action to a truck that hasn't arrived and isn't stranded",
    }
  }

  allowed
}

fn open_actions(model: Model, values: [Whole]) -> List<Size> {
  claim if succeeds {
    every index, action in model.actions { result.has(index) == is_met(action.condition, values) }
  }

  var open = List<Size>()
  for index, action in model.actions {
    if not action.is_open(values) { continue }
    if open.any(other => model.actions[other].name == action.name) {
      fail action.position.mistake("two actions named `{action.name}` are open at once")
    }

    open.push(index)
  }

  open
}

fn outcomes_of(
  action: Action,
  values: [Whole],
  model: Model,
  edit states: Set<State>,
) -> List<Outcome> {
  claim if fits(values, model.variables) and all_in_range(old states, model.variables) {
    all_in_range(states, model.variables)
  }

  claim if succeeds { has_odds_of(result, action, values) }
  claim if succeeds {
    follow(result, possible_branches(action.branches, values), values, model, states)
  }

  claim extends(states, old states)

  var outcomes = List<Outcome>()
  weights = action.weights(values)
  for index, weight in weights {
    spec done = possible_branches(action.branches[..index], values)

    invariant outcomes.sum(outcome => outcome.weight) == weights[..index].sum()
    invariant has_shares(outcomes, done, values, weights.sum())
    invariant follow(outcomes, done, values, model, states)

    if weight == 0 { continue }
    next = State.after(values, action.branches[index].effects, model)
    target = states.position(next) else states.size
    if target == states.size { states.put(next) }
    outcomes.push(Outcome { target, weight })
  }

  outcomes
}

// The last steps of a shortest trip to the first state after those of `nodes`.
fn describe_trip(model: Model, states: Set<State>, nodes: [Node]) -> List<Text> {
  var at = nodes.size
  var steps: List<Text> = [states.key_at(at).describe(model.variables)]
  while at != start and steps.size < max_steps_shown {
    (from, action) = first_step_to(at, nodes)
    steps.push("{states.key_at(from).describe(model.variables)}, then {model.actions[action].name}")
    at = from
  }

  if at != start { steps.push("...") }
  steps.reversed()
}

// The node and the action by which the search first came to a state.
fn first_step_to(target: Size, nodes: [Node]) -> (Size, Size) {
  for at, node in nodes {
    for choice in node.choices {
      if choice.outcomes.any(outcome => outcome.target == target) { return (at, choice.action) }
    }
  }

  panic("each state but the first was found from an earlier one")
}

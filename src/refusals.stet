// Words the refusals that the explorer comes to, and the trips that lead to them.
import ./fraction { Whole }
import ./mdp { Node, start }
import ./mistake { Mistake }
import ./model { Action, Model, Policy, Variable }
import ./state { State }
import ./state_limit { StateCount }

pub const max_steps_shown = 20

// Names the variable that has the most different values in the first `seen` states.
pub fn too_large(
  variables: [Variable],
  states: Set<State>,
  seen: Size,
  limit: StateCount,
) -> Mistake {
  value_counts = List.filled_by(variables.size, slot => {
    var taken = Set<Whole>()
    for at in 0..seen {
      if states.key_at(at) is :running(values) { taken.add(values[slot]) }
    }

    taken.size
  })

  slot = value_counts.find_max_by(count => count) else panic("every model has a battery")
  Mistake {
    message: """
      the model has more than {limit.with_commas()} states on the road, in all its sections together
      `{variables[slot].name}` had taken the most different values, so try making it coarser.
      --max-states raises the limit.
      """,
  }
}

pub fn no_way_to_end(policy: Policy) -> Mistake {
  Mistake {
    message: "{culprit(policy)} lets a truck come to a state from which its trip can never end",
  }
}

pub fn no_action(policy: Policy) -> Mistake {
  Mistake {
    message: "{culprit(policy)} leaves no action to a truck that hasn't arrived and isn't stranded",
  }
}

pub fn open_twice(action: Action) -> Mistake {
  action.position.mistake("two actions named `{action.name}` are open at once")
}

fn culprit(policy: Policy) -> Text {
  if policy.name is some(name) { "policy `{name}`" } else { "the model" }
}

// Adds the last steps of a shortest trip to the first state after those of `nodes`.
pub fn with_trip(mistake: Mistake, model: Model, states: Set<State>, nodes: [Node]) -> Mistake {
  var at = nodes.size
  var steps: List<Text> = [states.key_at(at).describe(model.variables)]
  while at != start and steps.size < max_steps_shown {
    (from, action) = first_step_to(at, nodes)
    steps.push("{states.key_at(from).describe(model.variables)}, then {model.actions[action].name}")
    at = from
  }

  if at != start { steps.push("...") }
  Mistake { ..mistake, trip: steps.reversed() }
}

// The node and the action by which the search first came to a state.
fn first_step_to(target: Size, nodes: [Node]) -> (Size, Size) {
  for at, node in nodes {
    for choice in node.choices {
      if choice.outcomes.any(outcome => outcome.target == target) { return (at, choice.action) }
    }
  }

  panic("each state but the first was found from an earlier one")
}

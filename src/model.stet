// A planner's model of a route, once it has been parsed.
import ./distribution { DistributionError, Weight }
import ./expression { Condition, Number }
import ./fraction { ArithmeticError, Whole }
import ./mistake { Position }
import ./verdict { Threshold }

// A variable that has labels holds the position of one of them.
pub data Variable { name: Text, low: Whole, high: Whole, initial: Whole, labels: List<Text> = [] }
  where low <= initial <= high

pub type Change = assign | use | charge
pub data Effect { slot: Size, change: Change, amount: Number, position: Position }

// One of the ways that an action may turn out.
pub data Branch { probability: Number, effects: List<Effect> }

pub data Action {
  name: Text,
  condition: Condition?,
  branches: List<Branch>,
  position: Position,
  fixed_weights: List<Weight>? = none,  // if no probability depends on the state
}

// Forbids the actions that have this name, wherever the condition holds.
pub data Ban { action: Text, condition: Condition? }
pub data Policy { name: Text? = none, bans: List<Ban> = [] }

pub const free_choice = 0  // The first policy has no name, and forbids nothing.

pub data Claim { title: Text, policy: Size, threshold: Threshold }

pub data Model {
  variables: List<Variable> = [],
  actions: List<Action> = [],
  arrived_when: List<Condition> = [],
  stranded_when: List<Condition> = [],
  policies: List<Policy> = [Policy {}],
  claims: List<Claim> = [],
}

pub const battery_name = "battery"

pub fn Variable.show(self, value: Whole) -> Text {
  if @labels.is_empty() { "{value}" } else { @labels[value] }
}

pub fn Model.slot_of(self, name: Str) -> Size? {
  @variables.find_where(variable => variable.name == name)
}

pub fn Action.is_open(self, values: [Whole]) -> Bool { applies(@condition, values) }

pub fn Policy.forbids(self, action: Action, values: [Whole]) -> Bool {
  @bans.any(ban => ban.action == action.name and applies(ban.condition, values))
}

// An action or a ban that has no `when` applies in every state.
fn applies(when: Condition?, values: [Whole]) -> Bool {
  if when is some(condition) { condition.holds(values) } else { true }
}

// The weight of each branch in a state. It fails unless their probabilities add up to one there.
pub fn Action.weights(self, values: [Whole]) -> List<Weight> {
  if @fixed_weights is some(weights) { return weights }

  probabilities = @branches.map(branch => branch.probability.value(values))
  distribution.weights_of(probabilities) catch problem {
    reason = match problem {
      DistributionError(wrong) => wrong.message()
      ArithmeticError(_) => "the probabilities are too fine to be added exactly in 64 bits"
    }

    fail @position.mistake("in `{@name}`, {reason}")
  }
}

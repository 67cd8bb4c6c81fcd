// A planner's model of a route, once it has been parsed.
import ./distribution { DistributionError, Weight }
import ./expression { Condition, Number }
import ./fraction { ArithmeticError, Whole }
import ./mistake { Position }
import ./verdict { Threshold }

// A variable that has labels holds the position of one of them.
pub data Variable { name: Text, low: Whole, high: Whole, initial: Whole, labels: List<Text> = [] }
  where low <= initial <= high

pub type Change = assign | use | charge
pub data Effect { slot: Size, change: Change, amount: Number, position: Position }

// One of the ways that an action may turn out.
pub data Branch { probability: Number, effects: List<Effect> }

pub data Action {
  name: Text,
  condition: Condition?,
  branches: List<Branch>,
  position: Position,
  fixed_weights: List<Weight>? = none,  // if no probability depends on the state
}

pub data Claim { title: Text, threshold: Threshold }

pub data Model {
  variables: List<Variable> = [],
  actions: List<Action> = [],
  arrived_when: List<Condition> = [],
  stranded_when: List<Condition> = [],
  claims: List<Claim> = [],
}

pub const battery_name = "battery"

pub fn Variable.show(self, value: Whole) -> Text {
  if @labels.is_empty() { "{value}" } else { @labels[value] }
}

pub fn Model.slot_of(self, name: Str) -> Size? {
  @variables.find_where(variable => variable.name == name)
}

// The weight of each branch in a state. It fails unless their probabilities add up to one there.
pub fn Action.weights(self, values: [Whole]) -> List<Weight> {
  if @fixed_weights is some(weights) { return weights }

  probabilities = @branches.map(branch => branch.probability.value(values))
  distribution.weights_of(probabilities) catch problem {
    reason = match problem {
      DistributionError(wrong) => wrong.message()
      ArithmeticError(_) => "the probabilities have no common denominator that fits in 64 bits"
    }

    fail @position.mistake("in `{@name}`, {reason}")
  }
}

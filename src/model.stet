// A planner's model of a route, once it has been parsed.
import ./bounds { Bounds, certainty }
import ./distribution { DistributionError, Weight, is_share }
import ./expression { Condition, Number }
import ./fraction { ArithmeticError, Fraction, Whole }
import ./mdp { Fate }
import ./mistake { Position }
import ./verdict { Ratio, Threshold, Verdict, judge, meets }

// A variable that has labels holds the position of one of them.
pub data Variable {
  name: Text,
  low: Whole,
  high: Whole,
  initial: Whole,
  labels: List<Text> = [],
  is_clock: Bool = false,
} where low <= initial <= high

pub type Deadline = Int where it >= 0

pub type Change = assign | use | charge | spend

// Time isn't one of the declared variables, so `spend` has no slot.
pub data Effect { slot: Size?, change: Change, amount: Number, position: Position }
  where (slot is none) == (change == :spend)

// One of the ways that an action may turn out.
pub data Branch { probability: Number, effects: List<Effect> }

pub type Action {
  pub readonly name: Text,
  pub readonly condition: Condition?,
  pub readonly branches: List<Branch>,
  pub readonly position: Position,
  fixed_weights: List<Weight>? = none,  // if no probability depends on the state
}
  claim if @fixed_weights is some(weights) {
    weights.size == @branches.size and weights.sum() > 0 and every i, branch in @branches {
      branch.probability is :literal(exact) and is_share(weights[i], weights.sum(), exact)
    }
  }

// Forbids the actions that have this name, wherever the condition holds.
pub data Ban { action: Text, condition: Condition? }
pub data Policy { name: Text? = none, bans: List<Ban> = [] }

pub const free_choice = 0  // The first policy has no name, and forbids nothing.

// What a claim or a section of the report is about: whether the drivers under a policy are on time
// for a deadline, or if there's none, whether they're stranded.
pub data Topic { policy: Size, deadline: Deadline? = none }

// The fate whose chance the topic is about.
pub fn Topic.fate(self) -> Fate {
  if @deadline is none { :stranded } else { :arrived }
}

pub data Claim { title: Text, topic: Topic, threshold: Threshold, position: Position }

pub data Model {
  variables: List<Variable> = [],
  actions: List<Action> = [],
  arrived_when: List<Condition> = [],
  stranded_when: List<Condition> = [],
  policies: List<Policy> = [Policy {}],
  claims: List<Claim> = [],
}

pub const battery_name = "battery"

pub fn Variable.show(self, value: Whole) -> Text {
  if @labels.is_empty() { "{value}" } else { @labels[value] }
}

pub fn Model.slot_of(self, name: Str) -> Size? {
  @variables.find_where(variable => variable.name == name)
}

// It's none unless the model says that the trip is over. Being stranded comes before arriving.
pub fn Model.fate_at(self, values: [Whole]) -> Fate? {
  if any_holds(@stranded_when, values) { return :stranded }
  if any_holds(@arrived_when, values) { :arrived } else { none }
}

pub spec fn are_topics_of(topics: Set<Topic>, model: Model) -> Bool {
  starts_with_policies(topics, model.policies.size)
    and every asked in model.claims { topics.has(asked.topic) }
}

spec fn starts_with_policies(topics: Set<Topic>, count: Int) -> Bool {
  count <= topics.size and every at in 0..count {
    topics.key_at(at).policy == at and topics.key_at(at).deadline is none
  }
}

// Stranding under each policy, and then the deadlines in the order of their first claims.
pub fn Model.topics(self) -> Set<Topic> {
  claim are_topics_of(result, self)

  var topics = Set<Topic>()
  for policy in 0..@policies.size {
    invariant topics.size == policy and starts_with_policies(topics, policy)

    topics.add(Topic { policy })
  }

  for done, asked in @claims {
    invariant starts_with_policies(topics, @policies.size)
    invariant every earlier in @claims[..done] { topics.has(earlier.topic) }

    topics.add(asked.topic)
  }

  topics
}

// What the claim says, such as "stranded <= 1%".
pub fn Claim.statement(self) -> Text {
  match @topic.deadline {
    none => "stranded {@threshold.as_ceiling()}"
    some(deadline) => "arrived within {deadline} {@threshold.as_floor()}"
  }
}

// Takes bounds on the chance of being on time if the claim has a deadline, and otherwise on that of
// being stranded.
pub fn Claim.verdict_given(self, chance: Bounds) -> Verdict {
  claim if @topic.deadline is none { result == judge(chance, @threshold) }

  // With a deadline, it's the lower bound that has to meet the threshold.
  spec lower_meets = meets(Ratio { part: certainty - chance.lower, whole: certainty }, @threshold)
  spec upper_meets = meets(Ratio { part: certainty - chance.upper, whole: certainty }, @threshold)
  claim if @topic.deadline is not none {
    (result == :passed) == lower_meets
      and (result == :undecided) == (upper_meets and not lower_meets)
  }

  judge(if @topic.deadline is none { chance } else { chance.complement() }, @threshold)
}

// The same route with one more variable, a clock that runs as far as the deadline, if there's one.
// Each section makes its own, so this leaves out the policies and claims.
pub fn Model.with_clock(self, deadline: Deadline?) -> Model {
  claim identical(result.actions, @actions)
  claim result.arrived_when == @arrived_when and result.stranded_when == @stranded_when
  claim result.variables.first_items(@variables.size) == @variables
  claim result.variables.size == @variables.size + if deadline is none { 0 } else { 1 }
  claim if result.variables.get(@variables.size) is some(clock) {
    clock.is_clock and clock.initial == 0 and clock.high == deadline
  }

  var variables = copy @variables
  if deadline is some(high) {
    variables.push(Variable { name: "elapsed", low: 0, high, initial: 0, is_clock: true })
  }

  Model { variables, actions: @actions, arrived_when: @arrived_when, stranded_when: @stranded_when }
}

pub fn clock_slot(variables: [Variable]) -> Size? {
  variables.find_where(variable => variable.is_clock)
}

// The variable that the effect changes. Where there's no clock, `spend` changes none.
pub fn Effect.slot_in(self, variables: [Variable]) -> Size? {
  claim if @change != :spend { result == @slot }
  claim if @change == :spend {
    if result is some(slot) {
      variables[slot].is_clock
    } else {
      variables.all(each => not each.is_clock)
    }
  }

  @slot else clock_slot(variables)
}

// Whether the effect charges or sets the battery, even by nothing or to a lower level.
pub fn Effect.refills(self, variables: [Variable]) -> Bool {
  match @change {
    :charge => true
    :assign => @slot is some(slot) and variables[slot].name == battery_name
    :use | :spend => false
  }
}

pub fn Action.new(
  take name: Text,
  take condition: Condition?,
  take branches: List<Branch>,
  position: Position,
) -> Action {
  var action = Action { name, condition, branches, position }

  // Checking these now finds a wrong total even in an action that no trip comes to.
  if action.branches.all(branch => branch.probability is :literal(_)) {
    action.fixed_weights = action.weights([])
  }

  action
}

pub fn Action.is_open(self, values: [Whole]) -> Bool { applies(@condition, values) }

pub fn Action.has_spend(self) -> Bool {
  @branches.any(branch => branch.effects.any(effect => effect.change == :spend))
}

pub fn Policy.forbids(self, action: Action, values: [Whole]) -> Bool {
  claim if succeeds { result == is_banned(action, self, values) }

  for ban in @bans {
    if ban.action == action.name and applies(ban.condition, values) { return true }
  }

  false
}

// An action or a ban that has no `when` applies in every state.
fn applies(when: Condition?, values: [Whole]) -> Bool {
  claim if succeeds { result == is_met(when, values) }

  if when is some(condition) { condition.holds(values) } else { true }
}

pub fn any_holds(conditions: [Condition], values: [Whole]) -> Bool {
  claim if succeeds { result == is_any_met(conditions, values) }

  for condition in conditions {
    if condition.holds(values) { return true }
  }

  false
}

pub spec fn is_banned(action: Action, policy: Policy, values: [Whole]) -> Bool {
  any ban in policy.bans { ban.action == action.name and is_met(ban.condition, values) }
}

pub spec fn is_met(when: Condition?, values: [Whole]) -> Bool {
  if when is some(condition) { truth_of(condition, values) == true } else { true }
}

pub spec fn is_any_met(conditions: [Condition], values: [Whole]) -> Bool {
  any condition in conditions { truth_of(condition, values) == true }
}

// For claims. It's none if the condition can't be worked out in this state.
fn truth_of(condition: Condition, values: [Whole]) -> Bool? {
  condition.holds(values) catch _ { return none }
}

// For claims. It's none if the probability can't be worked out in this state.
pub fn Branch.probability_in(self, values: [Whole]) -> Fraction? {
  if @probability is :literal(exact) { return exact }
  @probability.value(values) catch _ { return none }
}

// The weight of each branch in a state. It fails unless their probabilities add up to one there.
pub fn Action.weights(self, values: [Whole]) -> List<Weight> {
  claim if succeeds {
    result.size == @branches.size and result.sum() > 0 and every i, branch in @branches {
      branch.probability_in(values) is some(exact) and is_share(result[i], result.sum(), exact)
    }
  }

  if @fixed_weights is some(weights) { return weights }

  probabilities = @branches.map(branch => branch.probability.value(values))
  distribution.weights_of(probabilities) catch problem {
    reason = match problem {
      DistributionError(wrong) => wrong.message()
      ArithmeticError(_) => "the probabilities are too fine to be added exactly in 64 bits"
    }

    fail @position.mistake("in `{@name}`, {reason}")
  }
}

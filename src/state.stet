// Where a truck stands at one moment of its trip, and how an action's effects change that.
import ./fraction { Whole }
import ./model { Change, Effect, Model, Variable, any_holds, battery_name, is_any_met }

// A truck that's stopped partway through an outcome has no values.
pub type State =
  | running(List<Whole>)  // It has a value for each of the model's variables.
  | stranded_midway       // It ran out in a `use`, or broke its reserve just before a refill.
  | late                  // It has spent more time than the model's clock runs to.

pub spec fn fits(values: [Whole], variables: [Variable]) -> Bool {
  values.size == variables.size
    and every slot, variable in variables { variable.low <= values[slot] <= variable.high }
}

pub spec fn is_in_range(state: State, variables: [Variable]) -> Bool {
  if state is :running(values) { fits(values, variables) } else { true }
}

pub fn State.initial(variables: [Variable]) -> State {
  claim is_in_range(result, variables)

  :running(variables.map(variable => variable.initial))
}

// What an effect is to make of a variable's value. A `use` that leaves it below its range strands
// the truck, and a `spend` that leaves it above makes the truck late.
spec fn next_value(value: Int, change: Change, amount: Int, variable: Variable) -> Int {
  match change {
    :use => value - amount
    :charge => min(value + amount, variable.high)
    :spend => value + amount
    :assign => amount
  }
}

// Each effect's amount is worked out from the values that those before it left, and none happens
// once the truck is stranded or late. It's stranded by a `use` that needs more than it has, and by
// a `stranded when` line that holds just before a refill.
spec fn leads_to(values: [Whole], effects: [Effect], model: Model, end: State) -> Bool {
  effect = effects.first() else return end is :running(last) and last == values
  if is_refill(effect, model) and is_any_met(model.stranded_when, values) {
    return end == :stranded_midway
  }

  amount = amount_of(effect, values) else return false
  slot = effect.slot_in(model.variables) else return leads_to(values, effects[1..], model, end)
  value = values.get(slot) else return false
  variable = model.variables.get(slot) else return false
  next = next_value(value, effect.change, amount, variable)
  if effect.change == :use and next < variable.low { return end == :stranded_midway }
  if effect.change == :spend and next > variable.high { return end == :late }
  level = Whole.of(next) else return false
  leads_to(values[..slot] + [level] + values[slot + 1..], effects[1..], model, end)
}

// The effect charges or sets the battery.
spec fn is_refill(effect: Effect, model: Model) -> Bool {
  effect.change == :charge
    or (effect.change == :assign
      and effect.slot is some(slot)
      and model.variables.get(slot) is some(variable)
      and variable.name == battery_name)
}

// If the first `count` effects leave a truck where a `stranded when` line holds, a refill can't
// rescue it, whatever comes after.
pub proof fn refill_never_rescues(
  before: [Whole],
  effects: [Effect],
  model: Model,
  count: Size,
  between: List<Whole>,
  end: State,
) {
  require count < effects.size, is_refill(effects[count], model)
  require leads_to(before, effects[..count], model, :running(between))
  require is_any_met(model.stranded_when, between)

  claim if leads_to(before, effects, model, end) { end == :stranded_midway }

  if count == 0 { return }
  effect = effects[0]
  amount = amount_of(effect, before) else return
  slot = effect.slot_in(model.variables)
    else return refill_never_rescues(before, effects[1..], model, count - 1, between, end)
  next = next_value(before[slot], effect.change, amount, model.variables[slot])
  level = Whole.of(next) else return
  values = before[..slot] + [level] + before[slot + 1..]
  refill_never_rescues(values, effects[1..], model, count - 1, between, end)
}

// For claims. It's none unless the amount comes to a whole number in this state.
fn amount_of(effect: Effect, values: [Whole]) -> Whole? {
  effect.amount.value(values).to_whole() catch _ { return none }
}

// Applies the effects in order, so that each sees the changes before it.
pub fn State.after(before: [Whole], effects: [Effect], model: Model) -> State {
  claim if succeeds and fits(before, model.variables) { is_in_range(result, model.variables) }
  claim if succeeds { leads_to(before, effects, model, result) }

  var values = copy before
  for index, effect in effects {
    invariant every end: State {
      leads_to(before, effects, model, end) == leads_to(values, effects[index..], model, end)
    }

    // A refill would hide that the truck had fallen below its reserve.
    if effect.refills(model.variables) and any_holds(model.stranded_when, values) {
      return :stranded_midway
    }

    exact = effect.amount.value(values)
    amount = exact.to_whole() else fail effect.position.mistake(
      "{exact} isn't a whole number, so round it with `floor` or `ceil`"
    )
    if effect.change != :assign and amount < 0 {
      fail effect.position.mistake("can't {effect.change.name} a negative amount, {amount}")
    }

    slot = effect.slot_in(model.variables) else continue
    values[slot] = changed(values[slot], effect, amount, model.variables[slot])
      else return if effect.change == :spend { :late } else { :stranded_midway }
  }

  :running(values)
}

// Returns a variable's next value, or none if the truck runs out of energy or time.
fn changed(value: Whole, effect: Effect, amount: Whole, variable: Variable) -> Whole? {
  require effect.change == :assign or amount >= 0

  // A truck is stranded exactly when it needs more energy than it has, and otherwise pays in full.
  claim if effect.change == :use and amount >= 0 {
    succeeds
      and if result is some(left) {
        left == value - amount and left >= variable.low
      } else {
        amount > value - variable.low
      }
  }

  // A truck is late exactly when it needs more time than is left.
  claim if effect.change == :spend {
    succeeds
      and if result is some(elapsed) {
        elapsed == value + amount and elapsed <= variable.high
      } else {
        amount > variable.high - value
      }
  }

  // A charger gives what's asked, or fills the battery, and an assignment is never adjusted to fit.
  claim if effect.change == :charge and amount >= 0 {
    succeeds and result is some(level) and level == min(value + amount, variable.high)
  }

  claim if effect.change == :assign {
    if variable.low <= amount <= variable.high { succeeds and result == amount } else { fails }
  }

  match effect.change {
    :use => if i128(value) - amount < variable.low { none } else { value - amount }
    :charge => Int(min(i128(value) + amount, variable.high))  // A charger stops at a full battery.
    :spend => if i128(value) + amount > variable.high { none } else { value + amount }
    :assign if variable.low <= amount <= variable.high => amount
    :assign => fail effect.position.mistake(
      "this sets `{variable.name}` to {amount}, outside its range {variable.low}..{variable.high}"
    )
  }
}

pub fn State.describe(self, variables: [Variable]) -> Text {
  :running(values) = self else return if self == :late { "late" } else { "stranded midway" }
  List
    .filled_by(values.size, slot => "{variables[slot].name} = {variables[slot].show(values[slot])}")
    .join(", ")
}

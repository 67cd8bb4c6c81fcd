// Turns a strategy into a table of decisions that a planner can read. A table on stranding has the
// same shape as a deadline's, with every truck at time 0.
import ./explorer { StateSpace }
import ./fraction { Whole }
import ./mdp { Strategy }
import ./model { Action, Model, clock_slot, battery_name }
import ./outlook { Outlook }

// Where a state has each part of a table's row. A truck's situation is the values of the model's
// own variables, other than the battery.
pub data Layout { situation: List<Size>, clock: Size?, battery: Size }

pub fn Layout.of(model: Model) -> Layout {
  battery = model.slot_of(battery_name) else panic("a model without a battery is refused")
  clock = clock_slot(model.variables)
  slots: List<Size> = List.filled_by(model.variables.size, slot => slot)
  Layout { situation: slots.filter(slot => slot != battery and slot != clock), clock, battery }
}

// A state that the driver comes to.
pub data Visit {
  situation: List<Whole>,
  time: Whole,
  level: Whole,
  action: Str?,  // none if the truck has no decision to make
}

// It includes both its ends.
pub data Span { lowest: Whole, highest: Whole }

pub Span is Shown {
  fn text(self) -> Text {
    if @lowest == @highest { "{@lowest}" } else { "{@lowest}..{@highest}" }
  }
}

pub fn Span.spanning(self, other: Span) -> Span {
  Span { lowest: min(@lowest, other.lowest), highest: max(@highest, other.highest) }
}

// An action goes by its name, since actions that share one are the same decision.
pub data Row { levels: Span, action: Str }

// What the driver does in one situation, at one time or at several successive ones.
pub data Run {
  situation: List<Whole>,
  times: Span,
  rows: List<Row>,  // from the lowest battery level up
}

pub fn Run.actions(self) -> List<Str> { @rows.map(row => row.action) }

// All the trucks that the driver may have in one situation at one time.
pub data Snapshot {
  run: Run,                    // those that have a decision to make, if any do
  silent_levels: List<Whole>,  // the others, which no row may cover
}

// The states that a driver who follows the strategy may come to, by situation, time and level. A
// truck has no decision to make if it has only one action, or if its fate is settled.
pub fn visits(
  space: StateSpace,
  actions: [Action],
  layout: Layout,
  outlooks: [Outlook],
  strategy: Strategy,
) -> List<Visit> {
  var found = List<Visit>()
  for at, is_visited in space.mdp.visited_by(strategy) {
    if not is_visited { continue }
    :running(values) = space.states.key_at(at) else continue
    choices = space.mdp.nodes[at].choices
    matters = choices.size > 1 and outlooks[at] is :left_to_chance | :avoidable
    found.push(Visit {
      situation: layout.situation.map(slot => values[slot]),
      time: if layout.clock is some(slot) { values[slot] } else { 0 },
      level: values[layout.battery],
      action: if matters and strategy[at] is some(pick) {
        actions[choices[pick].action].name[..]
      } else {
        none
      },
    })
  }

  found.sort_with((a, b) => if a.situation == b.situation {
    (a.time, a.level) < (b.time, b.level)
  } else {
    a.situation < b.situation
  })

  found
}

// Takes visits in the order that `visits` gives them.
pub fn snapshots(found: [Visit]) -> List<Snapshot> {
  var taken = List<Snapshot>()
  for trucks in found.chunks_by(visit => (visit.time, visit.situation[..])) {
    silent_levels =
      trucks.filter_map(truck => if truck.action is none { truck.level } else { none })
    taken.push(Snapshot { run: run_of(trucks), silent_levels })
  }

  taken
}

// Takes the trucks in one situation at one time. Neighboring levels that have the same action share
// a row.
pub fn run_of(trucks: [Visit]) -> Run {
  var rows = List<Row>()
  for at, Visit { level, action, .. } in trucks {
    name = action else continue
    if at > 0 and trucks[at - 1].action == action {
      rows[rows.size - 1].levels.highest = level
    } else {
      rows.push(Row { levels: Span { lowest: level, highest: level }, action: name })
    }
  }

  times = Span { lowest: trucks[0].time, highest: trucks[0].time }
  Run { situation: trucks[0].situation, times, rows }
}

// Turns a strategy into decisions that a planner can read.
import ./explorer { StateSpace }
import ./fraction { Whole }
import ./mdp { Strategy }
import ./outlook { Outlook }

// What the driver does in one situation, at each battery level that the trip can bring there.
pub data Decision {
  situation: List<Whole>,  // the values of the variables other than the battery
  lowest: Whole,
  highest: Whole,
  action: Size,
}

// A state that the driver comes to, and the action taken there if the decision matters.
data Visit { situation: List<Whole>, level: Whole, action: Size? }

// Lists the decisions that a driver who follows the strategy may face. It leaves out the states
// that have only one action, and those where stranding, or for a deadline being on time, is already
// certain or can't happen.
pub fn list(
  space: StateSpace,
  battery: Size,
  outlooks: [Outlook],
  strategy: Strategy,
) -> List<Decision> {
  var visits = List<Visit>()
  for at, is_visited in space.mdp.visited_by(strategy) {
    if not is_visited { continue }
    :running(values) = space.states.key_at(at) else continue
    choices = space.mdp.nodes[at].choices
    matters = choices.size > 1 and outlooks[at] is :at_risk | :avoidable
    visits.push(Visit {
      situation: values[..battery] + values[battery + 1..],
      level: values[battery],
      action: if matters { strategy[at].map(pick => choices[pick].action) } else { none },
    })
  }

  visits.sort_with((a, b) => if a.situation == b.situation {
    a.level < b.level
  } else {
    a.situation < b.situation
  })

  var decisions = List<Decision>()
  for run in visits.chunks_by(visit => (visit.situation, visit.action)) {
    action = run[0].action else continue
    decisions.push(Decision {
      situation: run[0].situation,
      lowest: run[0].level,
      highest: run[run.size - 1].level,
      action,
    })
  }

  decisions
}

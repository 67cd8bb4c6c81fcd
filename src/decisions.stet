// Turns a strategy into decisions that a planner can read.
import ./explorer { StateSpace }
import ./fraction { Whole }
import ./mdp { Strategy }
import ./model { Action }
import ./outlook { Outlook }

// What the driver does in one situation, at each battery level that the trip can bring there.
pub data Decision {
  situation: [Whole],  // the values of the variables other than the battery
  lowest: Whole,
  highest: Whole,
  action: Str,  // its name, since actions that share one are the same decision
}

// A state that the driver comes to. It has no action if the truck is idle, which means that it has
// no decision to make.
pub data Visit { situation: List<Whole>, level: Whole, action: Str? }

// The states that a driver who follows the strategy may come to, by situation and then by level. A
// truck is idle if it has only one action, or if stranding, or for a deadline being on time, is
// already certain or can't happen.
pub fn visits(
  space: StateSpace,
  actions: [Action],
  battery: Size,
  outlooks: [Outlook],
  strategy: Strategy,
) -> List<Visit> {
  var found = List<Visit>()
  for at, is_visited in space.mdp.visited_by(strategy) {
    if not is_visited { continue }
    :running(values) = space.states.key_at(at) else continue
    choices = space.mdp.nodes[at].choices
    matters = choices.size > 1 and outlooks[at] is :left_to_chance | :avoidable
    found.push(Visit {
      situation: values[..battery] + values[battery + 1..],
      level: values[battery],
      action: if matters and strategy[at] is some(pick) {
        actions[choices[pick].action].name[..]
      } else {
        none
      },
    })
  }

  found.sort_with((a, b) => if a.situation == b.situation {
    a.level < b.level
  } else {
    a.situation < b.situation
  })

  found
}

// Gathers neighboring levels that have the same action, and leaves out the idle trucks.
pub fn list(found: [Visit]) -> List<Decision> {
  var decisions = List<Decision>()
  for run in found.chunks_by(visit => (visit.situation[..], visit.action)) {
    action = run[0].action else continue
    decisions.push(Decision {
      situation: run[0].situation,
      lowest: run[0].level,
      highest: run[run.size - 1].level,
      action,
    })
  }

  decisions
}

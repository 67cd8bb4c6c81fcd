// Closes in on a group's chances without waiting for a loop that the driver has no use for.
//
// One bound is the driver's own: the upper for the lowest chance, and the lower for the highest. It
// settles as fast as that driver leaves the group. The other has to rule out every other driver, so
// it lags if one of them could go round for long, as by resting at a rare risk. This then starts it
// again from the driver's bound. No driver can stay in a group forever, so any bounds that a sweep
// leaves alone are true, wherever they started. That isn't proved here, but the audit checks it.
import ./bounds { Bounds, Chance, certainty }
import ./iteration { Extreme, tighten }
import ./mdp { Node }

const first_round = 32  // sweeps

// Rounding alone seldom leaves two bounds further apart than this, which is 10^-12.
const hair = 1_000_000

// The driver's bounds come out just as they do from `tighten`, and the others at least as close.
pub fn close_in(
  edit chances: [Bounds],
  nodes: [Node],
  extreme: Extreme,
  group: [Int],
  max_sweeps: Size,
) {
  // Most groups are a single node, which one sweep settles.
  if group.size == 1 {
    _ = tighten(edit chances, nodes, extreme, group, min(1, max_sweeps))
    return
  }

  var done = 0, before = List<Chance>()
  while done < max_sweeps {
    // Each round is as long as all those before it, so a bound that only just lags can catch up.
    count = min(max(done, first_round), max_sweeps - done)
    has_stopped = tighten(edit chances, nodes, extreme, group, count)
    if has_stopped and group.all(at => chances[at].upper - chances[at].lower <= hair) { return }

    done += count
    own = group.map(at => if extreme == :lowest { chances[at].upper } else { chances[at].lower })
    if has_stopped or own == before {
      left = max_sweeps - done
      if not restart(edit chances, nodes, extreme, group, min(done, left)) {
        _ = tighten(edit chances, nodes, extreme, group, left)
      }

      return
    }

    before = own
  }
}

// Returns whether the bounds stopped moving. If not, they may be false, so they're put back.
fn restart(
  edit chances: [Bounds],
  nodes: [Node],
  extreme: Extreme,
  group: [Int],
  max_sweeps: Size,
) -> Bool {
  known = group.map(at => chances[at])

  // Going round may gain too little to move the driver's bound. The other then needs a margin.
  for margin in [0, hair / 1000, hair] {
    for index, at in group { chances[at] = narrowed(known[index], extreme, margin) }
    if tighten(edit chances, nodes, extreme, group, max_sweeps) { return true }
  }

  for index, at in group { chances[at] = known[index] }
  false
}

// Brings the other bound to within the margin of the driver's.
fn narrowed(bounds: Bounds, extreme: Extreme, margin: Chance) -> Bounds {
  match extreme {
    :lowest => Bounds { ..bounds, lower: max(bounds.lower, bounds.upper - margin) }
    :highest => Bounds { ..bounds, upper: min(bounds.upper, bounds.lower + margin) }
  }
}

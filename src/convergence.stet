// Decides how to sweep a group of nodes, so that its bounds meet without waiting for a loop that
// the driver has no use for.
//
// The driver's own bound settles as fast as that driver leaves the group. The other has to rule out
// every other driver, so it lags if one of them could go round for long, as by resting at a rare
// risk. It's then started again from the driver's bound. No driver can stay in a group forever, so
// any bounds that a sweep leaves alone are true, wherever they started. That isn't proved here, but
// the audit checks it.
import ./bounds { Bounds, Chance }
import ./iteration { Extreme, tighten }
import ./mdp { Node }

// It takes two rounds to see that the driver's bounds are at rest. So this many sweeps is a trade:
// a lagging group wastes at least twice as many, and a quick one often stops before it's looked at.
// Another number would be as sound, but could change the bounds that are shown.
const first_round = 32

// Rounding alone seldom leaves two bounds further apart than this, which is 10^-12.
const hair = 1_000_000

// How far from the driver's bound a restart puts the other. Going round may gain too little to move
// the driver's bound, and then only a margin that covers the gain comes to rest. The bounds may
// stay that far apart, so the narrowest goes first. The middle one, 10^-15, keeps three more places
// than a hair does where the gain is tiny.
const margins: [Chance; 3] = [0, hair / 1000, hair]

// The driver's bounds come out just as they do from `tighten`, and the others at least as close.
pub fn close_in(
  edit chances: [Bounds],
  nodes: [Node],
  extreme: Extreme,
  group: [Int],
  max_sweeps: Size,
) {
  done = sweep_until_lagging(edit chances, nodes, extreme, group, max_sweeps) else return
  left = max_sweeps - done
  if not restart(edit chances, nodes, extreme, group, min(done, left)) {
    _ = tighten(edit chances, nodes, extreme, group, left)
  }
}

// Returns how many sweeps it took to find that the driver's bounds are at rest and the others lag.
// It's none if the bounds met or the sweeps ran out first.
fn sweep_until_lagging(
  edit chances: [Bounds],
  nodes: [Node],
  extreme: Extreme,
  group: [Int],
  max_sweeps: Size,
) -> Size? {
  var done = 0, before = List<Chance>()
  while done < max_sweeps {
    // Each round is as long as all those before it, so a bound that only just lags can catch up.
    count = min(max(done, first_round), max_sweeps - done)
    done += count
    if tighten(edit chances, nodes, extreme, group, count) {
      // Nothing moves any more, but rounding can stop a lagging bound far from the other.
      return if have_met(chances, group) { none } else { done }
    }

    own = group.map(at => extreme.own_bound(chances[at]))
    if own == before { return done }
    before = own
  }

  none
}

fn have_met(chances: [Bounds], group: [Int]) -> Bool {
  group.all(at => chances[at].upper - chances[at].lower <= hair)
}

// Returns whether the bounds stopped moving. If not, they may be false, so they're put back.
fn restart(
  edit chances: [Bounds],
  nodes: [Node],
  extreme: Extreme,
  group: [Int],
  max_sweeps: Size,
) -> Bool {
  known = group.map(at => chances[at])
  for margin in margins {
    for index, at in group { chances[at] = narrowed(known[index], extreme, margin) }
    if tighten(edit chances, nodes, extreme, group, max_sweeps) { return true }
  }

  for index, at in group { chances[at] = known[index] }
  false
}

// Brings the other bound to within the margin of the driver's.
fn narrowed(bounds: Bounds, extreme: Extreme, margin: Chance) -> Bounds {
  own = extreme.own_bound(bounds)
  Bounds { lower: max(bounds.lower, own - margin), upper: min(bounds.upper, own + margin) }
}

// What the shape of the state graph says about a fate, before any probability is worked out.
import ./bounds { certainty }
import ./mdp {
  Fate, Mdp, Node, Strategy, ending_in, is_haven, is_largest_haven, is_largest_trap, is_trap,
  keeps_to,
}
import ./truth {
  Exact, drift, floor_is_below, guess, is_chance_of, is_complete, part_at, picked, trap_is_haven,
}

pub type Outlook =
  | certain         // Every driver meets the fate, with probability one.
  | left_to_chance  // Every driver may meet it, but some may also escape it.
  | avoidable       // Some drivers never meet it, and others may.
  | impossible      // No driver ever meets it.

// The nodes where the fate is impossible are all those that no driver can meet it from. With those
// where it's avoidable, they're all the nodes among which a driver can stay clear of it. It's
// certain wherever no driver has a way to one of those.
pub spec fn are_outlooks_of(outlooks: [Outlook], nodes: [Node], fate: Fate) -> Bool {
  is_target = ending_in(nodes, fate)
  is_clear = outlooks.map(each => each is :avoidable | :impossible)
  outlooks.size == nodes.size
    and is_largest_trap(outlooks.map(each => each == :impossible), nodes, is_target, [])
    and is_largest_haven(is_clear, nodes, is_target)
    and is_largest_trap(outlooks.map(each => each == :certain), nodes, is_clear, [])
}

// Returns the outlook at each node.
pub fn classify(mdp: Mdp, fate: Fate) -> List<Outlook> {
  claim are_outlooks_of(result, mdp.nodes, fate)

  is_target = mdp.nodes.map(node => node.fate == fate)
  is_impossible = mdp.cannot_reach(is_target)
  is_avoidable = mdp.can_avoid(is_target)
  is_certain = mdp.cannot_reach(is_avoidable)
  outlooks = List.filled_by(mdp.nodes.size, at => {
    outlook(is_impossible[at], is_avoidable[at], is_certain[at])
  })

  prove is_haven(is_impossible, mdp.nodes, is_target)
  prove outlooks.map(each => each == :impossible) == is_impossible
  outlooks
}

table outlook(is_impossible: Bool, is_avoidable: Bool, is_certain: Bool) -> Outlook {
  true  | _     | _     => :impossible
  false | true  | _     => :avoidable
  false | false | false => :left_to_chance
  false | false | true  => :certain
}

// Where the fate is called certain, every driver's true chance is one. Where it's called
// impossible, every driver's is zero.
pub proof fn outlooks_never_mislead(
  outlooks: [Outlook],
  mdp: Mdp,
  fate: Fate,
  driver: Strategy,
  exact: Exact,
) {
  require are_outlooks_of(outlooks, mdp.nodes, fate), is_chance_of(exact, mdp.nodes, fate, driver)

  claim every at, each in outlooks {
    if each == :certain { part_at(exact, at) >= certainty * exact.whole }
  }

  claim every at, each in outlooks {
    if each == :impossible { part_at(exact, at) == 0 }
  }

  floor = outlooks.map(each => if each == :certain { certainty } else { 0 })
  prove every region: List<Bool> {
    if is_trap(region, mdp.nodes, ending_in(mdp.nodes, fate), driver) {
      is_haven(region, mdp.nodes, ending_in(mdp.nodes, fate))
    }
  } by {
    trap_is_haven(region, exact, mdp.nodes, fate, driver)
  }

  prove every at, node in mdp.nodes {
    if picked(driver, at, node) is some(choice) { drift(guess(floor), at, choice.outcomes) >= 0 }
  }

  other_ends = mdp.nodes.map(node => node.choices.size == 0 and node.fate != fate)
  prove is_haven(other_ends, mdp.nodes, ending_in(mdp.nodes, fate))
  floor_is_below(floor, exact, mdp, fate, driver)
}

// One driver never meets the fate from any node where it's called avoidable.
pub proof fn avoidable_is_avoided(outlooks: [Outlook], mdp: Mdp, fate: Fate) {
  require are_outlooks_of(outlooks, mdp.nodes, fate)

  spec is_clear = outlooks.map(each => each is :avoidable | :impossible)
  spec driver = keeping_to(is_clear, mdp)
  claim is_complete(driver, mdp.nodes)
  claim every exact: Exact {
    if is_chance_of(exact, mdp.nodes, fate, driver) {
      every at, each in outlooks {
        if each == :avoidable { part_at(exact, at) == 0 }
      }
    }
  }

  prove is_trap(is_clear, mdp.nodes, ending_in(mdp.nodes, fate), driver)
}

spec fn keeping_to(region: [Bool], mdp: Mdp) -> [Size?] {
  mdp.nodes.map(node => Size.of(node.choices.find_where(choice => keeps_to(choice, region)) else 0))
}

// What the shape of the state graph says about stranding, before any probability is worked out.
import ./bounds { certainty }
import ./mdp {
  Mdp, Node, Strategy, is_haven, is_largest_haven, is_largest_trap, is_trap, keeps_to, stranded_in,
}
import ./truth {
  Exact, drift, floor_is_below, guess, is_complete, is_chance_of, part_at, picked, trap_is_haven,
}

pub type Outlook =
  | certain         // Every driver is stranded, with probability one.
  | left_to_chance  // Every driver runs some bounds, but some have a chance of escaping.
  | avoidable       // Some drivers run no bounds, and others do.
  | impossible      // No driver runs any bounds.

// The nodes where stranding is impossible are all those that no driver can be stranded from. With
// those where it's avoidable, they're all the nodes among which a driver can stay safe. It's
// certain wherever no driver has a way to one of those.
pub spec fn are_outlooks_of(outlooks: [Outlook], nodes: [Node]) -> Bool {
  is_stranded = stranded_in(nodes)
  is_safe = outlooks.map(each => each is :avoidable | :impossible)
  outlooks.size == nodes.size
    and is_largest_trap(outlooks.map(each => each == :impossible), nodes, is_stranded, [])
    and is_largest_haven(is_safe, nodes, is_stranded)
    and is_largest_trap(outlooks.map(each => each == :certain), nodes, is_safe, [])
}

// Returns the outlook at each node.
pub fn classify(mdp: Mdp) -> List<Outlook> {
  claim are_outlooks_of(result, mdp.nodes)

  is_stranded = mdp.nodes.map(node => node.is_stranded)
  is_impossible = mdp.cannot_reach(is_stranded)
  is_avoidable = mdp.can_avoid(is_stranded)
  is_hopeless = mdp.cannot_reach(is_avoidable)
  outlooks = List.filled_by(mdp.nodes.size, at => {
    outlook(is_impossible[at], is_avoidable[at], is_hopeless[at])
  })

  prove is_haven(is_impossible, mdp.nodes, is_stranded)
  prove outlooks.map(each => each == :impossible) == is_impossible
  outlooks
}

table outlook(is_impossible: Bool, is_avoidable: Bool, is_hopeless: Bool) -> Outlook {
  true  | _     | _     => :impossible
  false | true  | _     => :avoidable
  false | false | false => :left_to_chance
  false | false | true  => :certain
}

// Where stranding is called certain, every driver's true chance is one. Where it's called
// impossible, every driver's is zero.
pub proof fn outlooks_never_mislead(outlooks: [Outlook], mdp: Mdp, driver: Strategy, exact: Exact) {
  require are_outlooks_of(outlooks, mdp.nodes), is_chance_of(exact, mdp.nodes, driver)

  claim every at, each in outlooks {
    if each == :certain { part_at(exact, at) >= certainty * exact.whole }
  }

  claim every at, each in outlooks {
    if each == :impossible { part_at(exact, at) == 0 }
  }

  floor = outlooks.map(each => if each == :certain { certainty } else { 0 })
  prove every region: List<Bool> {
    if is_trap(region, mdp.nodes, stranded_in(mdp.nodes), driver) {
      is_haven(region, mdp.nodes, stranded_in(mdp.nodes))
    }
  } by {
    trap_is_haven(region, exact, mdp.nodes, driver)
  }

  prove every at, node in mdp.nodes {
    if picked(driver, at, node) is some(choice) { drift(guess(floor), at, choice.outcomes) >= 0 }
  }

  prove is_haven(mdp.nodes.map(node => node.has_arrived()), mdp.nodes, stranded_in(mdp.nodes))
  floor_is_below(floor, exact, mdp, driver)
}

// One driver runs no risk from any node where stranding is called avoidable.
pub proof fn avoidable_is_avoided(outlooks: [Outlook], mdp: Mdp) {
  require are_outlooks_of(outlooks, mdp.nodes)

  spec is_safe = outlooks.map(each => each is :avoidable | :impossible)
  spec driver = keeping_to(is_safe, mdp)
  claim is_complete(driver, mdp.nodes)
  claim every exact: Exact {
    if is_chance_of(exact, mdp.nodes, driver) {
      every at, each in outlooks {
        if each == :avoidable { part_at(exact, at) == 0 }
      }
    }
  }

  prove is_trap(is_safe, mdp.nodes, stranded_in(mdp.nodes), driver)
}

spec fn keeping_to(region: [Bool], mdp: Mdp) -> [Size?] {
  mdp.nodes.map(node => Size.of(node.choices.find_where(choice => keeps_to(choice, region)) else 0))
}

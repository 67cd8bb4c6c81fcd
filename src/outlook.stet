// What the shape of the state graph says about stranding, before any probability is worked out.
import ./mdp { Mdp }

pub type Outlook =
  | certain     // Every driver is stranded, with probability one.
  | at_risk     // Every driver runs some risk, but some have a chance of escaping.
  | avoidable   // Some drivers run no risk, and others do.
  | impossible  // No driver runs any risk.

// Returns the outlook at each node.
pub fn classify(mdp: Mdp) -> List<Outlook> {
  is_stranded = mdp.nodes.map(node => node.is_stranded)
  is_possible = mdp.can_reach(is_stranded)
  is_avoidable = mdp.can_avoid(is_stranded)
  has_hope = mdp.can_reach(is_avoidable)
  List.filled_by(mdp.nodes.size, at => outlook(is_possible[at], is_avoidable[at], has_hope[at]))
}

table outlook(is_possible: Bool, is_avoidable: Bool, has_hope: Bool) -> Outlook {
  false | _     | _     => :impossible
  true  | true  | _     => :avoidable
  true  | false | true  => :at_risk
  true  | false | false => :certain
}

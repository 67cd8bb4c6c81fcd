// A set of battery levels that can say quickly whether a range holds any of them.
import sorted { SortedMap }
import ./fraction { Whole }

pub type Levels { members: SortedMap<Whole, ()> }
  claim @members.is_valid()

pub fn Levels.new() -> Levels { Levels { members: SortedMap() } }

pub spec fn Levels.has(self, level: Whole) -> Bool { @members.has(level) }

pub fn Levels.add_all(edit self, levels: [Whole]) {
  claim every level in levels { @has(level) }
  claim every level: Whole {
    if (old self).has(level) { @has(level) }
  }

  for level in levels { _ = @members.put(level, ()) }
}

pub fn Levels.has_any_between(self, lowest: Whole, highest: Whole) -> Bool {
  claim every level: Whole {
    if @has(level) and lowest <= level <= highest { result }
  }

  @members.iter().at_least(lowest).at_most(highest).count() > 0
}

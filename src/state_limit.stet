// Counts the states on the road against the limit, while the explorer is still finding them.
import ./model { Model }
import ./state { State }

pub type StateCount = Int where it >= 0

// Of the first `seen` states, `on_the_road` are on the road, and there's room for `room`.
pub data Tally { room: StateCount, seen: Size = 0, on_the_road: Size = 0 }

// Counts the new states, and returns false at the first that there's no room for. None needs
// looking at while there's room for them all.
pub fn Tally.catch_up(edit self, model: Model, states: Set<State>) -> Bool {
  claim @room == old @room
  claim if result and is_tally_of(old self, model, states) {
    is_tally_of(self, model, states) and is_up_to_date(self, states)
  }

  while states.size > @room and @seen < states.size {
    if is_on_the_road(model, states.key_at(@seen)) { @on_the_road += 1 }
    @seen += 1
    if @on_the_road > @room { return false }
  }

  true
}

pub spec fn is_tally_of(tally: Tally, model: Model, states: Set<State>) -> Bool {
  tally.seen <= states.size
    and tally.on_the_road == road_flags(model, states, tally.seen).count(flag => flag)
    and tally.on_the_road <= tally.room
}

pub spec fn is_up_to_date(tally: Tally, states: Set<State>) -> Bool {
  states.size <= tally.room or tally.seen == states.size
}

// For each of the first `count` states, whether it's on the road.
pub spec fn road_flags(model: Model, states: Set<State>, count: Int) -> [Bool] {
  states.keys().first_items(max(count, 0)).map(state => is_on_the_road(model, state))
}

// A mistake is left for the explorer to meet in its turn, with the trip that comes to it.
pub fn is_on_the_road(model: Model, state: State) -> Bool {
  :running(values) = state else return false
  (model.fate_at(values) is none) catch _ { false }
}

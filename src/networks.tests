// Random models of a small road network, with loops, weather and policies. Each can be written as a
// planner's text, and turned into a plain graph without the parser or the explorer.
import random { Rng }
import ./mdp { Choice, Node, Outcome }
import ./samples { arrived, steps_from, stranded }

pub const places: List<Text> = ["yard", "ridge", "ford", "home"]
pub const weathers: List<Text> = ["mild", "cold"]
pub const action_names: List<Text> = ["drive", "plug", "detour"]
pub const policy_names: List<Text> = ["", "careful", "hasty"]

const home = 3
const level_count = 6

pub data Spot { place: Int, weather: Int, level: Int }

// A way for an action to turn out. Its probability depends on the weather, and a negative gain is
// energy that's used.
data Turn { tenths: List<Int>, gain: Int, place: Int, weather: Int?, hours: Int = 0 }
data Move { place: Int, action: Int, least_level: Int, turns: List<Turn> }
data Rule { action: Int, below_level: Int }

pub data Network {
  low: Int,
  start: Spot,
  columns: List<Text>,  // the variables, in the order that they're declared
  moves: List<Move>,
  frozen_below: Int,  // In the cold, a truck with less than this is stranded.
  policies: List<List<Rule>>,
}

// Every trip in it has a way to end, so it gets a report.
pub fn random_network(edit rng: Rng) -> Network {
  loop {
    network = any_network(edit rng)
    endless = List.filled_by(policy_names.size, policy => network.endless_states(policy))
    if endless.all(states => states.is_empty()) { return network }
  }
}

// `drive` is always open and never forbidden, so there are no dead ends.
fn any_network(edit rng: Rng) -> Network {
  low = rng.between(-2, 2)
  var columns: List<Text> = ["battery", "at", "weather"], moves = List<Move>()
  rng.shuffle(edit columns)
  for place in 0..home {
    for action in 0..action_names.size {
      least_level = if action == 0 { low } else { low + rng.between(-2, 3) }
      moves.push(Move { place, action, least_level, turns: random_turns(edit rng, place) })
    }
  }

  rng.shuffle(edit moves)
  policies = policy_names.map(name => List.filled_by(if name == "" { 0 } else { 2 }, _ => {
    Rule { action: rng.between(1, 2), below_level: low + rng.between(1, level_count) }
  }))

  start = Spot { place: 0, weather: rng.below(2), level: low + rng.between(2, level_count - 1) }
  Network { low, start, columns, moves, frozen_below: low + rng.below(2), policies }
}

// Many of its moves use no energy and don't lead home, so a truck may be left with no way to end.
pub fn idling_network(edit rng: Rng) -> Network {
  var network = any_network(edit rng)
  for edit move in network.moves {
    if rng.below(4) >= if move.action == 0 { 3 } else { 2 } { continue }
    for edit turn in move.turns {
      if turn.tenths == [0, 0] { continue }
      turn.gain = max(turn.gain, 0)
      turn.place = if rng.below(4) == 0 { rng.below(home) } else { move.place }
    }
  }

  network
}

// Many of its turns take no time, so a driver may be able to circle without the clock moving.
pub fn Network.with_times(take self, edit rng: Rng) -> Network {
  for edit move in @moves {
    for edit turn in move.turns { turn.hours = rng.below(3) }
  }

  self
}

fn random_turns(edit rng: Rng, place: Int) -> List<Turn> {
  count = if rng.below(10) == 0 { 1 } else { 3 }
  mild = split_ten(edit rng, count)
  cold = if rng.below(2) == 0 { copy mild } else { split_ten(edit rng, count) }
  List.filled_by(count, index => Turn {
    tenths: [mild[index], cold[index]],
    gain: rng.between(-3, 2),
    place: if rng.below(2) == 0 { place + 1 } else { rng.below(places.size) },
    weather: if rng.below(4) == 0 { rng.below(2) } else { none },
  })
}

fn split_ten(edit rng: Rng, count: Int) -> List<Int> {
  cuts = (List.filled_by(count - 1, _ => rng.below(11)) + [0, 10]).sorted()
  List.filled_by(count, index => cuts[index + 1] - cuts[index])
}

// Each action is declared twice if there's a `split_level`: for the levels below it, and for the
// rest.
pub fn Network.text(self, split_level: Int? = none) -> Text {
  var lines = @columns.map(column => match column {
    "battery" => "battery: {@low}..{@low + level_count - 1} = {@start.level}"
    "at" => "var at: \{{places.join(", ")}} = {places[@start.place]}"
    else => "var weather: \{{weathers.join(", ")}} = {weathers[@start.weather]}"
  })

  for Move { place, action, least_level, turns } in @moves {
    condition = "at == {places[place]} and battery >= {least_level}"
    outcomes = turns.map(turn => turn.text()).join("; ")
    conditions: List<Text> = match split_level {
      none => [condition]
      some(level) => ["{condition} and battery < {level}", "{condition} and battery >= {level}"]
    }

    for when in conditions {
      lines.push("action {action_names[action]} when {when} \{ {outcomes} }")
    }
  }

  lines.push("arrived when at == home")
  lines.push("stranded when weather == cold and battery < {@frozen_below}")
  for policy in 1..@policies.size {
    bans = @policies[policy].map(rule => {
      "forbid {action_names[rule.action]} when battery < {rule.below_level}"
    })

    lines.push("policy {policy_names[policy]} \{ {bans.join("; ")} }")
  }

  lines.join("\n") + "\n"
}

fn Turn.text(self) -> Text {
  (mild, cold) = (@tenths[0], @tenths[1])
  var text = "{10 * mild}%: "
  if cold != mild { text = "if weather == cold then {cold}/10 else {text}" }
  if @hours > 0 { text += "spend 1, " }
  text += if @gain < 0 { "use {-@gain}" } else { "charge {@gain}" }
  if @weather is some(weather) { text += ", weather = {weathers[weather]}" }
  text += ", at = {places[@place]}"
  if @hours > 0 { text += ", spend {@hours - 1}" }
  text
}

// Every spot, whether or not a trip can come to it, in the order of their nodes.
pub fn Network.spots(self) -> List<Spot> {
  List.filled_by(places.size * weathers.size * level_count, at => Spot {
    place: at / level_count / weathers.size,
    weather: at / level_count % weathers.size,
    level: @low + at % level_count,
  })
}

// As a step of a trip shows it.
pub fn Network.describe(self, spot: Spot) -> Text {
  settings = @columns.map(column => match column {
    "battery" => "battery = {spot.level}"
    "at" => "at = {places[spot.place]}"
    else => "weather = {weathers[spot.weather]}"
  })

  settings.join(", ")
}

pub fn Network.node_of(self, spot: Spot) -> Int {
  if spot.level < @low { return places.size * weathers.size * level_count }
  (spot.place * weathers.size + spot.weather) * level_count + spot.level - @low
}

// A node for each spot, and then one for a truck that has run out. A choice's action is its
// position in `action_names`.
pub fn Network.nodes(self, policy: Int) -> List<Node> {
  @spots().map(spot => @node(spot, @policies[policy])) + [stranded()]
}

// The states that a trip can come to and never end from, each with the fewest steps to it.
pub fn Network.endless_states(self, policy: Int) -> Map<Text, Int> {
  nodes = @nodes(policy)
  var endless = Map<Text, Int>()
  for at, steps in steps_from(nodes, @node_of(@start)) {
    if steps_from(nodes, at).any((later, _) => nodes[later].choices.is_empty()) { continue }
    endless[@describe(@spots()[at])] = steps
  }

  endless
}

fn Network.node(self, spot: Spot, rules: [Rule]) -> Node {
  if weathers[spot.weather] == "cold" and spot.level < @frozen_below { return stranded() }
  if spot.place == home { return arrived() }

  var choices = List<Choice>()
  for Move { place, action, least_level, turns } in @moves {
    if place != spot.place or spot.level < least_level { continue }
    if rules.any(rule => rule.action == action and spot.level < rule.below_level) { continue }
    choices.push(Choice { action, outcomes: turns.filter_map(turn => @outcome(spot, turn)) })
  }

  Node { choices }
}

fn Network.outcome(self, spot: Spot, turn: Turn) -> Outcome? {
  weight = turn.tenths[spot.weather]
  if weight == 0 { return none }

  Outcome { target: @node_of(@spot_after(spot, turn)), weight }
}

fn Network.spot_after(self, spot: Spot, turn: Turn) -> Spot {
  level = min(spot.level + turn.gain, @low + level_count - 1)
  Spot { place: turn.place, weather: turn.weather else spot.weather, level }
}

pub data Stop { spot: Spot, elapsed: Int }

// Each stop has the position of its node, and a trip starts at the first.
pub data Timetable { stops: List<Stop>, nodes: List<Node> }

// The stops that a trip can come to.
pub fn Network.timetable(self, policy: Int, deadline: Int) -> Timetable {
  var stops = Set.of([Stop { spot: @start, elapsed: 0 }]), nodes = List<Node>()
  untimed = @nodes(policy)
  while nodes.size < stops.size {
    stop = stops.key_at(nodes.size)
    node = untimed[@node_of(stop.spot)]
    nodes.push(
      if stop.elapsed > deadline {
        Node { fate: :late }
      } else {
        choices =
          node.choices.map(choice => @timed_choice(stop, choice.action, deadline, edit stops))
        Node { choices, fate: node.fate }
      }
    )
  }

  Timetable { stops: stops.keys(), nodes }
}

fn Network.timed_choice(
  self,
  from: Stop,
  action: Int,
  deadline: Int,
  edit stops: Set<Stop>,
) -> Choice {
  move = @moves.first_where(each => each.place == from.spot.place and each.action == action)
    else panic("each choice is a move")
  var outcomes = List<Outcome>()
  for turn in move.turns {
    weight = turn.tenths[from.spot.weather]
    if weight == 0 { continue }
    var next = Stop { spot: @spot_after(from.spot, turn), elapsed: from.elapsed + turn.hours }

    // One late stop stands for all the trucks that are late or have run out, as the oracle is slow.
    if next.elapsed > deadline or next.spot.level < @low {
      next = Stop { spot: @start, elapsed: deadline + 1 }
    }

    outcomes.push(Outcome { target: stops.position(next) else stops.size, weight })
    stops.add(next)
  }

  Choice { action, outcomes }
}

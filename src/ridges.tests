// Random models in which trucks come to one ridge, at many times and battery levels.
import random { Rng }

// What a truck with some battery level finds at the ridge. Each action takes it home in its hours.
pub data Ridge { drive_hours: Int, detour_hours: Int, detour: Detour }

pub type Detour = open | closed | forbidden | trip_is_over

pub fn random_ridge(edit rng: Rng) -> Ridge {
  Ridge {
    drive_hours: rng.between(0, 4),
    detour_hours: rng.between(3, 8),
    detour: if rng.below(2) == 0 { :open } else { Detour.all[rng.below(Detour.all.size)] },
  }
}

// The trucks come to the ridge at these times and levels.
pub fn ridge_text(trucks: [(Int, Int)], ridges: [Ridge]) -> Text {
  var drive_hours = "", detour_hours = ""
  for level, ridge in ridges {
    drive_hours += "if battery == {level} then {ridge.drive_hours} else "
    detour_hours += "if battery == {level} then {ridge.detour_hours} else "
  }

  ways =
    trucks.map(((time, level)) => "1/{trucks.size}: spend {time}, battery = {level}, at = ridge")
  """
    battery: 0..9 = 9 var at: \{yard, ridge, home} = yard var weather: \{mild} = mild
    action leave when at == yard \{ {ways.join("; ")} }
    action drive when at == ridge \{ 1: spend ({drive_hours} 0), at = home }
    action detour when at == ridge and not ({where_detour_is(:closed, ridges)}) \{
      1: spend ({detour_hours} 0), at = home
    }
    arrived when at == home or {where_detour_is(:trip_is_over, ridges)}
    policy careful \{ forbid detour when {where_detour_is(:forbidden, ridges)} }
    claim "a" under careful: arrived within 6 > 0
    """
}

fn where_detour_is(detour: Detour, ridges: [Ridge]) -> Text {
  var condition = "battery < 0"
  for level, ridge in ridges {
    if ridge.detour == detour { condition += " or battery == {level}" }
  }

  condition
}

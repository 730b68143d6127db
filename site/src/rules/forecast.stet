// What a change would do, for showing before it's made.
import ./drift
import ./game { Dolphin, Game, Tide, can_swim }

pub data Forecast {
  // The dolphins for whose sake the change would be refused.
  stranded: List<Dolphin> = [],
  // For each log that would move, the tiles from where it is to where it would stop.
  trails: List<List<Int>> = [],
}

pub fn forecast(attempt: Game, tide: Tide) -> Forecast {
  moved = game.moved_water(attempt.water, tide) else return Forecast {}
  stranded = Dolphin.all.filter(who => not can_swim(moved, attempt.tile_of(who)))
  if not stranded.is_empty() { return Forecast { stranded } }

  course = drift.course(moved, [attempt.mother, attempt.calf])
  trails = List.filled_by(moved.logs.size, log => trail_of(course, log))
  Forecast { trails: trails.filter(trail => trail.size > 1) }
}

fn trail_of(course: [List<Int>], log: Int) -> List<Int> {
  var trail = List<Int>()
  for logs in course {
    if trail.last() != logs[log] { trail.push(logs[log]) }
  }

  trail
}

// What a change would do, for showing before it's made.
import ./drift { Course }
import ./game { Dolphin, Game, Tide, can_swim }

pub data Forecast {
  // The dolphins for whose sake the change would be refused.
  stranded: List<Dolphin> = [],
  // For each log that would move, the tiles from where it is to where it would stop.
  trails: List<List<Int>> = [],
}

// Makes the change in a copy of the game, so that the forecast can't differ from what follows.
fn rehearse(take attempt: Game, tide: Tide) -> Course? {
  claim if game.moved_water(attempt.water, tide) is some(moved) {
    is_safe = can_swim(moved, attempt.mother) and can_swim(moved, attempt.calf)
    result == if is_safe { drift.course(moved, [attempt.mother, attempt.calf]) } else { none }
  } else {
    result is none
  }

  attempt.change(tide) catch _ { return none }
}

// Whether a trail begins and ends where this log does, and has just the tiles that it passes.
spec fn is_trail_of(trail: [Int], course: Course, log: Int) -> Bool {
  trail.first() == course[0][log]
    and trail.last() == course[course.size - 1][log]
    and (every logs in course { trail.has(logs[log]) })
    and every tile in trail {
      any logs in course { logs[log] == tile }
    }
}

pub fn forecast(attempt: Game, tide: Tide) -> Forecast {
  claim every who: Dolphin {
    result.stranded.has(who)
      == (game.moved_water(attempt.water, tide) is some(moved)
        and not can_swim(moved, attempt.tile_of(who)))
  }

  claim if rehearse(attempt, tide) is none { result.trails.is_empty() }

  // Each log that the change would move has its trail, and each trail is some log's.
  claim if rehearse(attempt, tide) is some(course) {
    every log, tile in attempt.water.logs {
      course[course.size - 1][log] == tile
        or any trail in result.trails { is_trail_of(trail, course, log) }
    }
  }

  claim if rehearse(attempt, tide) is some(course) {
    every trail in result.trails {
      any log in 0..attempt.water.logs.size { is_trail_of(trail, course, log) }
    }
  }

  // A log that would stay where it is has none.
  claim every trail in result.trails { trail.size > 1 and trail[1] != trail[0] }

  course = rehearse(attempt, tide) else return Forecast { stranded: stranded_by(attempt, tide) }
  trails = List.filled_by(attempt.water.logs.size, log => trail_of(course, log))
  Forecast { trails: trails.filter(trail => trail.size > 1) }
}

// A refusal names only one dolphin, though it may be for the sake of both.
fn stranded_by(attempt: Game, tide: Tide) -> List<Dolphin> {
  moved = game.moved_water(attempt.water, tide) else return []
  Dolphin.all.filter(who => not can_swim(moved, attempt.tile_of(who)))
}

fn trail_of(course: Course, log: Int) -> List<Int> {
  proved require course.size >= 1 and every logs in course { 0 <= log < logs.size }
  claim is_trail_of(result, course, log)
  claim every at in 1..result.size { result[at] != result[at - 1] }

  var trail = List<Int>()
  for logs in course {
    if trail.last() != logs[log] { trail.push(logs[log]) }
  }

  trail
}

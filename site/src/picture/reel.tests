import ../rules/helpers { game_of }

fn is_at(place: Point, x: F64, y: F64) -> Bool { (place - space.point(x, y)).length() < 0.01 }

fn after_rise(rows: Str, level: Int) -> Reel {
  var attempt = game_of(rows, level: level)
  var film = Reel(attempt)
  course = attempt.change(:rise) catch _ { panic("the rise is allowed") }
  film.add_change(course, attempt)
  film
}

test "the water rises first, and then the log drifts" {
  var film = after_rise("0~M 0C 0o> 1> 1", 1)
  film.advance(tide_seconds)
  expect film.waters().progress == 1.0 and is_at(film.logs(film.waters())[0].place, 2.5, 0.5)
  film.advance(drift_seconds)
  expect is_at(film.logs(film.waters())[0].place, 3.5, 0.5) and not film.is_at_rest()
  film.advance(1.0)
  expect is_at(film.logs(film.waters())[0].place, 4.5, 0.5) and film.is_at_rest()
}

test "a log is shown drifting up to a dolphin, and never through her or back" {
  var film = after_rise(each("0~C 0o> 0> 0> 0M> 0", "0~M 0o> 0> 0> 0C> 0"), 1), furthest = 1.5
  while not film.is_at_rest() {
    film.advance(0.02)
    place = film.logs(film.waters())[0].place
    expect furthest <= place.x <= 3.5 and place.x - furthest < 0.2 and place.y == 0.5
    furthest = place.x
  }

  expect furthest == 3.5
}

test "a log is never shown passing through a branch" {
  var film = after_rise("0~M 0C 0o/2", each(1, 2, 3))
  while not film.is_at_rest() {
    film.advance(0.05)
    expect film.logs(film.waters())[0].height <= 1.0
  }
}

test "the mother ends up on her tile, and the calf leaps when she comes" {
  var attempt = game_of("0~M 0 0C")
  var film = Reel(attempt)
  for tile in [1, 2] {
    expect attempt.swim(tile)
    film.add_stroke(attempt)
  }

  for _ in 0..8 { film.advance(0.1) }
  expect is_at(film.pose(:mother, film.waters()).swimmer.place, 2.5, 0.5)
  expect film.pose(:calf, film.waters()).leap > 0.0
}

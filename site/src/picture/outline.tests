const five_by_five = Grid { width: 5, size: 25 }

fn area(ring: [Point]) -> F64 {
  var twice = 0.0
  for at, a in ring {
    b = ring[(at + 1) % ring.size]
    twice += a.x * b.y - b.x * a.y
  }

  twice / 2.0
}

test "land with a hollow has a sharp outer loop, and a rounded one that runs the other way" {
  loops = trace(five_by_five, List.filled_by(25, tile => tile != 12), 0)
  expect loops.size == 2 and area(loops[0]) == 25.0
  expect -0.95 < area(loops[1]) < -0.7
}

expect trace(five_by_five, List.filled(25, false), 0).is_empty()

import ./forest { Tile }
import ./grid { Grid }
import ./helpers { at_level, flood_of }

test "a hollow stays dry until the river tops the bank in front of it" {
  flood = flood_of("0~MC 1 3 0 0 5")
  expect at_level(flood, 3).surfaces == [3, 3, 3, 0, 0, 5]
  expect at_level(flood, 4).surfaces == [4, 4, 4, 4, 4, 5]
}

test "pools are left in steps, each at its own rim" {
  flood = at_level(at_level(flood_of("0~MC 2 0 4 1 3 1"), 5), 1)
  expect flood.surfaces == [1, 2, 2, 4, 4, 4, 4]
  expect flood.is_river == [true, false, false, false, false, false, false]
}

test "a pool with two rims falls to the lower one" {
  flood = at_level(at_level(flood_of("0~MC 4 0\n0~ 2 0"), 5), 1)
  expect flood.surfaces == [1, 4, 2, 1, 2, 2]
}

test "a log comes down as a dam, and floats off when the river is back" {
  dammed = at_level(at_level(flood_of("0~MC 1o 1 1"), 3), 1)
  expect dammed.surfaces == [1, 1, 2, 2]
  expect dammed.raised().is_river == [true, true, true, true]
}

test "a log behind a dam stays afloat" {
  expect at_level(at_level(flood_of("0~MC 1o 1o 1"), 2), 1).surfaces == [1, 1, 2, 2]
}

test "a dam holds nothing if the water can get round it" {
  flood = at_level(at_level(flood_of("0~MC 1o 1\n0~ 1 1"), 2), 1)
  expect flood.surfaces == [1, 1, 1, 1, 1, 1]
}

type Ground = Int where 0 <= it <= 4
type Spot = Int where 0 <= it < 16

// The model lets water seep between tiles until it stops, first in and then out.
fn seep(edit surfaces: List<Int>, grounds: [Int], logs: [Int], level: Int) {
  var sides = List<(Int, Int)>()
  for a in 1..16 {
    for b in 0..16 {
      if (a % 4 - b % 4).abs() + (a / 4 - b / 4).abs() == 1 { sides.push((a, b)) }
    }
  }

  is_rising = level > surfaces[0]
  var fed = Set.of([0])
  surfaces[0] = level
  for _ in 0..16 {
    for (tile, beside) in sides {
      if not is_rising {
        top = grounds[beside] + (if logs.has(beside) { 1 } else { 0 })
        surfaces[tile] = max(grounds[tile], min(surfaces[tile], max(surfaces[beside], top)))
      } else if fed.has(beside) and grounds[tile] < level {
        fed.add(tile)
        surfaces[tile] = level
      }
    }
  }
}

test "the water agrees with a model that seeps" (
  grounds: [Ground; 15],
  spots: List<Spot>,
  rises: List<Bool>,
) {
  var tiles: List<Tile> = [Tile { ground: 0, is_channel: true }], logs = List<Int>()
  for ground in grounds { tiles.push(Tile { ground }) }
  for spot in spots {
    if not logs.has(spot) { logs.push(spot) }
  }

  forest = Forest { grid: Grid { width: 4, size: 16 }, tiles, highest_level: 5 }
  var flood = Flood(Frozen.of(forest), logs), model = tiles.map(tile => Int(tile.ground))
  for is_rise in [false, true, true, true] + rises {
    flood = at_level(flood, (flood.level + (if is_rise { 1 } else { -1 })).clamp(1, 5))
    seep(edit model, tiles.map(tile => Int(tile.ground)), logs, flood.level)
    expect flood.surfaces == model
  }
}

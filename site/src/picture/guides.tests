import ../puzzles/all { puzzles }
import ../rules/design { Design, GroundHeight }
import ../rules/helpers { at, design_of }

test "the middle of each tile of water is in sight, so that it can be clicked" {
  puzzle = puzzles[each(0..puzzles.size)]
  check_in_sight(puzzle.design())
  expect water.relief_of(puzzle.start().water.forest) == 1.0
}

test "so it is in a made forest, however steep" (grounds: [GroundHeight; 9]) {
  var design = design_of("0~M 0C", highest_level: 4)
  for place, height in grounds {
    design.paint(at(design, place % 3 + 1, place / 3 + 2), :ground(:land(height)))
  }

  // This takes the cliff away from the foot of the patch, so that only the patch can have one.
  for tile in at(design, 1, 5)..design.cells.size { design.paint(tile, :ground(:land(2))) }
  check_in_sight(design)
}

test "in low relief, no ground hides the middle of the tile behind it, wet or dry" {
  flood = design_of("0~M 0C\n4 4\n{each(0..5)} 0\n{each(0..5)} 4").water()
  waters = Waters.still(flood, relief: water.low_relief)
  for tile in 0..flood.surfaces.size { expect tile_seen_at(waters, spot_of(waters, tile)) == tile }
}

fn check_in_sight(design: Design) {
  var flood = design.water()
  while flood.level < design.highest_level { flood = flood.raised() }
  loop {
    waters = Waters.still(flood, relief: water.relief_of(flood.forest))
    for tile in 0..flood.surfaces.size {
      if flood.forest.tiles[tile].is_clear(flood.surfaces[tile]) {
        expect tile_seen_at(waters, spot_of(waters, tile)) == tile
      }
    }

    if flood.level == 1 { break }
    flood = flood.lowered()
  }
}

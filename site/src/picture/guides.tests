import ../puzzles/all { puzzles }

test "the middle of each tile of water is in sight, so that it can be clicked" {
  puzzle = puzzles[each(0..puzzles.size)]
  var flood = puzzle.start().water
  while flood.level < puzzle.highest_level { flood = flood.raised() }
  loop {
    waters = Waters.still(flood)
    for tile in 0..flood.surfaces.size {
      if flood.forest.tiles[tile].is_clear(flood.surfaces[tile]) {
        expect tile_seen_at(waters, spot_of(waters, tile)) == tile
      }
    }

    if flood.level == 1 { break }
    flood = flood.lowered()
  }
}

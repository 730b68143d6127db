const grid = Grid { width: 3, size: 6 }

expect grid.neighbors(0) == [1, 3]
expect grid.neighbors(4) == [1, 5, 3]
expect grid.tile_at(2, 1) == 5
expect grid.tile_at(3, 0) is none and grid.tile_at(0, -1) is none and grid.tile_at(0, 2) is none

test "the end of one row doesn't join the start of the next" {
  expect not grid.are_neighbors(2, 3)
  expect grid.step(2, :east) is none and grid.step(3, :west) is none
}

test "a step goes the way that its direction says, unless that's off the grid" {
  for tile in 0..grid.size {
    for direction in Direction.all {
      (column, row) = (grid.column(tile) + direction.east_by, grid.row(tile) + direction.south_by)
      expect grid.step(tile, direction) == grid.tile_at(column, row)
    }
  }
}

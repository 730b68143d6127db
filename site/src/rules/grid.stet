// The forest is a grid of tiles, which are numbered row by row from the north-west corner.

pub table Direction | east_by: Int | south_by: Int {
  north             | 0            | -1
  east              | 1            | 0
  south             | 0            | 1
  west              | -1           | 0
}

pub data Grid { width: Size, size: Size } where width > 0

pub fn Grid.column(self, tile: Int) -> Int { tile % @width }
pub fn Grid.row(self, tile: Int) -> Int { tile / @width }
pub fn Grid.rows(self) -> Int { @size.ceil_div(@width) }
pub fn Grid.has(self, tile: Int) -> Bool { 0 <= tile < @size }

pub fn Grid.tile_at(self, column: Int, row: Int) -> Int? {
  if not (0 <= column < @width and 0 <= row < @rows()) { return none }
  tile = row * @width + column
  if @has(tile) { tile } else { none }
}

pub fn Grid.distance(self, a: Int, b: Int) -> Int {
  (@column(a) - @column(b)).abs() + (@row(a) - @row(b)).abs()
}

// Two tiles are neighbors if they share a side. Nothing passes across a corner.
pub fn Grid.are_neighbors(self, a: Int, b: Int) -> Bool {
  claim result == (@has(a) and @has(b) and @distance(a, b) == 1)

  if not (@has(a) and @has(b)) { return false }
  (first, last) = (min(a, b), max(a, b))
  last - first == @width or (last - first == 1 and @column(last) != 0)
}

pub fn Grid.step(self, tile: Int, direction: Direction) -> Int? {
  claim if result is some(next) { @are_neighbors(tile, next) }

  // It gives the tile that lies that way, and none only if the grid has no such tile.
  claim if @has(tile) {
    every other in 0..@size {
      (result == other)
        == (@column(other) == @column(tile) + direction.east_by
          and @row(other) == @row(tile) + direction.south_by)
    }
  }

  next = match direction {
    :north => tile - @width
    :south => tile + @width
    :east if @column(tile + 1) != 0 => tile + 1
    :west if @column(tile) != 0 => tile - 1
    else => return none
  }

  if @has(tile) and @has(next) { next } else { none }
}

pub fn Grid.neighbors(self, tile: Int) -> List<Int> {
  claim every other in result { @are_neighbors(tile, other) }
  claim every other in 0..@size {
    if @are_neighbors(tile, other) { result.has(other) }
  }

  nearby: List<Int> = [tile - @width, tile + 1, tile + @width, tile - 1]
  nearby.filter(other => @are_neighbors(tile, other))
}

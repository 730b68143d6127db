// A forest as its maker has it. It's always within the limits, but it may be far from playable.
import json { Json }
import ./chart { Chart }
import ./flood { Flood }
import ./forest { Forest, Tile }
import ./game { Dolphin, Game }
import ./grid { Direction, Grid }

pub const most_logs = 4

pub type GroundHeight = Int where 0 <= it <= 4
pub type BranchHeight = Int where 2 <= it <= 4
pub type HighestLevel = Int where 2 <= it <= 4
pub type StartingLevel = Int where 1 <= it <= 4

// A new forest is large. A copy of one of the twelve may be small.
pub table Extent | columns: Size | rows: Size {
  small          | 11            | 8
  large          | 12            | 9
}

pub fn Extent.grid(self) -> Grid { Grid { width: @columns, size: @columns * @rows } }

pub type Ground = channel | land(GroundHeight)

pub fn Ground.height(self) -> GroundHeight {
  match self {
    :channel => 0
    :land(height) => height
  }
}

pub type Thing = nothing | tree | log | mother | calf

pub data Cell {
  ground: Ground,
  branch: BranchHeight? = none,
  current: Direction? = none,
  thing: Thing = :nothing,
}

pub fn Cell.has_room_below_branch(self) -> Bool {
  if @branch is some(branch) { branch >= @ground.height() + 2 } else { true }
}

pub type Design {
  pub readonly extent: Extent,
  pub readonly cells: List<Cell>,
  pub readonly highest_level: HighestLevel,
  pub readonly level: StartingLevel,
}
  claim @cells.size == @extent.grid().size and @level <= @highest_level
  claim every cell in @cells { cell.has_room_below_branch() }
  claim count_of(@cells, :log) <= 4
  claim count_of(@cells, :mother) == 1 and count_of(@cells, :calf) == 1

pub Design is Json

fn count_of(cells: [Cell], thing: Thing) -> Int { cells.count(cell => cell.thing == thing) }

// This is none if it would break the limits.
pub fn Design.of(
  extent: Extent,
  take cells: List<Cell>,
  highest_level: Int,
  level: Int,
) -> Design? {
  claim every design: Design {
    if (design.extent, design.cells, design.highest_level, design.level)
        == (extent, cells, highest_level, level) {
      result == design
    }
  }

  claim if result is some(design) {
    (design.extent, design.cells, design.highest_level, design.level)
      == (extent, cells, highest_level, level)
  }

  if cells.size != extent.grid().size
      or not (2 <= highest_level <= 4 and 1 <= level <= highest_level)
      or not cells.all(cell => cell.has_room_below_branch())
      or count_of(cells, :log) > most_logs
      or count_of(cells, :mother) != 1
      or count_of(cells, :calf) != 1 {
    return none
  }

  Design { extent, cells, highest_level, level }
}

// This is none for a chart that the maker couldn't have drawn.
pub fn Design.from_chart(chart: Chart, level: Int) -> Design? {
  extent = try Extent.all.first_where(extent => extent.grid() == chart.forest.grid)
  var cells = List<Cell>()
  for tile, spot in chart.forest.tiles {
    cells.push(Cell {
      ground: if spot.is_channel { :channel } else { :land(try GroundHeight.of(spot.ground)) },
      branch: if spot.branch is some(height) { try BranchHeight.of(height) } else { none },
      current: spot.current,
      thing: if tile == chart.mother {
        :mother
      } else if tile == chart.calf {
        :calf
      } else if chart.logs.has(tile) {
        :log
      } else if spot.has_tree {
        :tree
      } else {
        :nothing
      },
    })
  }

  design = try Design.of(extent, cells, chart.forest.highest_level, level)
  if design.chart() == chart { design } else { none }
}

pub fn Design.chart(self) -> Chart {
  claim result.forest.grid == @extent.grid() and result.forest.highest_level == @highest_level
  claim @cells[result.mother].thing == :mother and @cells[result.calf].thing == :calf
  claim every tile, cell in @cells { result.logs.has(tile) == (cell.thing == :log) }
  claim every at in 1..result.logs.size { result.logs[at - 1] < result.logs[at] }
  claim every tile, cell in @cells {
    spot = result.forest.tiles[tile]
    (if cell.ground is :land(height) {
      spot.ground == height and not spot.is_channel
    } else {
      spot.is_channel
    })
      and spot.has_tree == (cell.thing == :tree)
      and (spot.branch else 0) == (cell.branch else 0)
      and spot.current == cell.current
  }

  tiles = @cells.map(cell => Tile {
    ground: cell.ground.height(),
    is_channel: cell.ground == :channel,
    has_tree: cell.thing == :tree,
    branch: if cell.branch is some(height) { height } else { none },
    current: cell.current,
  })

  var logs = List<Int>()
  for tile, cell in @cells {
    if cell.thing == :log { logs.push(tile) }
  }

  Chart {
    forest: Forest { grid: @extent.grid(), tiles, highest_level: @highest_level },
    logs,
    mother: @tile_of(:mother),
    calf: @tile_of(:calf),
  }
}

// Like the twelve, it begins as a flood to its highest level has left it.
pub fn Design.water(self) -> Flood {
  game.starting_water(@chart(), @highest_level, @level) else panic("a design's levels suit it")
}

// This is none if a dolphin would start stranded.
pub fn Design.start(self) -> Game? { Game.start(@chart(), @highest_level, @level) }

fn Design.tile_of(self, dolphin: Thing) -> Int {
  @cells.find_where(cell => cell.thing == dolphin) else panic("a design has both dolphins")
}

// A brush sets one thing about a tile, and leaves the rest.
pub type Brush = ground(Ground) | branch(BranchHeight?) | current(Direction?) | thing(Thing)

pub fn Brush.is_dolphin(self) -> Bool { self is :thing(:mother | :calf) }

fn Cell.painted(self, brush: Brush) -> Cell {
  match brush {
    :ground(ground) => Cell { ..self, ground }
    :branch(branch) => Cell { ..self, branch }
    :current(current) => Cell { ..self, current }
    :thing(thing) => Cell { ..self, thing }
  }
}

// Why an edit is refused.
pub type Breach =
  | branch_too_low(branch: Int, ground: Int)
  | too_many_logs
  | removes(Dolphin)
  | starts_too_high(level: Int, highest_level: Int)

pub fn Design.paint(edit self, tile: Int, brush: Brush) {
  require 0 <= tile < @cells.size
  spec before = old @cells[tile]
  spec wanted = before.painted(brush)

  // It's refused just when it would break a limit or remove a dolphin, and then changes nothing.
  claim fails
    == (not wanted.has_room_below_branch()
      or (before.thing is :mother | :calf and wanted.thing != before.thing)
      or (wanted.thing == :log and before.thing != :log and count_of(old @cells, :log) == 4))
  claim if fails { identical(self, old self) }

  // The reason is a true one.
  claim if fails :branch_too_low(branch, ground) {
    wanted.branch == branch and wanted.ground.height() == ground and branch < ground + 2
  }

  claim if fails :too_many_logs { brush == :thing(:log) and count_of(old @cells, :log) == 4 }
  claim if fails :removes(who) {
    before.thing == if who == :mother { :mother } else { :calf }
  }

  // Only that tile changes, except that a dolphin leaves her old one.
  claim (@extent, @highest_level, @level) == (old @extent, old @highest_level, old @level)
  claim if succeeds {
    every other, cell in old @cells {
      @cells[other]
        == if other == tile {
          wanted
        } else if brush.is_dolphin() and cell.thing == wanted.thing {
          Cell { ..cell, thing: :nothing }
        } else {
          cell
        }
    }
  }

  (was, cell) = (copy @cells[tile].thing, @cells[tile].painted(brush))
  if cell.branch is some(branch) and not cell.has_room_below_branch() {
    fail Breach.branch_too_low(branch, cell.ground.height())
  }

  if cell.thing != was {
    if was == :mother { fail Breach.removes(:mother) }
    if was == :calf { fail Breach.removes(:calf) }
    if cell.thing == :log and count_of(@cells, :log) == most_logs { fail Breach.too_many_logs }
    if brush.is_dolphin() {
      left = @tile_of(cell.thing)
      @cells[left].thing = :nothing
    }
  }

  @cells[tile] = cell
}

pub fn Design.set_levels(edit self, highest_level: HighestLevel, level: StartingLevel) {
  claim fails == (level > highest_level)
  claim if fails {
    identical(self, old self)
  } else {
    (@highest_level, @level) == (highest_level, level)
  }

  claim @cells == old @cells and @extent == old @extent

  if level > highest_level { fail Breach.starts_too_high(level, highest_level) }
  @highest_level = highest_level
  @level = level
}

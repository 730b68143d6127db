// The parts of a forest that never change: its ground, its trees and branches, and its currents.
import ./grid { Direction, Grid }

// The ground, the branches and the water are all measured on this one scale. Water covers ground
// that's lower than its surface, so a bank of height 2 is dry until the river reaches 3.
pub type Height = Int where 0 <= it <= 9

// The main channel is at height 0, and the river never falls far enough to dry it.
pub const lowest_level = 1

pub data Tile {
  ground: Height,
  is_channel: Bool = false,
  // Water flows round a trunk, but nothing else gets by.
  has_tree: Bool = false,
  // The height of a branch's underside. There's always room to swim below one at some level.
  branch: Height? = none,
  current: Direction? = none,
} where (not is_channel or ground == 0) and (branch else 11) >= ground + 2

pub data Forest { grid: Grid, tiles: List<Tile>, highest_level: Height }
  where tiles.size == grid.size and highest_level >= lowest_level

pub fn Tile.is_covered(self, surface: Int) -> Bool { surface > @ground }

pub fn Tile.has_headroom(self, surface: Int) -> Bool {
  if @branch is some(branch) { surface < branch } else { true }
}

// Whether something that keeps to the surface, as dolphins and logs do, can pass through here.
pub fn Tile.is_clear(self, surface: Int) -> Bool {
  claim result
    == (not @has_tree and @ground < surface and (if @branch is some(branch) { surface < branch }))

  @is_covered(surface) and @has_headroom(surface) and not @has_tree
}

// A log is one level thick. It lies on dry ground, floats on water, and is held down by a branch.
pub fn Tile.log_height(self, surface: Int) -> Int {
  claim result >= @ground
  claim if @branch is some(branch) { result + 1 <= branch }
  claim if @is_clear(surface) { result == surface }

  afloat = max(surface, @ground)
  if @branch is some(branch) { min(afloat, branch - 1) } else { afloat }
}

// A branch across the water, with a tag that gives the level at which it closes the way.
import browser
import math { pi }
import ../rules/forest { Forest }
import ../rules/grid { Direction }
import ./brush { Pen }
import ./foliage { Leaves }
import ./space { Point, center_of, heading, point, project, scatter }
import ./water { Waters }

// `base` and `tip` are the limb's two ends, as places on the ground.
pub data Branch { tile: Int, height: Int, base: Point, tip: Point }

pub fn branches_of(land: Forest) -> List<Branch> {
  var branches = List<Branch>()
  for tile, spot in land.tiles {
    height = spot.branch else continue
    side = Direction.all.max_by(direction => support(land, tile, direction)) else Direction.west
    center = center_of(land.grid, tile)
    outward = space.one_tile(side)

    // A limb that pointed straight at the viewer would be hard to make out, so it's set aslant.
    slant = point(outward.y * 0.3, 0.0)
    (base, tip) = (center + outward + slant * 0.5, center - outward * 0.62 - slant)
    branches.push(Branch { tile, height, base, tip })
  }

  branches
}

// A branch grows from the tree beside it, or failing that from the highest bank.
fn support(land: Forest, tile: Int, direction: Direction) -> Int {
  beside = land.grid.step(tile, direction) else return -1
  if land.tiles[beside].has_tree { 10 } else { land.tiles[beside].ground }
}

// The leaves turn faint when one of the `watched` points of the picture is behind them.
pub fn draw(pen: Pen, branch: Branch, waters: Waters, watched: [Point], time: F64) {
  surface = waters.top(branch.tile)
  height = waters.drawn(branch.height)
  shadow = [project(branch.base.toward(branch.tip, 0.35), surface), project(branch.tip, surface)]
  brush.line(pen, shadow, "rgb(5 35 45 / 0.22)", 0.26)

  // The limb grows dim as the water closes over it.
  pen.global_alpha = 1.0 - 0.45 * ((surface - height) / waters.relief).clamp(0.0, 1.0)
  draw_limb(pen, branch, height)

  middle = along(branch, 0.62, max(surface, height))
  pen.global_alpha = if watched.any(seen => (seen - middle).length() < 0.6) { 0.55 } else { 1.0 }
  draw_shoots(pen, branch, max(surface, height), time)
  pen.global_alpha = 1
}

// The limb arches over the middle of its tile.
fn along(branch: Branch, part: F64, height: F64) -> Point {
  project(branch.base.toward(branch.tip, part), height - 0.25 + 0.75 * (part * pi * 0.9).sin())
}

fn draw_limb(pen: Pen, branch: Branch, height: F64) {
  joints = List.filled_by(9, step => along(branch, F64(step) / 8.0, height))
  for (lift, thickness, color) in [(0.0, 1.0, "#3d2a24"), (-0.025, 0.55, "#8a6a52")] {
    for step in 1..joints.size {
      piece = [joints[step - 1] + point(0.0, lift), joints[step] + point(0.0, lift)]
      brush.line(pen, piece, color, thickness * (0.2 - 0.013 * F64(step)))
    }
  }
}

// The shoots always stand clear of the water, since a drowned branch still bars the way.
fn draw_shoots(pen: Pen, branch: Branch, height: F64, time: F64) {
  for (size, color) in [(0.33, Leaves.emerald.shade), (0.24, Leaves.lime.light)] {
    pen.begin_path()
    for step in 0..4 {
      stem = along(branch, 0.34 + 0.21 * F64(step), height)
      lean = (scatter(branch.tile, step) - 0.5) * 0.9 + (time + F64(step)).sin() * 0.06
      for spread in [-0.8, 0.0, 0.8] {
        brush.add_leaf(pen, stem, stem + heading(lean + spread - pi / 2.0) * size, 0.32)
      }
    }

    brush.fill(pen, color)
  }
}

pub fn draw_tag(pen: Pen, branch: Branch, waters: Waters) {
  tag = along(branch, 0.62, max(waters.top(branch.tile), waters.drawn(branch.height)))
    - point(0.0, 0.1)
  is_closed = waters.nearest().surfaces[branch.tile] >= branch.height
  brush.oval(pen, tag, 0.17, 0.17, if is_closed { "#c8402e" } else { "#fff6dc" })
  brush.stroke(pen, "#3d2a24", 0.025)
  brush.label(pen, "{branch.height}", tag, 0.25, if is_closed { "#fff6dc" } else { "#3d2a24" })
}

// Trees, and the undergrowth of the ground that never floods.
import browser
import math { pi }
import ../rules/forest { Forest }
import ./brush { Pen }
import ./foliage { Leaves }
import ./space { Point, center_of, point, project, scatter }
import ./water { Waters }

pub type Species = giant | sapling | palm | bush | fern

// A plant is in play if the water or a dolphin can come near it, and so change how it looks.
pub data Plant { species: Species, tile: Int, place: Point, seed: Int, is_in_play: Bool = false }

const bark = "#8a6a52"
const dark_bark = "#523a30"

// Tall plants grow only along the back, where there's nothing for them to hide. Anything that isn't
// one of the chart's trees is decoration, and keeps to ground that no dolphin can reach. The
// maker's forest is bare of that, and its trees keep their looks as the ground is edited.
pub fn plants_of(land: Forest, is_bare: Bool) -> List<Plant> {
  var plants = List<Plant>()
  forest_seed = if is_bare { 0 } else { land.tiles.sum(spot => Int(spot.ground)) * 7 }
  for tile, spot in land.tiles {
    (center, seed) = (center_of(land.grid, tile), forest_seed + tile)
    if spot.has_tree {
      is_out_of_play = land.grid.row(tile) == 0 and spot.ground >= land.highest_level
      species = if is_out_of_play { Species.giant } else { Species.sapling }
      plants.push(Plant { species, tile, place: center, seed, is_in_play: species == :sapling })
    } else if not is_bare
        and spot.ground >= land.highest_level
        and undergrowth(land, tile, seed) is some(species) {
      place = center + point(scatter(seed, 51) - 0.5, scatter(seed, 52) - 0.7) * 0.4
      plants.push(Plant { species, tile, place, seed })
    }
  }

  plants
}

fn undergrowth(land: Forest, tile: Int, seed: Int) -> Species? {
  chance = scatter(seed, 50)
  behind = land.grid.step(tile, :north) else return if chance < 0.45 { :palm } else { :bush }
  if land.tiles[behind].ground < land.highest_level { return none }
  if chance < 0.35 { :bush } else if chance < 0.7 { :fern } else { none }
}

fn Plant.foot(self, waters: Waters) -> Point { project(@place, waters.top(@tile)) }

// The middle of a sapling's crown, which stays clear of the highest flood.
fn Plant.crown(self, waters: Waters) -> Point {
  land = waters.after.forest
  root = project(@place, waters.drawn(land.tiles[@tile].ground))
  flood_mark = project(@place, waters.drawn(land.highest_level))
  point(root.x, min(root.y - 0.75, flood_mark.y - 0.6))
}

// Whether a sapling's trunk or crown would cover some of a thing that's seen here, on a tile
// further north.
pub fn Plant.would_hide(self, waters: Waters, place: Point, seen: Point) -> Bool {
  crown = @crown(waters)
  place.y < @place.y - 0.5
    and (seen.x - crown.x).abs() < 0.95
    and crown.y - 0.55 < seen.y < @foot(waters).y + 0.3
}

// How much of a sapling can be seen through.
pub type Fading = solid | crown | whole

pub fn draw(pen: Pen, plant: Plant, waters: Waters, fading: Fading) {
  foot = plant.foot(waters)
  match plant.species {
    :giant => draw_giant(pen, foot, plant.seed)
    :sapling => {
      if waters.nearest().is_wet(plant.tile) { draw_lapping(pen, foot) }
      if fading == :whole { pen.global_alpha = 0.6 }
      draw_trunk(pen, foot, plant.crown(waters), 0.1)
      if fading != :solid { pen.global_alpha = 0.22 }
      foliage.draw_crown(pen, plant.crown(waters), 0.5, foliage.leaves_for(plant.seed), plant.seed)
      pen.global_alpha = 1
    }
    :palm => draw_palm(pen, foot, plant.seed)
    :bush => {
      brush.oval(pen, foot + point(0.05, 0.06), 0.42, 0.17, "rgb(5 35 25 / 0.25)")
      foliage.draw_crown(
        pen,
        foot + point(0.0, -0.12),
        0.38,
        Leaves.all[plant.seed % 3],
        plant.seed,
      )
    }
    :fern => draw_fern(pen, foot, plant.seed)
  }
}

fn draw_lapping(pen: Pen, foot: Point) {
  pen.begin_path()
  brush.add_oval(pen, foot, 0.42, 0.24)
  brush.stroke(pen, "rgb(240 255 250 / 0.55)", 0.03)
}

// The trunk flares into buttress roots, which fill enough of the tile to show that it's blocked.
fn draw_trunk(pen: Pen, foot: Point, top: Point, radius: F64) {
  brush.oval(pen, foot + point(0.05, 0.04), radius * 4.0, radius * 2.0, "rgb(5 35 25 / 0.25)")
  for (left, right, color) in [(-3.6, 3.6, dark_bark), (-3.6, 0.6, bark)] {
    pen.begin_path()
    pen.move_to(top.x - radius * 0.8, top.y)
    pen.quadratic_curve_to(
      foot.x - radius,
      foot.y - radius,
      foot.x + left * radius,
      foot.y + radius * 0.4,
    )
    pen.quadratic_curve_to(foot.x - radius, foot.y, foot.x - radius * 0.4, foot.y + radius * 1.8)
    pen.quadratic_curve_to(
      foot.x + radius * 0.4,
      foot.y,
      foot.x + right * radius,
      foot.y + radius * 0.5,
    )
    waist = radius * min(right * 0.4, 1.0)
    pen.quadratic_curve_to(foot.x + waist, foot.y - radius, top.x + waist * 0.8, top.y)
    brush.fill(pen, color)
  }
}

fn draw_giant(pen: Pen, foot: Point, seed: Int) {
  leaves = foliage.leaves_for(seed)
  top = foot + point((scatter(seed, 2) - 0.5) * 0.3, -1.25 - scatter(seed, 3) * 0.3)
  for side in [-1.0, 1.0] {
    end = top + point(side * 0.6, 0.22 + side * 0.1)
    brush.curve(pen, foot.toward(top, 0.45), point(end.x, end.y + 0.3), end, dark_bark, 0.07)
    vine = end + point(side * 0.15, 0.0)
    brush.curve(pen, vine, vine + point(0.0, 0.3), vine + point(0.03, 0.6), leaves.body, 0.02)
    foliage.draw_crown(pen, end, 0.52, leaves, seed + 1)
  }

  draw_trunk(pen, foot, top, 0.12)
  foliage.draw_crown(pen, top + point(0.0, -0.1), 0.78, leaves, seed)
}

fn draw_palm(pen: Pen, foot: Point, seed: Int) {
  top = foot + point((scatter(seed, 4) - 0.5) * 0.5, -0.75 - scatter(seed, 5) * 0.5)
  brush.curve(pen, foot, point(foot.x, top.y + 0.3), top, "#b09a74", 0.06)
  for (first, color) in [(0, Leaves.emerald.body), (1, Leaves.lime.light)] {
    pen.begin_path()
    for index in first..7 by 2 {
      foliage.add_frond(pen, top, -pi * (F64(index) / 6.0 * 1.1 - 0.05), 0.55)
    }

    brush.fill(pen, color)
  }
}

// Some of the ferns have a heliconia flowering in them.
fn draw_fern(pen: Pen, foot: Point, seed: Int) {
  pen.begin_path()
  foliage.add_fan(pen, foot, 0.38, 7)
  brush.fill(pen, Leaves.emerald.shade)
  pen.begin_path()
  foliage.add_fan(pen, foot, 0.28, 4)
  brush.fill(pen, Leaves.lime.light)
  if scatter(seed, 6) < 0.6 { return }

  pen.begin_path()
  for step in 0..4 {
    joint = foot + point(0.0, -0.12 - 0.06 * F64(step))
    brush.add_leaf(pen, joint, joint + point(if step % 2 == 0 { 0.12 } else { -0.12 }, -0.07), 0.4)
  }

  brush.fill(pen, "#f0603a")
}

// Giant water lilies open on the pools, off to one side of their tiles.
pub fn draw_lilies(pen: Pen, waters: Waters, time: F64) {
  water = waters.nearest()
  pen.global_alpha = (waters.progress * 2.0 - 1.0).abs()
  for tile, spot in water.forest.tiles {
    if not water.is_pool(tile)
        or spot.current is not none
        or spot.has_tree
        or scatter(tile, 60) > 0.45 {
      continue
    }

    drift =
      point(0.24 * (scatter(tile, 61) - 0.5).sign(), -0.16 + (time * 0.5 + F64(tile)).sin() * 0.015)
    pad = project(center_of(water.forest.grid, tile) + drift, waters.top(tile))
    radius = 0.11 + scatter(tile, 62) * 0.06
    brush.oval(pen, pad + point(0.0, 0.025), radius, radius * 0.72, "#8a4a52")
    brush.oval(pen, pad, radius, radius * 0.72, "#7cc462")
    brush.stroke(pen, "#c4ea8a", 0.018)
    if scatter(tile, 63) < 0.4 {
      pen.begin_path()
      foliage.add_fan(pen, pad + point(0.02, 0.01), 0.11, 5)
      brush.fill(pen, "#fff3f4")
    }
  }

  pen.global_alpha = 1
}

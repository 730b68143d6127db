// Puts the whole picture together, from the bottom up and from the back to the front.
import browser
import ./branches { Branch }
import ./brush { Pen }
import ./channel { Channel }
import ./dolphin { Pose }
import ./flow
import ./frame { Frame }
import ./guides { Guides }
import ./hour { Hour }
import ./land { Terrace }
import ./logs { Log }
import ./plants { Fading, Plant }
import ./space { center_of, extent_of, project, tile_under }
import ./water { Waters }
import ./wildlife

// What can be worked out once for each forest.
pub data Scenery {
  light: Hour,
  terraces: List<Terrace>,
  channel: Channel,
  plants: List<Plant>,
  branches: List<Branch>,
}

pub fn Scenery.new(start: Frame, light: Hour, is_bare: Bool = false) -> Scenery {
  place = start.waters.after.forest
  Scenery {
    light,
    terraces: land.terraces_of(place, start.waters.relief),
    channel: Channel(
      start.waters.after,
      [start.mother, start.calf].filter_map(pose => tile_under(place.grid, pose.swimmer.place)),
    ),
    plants: plants.plants_of(place, is_bare),
    branches: branches.branches_of(place),
  }
}

// The picture is three layers, so that the costly ones can be left alone while they don't change.
pub type Layer = ground | undergrowth | life

pub fn draw(pen: Pen, layer: Layer, scenery: Scenery, shown: Frame, marks: Guides, time: F64) {
  waters = shown.waters
  pen.line_join = :round
  pen.line_cap = :round
  match layer {
    :ground => draw_ground_and_water(pen, scenery, waters)
    :undergrowth => {
      for plant in scenery.plants {
        if not plant.is_in_play { plants.draw(pen, plant, waters, :solid) }
      }
    }
    :life => draw_life(pen, scenery, shown, marks, time)
  }

  if layer != :life { cast_light(pen, scenery.light) }
}

fn draw_life(pen: Pen, scenery: Scenery, shown: Frame, marks: Guides, time: F64) {
  waters = shown.waters
  water.draw_glints(pen, waters, time)
  channel.draw(pen, scenery.channel, waters, shown.have_met, time)
  wildlife.draw_fish(pen, waters, time)
  flow.draw_currents(pen, waters, time)
  plants.draw_lilies(pen, waters, time)
  if waters.progress == 1.0 { guides.draw_below(pen, marks, waters) }
  draw_props(pen, scenery, shown, marks, time)

  extent = extent_of(waters.after.forest.grid)
  if scenery.light == :night {
    wildlife.draw_fireflies(pen, extent, time)
  } else {
    wildlife.draw_butterflies(pen, extent, time)
  }

  for branch in scenery.branches { branches.draw_tag(pen, branch, waters) }
  dolphin.draw_hearts(pen, shown.mother, shown.joy)
  if shown.is_at_rest { guides.draw_above(pen, marks, waters, time) }
}

// Tints all that the layer has so far, for the time of day.
fn cast_light(pen: Pen, light: Hour) {
  pen.save()
  pen.reset_transform()
  pen.global_composite_operation = :source_atop
  pen.fill_style = light.cast
  pen.fill_rect(0, 0, pen.canvas.width, pen.canvas.height)
  pen.restore()
}

type Prop = plant(Plant, Fading) | branch(Branch) | log(Log) | dolphin(Pose)

// How far south a prop stands. A branch counts as nearer than whatever passes under it, and a tree
// that's in the way goes behind everything.
fn Prop.nearness(self) -> F64 {
  match self {
    :plant(_, :whole) => -1.0
    :plant(plant, _) => plant.place.y
    :branch(branch) => max(branch.base.y, branch.tip.y).floor() + 0.49
    :log(log) => log.place.y - 0.1
    :dolphin(pose) => pose.swimmer.place.y - 0.4
  }
}

fn draw_props(pen: Pen, scenery: Scenery, shown: Frame, marks: Guides, time: F64) {
  waters = shown.waters
  (poses, floating) = ([shown.mother, shown.calf], shown.logs)
  grid = waters.after.forest.grid
  tiles_to_see = marks.tiles_to_see() + scenery.channel.tiles
  watched = poses.map(pose => (pose.swimmer.place, project(pose.swimmer.place, pose.surface)))
    + floating.map(log => (log.place, project(log.place, log.height)))
    + tiles_to_see.map(tile => (center_of(grid, tile), guides.spot_of(waters, tile)))
  spots = if marks.shows_heights {
    List.filled_by(grid.size, tile => guides.spot_of(waters, tile))
  } else {
    watched.map(((_, seen)) => seen)
  }

  var props = List<Prop>()
  for plant in scenery.plants {
    if not plant.is_in_play { continue }
    is_in_the_way = watched.any(((place, seen)) => plant.would_hide(waters, place, seen))
    props.push(
      :plant(
        plant,
        if is_in_the_way { :whole } else if marks.shows_heights { :crown } else { :solid },
      )
    )
  }

  props += scenery.branches.map(branch => Prop.branch(branch))
    + floating.map(log => Prop.log(log))
    + poses.map(pose => Prop.dolphin(pose))

  for prop in props.sorted_by(prop => prop.nearness()) {
    match prop {
      :plant(plant, fading) => plants.draw(pen, plant, waters, fading)
      :branch(branch) => branches.draw(pen, branch, waters, spots, time)
      :log(log) => logs.draw(pen, log, time)
      :dolphin(pose) => dolphin.draw(pen, pose, time)
    }
  }
}

// Each level's water goes over the foot of that level's walls, and under the rest of them.
fn draw_ground_and_water(pen: Pen, scenery: Scenery, waters: Waters) {
  place = waters.after.forest
  land.draw_base(pen, place, scenery.terraces[0])
  for terrace in scenery.terraces[1..] {
    floor = waters.drawn(terrace.height - 1)
    land.draw_foot(pen, place, terrace, floor)
    land.draw_walls(pen, terrace, floor)
    sheets = waters.sheets(terrace.height)
    for sheet in sheets { water.draw_sheet(pen, place.grid, sheet, terrace) }
    if sheets.map(sheet => sheet.height).max() is some(waterline) {
      land.draw_walls(pen, terrace, max(waterline, floor))
    }

    land.draw_top(pen, place, terrace)
  }

  water.draw_cut_faces(pen, waters)
}

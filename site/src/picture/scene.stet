// Puts the whole picture together, from the bottom up and from the back to the front.
import browser
import ../rules/forest { Forest }
import ./branches { Branch }
import ./brush { Pen }
import ./land { Terrace }
import ./plants { Plant }
import ./water { Waters }

// What can be worked out once for each forest.
pub data Scenery { terraces: List<Terrace>, plants: List<Plant>, branches: List<Branch> }

pub fn Scenery.new(place: Forest) -> Scenery {
  Scenery {
    terraces: land.terraces_of(place),
    plants: plants.plants_of(place),
    branches: branches.branches_of(place),
  }
}

pub fn draw(pen: Pen, scenery: Scenery, waters: Waters, time: F64) {
  pen.line_join = :round
  pen.line_cap = :round
  draw_ground_and_water(pen, scenery, waters, time)
  plants.draw_lilies(pen, waters, time)
  for branch in scenery.branches { branches.draw(pen, branch, waters, time) }
  for plant in scenery.plants { plants.draw(pen, plant, waters, [], time) }
}

// Each level's water goes over the foot of that level's walls, and under the rest of them.
fn draw_ground_and_water(pen: Pen, scenery: Scenery, waters: Waters, time: F64) {
  place = waters.after.forest
  land.draw_base(pen, place, scenery.terraces[0])
  for terrace in scenery.terraces[1..] {
    floor = F64(terrace.height - 1)
    land.draw_foot(pen, place, terrace)
    land.draw_walls(pen, terrace, floor)
    sheets = waters.sheets(terrace.height)
    for sheet in sheets { water.draw_sheet(pen, place.grid, sheet, terrace, time) }
    if sheets.map(sheet => sheet.height).max() is some(waterline) {
      land.draw_walls(pen, terrace, max(waterline, floor))
    }

    land.draw_top(pen, place, terrace)
  }

  water.draw_glints(pen, waters, time)
  water.draw_cut_faces(pen, waters)
}

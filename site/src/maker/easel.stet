// The maker's picture.
import ../picture/frame { Frame }
import ../picture/guides { Guides }
import ../picture/scene { Scenery }
import ../picture/water { low_relief }
import ../pointing
import ../rules/design { Design }
import ../verdicts
import ./editing

// It's always in low relief, so that every tile can be reached, and none moves as cliffs come and
// go.
pub fn frame_of(design: Design) -> Frame { Frame.of(design, low_relief) }

pub fn scenery_of(start: Frame) -> Scenery { Scenery(start, :morning, is_bare: true) }

pub fn marks_on(design: Design) -> Guides {
  Guides {
    cursor: editing.cursor,
    shows_heights: pointing.shows_heights,
    warnings: if faulty_tile(design) is some(tile) { [tile] } else { [] },
  }
}

fn faulty_tile(design: Design) -> Int? {
  match verdicts.on(design) {
    some(:ring(tile)) => tile
    some(:stranded(:mother)) => design.chart().mother
    some(:stranded(:calf)) => design.chart().calf
    else => none
  }
}

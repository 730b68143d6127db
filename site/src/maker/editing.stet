// The forest that's open in the maker, and everything that the player can do to it.
import extra/undo
import ../library
import ../rules/design { Breach, Brush, Design, HighestLevel, StartingLevel }
import ../rules/grid { Direction }

// The forest that was last opened. Its edits can still be undone after it has been played.
pub var key = ""
pub var brush = Brush.ground(:land(2))
pub var cursor = 0

// Why the last edit was refused, if it was.
pub var breach: Breach? = none

var history = undo.History<Design>.new()

// The design as this tab last left it.
var left: Design? = none

// How things stood when the stroke that's under way began.
data Outset { design: Design, cursor: Int, breach: Breach? }

var before_stroke: Outset? = none

// The maker has no copy of its own. What it shows is what's saved, whichever tab saved it.
live saved: Design? = library.get(@key)?.design
pub live can_undo = @history.can_undo() and @saved == @left

pub fn begin(chosen: Str, drawn: Design) {
  if chosen != @key {
    @history.clear()
    @cursor = drawn.chart().mother
  }

  @key = chosen
  @breach = none
}

pub fn choose(chosen: Brush) {
  @brush = chosen
  @breach = none
}

pub fn move_to(tile: Int) { @cursor = tile }

pub fn step(direction: Direction) {
  grid = (@saved else return).extent.grid()
  @cursor = grid.step(@cursor, direction) else @cursor
  @breach = none
}

// Paints the tile at the cursor.
pub fn dab() {
  begin_stroke()
  paint(copy @cursor)
  end_stroke()
}

// A stroke is all that one press or one drag paints, and Undo takes it back whole.
pub fn begin_stroke() {
  end_stroke()
  @before_stroke = newest().map(design => Outset { design, cursor: @cursor, breach: @breach })
  @breach = none
}

pub fn paint(tile: Int) {
  drawn = newest() else return
  before = copy @before_stroke?.design else return
  @cursor = tile

  // A dolphin that's dragged leaves the trees and logs on her way as they were.
  var changed = if @brush.is_dolphin() { before } else { drawn }
  changed.paint(tile, @brush) catch reason {
    @breach = reason
    return
  }

  save(changed)
}

pub fn end_stroke() {
  before = @before_stroke.take()?.design else return
  if before != @left { @history.record(before) }
}

// It's then as if the stroke had never begun, unless another tab has edited the forest since.
pub fn cancel_stroke() {
  if newest() is none { return }
  before = @before_stroke.take() else return
  @cursor = before.cursor
  @breach = before.breach
  save(before.design)
}

pub fn set_levels(highest_level: HighestLevel, level: StartingLevel) {
  begin_stroke()
  var changed = newest() else return
  changed.set_levels(highest_level, level) catch reason { @breach = reason }
  save(changed)
  end_stroke()
}

pub fn step_back() {
  end_stroke()
  var drawn = newest() else return
  @breach = none
  if @history.undo(edit drawn) { save(drawn) }
}

// If another tab has edited the forest, this one's Undo would erase that, so its steps are
// forgotten.
fn newest() -> Design? {
  drawn = copy try @saved
  if drawn != @left {
    @history.clear()
    @before_stroke = none
    @left = drawn
  }

  drawn
}

fn save(take changed: Design) {
  if changed == @left { return }
  library.redraw(@key, changed)
  @left = changed
}

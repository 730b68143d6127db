// The forest that's open in the maker, and everything that the player can do to it.
import extra/undo
import ../library
import ../rules/design { Breach, Brush, Design, HighestLevel, StartingLevel }
import ../rules/grid { Direction }

// The forest that was last opened. Its edits can still be undone after it has been played.
pub var key = ""
pub var brush = Brush.ground(:land(2))
pub var cursor = 0

// Why the last edit was refused, if it was.
pub var breach: Breach? = none

var history = undo.History<Design>.new()

// The design that the steps of Undo lead back from. It's the one that's saved, unless another tab
// has edited the forest, or a different forest has been opened, since this tab's last edit.
var own_design: Design? = none

// A stroke is all that one press or one drag paints, and Undo takes it back whole. During a pinch,
// strokes are barred.
type Stroke = idle | under_way(Outset) | barred

// How things stood when a stroke began.
data Outset { design: Design, cursor: Int, breach: Breach? }

var stroke = Stroke.idle

// The maker edits no copy of its own. It shows and changes what's saved, whichever tab saved it.
live saved: Design? = library.get(@key)?.design
pub live can_undo = @history.can_undo() and @saved == @own_design

pub fn begin(chosen: Str, design: Design) {
  if chosen != @key {
    @history.clear()
    @cursor = design.chart().mother
  }

  @key = chosen
  @breach = none
}

pub fn choose(chosen: Brush) {
  @brush = chosen
  @breach = none
}

// The cursor follows a pointer that isn't painting.
pub fn hover(tile: Int) {
  if @stroke is :idle { @cursor = tile }
}

pub fn step(direction: Direction) {
  grid = (@saved else return).extent.grid()
  @cursor = grid.step(@cursor, direction) else @cursor
  @breach = none
}

// Paints the tile at the cursor.
pub fn dab() {
  if not begin_stroke() { return }
  paint(copy @cursor)
  end_stroke()
}

// Returns false if strokes are barred.
pub fn begin_stroke() -> Bool {
  if @stroke is :barred { return false }
  end_stroke()
  yield_to_other_tabs()
  design = copy @saved else return false
  @stroke = :under_way(Outset { design, cursor: @cursor, breach: @breach })
  @breach = none
  true
}

// This does nothing unless a stroke is under way.
pub fn paint(tile: Int) {
  yield_to_other_tabs()
  :under_way(outset) = copy @stroke else return
  @cursor = tile

  // A dolphin that's dragged leaves the trees and logs on her way as they were.
  var changed = if @brush.is_dolphin() { outset.design } else { copy @saved else return }
  changed.paint(tile, @brush) catch reason {
    @breach = reason
    return
  }

  save(changed)
}

pub fn end_stroke() {
  :under_way(outset) = copy @stroke else return
  @stroke = :idle
  if outset.design != @own_design { @history.record(outset.design) }
}

// If a stroke is under way, it's then as if that had never begun.
pub fn bar_strokes() {
  yield_to_other_tabs()
  :under_way(outset) = replace(edit @stroke, :barred) else return
  @cursor = outset.cursor
  @breach = outset.breach
  save(outset.design)
}

pub fn allow_strokes() {
  if @stroke is :barred { @stroke = :idle }
}

pub fn set_levels(highest_level: HighestLevel, level: StartingLevel) {
  end_stroke()
  yield_to_other_tabs()
  before = copy @saved else return
  var changed = copy before
  @breach = none
  changed.set_levels(highest_level, level) catch reason { @breach = reason }
  if changed != before { @history.record(before) }
  save(changed)
}

pub fn step_back() {
  end_stroke()
  yield_to_other_tabs()
  var design = copy @saved else return
  @breach = none
  if @history.undo(edit design) { save(design) }
}

// If another tab has edited the forest, going back would erase that. So this tab forgets its steps
// of Undo, and drops any stroke that's under way.
fn yield_to_other_tabs() {
  if @saved == @own_design { return }
  @history.clear()
  if @stroke is :under_way(_) { @stroke = :idle }
  @own_design = @saved
}

fn save(take changed: Design) {
  if changed == @own_design { return }
  library.redraw(@key, changed)
  @own_design = changed
}

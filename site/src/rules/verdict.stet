// Whether a made forest is fit to play, and if it is, its par.
import ./design { Design }
import ./drift
import ./game { Dolphin, can_swim }
import ./solver

// Of the faults, the verdict is the first that the forest has.
pub type Verdict =
  | par(Int)
  | no_channel
  | ring(tile: Int)
  | stranded(Dolphin)
  | swimming_wins
  | no_way
  | too_tangled

pub fn Verdict.as_par(self) -> Int? {
  if self is :par(changes) { changes } else { none }
}

pub fn judge(design: Design) -> Verdict {
  spec has_channel = any cell in design.cells { cell.ground == :channel }
  spec is_sound = has_channel and drift.has_no_ring(design.chart().forest)

  claim terminates
  claim (result == :no_channel) == not has_channel
  claim (result is :ring(_)) == (has_channel and not is_sound)
  claim (result is :stranded(_)) == (is_sound and design.start() is none)
  claim if result is :stranded(who) {
    not can_swim(
      design.water(),
      if who == :mother { design.chart().mother } else { design.chart().calf },
    )
  }

  // A forest that has a par can be started, needs a change, and has logs that come to rest.
  claim if result is :par(changes) { changes >= 1 and is_sound and design.start() is not none }

  chart = design.chart()
  if not design.cells.any(cell => cell.ground == :channel) { return :no_channel }
  if drift.find_ring(chart.forest) is some(tile) { return :ring(tile) }
  start = design.start()
    else return :stranded(if can_swim(design.water(), chart.mother) { :calf } else { :mother })

  found = solver.solve(start) catch _ { return :too_tangled }
  moves = found else return :no_way
  if moves.is_empty() { :swimming_wins } else { :par(moves.size) }
}

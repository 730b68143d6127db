// Everything that moves, as it is at one moment.
import ../rules/design { Design }
import ./dolphin { Looks, Pose }
import ./logs { Log }
import ./space { center_of }
import ./swimmer { Swimmer, first_calf_angle, first_mother_angle }
import ./water { Waters }

pub data Frame {
  waters: Waters,
  mother: Pose,
  calf: Pose,
  logs: List<Log>,
  have_met: Bool = false,
  // The seconds since the dolphins met or won.
  joy: F64 = 100.0,
  is_at_rest: Bool = true,
}

// How a design would start. There may be no game to play back, since a dolphin may be stranded.
pub fn Frame.of(design: Design, relief: F64) -> Frame {
  (start, chart) = (design.water(), design.chart())
  waters = Waters.still(start, relief: relief)
  Frame {
    waters,
    mother: resting(waters, chart.mother, :mother, first_mother_angle),
    calf: resting(waters, chart.calf, :calf, first_calf_angle),
    logs: start.logs.map(tile => Log.on(waters, tile, logs.resting_angle(start, tile))),
  }
}

fn resting(waters: Waters, tile: Int, looks: Looks, angle: F64) -> Pose {
  swimmer = Swimmer { place: center_of(waters.after.forest.grid, tile), angle }
  Pose { swimmer, looks, surface: waters.top(tile), leap: 0.0 }
}

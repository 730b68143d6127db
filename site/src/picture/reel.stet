// Plays back what has happened in the game. The rules answer at once, and the picture catches up.
import math { pi }
import ../rules/drift { Course }
import ../rules/game { Dolphin, Game }
import ./dolphin { Looks, Pose }
import ./frame { Frame }
import ./logs { Log }
import ./space { Point, blend, center_of, heading }
import ./swimmer { Swimmer, easing, first_calf_angle, first_mother_angle }
import ./water { Waters }

const stroke_seconds = 0.12
const tide_seconds = 0.65
const drift_seconds = 0.2
const leap_seconds = 0.9

// One stroke, or one change of the river. Only a change has a course, which is the logs' way.
type Clip { after: Game, course: Course = [] }
  claim @course.is_empty() or game.ends_in(@course, @after)

fn Clip.is_change(self) -> Bool { not @course.is_empty() }

fn Clip.seconds(self) -> F64 {
  if @is_change() { tide_seconds + drift_seconds * F64(@course.size - 1) } else { stroke_seconds }
}

pub type Reel {
  // The game as it was before the clip that's playing.
  pub readonly shown: Game,
  pub readonly relief: F64,
  clips: List<Clip> = [],
  elapsed: F64 = 0.0,
  mother: Swimmer,
  calf: Swimmer,
  log_angles: List<F64>,
  // The seconds since the dolphins met or won, which they leap for.
  joy: F64 = 100.0,
}

pub fn Reel.new(take shown: Game) -> Reel {
  grid = shown.water.forest.grid
  mother = Swimmer { place: center_of(grid, shown.mother), angle: first_mother_angle }
  calf = Swimmer {
    place: calf_place(shown, mother.angle),
    angle: if shown.have_met() { first_mother_angle } else { first_calf_angle },
  }

  log_angles = shown.water.logs.map(tile => logs.resting_angle(shown.water, tile))
  Reel { relief: water.relief_of(shown.water.forest), shown, mother, calf, log_angles }
}

// Once they've met, the calf keeps to its mother's flank.
fn calf_place(state: Game, mother_angle: F64) -> Point {
  center = center_of(state.water.forest.grid, state.calf)
  if state.have_met() { center + heading(mother_angle + pi * 0.6) * 0.39 } else { center }
}

pub fn Reel.add_stroke(edit self, take after: Game) { @clips.push(Clip { after }) }

pub fn Reel.add_change(edit self, take course: Course, take after: Game) {
  proved require game.ends_in(course, after)

  @clips.push(Clip { after, course })
}

// The game as it will be shown once the playback has caught up.
pub fn Reel.ending(self) -> Game { @clips.last()?.after else @shown }

pub fn Reel.is_at_rest(self) -> Bool { @clips.is_empty() }

fn Reel.is_changing(self) -> Bool { @clips.first() is some(clip) and clip.is_change() }

pub fn Reel.advance(edit self, seconds: F64) {
  // The picture hurries when the player has got ahead of it.
  is_behind = @clips.size > 1 and (@clips.size > 14 or @clips.any(clip => clip.is_change()))
  played = seconds * (if is_behind { 2.5 } else { 1.0 })
  @joy += seconds
  @elapsed += played
  while @clips.first() is some(clip) and @elapsed >= clip.seconds() {
    finished = @clips.remove(0)
    @elapsed -= finished.seconds()
    if (finished.after.have_met(), finished.after.is_won())
        != (@shown.have_met(), @shown.is_won()) {
      @joy = 0.0
    }

    @shown = finished.after
  }

  if @clips.is_empty() { @elapsed = 0.0 }
  @follow(played)
}

fn Reel.follow(edit self, seconds: F64) {
  goal = copy (@clips.first()?.after else @shown)
  @mother.chase(center_of(goal.water.forest.grid, goal.mother), 11.0, seconds)
  @calf.chase(calf_place(goal, @mother.angle), 8.0, seconds)
  if @shown.have_met() { @calf.line_up_with(@mother.angle, seconds) }
  for at, tile in goal.water.logs {
    resting = logs.resting_angle(goal.water, tile)
    @log_angles[at] = blend(@log_angles[at], resting, easing(5.0, seconds))
  }
}

pub fn Reel.waters(self) -> Waters {
  clip = @clips.first() else return Waters.still(@shown.water, relief: @relief)
  progress = if clip.is_change() { smooth(@elapsed / tide_seconds) } else { 1.0 }
  Waters { before: @shown.water, after: clip.after.water, progress, relief: @relief }
}

fn smooth(part: F64) -> F64 {
  limited = part.clamp(0.0, 1.0)
  limited * limited * (3.0 - 2.0 * limited)
}

pub fn Reel.pose(self, who: Dolphin, waters: Waters) -> Pose {
  (body, looks, delay) = match who {
    :mother => (@mother, Looks.mother, 0.0)
    :calf => (@calf, Looks.calf, 0.2)
  }

  leap = (@joy - delay) / leap_seconds
  Pose {
    swimmer: body,
    looks,
    surface: waters.top(@shown.tile_of(who)),
    leap: if 0.0 < leap < 1.0 and @has_headroom() { leap } else { 0.0 },
  }
}

fn Reel.has_headroom(self) -> Bool { @shown.water.forest.tiles[@shown.mother].branch is none }

pub fn Reel.logs(self, waters: Waters) -> List<Log> {
  List.filled_by(@log_angles.size, at => {
    lying = Log.on(waters, @shown.water.logs[at], @log_angles[at])
    Log {
      ..lying,
      place: @log_place(at),
      current: if @is_changing() { none } else { lying.current },
    }
  })
}

pub fn Reel.frame(self) -> Frame {
  waters = @waters()
  Frame {
    waters,
    mother: @pose(:mother, waters),
    calf: @pose(:calf, waters),
    logs: @logs(waters),
    have_met: @shown.have_met(),
    joy: @joy,
    is_at_rest: @is_at_rest(),
  }
}

fn Reel.log_place(self, at: Int) -> Point {
  grid = @shown.water.forest.grid
  course = @clips.first()?.course else []
  if course.size < 2 { return center_of(grid, @shown.water.logs[at]) }
  steps = F64(course.size - 1)
  gone = smooth((@elapsed - tide_seconds) / (drift_seconds * steps)) * steps
  step = gone.floor().to_int_clamped(0, course.size - 2)
  center_of(grid, course[step][at]).toward(center_of(grid, course[step + 1][at]), gone - F64(step))
}

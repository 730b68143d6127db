// The maker's brushes, and the buttons for the river's levels.
import icons { Icon }
import ../picture/land
import ../rules/design { Brush, Design }
import ../words
import ./editing

pub table Shelf | title: Str | shortcut: Str {
  ground        | "Ground"   | "G"
  branch        | "Branch"   | "B"
  current       | "Current"  | "C"
  thing         | "On it"    | "O"
}

pub fn Shelf.brushes(self) -> List<Brush> {
  match self {
    :ground => [
      :ground(:channel), :ground(:land(0)), :ground(:land(1)), :ground(:land(2)), :ground(:land(3)),
      :ground(:land(4)),
    ]
    :branch => [:branch(none), :branch(2), :branch(3), :branch(4)]
    :current => [
      :current(none), :current(:north), :current(:east), :current(:south), :current(:west),
    ]
    :thing => [:thing(:nothing), :thing(:tree), :thing(:log), :thing(:mother), :thing(:calf)]
  }
}

// The next brush along this shelf, or its first if the brush is from another.
pub fn Shelf.after(self, brush: Brush) -> Brush {
  brushes = @brushes()
  brushes[brushes.find(brush).map(at => (at + 1) % brushes.size) else 0]
}

pub view Palette(design: Design) {
  for shelf in Shelf.all {
    <div class="shelf" role="group" aria-label={shelf.title}>
      <span>{shelf.title}<kbd>{shelf.shortcut}</kbd></span>
      for at, brush in shelf.brushes() key at { <BrushButton brush={brush}/> }
    </div>
  }
  <div class="levels">
    <div class="shelf" role="group" aria-label="Highest level">
      <span>"Highest"</span>
      for level in 2..=4 {
        <button
          aria-label="Highest level {level}"
          aria-pressed={level == design.highest_level}
          on.click={editing.set_levels(level, design.level)}
        >
          {level}
        </button>
      }
    </div>
    <div class="shelf" role="group" aria-label="Starting level">
      <span>"Starts at"</span>
      for level in 1..=4 {
        <button
          aria-label="Starting level {level}"
          aria-pressed={level == design.level}
          on.click={editing.set_levels(design.highest_level, level)}
        >
          {level}
        </button>
      }
    </div>
  </div>
}

view BrushButton(brush: Brush) {
  <button
    aria-label={words.brush(brush)}
    aria-pressed={brush == editing.brush}
    on.click={editing.choose(brush)}
  >
    match brush {
      :ground(:channel) => <span>"Channel"<i class="channel"></i></span>
      :ground(:land(height)) => <span>
        {height}<i style.background-color={land.soil_at(height).top}></i>
      </span>
      :branch(some(height)) => "{height}"
      :current(some(:north)) => <Icon name={icons.chevrons_up}/>
      :current(some(:east)) => <Icon name={icons.chevrons_right}/>
      :current(some(:south)) => <Icon name={icons.chevrons_down}/>
      :current(some(:west)) => <Icon name={icons.chevrons_left}/>
      :branch(none) | :current(none) | :thing(:nothing) => "None"
      :thing(_) => "{words.brush(brush)}"
    }
  </button>
}

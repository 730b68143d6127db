// The keyboard's commands.
import widgets/shortcuts { Command }
import ./play
import ./pointing
import ./rules/game { Tide }
import ./rules/grid { Direction }
import ./screens { Screen }
import ./sound

pub type Action =
  | swim(Direction)
  | look(Direction)
  | change(Tide)
  | step_back
  | restart
  | hint
  | toggle_heights
  | toggle_sound
  | show(Screen)

pub const commands: List<Command<Action>> = [
  Command { id: :swim(:north), label: "Swim north", keys: "up" },
  Command { id: :swim(:south), label: "Swim south", keys: "down" },
  Command { id: :swim(:west), label: "Swim west", keys: "left" },
  Command { id: :swim(:east), label: "Swim east", keys: "right" },
  Command { id: :change(:rise), label: "Raise the river", keys: "w" },
  Command { id: :change(:fall), label: "Lower the river", keys: "s" },
  Command { id: :step_back, label: "Undo", keys: "z" },
  Command { id: :step_back, label: "Undo", keys: "mod+z" },
  Command { id: :restart, label: "Start over", keys: "r" },
  Command { id: :hint, label: "Ask for a hint", keys: "h" },
  Command { id: :show(:atlas), label: "Choose a forest", keys: "f" },
  Command { id: :toggle_heights, label: "Show or hide heights", keys: "n" },
  Command { id: :toggle_sound, label: "Sound on or off", keys: "m" },
  Command { id: :show(:help), label: "How to play", keys: "?" },
  Command { id: :look(:north), label: "Look north", keys: "shift+up" },
  Command { id: :look(:south), label: "Look south", keys: "shift+down" },
  Command { id: :look(:west), label: "Look west", keys: "shift+left" },
  Command { id: :look(:east), label: "Look east", keys: "shift+right" },
]

var listener = shortcuts.Listener()

pub fn press(key: KeyEvent) {
  chosen = @listener.press(key, commands) else return

  // A key that's held keeps swimming or looking, but doesn't spend one change after another.
  if key.repeat and chosen is not :swim(_) | :look(_) { return }
  match chosen {
    :swim(direction) => play.swim(direction)
    :look(direction) => pointing.look(direction)
    :change(tide) => play.change(tide)
    :step_back => play.step_back()
    :restart => play.restart()
    :hint => play.ask_for_hint()
    :toggle_heights => pointing.toggle_heights()
    :toggle_sound => sound.toggle()
    :show(screen) => screens.show(screen)
  }
}

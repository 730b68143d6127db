// The maker's keys.
import widgets/shortcuts { Command }
import ../navigation
import ../pointing
import ../rules/grid { Direction }
import ../screens { Screen }
import ../sound
import ./editing
import ./palette { Shelf }

pub type Action =
  | move(Direction)
  | paint
  | next_brush(Shelf)
  | step_back
  | play
  | toggle_heights
  | toggle_sound
  | show(Screen)

pub const commands: List<Command<Action>> = [
  Command { id: :move(:north), label: "Move north", keys: "up" },
  Command { id: :move(:south), label: "Move south", keys: "down" },
  Command { id: :move(:west), label: "Move west", keys: "left" },
  Command { id: :move(:east), label: "Move east", keys: "right" },
  Command { id: :paint, label: "Paint the tile", keys: "space" },
  Command { id: :next_brush(:ground), label: "Next ground", keys: "g" },
  Command { id: :next_brush(:branch), label: "Next branch", keys: "b" },
  Command { id: :next_brush(:current), label: "Next current", keys: "c" },
  Command { id: :next_brush(:thing), label: "Next thing to put on it", keys: "o" },
  Command { id: :step_back, label: "Undo", keys: "z" },
  Command { id: :step_back, label: "Undo", keys: "mod+z" },
  Command { id: :play, label: "Play", keys: "p" },
  Command { id: :show(:atlas), label: "Choose a forest", keys: "f" },
  Command { id: :toggle_heights, label: "Show or hide heights", keys: "n" },
  Command { id: :toggle_sound, label: "Sound on or off", keys: "m" },
  Command { id: :show(:help), label: "How to play", keys: "?" },
]

var listener = shortcuts.Listener()

pub fn press(key: KeyEvent) {
  // Space belongs to whatever has the focus, so the forest listens for that itself.
  if key.key == " " { return }
  chosen = @listener.press(key, commands) else return
  if key.repeat and chosen is not :move(_) { return }
  if chosen is :move(_) | :next_brush(_) { Window.focus("forest") }
  match chosen {
    :move(direction) => editing.step(direction)
    :paint => editing.dab()
    :next_brush(shelf) => editing.choose(shelf.after(editing.brush))
    :step_back => editing.step_back()
    :play => navigation.play_made(editing.key)
    :toggle_heights => pointing.toggle_heights()
    :toggle_sound => sound.toggle()
    :show(screen) => screens.show(screen)
  }
}

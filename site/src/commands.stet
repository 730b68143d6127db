// The keyboard's commands, in play and in the maker.
import widgets/shortcuts { Command }
import ./maker/editing
import ./maker/palette { Shelf }
import ./navigation
import ./play
import ./pointing
import ./rules/game { Tide }
import ./rules/grid { Direction }
import ./screens { Screen }
import ./sound

pub type Action =
  // In play.
  | swim(Direction)
  | look(Direction)
  | change(Tide)
  | restart
  | hint
  // In the maker.
  | move(Direction)
  | next_brush(Shelf)
  | play
  // In both.
  | step_back
  | toggle_heights
  | toggle_sound
  | show(Screen)

// A command with no action is listed in How to play, but its key is heard elsewhere.
pub type Commands = List<Command<Action?>>

const undoing: Commands = [
  Command { id: :step_back, label: "Undo", keys: "z" },
  Command { id: :step_back, label: "Undo", keys: "mod+z" },
]

const tools: Commands = [
  Command { id: :show(:atlas), label: "Choose a forest", keys: "f" },
  Command { id: :toggle_heights, label: "Show or hide heights", keys: "n" },
  Command { id: :toggle_sound, label: "Sound on or off", keys: "m" },
  Command { id: :show(:help), label: "How to play", keys: "?" },
]

const moves: Commands = [
  Command { id: :swim(:north), label: "Swim north", keys: "up" },
  Command { id: :swim(:south), label: "Swim south", keys: "down" },
  Command { id: :swim(:west), label: "Swim west", keys: "left" },
  Command { id: :swim(:east), label: "Swim east", keys: "right" },
  Command { id: :change(:rise), label: "Raise the river", keys: "w" },
  Command { id: :change(:fall), label: "Lower the river", keys: "s" },
]

const when_stuck: Commands = [
  Command { id: :restart, label: "Start over", keys: "r" },
  Command { id: :hint, label: "Ask for a hint", keys: "h" },
]

const looks: Commands = [
  Command { id: :look(:north), label: "Look north", keys: "shift+up" },
  Command { id: :look(:south), label: "Look south", keys: "shift+down" },
  Command { id: :look(:west), label: "Look west", keys: "shift+left" },
  Command { id: :look(:east), label: "Look east", keys: "shift+right" },
]

const painting: Commands = [
  Command { id: :move(:north), label: "Move north", keys: "up" },
  Command { id: :move(:south), label: "Move south", keys: "down" },
  Command { id: :move(:west), label: "Move west", keys: "left" },
  Command { id: :move(:east), label: "Move east", keys: "right" },
  // Space belongs to whatever has the focus, so the maker's forest listens for that itself.
  Command { id: none, label: "Paint the tile", keys: "space" },
  Command { id: :next_brush(:ground), label: "Next ground", keys: "g" },
  Command { id: :next_brush(:branch), label: "Next branch", keys: "b" },
  Command { id: :next_brush(:current), label: "Next current", keys: "c" },
  Command { id: :next_brush(:thing), label: "Next thing to put on it", keys: "o" },
]

const trying_out: Commands = [Command { id: :play, label: "Play", keys: "p" }]

// These are in the order in which How to play gives them.
pub live listed: Commands = match navigation.showing {
  :game(_) => moves + undoing + when_stuck + tools + looks
  :maker(_, _) => painting + undoing + trying_out + tools
}

live heard = @listed.filter(command => command.id is not none)

var listener = shortcuts.Listener()

pub fn press(key: KeyEvent) {
  some(some(chosen)) = @listener.press(key, @heard) else return

  // A key that's held keeps moving, but doesn't spend one change or one step of Undo after another.
  if key.repeat and chosen is not :swim(_) | :look(_) | :move(_) { return }
  if chosen is :move(_) | :next_brush(_) { Window.focus("forest") }
  match chosen {
    :swim(direction) => play.swim(direction)
    :look(direction) => pointing.look(direction)
    :change(tide) => play.change(tide)
    :restart => play.restart()
    :hint => play.ask_for_hint()
    :move(direction) => editing.step(direction)
    :next_brush(shelf) => editing.choose(shelf.after(editing.brush))
    :play => navigation.play_made(editing.key)
    :step_back => if navigation.showing is :game(_) {
      play.step_back()
    } else {
      editing.step_back()
    }
    :toggle_heights => pointing.toggle_heights()
    :toggle_sound => sound.toggle()
    :show(screen) => screens.show(screen)
  }
}

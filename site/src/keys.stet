// The keyboard's shortcuts. The help sheet is drawn from the same list.
import widgets/shortcuts { Command }
import ./commands
import ./hand
import ./play
import ./showing

pub type Shortcut = left | right | previous | next | let_go | undo | restart | hint | levels | help

pub const all: List<Command<Shortcut>> = [
  Command { id: :previous, label: "Pick the previous strip", keys: "up" },
  Command { id: :next, label: "Pick the next strip", keys: "down" },
  Command { id: :left, label: "Swing left", keys: "left" },
  Command { id: :right, label: "Swing right", keys: "right" },
  Command { id: :let_go, label: "Let go, or stop watching", keys: "escape" },
  Command { id: :undo, label: "Undo", keys: "z" },
  Command { id: :restart, label: "Restart", keys: "r" },
  Command { id: :hint, label: "Hint", keys: "h" },
  Command { id: :levels, label: "Levels", keys: "l" },
  Command { id: :help, label: "How to play", keys: "?" },
]

const unlisted: List<Command<Shortcut>> = [Command { id: :undo, label: "Undo", keys: "mod+z" }]

var listener = shortcuts.Listener()

pub fn press(event: KeyEvent) {
  match @listener.press(event, all + unlisted) else return {
    :left => commands.nudge(-1)
    :right => commands.nudge(1)
    :previous => pick_strip(-1)
    :next => pick_strip(1)
    :let_go => if showing.is_on { showing.stop() } else { hand.let_go() }
    :undo => commands.undo()
    :restart => commands.restart()
    :hint => commands.hint()
    :levels => commands.show(:level_map)
    :help => commands.show(:help)
  }
}

fn pick_strip(step: Int) {
  if play.is_solved { return }
  count = play.game.wall.angles.size
  strip = if hand.strip is some(current) { (current + step).floor_mod(count) } else { 0 }
  hand.choose_strip(strip)
  Window.focus("strip-{strip}")
}

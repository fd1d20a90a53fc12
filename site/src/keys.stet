// The keyboard's commands, which are the same in every window.
import widgets/shortcuts { Command }
import ./film { FilmId, max_films }
import ./plane { Point }

pub type Action =
  | choose(FilmId)
  | turn(Int)
  | move(Int)
  | exchange
  | toggle_lock
  | look(Point)
  | back
  | forward
  | dismiss

pub const listed: List<Command<Action>> = [
  Command { id: :turn(-1), label: "Turn it counterclockwise", keys: "left" },
  Command { id: :turn(1), label: "Turn it clockwise", keys: "right" },
  Command { id: :move(-1), label: "Move it up the stack", keys: "w" },
  Command { id: :move(1), label: "Move it down the stack", keys: "s" },
  Command { id: :exchange, label: "Hang it, or put it on the sill", keys: "h" },
  Command { id: :toggle_lock, label: "In a puzzle, lock or unlock it", keys: "l" },
  Command { id: :look(Point(-4, 0)), label: "Side view: look left", keys: "shift+left" },
  Command { id: :look(Point(4, 0)), label: "Side view: look right", keys: "shift+right" },
  Command { id: :look(Point(0, -4)), label: "Side view: look up", keys: "shift+up" },
  Command { id: :look(Point(0, 4)), label: "Side view: look down", keys: "shift+down" },
  Command { id: :dismiss, label: "Cancel a drag, or close the side view", keys: "escape" },
  Command { id: :back, label: "Undo", keys: "mod+z" },
  Command { id: :forward, label: "Redo", keys: "mod+shift+z" },
]

// The help covers these in one sentence.
const digits = List.filled_by(max_films, i => Command {
  id: Action.choose(i + 1),
  label: "Choose film {i + 1}",
  keys: "{i + 1}",
})

// The help covers these in another.
const fine_looks: List<Command<Action>> = [
  Command { id: :look(Point(-1, 0)), label: "Look a little left", keys: "mod+shift+left" },
  Command { id: :look(Point(1, 0)), label: "Look a little right", keys: "mod+shift+right" },
  Command { id: :look(Point(0, -1)), label: "Look a little up", keys: "mod+shift+up" },
  Command { id: :look(Point(0, 1)), label: "Look a little down", keys: "mod+shift+down" },
]

pub const all = listed + digits + fine_looks

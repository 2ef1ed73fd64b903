// What the keyboard does in a tune's editor.
import widgets/shortcuts { Command }
import ../music/editing { Edit }

pub type Stroke = letter(semitone: Int) | step(Int) | resize(Int) | change(Edit)

pub const strokes: List<Command<Stroke>> = [
  Command { id: :letter(9), label: "Add an A", keys: "a" },
  Command { id: :letter(11), label: "Add a B", keys: "b" },
  Command { id: :letter(0), label: "Add a C", keys: "c" },
  Command { id: :letter(2), label: "Add a D", keys: "d" },
  Command { id: :letter(4), label: "Add an E", keys: "e" },
  Command { id: :letter(5), label: "Add an F", keys: "f" },
  Command { id: :letter(7), label: "Add a G", keys: "g" },
  Command { id: :change(:add_rest), label: "Add a rest", keys: "r" },
  Command { id: :step(-1), label: "Previous note", keys: "left" },
  Command { id: :step(1), label: "Next note", keys: "right" },
  Command { id: :change(:nudge(1)), label: "Higher", keys: "up" },
  Command { id: :change(:nudge(-1)), label: "Lower", keys: "down" },
  Command { id: :resize(1), label: "Longer", keys: "shift+right" },
  Command { id: :resize(-1), label: "Shorter", keys: "shift+left" },
  Command { id: :change(:toggle_lock), label: "Lock or unlock", keys: "l" },
  Command { id: :change(:delete), label: "Delete the note", keys: "backspace" },
]

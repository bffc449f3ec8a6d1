// What the keyboard can do. The same list feeds the keys and the help sheet.
import widgets/shortcuts { Command }
import ../rules/shape
import ./dragging
import ./edits
import ./saved
import ./selection

pub type Action =
  | undo
  | redo
  | deselect
  | duplicate
  | find_spot
  | remove
  | turn(steps: Int)
  | nudge(dx: Int, dy: Int)

pub const all: List<Command<Action>> = [
  Command { id: :nudge(-6, 0), label: "Move left 6 in", keys: "left" },
  Command { id: :nudge(6, 0), label: "Move right 6 in", keys: "right" },
  Command { id: :nudge(0, -6), label: "Move up 6 in", keys: "up" },
  Command { id: :nudge(0, 6), label: "Move down 6 in", keys: "down" },
  Command { id: :turn(3), label: "Turn clockwise 15°", keys: "r" },
  Command { id: :turn(-3), label: "Turn counterclockwise 15°", keys: "shift+r" },
  Command { id: :turn(1), label: "Turn clockwise 5°", keys: "t" },
  Command { id: :turn(-1), label: "Turn counterclockwise 5°", keys: "shift+t" },
  Command { id: :find_spot, label: "Find a clear spot", keys: "f" },
  Command { id: :duplicate, label: "Duplicate", keys: "d" },
  Command { id: :remove, label: "Remove", keys: "delete" },
  Command { id: :remove, label: "Remove", keys: "backspace" },
  Command { id: :deselect, label: "Cancel a drag, or deselect", keys: "escape" },
  Command { id: :undo, label: "Undo", keys: "mod+z" },
  Command { id: :redo, label: "Redo", keys: "mod+shift+z" },
]

var listener = shortcuts.Listener()

// These work anywhere on the page.
pub fn press(key: KeyEvent) {
  press_among(key, all.filter(command => command.id is :undo | :redo | :deselect))
}

// The rest work only on the drawing, since other controls have their own use for the arrows.
pub fn press_on_drawing(key: KeyEvent) {
  press_among(key, all.filter(command => command.id is not :undo | :redo | :deselect))
}

fn press_among(key: KeyEvent, commands: [Command<Action>]) {
  if @listener.press(key, commands) is some(chosen) { run(chosen) }
}

pub fn run(chosen: Action) {
  was_dragging = dragging.is_dragging
  dragging.cancel()
  match chosen {
    :undo => if not was_dragging { saved.go_back() }
    :redo => if not was_dragging { saved.go_forward() }
    :deselect => if not was_dragging { selection.select(none) }
    :duplicate => edits.duplicate_selected()
    :find_spot => edits.move_selected_clear()
    :remove => edits.remove_selected()
    :turn(steps) => edits.move_selected(it => it.turn = shape.turned(it.turn, steps))
    :nudge(dx, dy) => edits.move_selected(it => (it.x, it.y) = (it.x + dx, it.y + dy))
  }
}

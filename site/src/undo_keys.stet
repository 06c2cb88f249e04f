// The keys for Undo and Redo, which are the same on a puzzle and in the workshop.
import widgets/shortcuts { Command }

pub fn undo_commands<T>(take undo: T, take redo: T) -> List<Command<T>> {
  [
    Command { id: undo, label: "Undo", keys: "mod+z" },
    Command { id: redo, label: "Redo", keys: "mod+shift+z" },
  ]
}

// The workshop's keys for Undo and Redo, which work wherever the focus is, except in Title.
import browser
import widgets/shortcuts
import ./undo_keys { undo_commands }

type Shortcut = undo | redo

const commands = undo_commands(Shortcut.undo, Shortcut.redo)

pub helper workshop_keys(on.undo, on.redo) {
  var listener = shortcuts.Listener()

  // The whole document listens, since the focus may be in the header. It stops when the element
  // whose `on.mount` called this goes.
  pub fn listen() { document.on_keydown(key => hear(key)) }

  fn hear(key: KeyboardEvent) {
    shortcut = @listener.press(key_event_of(key), commands) else return
    key.prevent_default()
    match shortcut {
      :undo => on.undo()
      :redo => on.redo()
    }
  }
}

// The document gives the browser's own event, but a `Listener` takes the kind that an element's
// `on.keydown` gets. That copy isn't tied to the browser's, so `hear` prevents the default itself.
fn key_event_of(key: KeyboardEvent) -> KeyEvent {
  KeyEvent {
    key: key.key,
    code: key.code,
    shift: key.shift_key,
    ctrl: key.ctrl_key,
    alt: key.alt_key,
    meta: key.meta_key,
    repeat: key.repeat,
    in_text_field: key.in_text_field,
  }
}

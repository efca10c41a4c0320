// The keys for Undo and Redo. The browser never gets them, since its own undo knows only the
// fields' text, and would put an old entry back on top of later changes.
import widgets/shortcuts

pub const undo = "mod+z"
pub const redo = "mod+shift+z"

// A field that holds typing calls this, to keep both keys from the page. Returns true if the key is
// the one that takes the typing back.
pub fn intercept(key: KeyEvent) -> Bool {
  keys = shortcuts.keys_of(key)
  if keys != undo and keys != redo { return false }
  key.prevent_default()
  key.stop_propagation()
  keys == undo
}

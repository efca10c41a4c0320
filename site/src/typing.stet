// When typing takes effect. Until then it's only in its field, so half a number is never saved.
//
//   What's typed         Its view       Takes effect               If it's turned down
//   A number or a name   SettingInput   at Enter, or on leaving    the saved text comes back
//   The hourly rates     PasteBox       on leaving                 it stays, to be mended
//   A new team's name    FormInput      when its form is sent      it stays
//
// Besides the browser's own ways, a field is left when a pressed control is released, and when a
// stroke on a feed's chart turns out to be a drawing.
//
// Ctrl+Z takes the typing back. A reload drops it, and so does Escape in the editor, since a field
// that's taken off the page is never left.
import browser
import widgets/shortcuts

// The browser never gets these, since its own undo knows only the fields' text, and would put an
// old entry back on top of later changes.
pub const undo_keys = "mod+z"
pub const redo_keys = "mod+shift+z"

// What a field holds that hasn't taken effect. With no `text`, the field shows what's saved.
pub type Typing { pub readonly text: Text? = none, pub readonly is_turned_down: Bool = false }

pub fn Typing.new() -> Typing { Typing {} }

pub fn Typing.clear(edit self) { self = Typing() }

// The text stays in the field.
pub fn Typing.turn_down(edit self) { @is_turned_down = true }

fn Typing.hear_input(edit self, text: Str, saved: Str) {
  if text == saved { @clear() } else { @text = text }
}

// While there's typing, the page gets neither Undo's keys nor Redo's. The first take the typing
// back, and the second do nothing, since the typing would otherwise land on another sheet.
fn Typing.hear_key(edit self, key: KeyEvent) {
  if @text is none { return }
  keys = shortcuts.keys_of(key)
  if keys != undo_keys and keys != redo_keys { return }
  key.prevent_default()
  key.stop_propagation()
  if keys == undo_keys { @clear() }
}

// A field has kept the keys that it needs, so any other is a shortcut wherever the cursor is.
pub fn as_shortcut(key: KeyEvent) -> KeyEvent { KeyEvent { ..key, in_text_field: false } }

// It doesn't wait for `change`, which Chromium leaves out if the entry is one that Undo took away.
pub view SettingInput(saved: Str, on.enter: Text, ...input) {
  var typing = Typing()

  fn finish() {
    text = copy @typing.text else return
    @typing.clear()
    on.enter(text)
  }

  <input
    value={@typing.text else saved}
    on.input={@typing.hear_input(value, saved)}
    on.keydown={@typing.hear_key(event)}
    on.keydown.enter={finish()}
    on.blur={finish()}
    ...
  />
}

// Enter only starts a new line here. At `on.enter`, the caller clears the typing or turns it down.
pub view PasteBox(edit typing: Typing, saved: Str, on.enter: Text, ...textarea) {
  task drop_turned_down {
    restart on saved

    if @typing.is_turned_down { @typing.clear() }
  }

  <textarea
    value={@typing.text else saved}
    on.input={@typing.hear_input(value, saved)}
    on.keydown={@typing.hear_key(event)}
    on.blur={if @typing.text is some(text) { on.enter(text) }}
    ...
  ></textarea>
}

// An input that starts empty, and waits for its form. The caller gives the typing effect, and
// clears it. SettingInput isn't built on this, since that made each edit of a full sheet a tenth
// slower.
pub view FormInput(edit typing: Typing, ...input) {
  <input
    value={@typing.text else ""}
    on.input={@typing.hear_input(value, "")}
    on.keydown={@typing.hear_key(event)}
    ...
  />
}

const text_field = ":is(input:not([type=checkbox]), textarea)"

fn field_with_cursor() -> Element? { document.query_selector("{text_field}:focus") }

// Typing that takes effect on leaving has done so by the next draw.
pub fn leave_field() { field_with_cursor()?.blur() }

// Typing can move things about as it takes effect, and a click is lost if its control moves between
// the press and the release. So the cursor stays put until the release, which comes after the
// browser has chosen what to click, and before the click.
pub fn leave_field_at_release(press: PointerEvent) {
  if press.button != 0 or field_with_cursor() is none { return }
  target = browser.event_of(press.handle)?.target?.as<Element>() else return

  // These act on the press itself.
  if target.closest("{text_field}, select") is not none { return }
  control = target.closest("button, a, summary, label") else return
  press.prevent_default()

  // A tap's `pointerup` is already past, and there's no `mouseup` over a disabled button or a menu.
  await Window.wait_for(["pointerup", "mouseup", "contextmenu"])
  if field_with_cursor() is some(field) {
    field.blur()
    control.focus(prevent_scroll: true)
  }
}

// When a press takes the cursor out of a field. The field's entry then takes effect, and may move
// things about.
import browser

const text_field = ":is(input:not([type=checkbox]), textarea)"

fn field_with_cursor() -> Element? { document.query_selector("{text_field}:focus") }

// Whatever was typed has taken effect by the next draw.
pub fn leave_field() { field_with_cursor()?.blur() }

// A click is lost if its control moves between the press and the release. So the cursor stays put
// until the release, which comes after the browser has chosen what to click, and before the click.
pub fn leave_field_at_release(press: PointerEvent) {
  if press.button != 0 or field_with_cursor() is none { return }
  target = browser.event_of(press.handle)?.target?.as<Element>() else return

  // These act on the press itself.
  if target.closest("{text_field}, select") is not none { return }
  control = target.closest("button, a, summary, label") else return
  press.prevent_default()

  // A tap's `pointerup` is already past, and there's no `mouseup` over a disabled button or a menu.
  await Window.wait_for(["pointerup", "mouseup", "contextmenu"])
  if field_with_cursor() is some(field) {
    field.blur()
    control.focus(prevent_scroll: true)
  }
}

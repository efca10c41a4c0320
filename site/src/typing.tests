// A press that also leaves a field, whose entry may move what was pressed.
import test_tabs { BrowserTab, css, open_tab, role }
import ./steps { pick, text_of, total }

with test_tabs

const with_7_days = "15 servers · $9,600.00"

fn type_7_days() -> BrowserTab {
  tab = open_tab("/")
  tab.resize(1366, 768)
  pick(tab, "Partner truck pings")
  tab.scroll_by(css("main"), 0.0, -2000.0)
  tab.type("Days kept", "7")
  tab
}

fn press_and_release(tab: BrowserTab, target: Str) {
  tab.hover(target)
  tab.pointer_down()
  tab.pointer_up()
}

test "Approve does its job after the typing, though that moves it" {
  tab = type_7_days()
  before = tab.bounding_box("Add a feed").y
  press_and_release(tab, "Approve")
  expect total(tab) == with_7_days and tab.count(css(".flow-card.proposed")) == 0
  tab.click(role(:button, "Undo"))
  expect tab.count(css(".flow-card.proposed")) == 2
  expect (tab.value("Days kept"), total(tab)) == ("7", with_7_days)
  expect tab.bounding_box("Add a feed").y != before
}

test "Add a feed adds one feed after the typing" {
  tab = type_7_days()
  press_and_release(tab, "Add a feed")
  expect tab.count(css(".flow-card")) == 12
  pick(tab, "Partner truck pings")
  expect tab.value("Days kept") == "7"
}

test "dragging off a button cancels its click, and the typing still takes effect" {
  tab = type_7_days()
  tab.hover("Approve")
  tab.pointer_down()

  // Redo is disabled, so the page gets no `mouseup` there.
  (page, end) = (tab.bounding_box(css("main")), tab.bounding_box(each(css("#servers"), "Redo")))
  tab.point_at(css("main"), end.x + 10.0 - page.x, end.y + 10.0 - page.y)
  tab.pointer_up()
  expect total(tab) == with_7_days and tab.count(css(".flow-card.proposed")) == 2
}

// The saved sheet, and what the editor shows.
fn outcome(tab: BrowserTab) -> List<Text> {
  [tab.stored(:local, "sheet") else "", text_of(tab, "#editor")]
}

test "pressing any kind of control after typing does the same as pressing Enter first" {
  set_time_limit(120s)

  // The days move the page up a line, and the size moves the editor down one. Each press is at the
  // edge that moves away.
  (days, size) = ("Days kept", "Message size bytes")
  (width, height, label, control) = each(
    (1366, 768, days, "Approve"),
    (1366, 768, days, css("#flow-1")),
    (1440, 900, size, "An hour later"),
    (1440, 900, size, css("summary")),
    (1024, 768, size, css("#editor label", text: "Only proposed")),
  )
  has_finger = each(false, true)
  var outcomes = List<List<Text>>()
  for presses_enter in [true, false] {
    tab = open_tab("/", browser: "{presses_enter}")
    tab.resize(width, height)
    pick(tab, "Partner truck pings")
    tab.scroll_by(css("#running-total"), 0.0, -2000.0)
    tab.type(label, if label == days { "7" } else { "10m" })
    if presses_enter { tab.press("enter") }
    y = if label == days { tab.bounding_box(control).height - 3.0 } else { 3.0 }
    if has_finger {
      tab.finger_down(control, 12.0, y)
      tab.finger_up()
    } else {
      tab.point_at(control, 12.0, y)
      tab.pointer_down()
      tab.pointer_up()
    }

    outcomes.push(outcome(tab))
  }

  expect outcomes[1] == outcomes[0]
}

// A press that also leaves a field, whose entry may move what was pressed.
import test_tabs { BrowserTab, css, open_tab, role }
import ./steps { pick, total }

with test_tabs

const with_7_days = "15 servers · $9,600.00"

fn type_7_days() -> BrowserTab {
  tab = open_tab("/")
  tab.resize(1366, 768)
  pick(tab, "Partner truck pings")
  tab.scroll_by(css("main"), 0.0, -2000.0)
  tab.type("Days kept", "7")
  tab
}

fn press_and_release(tab: BrowserTab, target: Str) {
  tab.hover(target)
  tab.pointer_down()
  tab.pointer_up()
}

test "Approve does its job after the typing, though that moves it" {
  tab = type_7_days()
  before = tab.bounding_box("Add a feed").y
  press_and_release(tab, "Approve")
  expect total(tab) == with_7_days and tab.count(css(".flow-card.proposed")) == 0
  tab.click(role(:button, "Undo"))
  expect tab.count(css(".flow-card.proposed")) == 2
  expect (tab.value("Days kept"), total(tab)) == ("7", with_7_days)
  expect tab.bounding_box("Add a feed").y != before
}

test "Add a feed adds one feed after the typing" {
  tab = type_7_days()
  press_and_release(tab, "Add a feed")
  expect tab.count(css(".flow-card")) == 12
  pick(tab, "Partner truck pings")
  expect tab.value("Days kept") == "7"
}

test "dragging off a button cancels its click, and the typing still takes effect" {
  tab = type_7_days()
  tab.hover("Approve")
  tab.pointer_down()

  // Redo is disabled, so the page gets no `mouseup` there.
  (page, end) = (tab.bounding_box(css("main")), tab.bounding_box(each(css("#servers"), "Redo")))
  tab.point_at(css("main"), end.x + 10.0 - page.x, end.y + 10.0 - page.y)
  tab.pointer_up()
  expect total(tab) == with_7_days and tab.count(css(".flow-card.proposed")) == 2
}

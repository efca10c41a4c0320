// Undo and Redo by the keys, wherever the cursor is.
import test_tabs { css, open_tab }
import ./steps { enter, example_total, pick, total }

with test_tabs

const peak = "Messages at its peak /h"
const with_30_days = "18 servers · $11,520.00"

test "with the cursor still in a field, the keys undo and redo its entry" {
  modifier = each("ctrl", "meta")
  tab = open_tab("/")
  pick(tab, "Truck pings")
  enter(tab, "Days kept", "30")
  enter(tab, peak, "720m")
  expect total(tab) == "122 servers · $78,080.00"
  tab.press("{modifier}+z")
  expect (tab.value(peak), tab.value("Days kept"), total(tab)) == ("72,000,000", "30", with_30_days)
  tab.press("{modifier}+z")
  expect (tab.value("Days kept"), total(tab)) == ("3", example_total)
  tab.press("{modifier}+shift+z")
  expect total(tab) == with_30_days and tab.is_focused(peak)
  tab.click("Done")
  tab.reload()
  expect total(tab) == with_30_days
}

test "Ctrl+Z takes back the typing first, and then the last change" {
  tab = open_tab("/")
  pick(tab, "Truck pings")
  enter(tab, "Days kept", "30")
  tab.type("Copies", "5")
  tab.press("ctrl+z")
  expect (tab.value("Copies"), tab.value("Days kept"), total(tab)) == ("3", "30", with_30_days)
  tab.press("ctrl+z")
  expect (tab.value("Days kept"), total(tab)) == ("3", example_total)
  tab.click("Done")
  expect total(tab) == example_total and tab.is_disabled("Undo") and tab.is_enabled("Redo")
}

test "Ctrl+Z takes back a new feed, and not the title that was typed before it" {
  tab = open_tab("/")
  tab.type("Sheet title", "Budget")
  tab.click("Add a feed")
  expect tab.count(css(".flow-card")) == 12
  tab.press("ctrl+z")
  expect tab.count(css(".flow-card")) == 11 and tab.value("Sheet title") == "Budget"
}

import test_tabs { css, open_tab }
import ./rules/example
import ./rules/flow { Filter, Flow }
import ./steps { enter, example_total, open_with, pick, plan_column, text_of, total }

with test_tabs

test "changes outlast a reload" {
  tab = open_tab("/")
  enter(tab, "Sheet title", "  Next year ")
  enter(tab, "Spare servers", "3")
  tab.reload()
  expect (tab.value("Sheet title"), total(tab)) == ("Next year", "10 servers · $6,400.00")
}

test "a blank title is turned down" {
  tab = open_tab("/")
  enter(tab, "Sheet title", "  ")
  expect tab.value("Sheet title") == "Parcel network"
  expect tab.is_visible("A name needs from 1 to 60 characters.")
}

test "changes are undone and redone, by the buttons or the keys" {
  tab = open_tab("/")
  enter(tab, "Spare servers", "3")
  enter(tab, "Spare servers", "4")
  tab.click("Undo")
  expect tab.value("Spare servers") == "3"
  tab.press("ctrl+z")
  expect total(tab) == example_total and tab.is_disabled("Undo")
  tab.click("Redo")
  tab.press("ctrl+shift+z")
  expect tab.value("Spare servers") == "4"
}

test "two tabs share a sheet, and neither can undo the other's work" {
  (first, second) = (open_tab("/"), open_tab("/"))
  enter(first, "Spare servers", "3")
  enter(second, "Price of a server $/month", "100")
  expect total(first) == "10 servers · $1,000.00" and total(second) == total(first)
  expect first.is_disabled("Undo")
}

test "a damaged save is reported" {
  tab = open_tab("/")
  tab.store(:local, "sheet", "nonsense")
  tab.reload()
  expect text_of(tab, "main > .alert").contains("couldn't be read")
  expect total(tab) == example_total
}

test "the page still works when the browser can't save" {
  tab = open_tab("/")
  tab.set_storage_full(true)
  enter(tab, "Spare servers", "3")
  enter(tab, "Price of a server $/month", "100")
  expect total(tab) == "10 servers · $1,000.00"
}

test "the page fits a phone, with and without the editor" {
  tab = open_tab("/")
  tab.resize(360, 740)
  expect not tab.overflows_horizontally(css("html"))
  expect not tab.overflows_horizontally(css(".map-frame"))
  pick(tab, "Truck pings")
  expect not tab.overflows_horizontally(css(".side-panel"))
}

test "a printout has the title and the bill, and none of the controls" {
  tab = open_tab("/")
  expect tab.is_visible("Print") and tab.is_visible(css(".side-panel"))
  tab.set_printing(true)
  expect tab.is_visible(css("h1", text: "Parcel network")) and tab.is_visible(css("#bill table"))
  expect not tab.is_visible("Print") and not tab.is_visible(css(".side-panel"))
}

test "a full sheet with one long chain of filters is drawn, and takes no more" {
  set_time_limit(120s)
  var sheet = example.parcel_network()
  for id in 12..=500 {
    filter = Filter { source: if id == 12 { 1 } else { id - 1 }, percent_kept: 100 }
    sheet.put(Flow { id, name: "Copy {id}", team: 0, kind: :filter(filter) })
  }

  tab = open_with(sheet)

  // Each of the 489 filters stores 12.474 TB.
  expect text_of(tab, "#servers") == "2,042 servers"

  // January is without the 3.4 TB of Partner truck pings.
  expect plan_column(tab, "Servers")[0] == "2,040"
  tab.click("Add a feed")
  expect tab.is_visible("A sheet holds up to 500 streams and readers.")
}

test "random use never breaks the page" {
  set_time_limit(120s)
  open_tab("/").run_random_steps(200)
}

import test_tabs { css, open_tab }
import ../steps { bill_amounts, enter, example_total, pick, text_of, total, usage }

with test_tabs

test "a feed is added, then a filter of it, then a reader of that" {
  tab = open_tab("/")
  tab.click("Add a feed")
  expect tab.is_focused("Name")
  enter(tab, "Name", "Van pings")
  tab.type("Billed to", "Fleet")
  enter(tab, "Message size bytes", "1k")
  enter(tab, "Messages at its peak /h", "18m")
  enter(tab, "Days kept", "10")
  enter(tab, "Copies", "2")

  // A working day comes to 12.7 peak hours, and averages 88.8% of its peak in the busy hours.
  expect usage(tab)
    == "Stores 4.57 TB, from 229 GB a day | $487.68 | Charged for 8.88 MB/s in the busy hours | $67.66 | A month | $555.34"
  expect bill_amounts(tab)[1] == "$2,050.34"
  expect total(tab) == "10 servers · $6,400.00"

  tab.click("Add a filter")
  enter(tab, "Messages kept %", "50")
  tab.click("Trims or adds to each message")
  enter(tab, "New size bytes", "100")
  expect text_of(tab, ".usage dt")
    == "Stores 240 GB, from 11.4 GB a day | Charged for 5.14 MB/s in the busy hours | A month"

  tab.click("Add a reader")
  enter(tab, "Reads per message", "5")
  expect usage(tab) == "Charged for 1.12 MB/s in the busy hours | $8.52 | A month | $8.52"
}

test "a batch that's moved into the busy hours costs servers" {
  tab = open_tab("/")
  pick(tab, "Warehouse load")
  tab.type("Starts at", "16:00")
  enter(tab, "Takes hours", "1")

  // It adds 165 MB/s to 267, and a server carries 42.
  expect total(tab) == "13 servers · $8,320.00"
  tab.click("Reads the whole day in one batch")
  expect usage(tab).starts_with("Charged for 11.4 MB/s in the busy hours")
}

test "a filter moves to another source, and is never offered itself or its dependents" {
  tab = open_tab("/")
  pick(tab, "Late parcels")
  tab.click("Add a filter")
  pick(tab, "Late parcels")
  expect tab.texts(css("#editor select:not(#flow-start, #shared-with) option"))[4..]
    == ["Parcel scans", "Truck pings", "Depot arrivals", "Partner truck pings"]
  tab.type("Reads from", "Truck pings")
  expect usage(tab).starts_with("Stores 1.32 TB, from 14.6 GB a day")
  expect tab.count(css(".flow-card")) == 12
}

test "removing a feed takes its dependents, and one Undo brings them all back" {
  tab = open_tab("/")
  pick(tab, "Parcel scans")
  tab.click("Remove")
  expect tab.is_visible("Removed “Parcel scans” and 4 more that depended on it. You can undo that.")
  expect tab.count(css(".flow-card")) == 6
  tab.click("Undo")
  expect tab.count(css(".flow-card")) == 11 and total(tab) == example_total
}

test "an entry goes to its own flow when another is picked" {
  tab = open_tab("/")
  pick(tab, "Parcel scans")
  tab.type("Days kept", "9")
  pick(tab, "Truck pings")
  expect tab.value("Days kept") == "3"
  expect text_of(tab, "#flow-1 small") == "900 B each · 9 days × 3 copies"
}

test "Escape closes the editor, drops a half-typed entry, and returns to the card" {
  tab = open_tab("/")
  pick(tab, "Parcel scans")
  tab.type("Days kept", "90")
  tab.press("escape")
  expect tab.is_focused(css("#flow-1")) and total(tab) == example_total
}

test "the editor closes if its flow is undone, or removed in another tab" {
  (tab, other) = (open_tab("/"), open_tab("/"))
  tab.click("Add a feed")
  tab.click("Add a feed")
  expect tab.value("Name") == "New feed 2"
  tab.click("Undo")
  expect tab.count(css("#editor")) == 0
  pick(tab, "Dock planner")
  pick(other, "Truck pings")
  other.click("Remove")
  expect tab.count(css("#editor")) == 0
}

import test_tabs { css, open_tab }
import ../rules/example
import ../rules/samples { late_feed_and_filter }
import ../steps { enter, example_total, expect_only_change, open_with, pick, text_of, total }

with test_tabs

test "a growth or a season changes its own setting, and leaves the monthly bill alone" {
  (label, typed, was, now) = each(
    ("Growth a month %", "2.5%", `"growth":3.00`, `"growth":2.50`),
    ("Growth a month %", "-50", `"growth":3.00`, `"growth":-50.00`),
    ("Growth a month %", "−1.25", `"growth":3.00`, `"growth":-1.25`),
    ("Growth a month %", "100", `"growth":3.00`, `"growth":100.00`),
    ("November %", "0", "150,200]", "0,200]"),
    ("October %", "150%", "100,150,200]", "150,150,200]"),
    ("December %", "1,000", "150,200]", "150,1000]"),
  )
  tab = open_tab("/")
  pick(tab, "Parcel scans")
  enter(tab, label, typed)
  expect_only_change(tab, example.parcel_network(), was, now)
  expect total(tab) == example_total
}

test "a growth that's turned down changes nothing, and gets the range" {
  tab = open_tab("/")
  pick(tab, "Parcel scans")
  enter(tab, "Growth a month %", each("-50.01", "101", "1.005"))
  expect tab.is_disabled("Undo") and tab.value("Growth a month %") == "3.00"
  expect tab.is_visible("“Growth a month” takes −50 to 100 with up to two decimals.")
}

test "a season that's turned down changes nothing, and gets the range" {
  tab = open_tab("/")
  pick(tab, "Parcel scans")
  enter(tab, "November %", each("1001", "-1", "12.5"))
  expect tab.is_disabled("Undo") and tab.value("November %") == "150"
  expect tab.is_visible("“November” needs a whole number from 0 to 1,000.")
}

test "a start changes only itself, and can be taken away" {
  (choice, now) = each(("June", `,"start":"june"`), ("Already running", ""))
  tab = open_tab("/")
  pick(tab, "Partner truck pings")
  tab.type("Starts", choice)
  expect_only_change(tab, example.parcel_network(), `,"start":"april"`, now)
  expect total(tab) == example_total
}

test "a reader that's left at Already running waits for its feed, even after approval" {
  tab = open_tab("/")
  tab.click("Approve")
  pick(tab, "Partner truck pings")
  expect tab.value("Starts") == "april" and tab.count(css("#waiting")) == 0
  pick(tab, "Arrival forecasts")
  expect tab.value("Starts") == "" and tab.count(css(".season")) == 0
  expect text_of(tab, "#waiting") == "It waits for April, when its source starts."
}

test "a filter waits only if its own start is earlier in the plan than its source's" {
  (first, start, is_waiting): (Month, Month, Bool) = each(
    (:january, :february, true),
    (:january, :april, false),
    (:january, :august, false),
    (:march, :february, false),
    (:july, :august, true),
  )
  var sheet = late_feed_and_filter(start)
  sheet.first_month = first
  tab = open_with(sheet)
  pick(tab, "Half")
  expect tab.is_visible("It waits for April, when its source starts.") == is_waiting
  expect tab.value("Starts") == start.name
}

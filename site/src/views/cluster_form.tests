import test_tabs { css, open_tab }
import ../steps { bill_amounts, enter, example_total, text_of, total }

with test_tabs

test "the price and the spares change the bill" {
  tab = open_tab("/")
  enter(tab, "Spare servers", "0")
  enter(tab, "Price of a server $/month", "100.01")
  expect total(tab) == "7 servers · $700.07"
}

test "the limit moves between traffic, disk and the copies" {
  tab = open_tab("/")
  enter(tab, "Fill it up to %", "70")
  expect text_of(tab, "#reason")
    == "Disk space and the busiest hour both set the count. Each needs 7 servers."
  enter(tab, "Load it up to %", "100")
  expect text_of(tab, "#reason")
    == "Disk space sets the count. It needs 7 servers, and the busiest hour, 16:00, needs 5."
  expect text_of(tab, ".is-limit b") == "Disk space"
  enter(tab, "Disk GB", "100000")
  enter(tab, "Throughput MB/s", "1000")
  expect text_of(tab, "#reason strong") == "The copies set the count."
  expect total(tab) == "5 servers · $3,200.00"
}

test "the way of charging moves money between teams, and leaves the bill alone" {
  tab = open_tab("/")
  enter(tab, "Disk's part of the price %", "100")
  expect text_of(tab, ".fields output") == "0%"

  // Depots stores 7.128 TB, at $640 for 3 TB.
  expect bill_amounts(tab)[0] == "$1,520.64"
  tab.click("Charge only for what sets the count")

  // It moves 25.61 and 0.7 MB/s in the busy hours, at $640 for 42 MB/s.
  expect bill_amounts(tab)[0] == "$400.97"
  expect text_of(tab, "#rates")
    .starts_with("A server costs $0.00 for the 3 TB it may hold, and $640.00")
  expect total(tab) == example_total
}

test "a disk that makes no sense changes nothing" {
  tab = open_tab("/")
  tab.type("Disk GB", each("0", "-5", "big", "", "1.5", "99999999999999999999"))
  tab.focus("Throughput MB/s")
  expect total(tab) == example_total
  expect tab.value("Disk GB") == "4,000"
  expect tab.is_visible("“Disk” needs a whole number from 1 to 10,000,000.")
  expect tab.is_disabled("Undo")
}

test "thousands of servers are drawn as two blocks" {
  tab = open_tab("/")
  enter(tab, "Disk GB", "1")
  expect text_of(tab, "#servers") == "23,367 servers"
  expect tab.count(css(".unit")) == 2
}

test "a price that makes no sense changes nothing, and a free server is allowed" {
  tab = open_tab("/")
  tab.type("Price of a server $/month", each("-1", "1.005", "1000001", ""))
  tab.focus("Spare servers")
  expect total(tab) == example_total and tab.value("Price of a server $/month") == "640.00"
  enter(tab, "Price of a server $/month", "0")
  expect total(tab) == "9 servers · $0.00"
}

test "a price of 1.2k isn't taken for $1.20" {
  tab = open_tab("/")
  tab.type("Price of a server $/month", "1.2k")
  tab.focus("Spare servers")
  expect total(tab) == example_total
}

import test_tabs { BrowserTab, css, open_tab }
import ../steps { bill_amounts, enter, example_total, open_vans, pick, share, text_of, total }

with test_tabs

// What Depots, Fleet, Customer care and Analytics pay a month.
fn charges(tab: BrowserTab) -> Text { bill_amounts(tab)[..4].join(" ") }

fn parts(tab: BrowserTab) -> Text { text_of(tab, "#parts > *") }

fn choices(tab: BrowserTab) -> Text { text_of(tab, "#shared-with option") }

fn open_halves() -> BrowserTab {
  tab = open_tab("/")
  share(tab, "Depot arrivals", "Depots")
  tab
}

test "a stream is shared with nobody at first, and then at half" {
  tab = open_tab("/")
  pick(tab, "Depot arrivals")
  expect choices(tab) == "Nobody | Depots | Fleet | Customer care"
  expect tab.value("Shared with") == "" and not tab.is_visible("Their part %") and parts(tab) == ""

  tab.type("Shared with", "Depots")
  expect tab.is_visible("Their part %") and tab.value("Their part %") == "50"
  expect parts(tab) == "Analytics pays 50% | $116.59 a month | Depots pays 50% | $116.59 a month"
  expect charges(tab) == "$1,077.39 $1,483.40 $498.69 $783.14" and total(tab) == example_total

  // Its reader isn't shared with it.
  pick(tab, "Dock planner")
  expect tab.value("Shared with") == ""
}

test "a reader is shared too, after an approval" {
  tab = open_halves()
  tab.click("Approve")
  share(tab, "Dispatch map", "Depots")
  enter(tab, "Their part %", "25")
  expect parts(tab) == "Fleet pays 75% | $79.98 a month | Depots pays 25% | $26.66 a month"
  expect charges(tab) == "$1,104.05 $1,456.74 $498.69 $783.14"
}

test "billing it to a third team keeps the sharing, and billing it to the second ends it" {
  tab = open_halves()
  tab.type("Billed to", "Customer care")
  expect (tab.value("Shared with"), tab.value("Their part %")) == ("0", "50")
  expect choices(tab) == "Nobody | Depots | Fleet | Analytics"
  expect charges(tab) == "$1,077.39 $1,483.40 $615.28 $666.55"

  tab.type("Billed to", "Depots")
  expect tab.value("Shared with") == "" and parts(tab) == ""
  expect charges(tab) == "$1,193.98 $1,483.40 $498.69 $666.55"

  tab.click("Undo")
  expect tab.value("Shared with") == "0" and charges(tab) == "$1,077.39 $1,483.40 $615.28 $666.55"
  tab.click("Redo")
  expect tab.value("Shared with") == ""
}

test "a change of either team keeps the percentage, and a new sharing starts at half again" {
  tab = open_vans()
  tab.type("Shared with", "Depots")
  tab.type("Billed to", "Analytics")
  expect parts(tab) == "Analytics pays 75% | $749.76 a month | Depots pays 25% | $249.92 a month"
  tab.type("Shared with", "Nobody")
  tab.type("Shared with", "Depots")
  expect tab.value("Their part %") == "50"
}

test "their part takes a percent sign, and Nobody ends the sharing" {
  tab = open_vans()
  expect charges(tab) == "$0.00 $749.76 $0.00 $249.92" and total(tab) == "6 servers · $3,840.00"
  enter(tab, "Their part %", "75%")
  expect charges(tab) == "$0.00 $249.92 $0.00 $749.76"
  expect choices(tab) == "Nobody | Depots | Customer care | Analytics"
  tab.type("Shared with", "Nobody")
  expect charges(tab) == "$0.00 $999.68 $0.00 $0.00"
}

test "their part is a whole number from 1 to 99" {
  tab = open_vans()
  enter(tab, "Their part %", each("0", "100", "12.5", "-5"))
  expect tab.is_visible("“Their part” needs a whole number from 1 to 99.")
  expect tab.value("Their part %") == "25" and charges(tab) == "$0.00 $749.76 $0.00 $249.92"
}

test "at the smallest part and the largest, the two still add up to the whole charge" {
  (percent, expected) = each(
    ("1", "Fleet pays 99% | $989.69 a month | Analytics pays 1% | $9.99 a month"),
    ("99", "Fleet pays 1% | $10.00 a month | Analytics pays 99% | $989.68 a month"),
  )
  tab = open_vans()
  enter(tab, "Their part %", percent)
  expect parts(tab) == expected
}

test "a new reader or filter of a shared feed isn't shared" {
  tab = open_vans()
  tab.click("Add a reader")
  expect tab.value("Shared with") == "" and text_of(tab, ".usage > dd:last-child") == "$10.66"
  expect charges(tab) == "$0.00 $760.42 $0.00 $249.92"
  pick(tab, "Van pings")
  tab.click("Add a filter")
  expect tab.value("Shared with") == "" and charges(tab).ends_with(" $249.92")
}

test "a team that shares a cost can't be removed, and keeps its part when others are" {
  tab = open_vans()
  tab.click("Done")
  tab.click("Teams")
  tab.click("Remove Analytics")
  expect tab.is_visible("This team shares the cost of a stream or reader. End that sharing first.")
  tab.click("Remove Depots")
  pick(tab, "Van pings")
  expect parts(tab) == "Fleet pays 75% | $749.76 a month | Analytics pays 25% | $249.92 a month"
}

test "a shared stream fits a phone, even with the longest name for a team" {
  tab = open_tab("/")
  tab.resize(360, 740)
  tab.click("Teams")
  enter(tab, "Name of Depots", "W".repeat(60))
  share(tab, "Parcel scans", "Fleet")
  expect tab.is_visible(css("#parts")) and not tab.overflows_horizontally(css(".side-panel"))
  expect not tab.overflows_horizontally(css("html"))
}

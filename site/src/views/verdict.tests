import test_tabs { css, open_tab }
import ../rules/samples { archive }
import ../steps { choose, enter, open_with, pick, text_of, total, usage }

with test_tabs

test "the first screen sizes the example" {
  tab = open_tab("/")
  expect tab.texts(css("#servers, #monthly-cost")) == ["9 servers", "$5,760.00 a month"]
  expect tab.texts(css("#reason")) == [
    "The busiest hour sets the count. Traffic at 16:00 needs 7 servers, and disk space needs 6.",
  ]
  expect tab.texts(css(".rack-label small"))
    == ["7 working + 2 spare", "17.5 TB fills 5.85 servers", "267 MB/s fills 6.36 servers"]
  expect tab.texts(css(".is-limit b")) == ["Busiest hour"]
  expect (tab.count(css(".unit")), tab.count(css(".unit.spare"))) == (9, 2)
}

test "rare, large messages aren't sized a server short" {
  tab = open_with(archive(9, :working_day))
  expect total(tab) == "7 servers · $4,480.00"
  expect text_of(tab, "#reason strong") == "Disk space sets the count."

  // That's 122 messages a day.
  pick(tab, "Depot videos")
  expect usage(tab).starts_with("Stores 13.4 TB, from 1.22 GB a day")
}

test "the gauges show each team's part of the working servers" {
  tab = open_tab("/")

  // Depots has 7.128 of 21 TB, and Fleet has 92 of 294 MB/s.
  expect tab.attribute(css(".gauge:nth-child(4) .team-0"), "style") == "width: 33.94%;"
  expect tab.attribute(css(".gauge:nth-child(6) .team-1"), "style") == "width: 31.29%;"
  expect tab.attribute(css(".gauge:nth-child(6)"), "style") == "width: 77.78%;"
}

test "each server takes an equal part of the row" {
  expect open_tab("/").count(css(`.unit[style="width: 11.11%;"]`)) == 9
}

test "one copy of a silent feed is spoken of in the singular" {
  tab = open_tab("/")
  choose(tab, "Start a blank sheet")
  tab.click("Add a feed")
  enter(tab, "Messages at its peak /h", "0")
  enter(tab, "Copies", "1")
  expect tab.texts(css("#reason")) == [
    "The copies set the count. The load would fit on fewer, but a stream with 1 copy needs 1 server.",
  ]
}

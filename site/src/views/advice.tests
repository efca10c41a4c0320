import test_tabs { css, open_tab }
import ../rules/samples { archive }
import ../steps { enter, example_total, open_with, pick, text_of, total }

with test_tabs

test "the cost of a scaled peak is what the page shows once that peak is entered" {
  tab = open_tab("/")
  pick(tab, "Partner truck pings")

  // At half, 15.8 TB sets the count. Above that, 14:00 does, with 433 and then 958 MB/s.
  expect text_of(tab, ".scaled dd")
    == "8 servers | −$640.00 | 13 servers | +$2,560.00 | 25 servers | +$10,240.00"
  enter(tab, "Messages at its peak /h", "360m")
  expect total(tab) == "13 servers · $8,320.00"
  enter(tab, "Messages at its peak /h", "10,000,000,000")
  expect text_of(tab, ".scaled dt") == "Half"
}

test "half of a feed of rare, large messages isn't sized a server short" {
  tab = open_with(archive(7, :steady))
  pick(tab, "Depot videos")

  // Three and a half messages an hour store 9.2 TB, which needs 4 working servers.
  expect tab.texts(css(".scaled dd"))[0] == "6 servers"
}

test "a batch is moved out of the peak, and then left where it is" {
  tab = open_tab("/")
  pick(tab, "Warehouse load")
  tab.type("Starts at", "15:00")
  expect total(tab) == "10 servers · $6,400.00"
  tab.click("Find the best time to start")
  expect total(tab) == example_total
  tab.click("Find the best time to start")
  expect tab.is_visible("No other start gives the cluster a lower peak.")
}

import test_tabs { css, open_tab }
import ../steps { enter, example_total, pick, text_of, total }

with test_tabs

test "the example's proposal is priced with the reader that depends on it" {
  tab = open_tab("/")
  expect text_of(tab, ".flow-card.proposed b") == "Partner truck pings | Arrival forecasts"
  expect text_of(tab, ".answer") == "+$1,280.00 a month"
  expect text_of(tab, ".effect")
    == "It takes the cluster from 7 to 9 servers. The busiest hour moves from 17:00 to 16:00."
  expect text_of(tab, "#proposal dd") == "+$1,532.22 | −$284.31 | +$32.09"
  expect text_of(tab, "#bill .adds")
    == "−$146.63 | +$918.95 | −$204.82 | +$680.41 | +$1,247.91 | $0.00 | +$32.09 | +$32.09 | +$1,280.00"
}

test "removing the proposal leaves the bill that it was compared with" {
  tab = open_tab("/")
  tab.click(css("#proposal .link"))
  tab.click("Remove")
  expect total(tab) == "7 servers · $4,480.00"
  expect text_of(tab, ".effect")
    == "There's room for 906 GB more, and for 66.8 MB/s more in the busiest hour."
}

test "after approval, a small feed is paid for out of idle capacity" {
  tab = open_tab("/")
  tab.double_click("Approve")
  expect total(tab) == example_total and tab.count(css(".proposed, .adds")) == 0
  tab.click("Propose a feed")
  enter(tab, "Days kept", "1")
  expect text_of(tab, ".answer") == "$0.00 a month"
  expect text_of(tab, ".effect") == "It fits on today's 9 servers."

  // It stores 190.5 GB for $20.32, and moves 3.67 MB/s in the busy hours for $27.96. It also
  // adds weight to the morning, which takes $3.25 off the others.
  expect text_of(tab, "#proposal dd") == "+$48.28 | −$3.25 | −$45.03"
}

test "anything that already runs can be priced by marking it" {
  tab = open_tab("/")
  tab.click("Approve")
  pick(tab, "Tracking page")
  tab.click("Only proposed")
  expect text_of(tab, "#proposal h2") == "What would Tracking page cost?"
  expect text_of(tab, ".answer") == "+$640.00 a month"
  pick(tab, "Late parcels")
  tab.click("Only proposed")
  expect text_of(tab, "#proposal h2") == "What would Tracking page and 2 others cost?"
}

test "nothing stays proposed after approval" {
  tab = open_tab("/")
  pick(tab, each("Tracking page", "Late parcels"))
  tab.click("Only proposed")
  tab.click("Approve")
  expect text_of(tab, "#proposal h2") == "What would one more feed cost?"
  expect total(tab) == example_total and tab.count(css(".proposed, .adds")) == 0
}

test "a reader of a proposed stream can't be running yet" {
  tab = open_tab("/")
  pick(tab, "Arrival forecasts")
  expect tab.is_visible("This is proposed, because its source is.")
  expect not tab.is_visible("Only proposed")
}

import test_tabs { css, open_tab }
import ../rules/samples { night_and_day }
import ../steps { bill_amounts, choose, enter, open_with, pick, text_of, total }

with test_tabs

test "the bill lists the teams, then idle capacity, and adds up both ways" {
  tab = open_tab("/")
  tab.click("Approve")
  expect tab.texts(css("#bill td[data-label]")).chunks(5).map(row => row.join(" | ")) == [
    "Depots | 16.7% | $760.32 | $200.48 | $960.80",
    "Fleet | 25.8% | $716.88 | $766.52 | $1,483.40",
    "Customer care | 8.7% | $228.09 | $270.60 | $498.69",
    "Analytics | 15.6% | $163.86 | $735.87 | $899.73",
    "Team charges | 66.7% | $1,869.15 | $1,973.47 | $3,842.62",
    "Spare servers | 22.2% | $640.00 | $640.00 | $1,280.00",
    "Unused room | 11.1% | $370.85 | $266.53 | $637.38",
    "Idle capacity | 33.3% | $1,010.85 | $906.53 | $1,917.38",
    "Monthly bill | 100.0% | $2,880.00 | $2,880.00 | $5,760.00",
  ]
  expect tab.texts(css("#rates")) == [
    "A server costs $320.00 for the 3 TB it may hold, and $320.00 for the 42 MB/s it may carry. Teams pay for what they store, and for their traffic in the busy hours.",
  ]
}

test "the bill names the busy hours and says how they count, on paper too" {
  tab = open_tab("/")
  tab.set_printing(true)
  expect tab.is_visible(
    "The busy hours, with their weights, are 09:00 (2.81), 10:00 (2.81), 11:00 (2.81), 13:00 (2.81), 14:00 (6.84), 15:00 (6.41), 16:00 (10) and 17:00 (9.58). An hour weighs 1 for each point that its traffic is above 90% of the busiest hour's, and each stream and reader is charged for the weighted average of its own traffic."
  )
}

test "an hour is named as soon as it has any weight" {
  (day_messages, named) = each(
    (453_600_000, "The only busy hour, with its weight, is 02:00 (10). "),
    (453_600_001, "The busy hours, with their weights, are 02:00 (10) and 14:00 (0.01). "),
  )
  expect text_of(open_with(night_and_day(day_messages)), "#busy-hours").starts_with(named)
}

test "a bill without traffic names no hour" {
  tab = open_tab("/")
  choose(tab, "Start a blank sheet")
  expect text_of(tab, "#busy-hours") == "There's no traffic, so there are no busy hours."
  expect not text_of(tab, "#bill, #line-items").contains(":00")
}

test "a feed that moves the busiest hour moves another team's charge only a little" {
  (peak, charge) = each(("63m", "$549.98"), ("64m", "$571.56"))
  tab = open_tab("/")
  pick(tab, "Parcel scans")
  enter(tab, "Messages at its peak /h", peak)
  expect bill_amounts(tab)[2] == charge and total(tab).starts_with("9 servers")
}

test "an uneven split shows in the spares and in the whole bill" {
  tab = open_tab("/")
  tab.click("Approve")
  enter(tab, "Disk's part of the price %", "30")
  rows = tab.texts(css("#bill td[data-label]")).chunks(5).map(row => row.join(" | "))
  expect rows[5] == "Spare servers | 22.2% | $384.00 | $896.00 | $1,280.00"
  expect rows[8] == "Monthly bill | 100.0% | $1,728.00 | $4,032.00 | $5,760.00"
}

test "a team's bar is as long as its share" {
  expect open_tab("/").attribute(css(".share .team-1"), "style") == "width: 25.8%;"
}

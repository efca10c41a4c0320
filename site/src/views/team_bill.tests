import test_tabs { css, open_tab }
import ../steps { enter }

with test_tabs

test "the bill lists the teams, then idle capacity, and adds up both ways" {
  tab = open_tab("/")
  tab.click("Approve")
  expect tab.texts(css("#bill td[data-label]")).chunks(5).map(row => row.join(" | ")) == [
    "Depots | 18.0% | $760.32 | $279.15 | $1,039.47",
    "Fleet | 24.6% | $716.88 | $700.94 | $1,417.82",
    "Customer care | 10.6% | $228.09 | $380.33 | $608.42",
    "Analytics | 14.5% | $163.86 | $672.91 | $836.77",
    "Team charges | 67.8% | $1,869.15 | $2,033.33 | $3,902.48",
    "Spare servers | 22.2% | $640.00 | $640.00 | $1,280.00",
    "Unused room | 10.0% | $370.85 | $206.67 | $577.52",
    "Idle capacity | 32.2% | $1,010.85 | $846.67 | $1,857.52",
    "Monthly bill | 100.0% | $2,880.00 | $2,880.00 | $5,760.00",
  ]
  expect tab.texts(css("#rates")) == [
    "A server costs $320.00 for the 3 TB it may hold, and $320.00 for the 42 MB/s it may carry. Teams pay for what they store, and for their traffic at 16:00.",
  ]
}

test "an uneven split shows in the spares and in the whole bill" {
  tab = open_tab("/")
  tab.click("Approve")
  enter(tab, "Disk's part of the price %", "30")
  rows = tab.texts(css("#bill td[data-label]")).chunks(5).map(row => row.join(" | "))
  expect rows[5] == "Spare servers | 22.2% | $384.00 | $896.00 | $1,280.00"
  expect rows[8] == "Monthly bill | 100.0% | $1,728.00 | $4,032.00 | $5,760.00"
}

test "a team's bar is as long as its share" {
  expect open_tab("/").attribute(css(".share .team-1"), "style") == "width: 24.6%;"
}

import test_tabs { BrowserTab, css, open_tab }
import ../rules/example
import ../rules/flow { Flow, Season }
import ../rules/plan { Plan }
import ../rules/samples { late_feed_and_filter, save_before_plans, steady_feed }
import ../steps {
  enter, hand_over, open_as, open_with, pick, plan_column, plan_servers, teams_in, text_of, total,
}

with test_tabs

// The idle capacity and the bill.
fn totals(tab: BrowserTab, row: Size = 12) -> Text {
  "{plan_column(tab, "Idle capacity")[row]} of {plan_column(tab, "Bill")[row]}"
}

test "the example's plan" {
  tab = open_tab("/")
  expect plan_servers(tab) == "7 7 7 9 9 9 9 9 10 10 11 14"
  expect plan_column(tab, "Month")[10..] == ["November", "December", "Year"]
  expect plan_column(tab, "What sets the count")[7..12] == [
    "Disk and busiest hour",
    "Busiest hour",
    "Busiest hour",
    "Disk and busiest hour",
    "Disk space",
  ]
  expect teams_in(tab, "Team").starts_with("Depots | Fleet | Customer care | Analytics | Depots")
  expect teams_in(tab, "January") == "$1,107.43 | $564.45 | $703.51 | $219.32"
  expect teams_in(tab, "December") == "$3,027.89 | $1,344.31 | $1,905.26 | $766.20"
  expect teams_in(tab, "Year") == "$17,319.69 | $14,269.71 | $10,515.29 | $8,012.22"
  expect plan_column(tab, "Team charges")[11..] == ["$7,043.66", "$50,116.91"]
  expect (totals(tab, row: 11), totals(tab))
    == ("$1,916.34 of $8,960.00", "$20,923.09 of $71,040.00")
}

test "the plan starts in October, then keeps its servers, and Undo takes each back" {
  tab = open_tab("/")
  tab.type("First month", "October")
  expect plan_servers(tab) == "7 9 11 11 8 8 9 9 10 10 10 10"
  expect (plan_column(tab, "Month")[3], plan_column(tab, "Storage")[3]) == ("January", "24.5 TB")
  expect totals(tab) == "$25,144.69 of $71,680.00"
    and teams_in(tab, "Year").starts_with("$17,846.11")
  expect text_of(tab, "#plan-span").starts_with("October to September, in months of 30 days. Pick")

  tab.click("Keep servers once added")
  expect plan_servers(tab) == "7 9 11 11 11 11 11 11 11 11 11 11"
  expect plan_column(tab, "What sets the count")[3..5] == ["Disk space", "Kept from earlier"]
  expect totals(tab) == "$34,104.69 of $80,640.00"
    and teams_in(tab, "Year").starts_with("$17,846.11")
  expect text_of(tab, "#plan-span").contains("Servers are kept once added.")

  tab.click("Undo")
  expect totals(tab) == "$25,144.69 of $71,680.00" and not tab.is_checked("Keep servers once added")
  tab.click("Undo")
  expect totals(tab) == "$20,923.09 of $71,040.00" and tab.value("First month") == "january"
}

test "the plan's settings survive a reload, a file and a link" {
  (keeps, expected) = each((false, "$25,144.69 of $71,680.00"), (true, "$34,104.69 of $80,640.00"))
  tab = open_tab("/")
  tab.type("First month", "October")
  if keeps { tab.click("Keep servers once added") }
  tab.reload()
  expect totals(tab) == expected
  other = hand_over(tab, each(:file, :link))
  expect totals(other) == expected and other.value("First month") == "october"
}

test "an older save, file or link has twelve months like its monthly bill" {
  tab = open_tab("/")
  open_as(tab, each(:save, :file, :link), save_before_plans)
  expect plan_servers(tab) == "9 9 9 9 9 9 9 9 9 9 9 9"
  expect plan_column(tab, "Bill")[..12].all(bill => bill == "$5,760.00")
  expect totals(tab) == "$23,008.56 of $69,120.00"
    and teams_in(tab, "Year").starts_with("$11,529.60")
}

test "the storage is the most that's held in the month" {
  season: Season = [100, 100, 300, 200, 100, 100, 100, 100, 100, 100, 100, 100]
  expect plan_column(open_with(steady_feed(45, season: season)), "Storage")[..7].join(", ")
    == "16.2 TB, 16.2 TB, 37.8 TB, 43.2 TB, 37.8 TB, 21.6 TB, 16.2 TB"
}

test "a later start for a filter puts off its servers" {
  tab = open_with(late_feed_and_filter(:february))
  expect plan_servers(tab) == "2 2 2 8 13 17 17 17 17 17 17 17"
  pick(tab, "Half")
  tab.type("Starts", "August")
  expect plan_servers(tab) == "2 2 2 6 10 13 13 15 17 17 17 17"
  expect teams_in(tab, "Year").ends_with("| $5,316.25")
}

test "a peak that's too high is named in place of the figures, and the page still works" {
  tab = open_with(steady_feed(1))
  pick(tab, "Van pings")
  enter(tab, "Growth a month %", "100")
  tab.click("Done")
  expect text_of(tab, "#plan-excess").starts_with(
    "In December, Van pings would peak at more than 10,000,000,000 messages an hour, so the plan has no figures."
  )
  expect not text_of(tab, "#plan").contains("$") and total(tab) == "5 servers · $3,200.00"
  tab.type("First month", "March")
  expect text_of(tab, "#plan-excess").starts_with("In February, ")
  tab.click("Undo")

  tab.click(css("#plan-excess button"))
  tab.type("Starts", "February")
  expect plan_servers(tab) == "2 5 5 5 5 5 6 10 18 33 64 125"
  expect plan_column(tab, "Bill")[12] == "$181,120.00" and tab.count(css("#plan-excess")) == 0
  expect plan_column(tab, "What sets the count")[..2] == ["Spares only", "Copies"]
}

const notice = "Growth, seasons and starts count only in the year's plan. This bill, its CSV and the rest of the page price the typed figures with everything running."

test "while a growth, a season or a start is set, the page says what the monthly bill prices" {
  tab = open_with(steady_feed(1))
  tab.type("First month", "May")
  tab.click("Keep servers once added")
  expect tab.count(css("#typed-figures")) == 0

  pick(tab, "Van pings")
  match each("growth", "season", "start") {
    "growth" => enter(tab, "Growth a month %", "-1")
    "season" => enter(tab, "July %", "0")
    else => tab.type("Starts", "May")
  }

  expect text_of(tab, "#typed-figures") == notice and total(tab) == "5 servers · $3,200.00"
  tab.click("Undo")
  expect tab.count(css("#typed-figures")) == 0
}

test "the notice doesn't move the card that's pressed to leave the first growth" {
  tab = open_with(steady_feed(1))
  pick(tab, "Van pings")
  before = tab.bounding_box(css("#flow-1")).y
  enter(tab, "Growth a month %", "1")
  expect tab.is_visible(css("#typed-figures")) and tab.bounding_box(css("#flow-1")).y == before
}

fn not_running(tab: BrowserTab) -> List<Text> { tab.texts(css("#plan-late li")) }

const partners = "Not running until April: Partner truck pings and Arrival forecasts."
const advice = "Choose “Already running” for any that has started."

test "moving the plan past a start names what's left out, on screen and on paper" {
  tab = open_tab("/")
  expect not_running(tab) == [partners] and plan_column(tab, "Bill")[12] == "$71,040.00"
  tab.click("Approve")
  tab.type("First month", "May")
  expect not_running(tab) == [partners] and text_of(tab, "#plan").contains(advice)
  expect (plan_column(tab, "Servers")[0], plan_column(tab, "Bill")[12]) == ("7", "$66,560.00")
  expect tab.bounding_box(css("#plan-late")).y < tab.bounding_box(css("#plan-chart")).y
  tab.set_printing(true)
  expect not_running(tab) == [partners] and not text_of(tab, "#plan").contains(advice)
  tab.set_printing(false)

  pick(tab, "Partner truck pings")
  tab.type("Starts", "Already running")
  expect tab.count(css("#plan-late")) == 0 and not text_of(tab, "#plan").contains(advice)
  expect (plan_column(tab, "Servers")[0], plan_column(tab, "Bill")[12]) == ("9", "$77,440.00")
}

test "late starts are named month by month, three at most, with those that wait for a source" {
  tab = open_tab("/")
  tab.type("First month", "April")
  expect tab.count(css("#plan-late")) == 0 and plan_column(tab, "Bill")[12] == "$76,800.00"

  tab.type("First month", "May")
  pick(tab, "Warehouse load")
  tab.type("Starts", "June")
  pick(tab, "Truck pings")
  tab.type("Starts", "September")
  expect not_running(tab) == [
    "Not running until June: Warehouse load.",
    "Not running until September: Truck pings, Dispatch map, Depot arrivals and 1 other.",
    partners,
  ]
  expect (plan_column(tab, "Servers")[0], plan_column(tab, "Bill")[12]) == ("6", "$64,000.00")
}

type Position = Int where 0 <= it < 11

// This goes by the plan's traffic, and not by its starts. All the example's flows have traffic.
test "whatever the first month's figures leave out is named or counted, under the month that has it" (
  first: Month,
  starts: List<(Position, Month?)>,
) {
  set_time_limit(120s)
  var sheet = example.parcel_network()
  sheet.first_month = first
  for (at, start) in starts { sheet.put(Flow { ..sheet.flows[at], start }) }
  months = Plan.of(sheet)?.months else panic("the example stays within the limit")

  var expected = List<Text>()
  for place in 1..12 {
    var names = List<Text>()
    for at, flow in sheet.flows {
      if months.find_where(month => month.needs.loads[at].traffic.sum() > 0) == place {
        names.push(flow.name)
      }
    }

    named = match names[..] {
      [] => continue
      [a] => "{a}"
      [a, b] => "{a} and {b}"
      [a, b, c] => "{a}, {b} and {c}"
      [a, b, c, _] => "{a}, {b}, {c} and 1 other"
      else => "{names[..3].join(", ")} and {names.size - 3} others"
    }

    expected.push("Not running until {months[place].month.label}: {named}.")
  }

  tab = open_with(sheet)
  expect not_running(tab) == expected
  expect text_of(tab, "#plan").contains(advice) != expected.is_empty()
}

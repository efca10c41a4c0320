// A shared cost, as it's read in the bill, the plan, the CSVs and the printout, and as it's saved.
import test_tabs { BrowserTab, css, open_tab }
import ./rules/samples { save_before_sharing }
import ./steps {
  csv_rows, hand_over, open_as, open_vans, pick, plan_column, share, teams_in, text_of,
}

with test_tabs

fn bill_row(tab: BrowserTab, team: Size) -> Text {
  tab.texts(css("#bill tbody tr:nth-child({team + 1}) td[data-label]"))[2..].join(" ")
}

test "the bill, its CSV and the printout have each team's part, and what the proposal adds to it" {
  tab = open_tab("/")
  share(tab, "Depot arrivals", "Depots")
  expect csv_rows(tab, "bill")[1..] == [
    "Depots,842.25,235.14,1077.39,-139.70",
    "Fleet,716.88,766.52,1483.40,918.95",
    "Customer care,228.09,270.60,498.69,-204.82",
    "Analytics,81.93,701.21,783.14,673.48",
    "Spare servers,640.00,640.00,1280.00,0.00",
    "Unused room,370.85,266.53,637.38,32.09",
    "Monthly bill,2880.00,2880.00,5760.00,1280.00",
  ]
  tab.set_printing(each(false, true))
  expect bill_row(tab, 0) == "$842.25 $235.14 $1,077.39 −$139.70"
  expect bill_row(tab, 3) == "$81.93 $701.21 $783.14 +$673.48"
}

test "a proposed feed's second team has its part of what the proposal adds" {
  tab = open_tab("/")
  card = text_of(tab, "#proposal")
  share(tab, "Partner truck pings", "Analytics")

  // The feed's storage is $365.76, and its traffic $499.91, of which Fleet pays the odd cent.
  expect bill_row(tab, 1) == "$534.00 $516.57 $1,050.57 +$486.12"
  expect bill_row(tab, 3) == "$346.74 $985.82 $1,332.56 +$1,113.24"
  expect text_of(tab, "#proposal") == card
}

test "the map, the bars and the traffic chart still go by the team that it's billed to" {
  tab = open_tab("/")
  share(tab, "Parcel scans", "Fleet")
  expect tab.count(css("#flow-1.team-0")) == 1 and text_of(tab, "#flow-1 .charge") == "$955.47"
  expect tab.attribute(css(".gauge:nth-child(4) .team-0"), "style") == "width: 33.94%;"
  expect tab.attribute(css(".gauge:nth-child(6) .team-1"), "style") == "width: 31.29%;"
}

const vans_year = "$0.00 | $6,747.84 | $0.00 | $2,249.28"

test "the plan, its CSV and the printout have each team's part from the month that it starts" {
  tab = open_vans()
  rows = csv_rows(tab, "plan")
  expect rows[1..4].all(row => row.ends_with(",0.00,0.00,0.00,0.00,1280.00,1280.00"))
  expect rows[4..13].all(row => row.ends_with(",0.00,749.76,0.00,249.92,2840.32,3840.00"))
  expect rows[13] == "Year,,,,0.00,6747.84,0.00,2249.28,29402.88,38400.00"

  tab.set_printing(each(false, true))
  for place, month in plan_column(tab, "Month")[..12] {
    expect teams_in(tab, month)
      == if place < 3 {
        "$0.00 | $0.00 | $0.00 | $0.00"
      } else {
        "$0.00 | $749.76 | $0.00 | $249.92"
      }
  }

  expect teams_in(tab, "Year") == vans_year and plan_column(tab, "Bill")[12] == "$38,400.00"
}

test "sharing survives a reload, a file and a link" {
  tab = open_vans()
  tab.reload()
  expect teams_in(tab, "Year") == vans_year
  other = hand_over(tab, each(:file, :link))
  expect teams_in(other, "Year") == vans_year and bill_row(other, 3) == "$241.92 $8.00 $249.92"
  pick(other, "Van pings")
  expect (other.value("Shared with"), other.value("Their part %")) == ("3", "25")
}

test "an older save, file or link opens with nothing shared" {
  tab = open_tab("/")

  // The title shows that it's this sheet that opened, and not the example.
  open_as(tab, each(:save, :file, :link), save_before_sharing.replace("Parcel network", "Older"))
  expect tab.value("Sheet title") == "Older" and not text_of(tab, "#line-items").contains("%")
  expect bill_row(tab, 0).contains(" $960.80 ") and teams_in(tab, "Year").starts_with("$17,319.69")
  expect plan_column(tab, "Bill")[12] == "$71,040.00"
}

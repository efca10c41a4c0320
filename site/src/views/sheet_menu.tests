import csv
import test_tabs { css, open_tab, wait }
import ../rules/flow { Flow }
import ../rules/samples { steady_feed }
import ../steps {
  bill_amounts, choose, copied_link, csv_rows, download_csv, enter, example_total, link_to, open_as,
  open_with, plan_column, save_to_file, saved, text_of, total,
}

with test_tabs

test "a blank sheet has only idle spares, until a feed is added" {
  tab = open_tab("/")
  choose(tab, "Start a blank sheet")
  expect text_of(tab, "#reason strong, #peaks")
    == "There's nothing to carry yet. | There's no traffic yet."
  expect bill_amounts(tab) == ["$0.00", "$0.00", "$1,280.00", "$0.00", "$1,280.00", "$1,280.00"]
  enter(tab, "Spare servers", "0")
  expect total(tab) == "0 servers · $0.00"
  tab.click("Add a feed")
  expect total(tab) == "3 servers · $1,920.00"
}

test "work isn't replaced without asking" {
  tab = open_tab("/")
  enter(tab, "Spare servers", "3")
  choose(tab, "Load the example")
  tab.click("Cancel")
  expect tab.value("Spare servers") == "3"
  choose(tab, "Load the example")
  tab.click("Replace")
  expect total(tab) == example_total
  tab.click("Undo")
  expect tab.value("Spare servers") == "3"
}

test "a saved file opens in another browser, and a damaged one is refused" {
  tab = open_tab("/")
  enter(tab, "Spare servers", "3")
  file = save_to_file(tab)

  other = open_tab("/", browser: "colleague")
  other.add_file("good.json", "application/json", file.bytes)
  other.add_file("bad.json", "application/json", file.replace(`"source":1,`, `"source":99,`).bytes)
  choose(other, "Open a file")
  other.drop_files(css(".drop-zone"), ["bad.json"])
  expect other.is_visible("That file isn't a sheet that this page can read.")
  other.drop_files(css(".drop-zone"), ["good.json"])
  expect total(other) == "10 servers · $6,400.00"
  expect saved(other) == saved(tab)
}

test "a link carries the sheet, and is opened only once" {
  tab = open_tab("/")
  enter(tab, "Spare servers", "3")
  link = copied_link(tab)

  other = open_tab(link, browser: "colleague")
  wait(1s)
  expect total(other) == "10 servers · $6,400.00"
  expect saved(other) == saved(tab)
  enter(other, "Spare servers", "4")
  other.reload()
  expect other.value("Spare servers") == "4" and not other.is_visible("Replace")
  other.visit(link)
  wait(1s)
  other.click("Replace")
  expect other.value("Spare servers") == "3"
}

test "a link that was cut short says so" {
  tab = open_tab("/#sheet=eyJ0aXRs")
  wait(1s)
  expect tab.is_visible("That link is damaged. It may have been cut short.")
  expect total(tab) == example_total
}

fn crowded_sheet(team_count: Size, flow_count: Size) -> Text {
  teams = List<Text>.filled_by(team_count, team => "Team {team}")
  feed = example.parcel_network().flows[0]
  flows = List.filled_by(flow_count, id => Flow { ..feed, id })
  lists = "\"teams\":{json.encode(teams)},\"flows\":{json.encode(flows)}"
  `{"title":"Crowd","cluster":{},` + lists + "}"
}

test "a link with thousands of teams is refused, and isn't saved" {
  tab = open_tab(link_to(crowded_sheet(2000, 0)))
  wait(1s)
  expect tab.value("Sheet title") == "Parcel network" and tab.stored(:local, "sheet") is none
  expect text_of(tab, ".toasts").starts_with("That link is damaged.")
}

test "a file or a link opens with 500 teams and 500 flows, and with no more of either" {
  set_time_limit(120s)
  (teams, flows, title) =
    each((500, 500, "Crowd"), (501, 0, "Parcel network"), (1, 501, "Parcel network"))
  tab = open_tab("/")
  open_as(tab, each(:file, :link), crowded_sheet(teams, flows))
  expect tab.value("Sheet title") == title
}

test "the CSV has the bill's figures, and what the proposal adds until it's approved" {
  tab = open_tab("/")
  rows: List<Text> = [
    "Charged to,Storage,Traffic,A month,Proposal adds",
    "Depots,760.32,200.48,960.80,-146.63",
    "Fleet,716.88,766.52,1483.40,918.95",
    "Customer care,228.09,270.60,498.69,-204.82",
    "Analytics,163.86,735.87,899.73,680.41",
    "Spare servers,640.00,640.00,1280.00,0.00",
    "Unused room,370.85,266.53,637.38,32.09",
    "Monthly bill,2880.00,2880.00,5760.00,1280.00",
  ]
  expect csv_rows(tab, "bill") == rows
  tab.click("Approve")
  expect csv_rows(tab, "bill") == rows.map(row => "{row.cut_last(',').0}")
}

fn as_plain_number(shown: Str) -> Text {
  shown.replace("−", "-").replace("+", "").replace("$", "").replace(",", "")
}

test "whatever is proposed, the CSV has each column of money that the screen has" {
  var sheet = example.parcel_network()

  // At 50 cents a server, the changes are all under a dollar. At nothing, they're all zero.
  sheet.cluster.monthly_price = each(640, 0.50, 0)
  proposed = each(none, 1, 3, 5, 10)
  for flow in copy sheet.flows { sheet.put(Flow { ..flow, is_proposed: flow.id == proposed }) }

  tab = open_with(sheet)
  headings = tab.texts(css("#bill th"))
  var shown: List<List<Text>> = [[headings[0]] + headings[2..]]
  for row in tab.texts(css("#bill td[data-label]")).chunks(headings.size) {
    if row[0] is "Team charges" | "Idle capacity" { continue }
    shown.push([row[0]] + row[2..].map(cell => as_plain_number(cell)))
  }

  expect csv.rows(download_csv(tab), ',') == shown
}

test "the plan's CSV has plain numbers, and what the proposal adds until it's approved" {
  tab = open_tab("/")
  rows = csv_rows(tab, "plan")
  expect rows.size == 14
    and [rows[0], rows[1], rows[12], rows[13]] == [
      "Month,Servers,What sets the count,Storage (GB),Depots,Fleet,Customer care,Analytics,Idle capacity,Bill,Proposal adds",
      "January,7,Disk space,14094.432,1107.43,564.45,703.51,219.32,1885.29,4480.00,0.00",
      "December,14,Disk space,33910.857657,3027.89,1344.31,1905.26,766.20,1916.34,8960.00,640.00",
      "Year,,,,17319.69,14269.71,10515.29,8012.22,20923.09,71040.00,7680.00",
    ]
  tab.click("Approve")
  expect csv_rows(tab, "plan") == rows.map(row => "{row.cut_last(',').0}")
}

test "the plan's CSV has each amount that the screen has" {
  var sheet = example.parcel_network()
  sheet.first_month = :october
  sheet.keeps_servers = each(false, true)
  sheet.rename_team(1, "Fleet, \"north\"")
  tab = open_with(sheet)
  rows = csv.rows(download_csv(tab, what: "plan"), ',')
  for at, heading in rows[0] {
    if heading == "Storage (GB)" { continue }
    shown = if sheet.teams.find(heading) is some(team) {
      tab.texts(css(".plan-teams tbody tr:nth-child({team + 1}) td[data-label]"))
        .filter(cell => cell != heading)
    } else {
      plan_column(tab, heading)
    }

    expect rows[1..].map(row => row[at]) == shown.map(cell => as_plain_number(cell))
  }
}

test "a plan without figures has no CSV, but the bill still has" {
  tab = open_with(steady_feed(1, growth: 100))
  choose(tab, "Download the plan as CSV")
  expect tab.is_visible("The plan has no figures, since a peak is too high.")
  expect tab.downloads().is_empty() and download_csv(tab).contains("3200.00")
}

test "another tab can replace the sheet while a feed is being edited" {
  (tab, other) = (open_tab("/"), open_tab("/"))
  tab.click(css("#flow-10"))
  choose(other, "Start a blank sheet")
  expect total(tab) == "2 servers · $1,280.00" and tab.count(css("#editor, .flow-card")) == 0
  other.click("Undo")
  expect total(tab) == example_total and tab.count(css(".flow-card")) == 11
}

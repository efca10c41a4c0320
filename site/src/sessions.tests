// Whole sessions that start from the example, and go across several parts of the page.
import test_tabs { BrowserTab, css, open_tab, role }
import ./steps {
  bill_amounts, csv_rows, enter, example_total, pick, plan_column, rates_field, save_to_file, share,
  show_rates, teams_in, text_of, total,
}

with test_tabs

// README.md gives these steps and figures, so change the two together.
test "pricing one more feed" {
  tab = open_tab("/")
  tab.click("Approve")
  tab.click("Propose a feed")
  enter(tab, "Name", "Van pings")
  tab.type("Billed to", "Fleet")
  enter(tab, "Messages at its peak /h", "90m")
  enter(tab, "Days kept", "3")
  expect (tab.value("Message size bytes"), tab.value("Copies"), tab.value("Daily pattern"))
    == ("500", "3", "working_day")
  expect text_of(tab, ".answer") == "+$640.00 a month"
  expect text_of(tab, ".effect").starts_with("It takes the cluster from 9 to 10 servers.")
  expect text_of(tab, "#proposal dd") == "+$809.14 | −$22.28 | −$146.86"
  expect bill_amounts(tab)[1] == "$2,324.90" and total(tab) == "10 servers · $6,400.00"
  expect (plan_column(tab, "Bill")[12], plan_column(tab, "Proposal adds")[12])
    == ("$83,840.00", "+$12,800.00")
}

fn paste_rates(tab: BrowserTab) {
  tab.type(rates_field, "")
  tab.paste(rates_field, "200m\n".repeat(24))
}

test "pasted rates take effect on leaving their box, and not at Enter, Escape or a reload" {
  tab = open_tab("/")
  pick(tab, "Truck pings")
  show_rates(tab)
  paste_rates(tab)
  tab.press("enter")
  expect total(tab) == example_total
  tab.press("tab")
  expect total(tab) == "15 servers · $9,600.00"
  tab.press("ctrl+z")
  expect total(tab) == example_total

  paste_rates(tab)
  tab.press("escape")
  expect tab.count(css("#editor")) == 0 and total(tab) == example_total and tab.is_disabled("Undo")

  pick(tab, "Truck pings")
  show_rates(tab)
  paste_rates(tab)
  tab.reload()
  expect total(tab) == example_total
}

test "a new team's name waits for Enter, and stays if it's turned down" {
  tab = open_tab("/")
  tab.click("Teams")
  tab.type("New team", "Web")
  tab.click(css("#peaks"))
  expect tab.value("New team") == "Web" and not tab.is_visible("Name of Web")
  tab.press_in("New team", "enter")
  expect tab.value("New team") == "" and tab.is_visible("Name of Web")

  enter(tab, "New team", "fleet")
  expect tab.is_visible("There's already a team with that name.")
  expect tab.value("New team") == "fleet"
  tab.press("ctrl+z")
  expect tab.value("New team") == "" and tab.is_visible("Name of Web")
  tab.press("ctrl+z")
  expect not tab.is_visible("Name of Web")
}

test "typing takes effect before a removal, as its own step, and before a file is saved" {
  tab = open_tab("/")
  undo = role(:button, "Undo")
  pick(tab, "Parcel scans")
  tab.type("Days kept", "9")
  tab.click("Remove")
  expect total(tab) == "8 servers · $5,120.00"
  tab.click(undo)
  expect text_of(tab, "#flow-1 small") == "900 B each · 9 days × 3 copies"
  expect total(tab) == "11 servers · $7,040.00"
  tab.click(undo)
  expect total(tab) == example_total and tab.is_disabled(undo)

  tab.type("Spare servers", "5")
  expect save_to_file(tab).contains(`"spares":5,`) and total(tab) == "12 servers · $7,680.00"
}

test "a proposal that leaves the plan no figures is still in the bill, until it's removed" {
  tab = open_tab("/")
  pick(tab, "Partner truck pings")
  enter(tab, "Growth a month %", "100")
  expect text_of(tab, "#plan-excess").starts_with("In October, Partner truck pings would peak")
  expect plan_column(tab, "Bill").is_empty()
  expect text_of(tab, "#plan-late li")
    == "Not running until April: Partner truck pings and Arrival forecasts."
  bill = csv_rows(tab, "bill")
  expect bill[0].ends_with(",Proposal adds") and bill[bill.size - 1].ends_with(",1280.00")

  tab.click("Remove")
  expect plan_column(tab, "Bill")[12] == "$63,360.00"
  expect csv_rows(tab, "bill")[0].ends_with(",A month")
  expect csv_rows(tab, "plan")[0].ends_with(",Bill")
}

test "a proposal that adds nothing still has its column, on screen and in both CSVs" {
  tab = open_tab("/")
  tab.click("Approve")
  pick(tab, "Warehouse load")
  tab.click("Only proposed")
  expect text_of(tab, ".answer") == "$0.00 a month"
  expect tab.texts(css(`#bill td[data-label="Proposal adds"]`)) == List<Text>.filled(9, "$0.00")
  expect plan_column(tab, "Proposal adds") == List<Text>.filled(13, "$0.00")

  (bill, plan) = (csv_rows(tab, "bill"), csv_rows(tab, "plan"))
  for rows in [bill, plan] {
    expect rows[0].ends_with(",Proposal adds") and rows[1..].all(row => row.ends_with(",0.00"))
  }

  expect plan.last() == "Year,,,,17319.69,14269.71,10515.29,8012.22,20923.09,71040.00,0.00"
}

test "a filter that's pointed at a proposed feed joins the proposal, and waits for its start" {
  tab = open_tab("/")
  pick(tab, "Late parcels")
  tab.type("Reads from", "Partner truck pings")
  expect text_of(tab, ".answer") == "+$1,920.00 a month"
  expect text_of(tab, ".effect").starts_with("It takes the cluster from 6 to 9 servers.")
  expect tab.texts(css("#line-items td:has(.badge)")).sorted() == [
    "Arrival forecasts Proposed",
    "Customer texts Proposed",
    "Late parcels Proposed",
    "Partner truck pings Proposed",
  ]
  expect text_of(tab, "#plan-late li")
    == "Not running until April: Partner truck pings, Arrival forecasts, Late parcels and 1 other."
}

test "a reader that's proposed through its source is shared, in the bill and in the plan" {
  tab = open_tab("/")
  share(tab, "Arrival forecasts", "Depots")
  enter(tab, "Their part %", "33")
  expect text_of(tab, "#parts > *")
    == "Analytics pays 67% | $446.59 a month | Depots pays 33% | $219.96 a month"

  (pays, adds) = (bill_amounts(tab), tab.texts(css(`#bill td[data-label="Proposal adds"]`)))
  expect (pays[0], adds[0]) == ("$1,180.76", "+$73.33")
  expect (pays[3], adds[3]) == ("$679.77", "+$460.45")
  expect teams_in(tab, "Year") == "$19,077.13 | $14,269.71 | $10,515.29 | $6,254.78"
}

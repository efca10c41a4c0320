import test_tabs { BrowserTab, css, open_tab }
import ../steps { bill_amounts, enter, pick, text_of }

with test_tabs

fn open_teams() -> BrowserTab {
  tab = open_tab("/")
  tab.click("Teams")
  tab
}

fn billed_teams(tab: BrowserTab) -> Text { text_of(tab, "#bill .team-name:not(.idle)") }

test "a new team takes over a reader, and its charge" {
  tab = open_teams()
  enter(tab, "New team", "Web")
  pick(tab, "Tracking page")
  tab.type("Billed to", "Web")
  expect bill_amounts(tab)[2..6] == ["$303.54", "$899.73", "$195.15", "$3,842.62"]
}

test "a name that's taken is turned down, and a team that's in use stays" {
  tab = open_teams()
  enter(tab, "Name of Depots", "fleet")
  expect tab.is_visible("There's already a team with that name.")
  expect tab.value("Name of Depots") == "Depots"
  enter(tab, "Name of Depots", "Idle capacity")
  tab.click("Remove Fleet")
  expect tab.is_visible("Give this team's streams and readers to another team first.")
  expect billed_teams(tab) == "Idle capacity | Fleet | Customer care | Analytics"
}

test "a double click removes only one team" {
  tab = open_teams()
  enter(tab, "New team", "Web")
  enter(tab, "New team", "Legal")
  tab.double_click("Remove Web")
  expect billed_teams(tab) == "Depots | Fleet | Customer care | Analytics | Legal"
}

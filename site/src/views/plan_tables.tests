import json
import test_tabs { BrowserTab, css, open_tab }
import ../rules/example
import ../rules/flow { Flow }
import ../rules/samples { late_feed_and_filter, save_before_plans }
import ../rules/sheet { Sheet }
import ../steps { open_with, plan_column, plan_servers, text_of }

with test_tabs

fn additions(tab: BrowserTab) -> List<Text> { plan_column(tab, "Proposal adds") }

test "the proposal adds to each month from its start, until it's approved" {
  tab = open_tab("/")
  (one, two) = ("+$640.00", "+$1,280.00")
  expect additions(tab)
    == ["$0.00", "$0.00", "$0.00", two, one, one, one, one, two, two, one, one, "+$7,680.00"]

  others = "#plan td[data-label]:not([data-label='Proposal adds'])"
  before = text_of(tab, others)
  tab.click("Approve")
  expect not text_of(tab, "#plan").contains("Proposal adds") and additions(tab).is_empty()
  expect text_of(tab, others) == before and plan_servers(tab) == "7 7 7 9 9 9 9 9 10 10 11 14"
}

test "the plan without the proposal has the same first month, and keeps its own servers" {
  tab = open_tab("/")
  tab.type("First month", "October")
  expect additions(tab)[12] == "+$6,400.00"
  tab.click("Keep servers once added")
  expect additions(tab) == List<Text>.filled(13, "$0.00")
}

test "on an older sheet, the proposal adds to each month what it adds to the monthly bill" {
  expect additions(open_with(json.decode<Sheet>(save_before_plans)))
    == List<Text>.filled(12, "+$1,280.00") + ["+$15,360.00"]
}

test "a proposed filter adds nothing while it waits, and then more as its disk fills" {
  var sheet = late_feed_and_filter(none)
  sheet.put(Flow { ..sheet.flows[1], is_proposed: true })

  // The feed alone has 6, 10 and then 13 servers from April, and with the filter 8, 13 and 17.
  expect additions(open_with(sheet))[2..6] == ["$0.00", "+$1,280.00", "+$1,920.00", "+$2,560.00"]
}

// Long names, more teams than fit on a screen, and amounts of up to 16 digits.
fn crowded() -> Sheet {
  var sheet = example.parcel_network()
  sheet.cluster.monthly_price = 1_000_000
  sheet.cluster.disk_gb = 1
  sheet.cluster.disk_ceiling = 1
  for team in 0..many_teams { sheet.add_team("{team}".pad_end(60, fill: 'W')) }

  sheet
}

fn expect_nothing_cut_off(tab: BrowserTab) {
  for part in [
    "#plan",
    "#plan-chart",
    "#plan-months",
    "[aria-label$='six months']",
    "[aria-label$='the year']",
  ] {
    expect not tab.overflows_horizontally(css("{part}:not(table)"))
  }
}

test "the plan prints after the bill, with every team and nothing cut off" {
  set_time_limit(120s)
  sheet = each(example.parcel_network(), crowded())
  tab = open_with(sheet)
  tab.resize(700, 1000)
  expect tab.is_visible("First month")
  tab.set_printing(true)
  expect not tab.is_visible("First month")
  expect tab.is_visible(css("#plan-chart")) and tab.is_visible(css("#typed-figures"))
  expect tab.bounding_box(css("#plan")).y > tab.bounding_box(css("#bill")).y
  expect tab.texts(css(".plan-teams td[data-label=Year]")).size == sheet.teams.size
  expect_nothing_cut_off(tab)
}

test "the plan fits a phone" {
  set_time_limit(120s)
  tab = open_with(each(example.parcel_network(), crowded()))
  tab.resize(360, 740)
  expect_nothing_cut_off(tab)
}

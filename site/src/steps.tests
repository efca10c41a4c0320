// Steps and readings that many page tests share.
import json
import test_tabs { BrowserTab, css, open_tab }
import ./rules/sheet { Sheet }

pub fn open_with(sheet: Sheet) -> BrowserTab {
  tab = open_tab("/")
  tab.store(:local, "sheet", json.encode(sheet))
  tab
}

pub fn enter(tab: BrowserTab, label: Str, text: Str) {
  tab.type(label, text)
  tab.press("enter")
}

pub fn text_of(tab: BrowserTab, selector: Str) -> Text { tab.texts(css(selector)).join(" | ") }

pub fn total(tab: BrowserTab) -> Text { text_of(tab, "#running-total") }

pub const example_total = "9 servers · $5,760.00"

pub fn pick(tab: BrowserTab, name: Str) { tab.click(css(".flow-card b", text: name)) }

pub fn share(tab: BrowserTab, name: Str, team: Str) {
  pick(tab, name)
  tab.type("Shared with", team)
}

pub fn usage(tab: BrowserTab) -> Text { text_of(tab, ".usage > *") }

pub fn choose(tab: BrowserTab, command: Str) {
  tab.click("Sheet")
  tab.click(command)
}

// A column of the plan's table of months, with the year last.
pub fn plan_column(tab: BrowserTab, heading: Str) -> List<Text> {
  tab.texts(css("#plan-months td[data-label=\"{heading}\"]"))
}

pub fn plan_servers(tab: BrowserTab) -> Text { plan_column(tab, "Servers")[..12].join(" ") }

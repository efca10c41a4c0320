// Steps and readings that many page tests share.
import json
import test_tabs { BrowserTab, css, open_tab }
import ./rules/samples { vans_from_april }
import ./rules/sheet { Sheet }

pub fn open_with(sheet: Sheet) -> BrowserTab {
  tab = open_tab("/")
  tab.store(:local, "sheet", json.encode(sheet))
  tab
}

pub fn enter(tab: BrowserTab, label: Str, text: Str) {
  tab.type(label, text)
  tab.press("enter")
}

pub fn text_of(tab: BrowserTab, selector: Str) -> Text { tab.texts(css(selector)).join(" | ") }

pub fn total(tab: BrowserTab) -> Text { text_of(tab, "#running-total") }

pub const example_total = "9 servers · $5,760.00"

pub fn pick(tab: BrowserTab, name: Str) { tab.click(css(".flow-card b", text: name)) }

pub fn share(tab: BrowserTab, name: Str, team: Str) {
  pick(tab, name)
  tab.type("Shared with", team)
}

pub fn usage(tab: BrowserTab) -> Text { text_of(tab, ".usage > *") }

pub fn choose(tab: BrowserTab, command: Str) {
  tab.click("Sheet")
  tab.click(command)
}

// A column of the plan's table of months, with the year last.
pub fn plan_column(tab: BrowserTab, heading: Str) -> List<Text> {
  tab.texts(css("#plan-months td[data-label=\"{heading}\"]"))
}

pub fn plan_servers(tab: BrowserTab) -> Text { plan_column(tab, "Servers")[..12].join(" ") }

pub fn teams_in(tab: BrowserTab, period: Str) -> Text {
  text_of(tab, ".plan-teams td[data-label={period}]")
}

pub fn open_file(tab: BrowserTab, text: Str) {
  tab.add_file("sheet.json", "application/json", text.bytes)
  choose(tab, "Open a file")
  tab.type(css("input[type=file]"), "sheet.json")
}

pub fn download_csv(tab: BrowserTab, what: Str = "bill") -> Text {
  choose(tab, "Download the {what} as CSV")
  text = tab.downloads().last()?.text() else panic("a file was downloaded")
  text.strip_prefix("\u{feff}") else panic("Excel needs this mark")
}

// Fleet's one feed is shared with Analytics at 25%, and is open in the editor.
pub fn open_vans() -> BrowserTab {
  tab = open_with(vans_from_april())
  share(tab, "Van pings", "Analytics")
  enter(tab, "Their part %", "25")
  tab
}

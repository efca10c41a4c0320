// Steps and readings that many page tests share.
import codec
import json
import test_tabs { BrowserTab, css, open_tab, wait }
import ./rules/samples { vans_from_april }
import ./rules/sheet { Sheet }

pub fn open_with(sheet: Sheet) -> BrowserTab {
  tab = open_tab("/")
  tab.store(:local, "sheet", json.encode(sheet))
  tab
}

pub fn enter(tab: BrowserTab, label: Str, text: Str) {
  tab.type(label, text)
  tab.press("enter")
}

pub fn text_of(tab: BrowserTab, selector: Str) -> Text { tab.texts(css(selector)).join(" | ") }

pub fn total(tab: BrowserTab) -> Text { text_of(tab, "#running-total") }

pub const example_total = "9 servers · $5,760.00"

pub fn pick(tab: BrowserTab, name: Str) { tab.click(css(".flow-card b", text: name)) }

pub const rates_field = "Hourly rates from midnight"

pub fn show_rates(tab: BrowserTab) { tab.click("Type or paste each hour's rate") }

pub fn share(tab: BrowserTab, name: Str, team: Str) {
  pick(tab, name)
  tab.type("Shared with", team)
}

pub fn usage(tab: BrowserTab) -> Text { text_of(tab, ".usage > *") }

pub fn choose(tab: BrowserTab, command: Str) {
  tab.click("Sheet")
  tab.click(command)
}

// The bill's "A month" column, which begins with the teams.
pub fn bill_amounts(tab: BrowserTab) -> List<Text> { tab.texts(css("#bill .amount")) }

// A column of the plan's table of months, with the year last.
pub fn plan_column(tab: BrowserTab, heading: Str) -> List<Text> {
  tab.texts(css("#plan-months td[data-label=\"{heading}\"]"))
}

pub fn plan_servers(tab: BrowserTab) -> Text { plan_column(tab, "Servers")[..12].join(" ") }

pub fn teams_in(tab: BrowserTab, period: Str) -> Text {
  text_of(tab, ".plan-teams td[data-label={period}]")
}

// The ways in which a sheet gets into the page.
pub type Way = save | file | link

pub fn open_as(tab: BrowserTab, way: Way, sheet_json: Str) {
  match way {
    :save => tab.store(:local, "sheet", sheet_json)
    :file => {
      tab.add_file("sheet.json", "application/json", sheet_json.bytes)
      choose(tab, "Open a file")
      tab.type(css("input[type=file]"), "sheet.json")
    }
    :link => tab.visit(link_to(sheet_json))
  }

  wait(1s)
}

pub fn link_to(sheet_json: Str) -> Text { "/#sheet={codec.base64_url(sheet_json)}" }

pub fn save_to_file(tab: BrowserTab) -> Text {
  choose(tab, "Save to a file")
  last_download(tab)
}

// Returns the link without its site, as `visit` takes it.
pub fn copied_link(tab: BrowserTab) -> Text {
  choose(tab, "Copy a link to it")
  link = tab.copied() else ""
  expect link.starts_with("http")
  "/#{link.cut('#').1 else ""}"
}

// Returns a colleague's tab, in another browser, which has opened the sheet.
pub fn hand_over(tab: BrowserTab, way: Way) -> BrowserTab {
  colleague = open_tab("/", browser: "colleague")
  match way {
    :save => panic("a save stays in its own browser")
    :file => open_as(colleague, :file, save_to_file(tab))
    :link => {
      colleague.visit(copied_link(tab))
      wait(1s)
    }
  }

  colleague
}

pub fn saved(tab: BrowserTab) -> Text {
  tab.stored(:local, "sheet") else panic("a sheet was stored")
}

// The saved sheet differs from `original` in one place, where its JSON has `now` for `was`.
pub fn expect_only_change(tab: BrowserTab, original: Sheet, was: Str, now: Str) {
  before = json.encode(original)
  expect before.split_text(was).list().size == 2
  expect saved(tab) == before.replace(was, now)
}

fn last_download(tab: BrowserTab) -> Text {
  tab.downloads().last()?.text() else panic("a file was downloaded")
}

pub fn download_csv(tab: BrowserTab, what: Str = "bill") -> Text {
  choose(tab, "Download the {what} as CSV")
  text = last_download(tab)
  text.strip_prefix("\u{feff}") else panic("Excel needs this mark")
}

// The CSV's lines, without their quotes.
pub fn csv_rows(tab: BrowserTab, what: Str) -> List<Text> {
  download_csv(tab, what: what).replace("\"", "").lines().map(row => "{row}")
}

// Fleet's one feed is shared with Analytics at 25%, and is open in the editor.
pub fn open_vans() -> BrowserTab {
  tab = open_with(vans_from_april())
  share(tab, "Van pings", "Analytics")
  enter(tab, "Their part %", "25")
  tab
}

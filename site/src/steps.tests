// Steps and readings that many page tests share.
import test_tabs { BrowserTab, css }

pub fn enter(tab: BrowserTab, label: Str, text: Str) {
  tab.type(label, text)
  tab.press("enter")
}

pub fn text_of(tab: BrowserTab, selector: Str) -> Text { tab.texts(css(selector)).join(" | ") }

pub fn total(tab: BrowserTab) -> Text { text_of(tab, "#running-total") }

pub const example_total = "9 servers · $5,760.00"

pub fn pick(tab: BrowserTab, name: Str) { tab.click(css(".flow-card b", text: name)) }

pub fn usage(tab: BrowserTab) -> Text { text_of(tab, ".usage > *") }

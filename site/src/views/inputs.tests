import test_tabs { BrowserTab, css, open_tab, role }
import ../steps { enter, pick, text_of, total }

with test_tabs

fn shows_a_warning(tab: BrowserTab) -> Bool {
  text_of(tab, ".toasts") != "" or tab.is_visible(role(:alert))
}

test "however a field is left, an entry that's turned down changes nothing, and the page says so" {
  (card, label, typed) = each(
    ("", "Sheet title", " "),
    ("", "Price of a server $/month", "-1"),
    ("", "Spare servers", "two"),
    ("Truck pings", "Name", " "),
    ("Truck pings", "Days kept", "0"),
    ("Truck pings", "Hourly rates from midnight", "1 2 3"),
    ("Late parcels", "Messages kept %", "101"),
  )
  tab = open_tab("/")
  if card != "" { pick(tab, card) }
  if card == "Truck pings" { tab.click("Type or paste each hour's rate") }
  expect not shows_a_warning(tab)

  // The first way out leaves the field where it is, and the others take it away.
  tab.type(label, typed)
  tab.click(each(css("#peaks"), css("#flow-2"), if card == "" { "Teams" } else { "Done" }))
  expect shows_a_warning(tab)
  expect tab.is_disabled("Undo")
}

test "a letter after a number is understood or turned down, and never dropped" {
  (card, label) = each(
    ("", "Price of a server $/month"),
    ("", "Spare servers"),
    ("Late parcels", "Messages kept %"),
    ("Late parcels", "Days kept"),
  )
  (typed, meant) = each(("1k", "1000"), ("3m", "3000000"), ("5e", "nothing"), ("7x", "nothing"))
  tab = open_tab("/")
  if card != "" { pick(tab, card) }
  tab.type(label, typed)
  tab.click(css("#peaks"))
  if tab.is_disabled("Undo") {
    expect shows_a_warning(tab)
  } else {
    expect tab.value(label).replace(",", "") == meant
  }
}

test "a price can start with $, and a percentage can end with %" {
  tab = open_tab("/")
  enter(tab, "Price of a server $/month", "$700")
  expect total(tab) == "9 servers · $6,300.00"
  enter(tab, "Fill it up to %", "80%")
  expect tab.value("Fill it up to %") == "80"
  pick(tab, "Late parcels")
  enter(tab, "Messages kept %", "5%")
  expect text_of(tab, "#flow-3 small").starts_with("Keeps 5% ")
}

test "a price that's turned down gets the range and the decimals" {
  tab = open_tab("/")
  enter(tab, "Price of a server $/month", each("1.2k", "700,50", "700.505", "700%"))
  expect tab.is_disabled("Undo")
  expect tab.is_visible("“Price of a server” takes 0 to 1,000,000 with up to two decimals.")
}

test "a share of messages that's turned down gets the range and the decimals" {
  tab = open_tab("/")
  pick(tab, "Late parcels")
  enter(tab, "Messages kept %", each("$5", "101%"))
  expect tab.is_disabled("Undo")
  expect tab.is_visible("“Messages kept” takes 0 to 100 with up to two decimals.")
}

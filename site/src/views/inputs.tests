import test_tabs { BrowserTab, css, open_blank_tab, open_tab, role }
import ../steps { enter, pick, rates_field, show_rates, text_of, total }

with test_tabs

fn shows_a_warning(tab: BrowserTab) -> Bool {
  text_of(tab, ".toasts") != "" or tab.is_visible(role(:alert))
}

test "however a field is left, an entry that's turned down changes nothing, and the page says so" {
  (card, label, typed) = each(
    ("", "Sheet title", " "),
    ("", "Price of a server $/month", "-1"),
    ("", "Spare servers", "two"),
    ("Truck pings", "Name", " "),
    ("Truck pings", "Days kept", "0"),
    ("Truck pings", rates_field, "1 2 3"),
    ("Late parcels", "Messages kept %", "101"),
  )
  tab = open_tab("/")
  if card != "" { pick(tab, card) }
  if card == "Truck pings" { show_rates(tab) }
  expect not shows_a_warning(tab)

  // The first way out leaves the field where it is, and the others take it away.
  tab.type(label, typed)
  tab.click(each(css("#peaks"), css("#flow-2"), if card == "" { "Teams" } else { "Done" }))
  expect shows_a_warning(tab)
  expect tab.is_disabled("Undo")
}

test "a letter after a number is understood or turned down, and never dropped" {
  (card, label) = each(
    ("", "Price of a server $/month"),
    ("", "Spare servers"),
    ("Late parcels", "Messages kept %"),
    ("Late parcels", "Days kept"),
  )
  (typed, meant) = each(("1k", "1000"), ("3m", "3000000"), ("5e", "nothing"), ("7x", "nothing"))
  tab = open_tab("/")
  if card != "" { pick(tab, card) }
  tab.type(label, typed)
  tab.click(css("#peaks"))
  if tab.is_disabled("Undo") {
    expect shows_a_warning(tab)
  } else {
    expect tab.value(label).replace(",", "") == meant
  }
}

test "a price can start with $, and a percentage can end with %" {
  tab = open_tab("/")
  enter(tab, "Price of a server $/month", "$700")
  expect total(tab) == "9 servers · $6,300.00"
  enter(tab, "Fill it up to %", "80%")
  expect tab.value("Fill it up to %") == "80"
  pick(tab, "Late parcels")
  enter(tab, "Messages kept %", "5%")
  expect text_of(tab, "#flow-3 small").starts_with("Keeps 5% ")
}

test "a price that's turned down gets the range and the decimals" {
  tab = open_tab("/")
  enter(tab, "Price of a server $/month", each("1.2k", "700,50", "700.505", "700%"))
  expect tab.is_disabled("Undo")
  expect tab.is_visible("“Price of a server” takes 0 to 1,000,000 with up to two decimals.")
}

test "a share of messages that's turned down gets the range and the decimals" {
  tab = open_tab("/")
  pick(tab, "Late parcels")
  enter(tab, "Messages kept %", each("$5", "101%"))
  expect tab.is_disabled("Undo")
  expect tab.is_visible("“Messages kept” takes 0 to 100 with up to two decimals.")
}

const whole = "needs a whole number from"

test "each number field takes its own sign and no other, and otherwise says what it takes" {
  set_time_limit(120s)
  (card, name, unit, takes) = each(
    ("", "Price of a server", "$/month", "takes 0 to 1,000,000 with up to two decimals"),
    ("", "Spare servers", "", "{whole} 0 to 1,000"),
    ("", "Disk", "GB", "{whole} 1 to 10,000,000"),
    ("", "Fill it up to", "%", "{whole} 1 to 100"),
    ("", "Throughput", "MB/s", "{whole} 1 to 10,000,000"),
    ("", "Load it up to", "%", "{whole} 1 to 100"),
    ("", "Disk's part of the price", "%", "{whole} 0 to 100"),
    ("Truck pings", "Message size", "bytes", "{whole} 1 to 10,000,000"),
    ("Truck pings", "Messages at its peak", "/h", "{whole} 0 to 10,000,000,000"),
    ("Late parcels", "Messages kept", "%", "takes 0 to 100 with up to two decimals"),
    ("Late parcels", "Days kept", "", "{whole} 1 to 3,650"),
    ("Late parcels", "Copies", "", "{whole} 1 to 9"),
    ("Warehouse load", "Reads per message", "", "{whole} 1 to 1,000"),
    ("Warehouse load", "Takes", "hours", "{whole} 1 to 24"),
  )
  typed = each("$7", "7%", "$7%")
  label = "{name} {unit}".trim()
  tab = open_tab("/")
  if card != "" { pick(tab, card) }
  enter(tab, label, typed)
  if (typed, unit) is ("$7", "$/month") | ("7%", "%") {
    expect tab.value(label) is "7" | "7.00" and not shows_a_warning(tab)
  } else {
    expect tab.is_disabled("Undo") and tab.is_visible("“{name}” {takes}.")
  }
}

test "a price is read as the browser's language writes it, with or without its sign" {
  set_time_limit(120s)
  (language, typed, meant) = each(
    ("en-US", "1,000.50", "$9,004.50"),
    ("en-US", "700,50", "$5,760.00"),
    ("en-US", "1.000", "$5,760.00"),
    ("de-DE", "700,50", "$6,304.50"),
    ("de-DE", "700.50", "$6,304.50"),
    ("de-DE", "1,000", "$5,760.00"),
    ("ar-EG", "٧٠٠٫٥", "$6,304.50"),
  )
  tab = open_blank_tab()
  tab.set_language(language)
  tab.visit("/")
  tab.type("Price of a server $/month", "{each("", "$")}{typed}")
  tab.focus("Spare servers")
  expect total(tab) == "9 servers · {meant}"
}

import test_tabs { css, open_tab, role }
import ../steps { pick, text_of }

with test_tabs

test "however a field is left, an entry that's turned down changes nothing, and the page says so" {
  (card, label, typed) = each(
    ("", "Sheet title", " "),
    ("", "Price of a server $/month", "-1"),
    ("", "Spare servers", "two"),
    ("Truck pings", "Name", " "),
    ("Truck pings", "Days kept", "0"),
    ("Truck pings", "Hourly rates from midnight", "1 2 3"),
    ("Late parcels", "Messages kept %", "101"),
  )
  tab = open_tab("/")
  if card != "" { pick(tab, card) }
  if card == "Truck pings" { tab.click("Type or paste each hour's rate") }
  expect text_of(tab, ".toasts") == "" and not tab.is_visible(role(:alert))

  // The first way out leaves the field where it is, and the others take it away.
  tab.type(label, typed)
  tab.click(each(css("#peaks"), css("#flow-2"), if card == "" { "Teams" } else { "Done" }))
  expect text_of(tab, ".toasts") != "" or tab.is_visible(role(:alert))
  expect tab.is_disabled("Undo")
}

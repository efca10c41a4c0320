import test_tabs { css, open_tab }
import ../rules/example
import ../rules/flow { Flow }
import ../rules/samples { night_and_day }
import ../steps { enter, open_with, share, text_of }

with test_tabs

test "line items start with the dearest, and sort by amount and not by spelling" {
  tab = open_tab("/")
  cells = css("#line-items td[data-label]")
  expect tab.count(cells) == 11 * 5
  expect tab.texts(cells)[..5] == ["Parcel scans", "Depots", "7.13 TB", "25.6 MB/s", "$955.47"]
  tab.click("Traffic charged for")
  expect tab.texts(cells)[5..10] == ["Customer texts", "Customer care", "0 B", "342 kB/s", "$2.60"]
}

test "a line item shows the speed that it's charged for, and not its peak" {
  tab = open_with(night_and_day(504_000_000))
  expect tab.texts(css(`#line-items td[data-label="Traffic charged for"]`))
    == ["210 MB/s", "210 MB/s"]
}

test "the proposal's line items are marked until it's approved, on screen and on paper" {
  tab = open_tab("/")
  is_printing = each(false, true)
  tab.set_printing(is_printing)
  expect text_of(tab, "#line-items td:has(.badge)")
    == "Partner truck pings Proposed | Arrival forecasts Proposed"
  expect tab.is_visible(css("#line-items tr:nth-child(2) .badge"))
  tab.set_printing(false)
  tab.click("Approve")
  tab.set_printing(is_printing)
  expect not text_of(tab, "#line-items").contains("Proposed")
}

test "whatever is proposed, the line items mark it and all that depends on it, and no others" {
  var sheet = example.parcel_network()
  proposed = sheet.flows[each(0..11)]
  for flow in copy sheet.flows {
    sheet.put(Flow { ..flow, is_proposed: flow.id == proposed.id })
  }

  marked = open_with(sheet).texts(css("#line-items td:has(.badge)"))
  expect marked.sorted()
    == ([proposed] + sheet.dependents(proposed.id)).map(flow => "{flow.name} Proposed").sorted()
}

test "sorting by storage counts the days kept" {
  tab = open_tab("/")
  tab.click("Stored")
  names = tab.texts(css(`#line-items td[data-label="Stream or reader"]`))
  expect names[8..] == ["Truck pings", "Partner truck pings Proposed", "Parcel scans"]
}

test "a shared line item is one row with the whole charge and both teams, on screen and on paper" {
  (percent, teams) = each(("50", "Analytics 50% Depots 50%"), ("30", "Analytics 70% Depots 30%"))
  tab = open_tab("/")
  share(tab, "Depot arrivals", "Depots")
  enter(tab, "Their part %", percent)
  tab.set_printing(each(false, true))
  expect tab.count(css("#line-items td[data-label]")) == 11 * 5
  expect text_of(tab, "#line-items tr:has(.shared) td[data-label]")
    == "Depot arrivals | {teams} | 1.54 TB | 9.1 MB/s | $233.18"
  expect tab.is_visible(css("#line-items .shared .team-0"))
}

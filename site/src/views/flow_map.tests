import test_tabs { css, open_tab }

with test_tabs

test "each card has its flow's settings and charge" {
  tab = open_tab("/")
  expect tab.texts(css(".flow-card b"))[..5]
    == ["Parcel scans", "Tracking page", "Late parcels", "Customer texts", "Warehouse load"]
  expect tab.texts(css(".flow-card small"))[..5] == [
    "900 B each · 4 days × 3 copies",
    "3 reads · live",
    "Keeps 4% · 30 days × 3 copies",
    "1 read · live",
    "1 read · 01:00 to 04:00",
  ]
  expect tab.texts(css(".flow-card .charge"))[..5]
    == ["$955.47", "$195.15", "$300.94", "$2.60", "$0.00"]
}

test "a ribbon is as wide as the stream that it comes from" {
  tab = open_tab("/")

  // Parcel scans get 594 GB a day, and the biggest feed gets 1,143 GB.
  expect tab.count(css(`.team-0 .ribbon[stroke-width="14"]`)) == 3
  expect tab.attribute(css(`.ribbon[stroke-width="26"]`), "d") == "M82 385 C91 385 91 385 100 385"
}

test "a ribbon runs from its source's card to its reader's" {
  tab = open_tab("/")
  expect (tab.attribute(css("#flow-1"), "style") else "").contains("top: 105px")
  expect (tab.attribute(css("#flow-2"), "style") else "").contains("top: 35px")
  expect tab.count(css(`.ribbon[d="M82 105 C91 105 91 35 100 35"]`)) == 1
}

import test_tabs { css, open_tab }

with test_tabs

test "line items start with the dearest, and sort by amount and not by spelling" {
  tab = open_tab("/")
  cells = css("#line-items td[data-label]")
  expect tab.count(cells) == 11 * 5
  expect tab.texts(cells)[..5] == ["Parcel scans", "Depots", "7.13 TB", "36 MB/s", "$1,034.60"]
  tab.click("Traffic at 16:00")
  expect tab.texts(cells)[5..10] == ["Customer texts", "Customer care", "0 B", "480 kB/s", "$3.65"]
}

test "sorting by storage counts the days kept" {
  tab = open_tab("/")
  tab.click("Stored")
  names = tab.texts(css(`#line-items td[data-label="Stream or reader"]`))
  expect names[8..] == ["Truck pings", "Partner truck pings", "Parcel scans"]
}

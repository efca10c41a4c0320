import test_tabs { css, open_tab }

with test_tabs

test "the chart marks the busiest hour, and says what adding peaks would give" {
  tab = open_tab("/")
  expect tab.texts(css("#peaks")) == [
    "Added hour by hour, traffic peaks at 267 MB/s at 16:00. If everything peaked at once, it would be 389 MB/s and fill 10 servers.",
  ]
  expect tab.texts(css(`.hour[aria-label="16:00, 267 MB/s"] b`)) == ["Busiest"]
  expect tab.texts(css(".grid-line"))
    == ["7 servers 294 MB/s", "5 servers 210 MB/s", "3 servers 126 MB/s", "1 server 42 MB/s"]
}

test "pointing at an hour gives each team's traffic in it" {
  tab = open_tab("/")
  night = `.hour[aria-label="02:00, 110 MB/s"]`
  tab.hover(css(night))
  expect tab.texts(css(".readout > *")) == [
    "02:00 · 110 MB/s",
    "Depots 13.6 MB/s",
    "Fleet 11.5 MB/s",
    "Customer care 18.7 MB/s",
    "Analytics 66 MB/s",
  ]

  // That's 66.04 of the chart's 294 MB/s.
  expect tab.attribute(css("{night} .team-3"), "style") == "height: 22.46%;"
  tab.hover(css("#peaks"))
  expect tab.texts(css(".readout strong")) == ["16:00 · 267 MB/s"]
}

test "the grid lines are on the same scale as the bars" {
  tab = open_tab("/")
  expect tab.attribute(css(".grid-line:nth-child(1)"), "style") == "bottom: 100%;"
  expect tab.attribute(css(".grid-line:nth-child(2)"), "style") == "bottom: 71.43%;"
}

test "the keyboard can read an hour other than the busiest" {
  tab = open_tab("/")
  tab.focus(css("#flow-11"))
  tab.press("tab")
  tab.press("right")
  expect tab.texts(css(".readout strong")) == ["17:00 · 266 MB/s"]
}

test "the arrow keys show what the pointer shows, for every hour and round midnight" {
  (key, step) = each(("right", 1), ("left", -1))
  (by_key, by_pointer) = (open_tab("/"), open_tab("/"))
  by_key.focus(css("#flow-11"))
  by_key.press("tab")
  hours = List.filled_by(24, presses => (16 + (presses + 1) * step).floor_mod(24))
  for hour in hours {
    by_key.press(key)
    by_pointer.hover(css(`.hour[aria-label^="` + hour.zero_pad(2) + `"]`))
    expect by_key.texts(css(".readout > *")) == by_pointer.texts(css(".readout > *"))
  }

  // Leaving the chart goes back to the busiest hour, as it does for the pointer.
  by_key.press(key)
  by_key.press("tab")
  expect by_key.texts(css(".readout strong")) == ["16:00 · 267 MB/s"]
}

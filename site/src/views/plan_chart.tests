import test_tabs { css, open_tab }
import ../rules/samples { steady_feed }
import ../steps { choose, enter, open_with, text_of }

with test_tabs

test "the chart and its words give the months in which to add servers" {
  tab = open_tab("/")
  expect text_of(tab, "#plan-steps")
    == "Start January with 7 servers. Add 2 in April, 1 in September, 1 in November and 3 in December."
  expect tab.texts(css("#plan-chart b")).join(" ") == "7 7 7 9 9 9 9 9 10 10 11 14"
  expect text_of(tab, "#plan-chart .added b") == "9 | 10 | 11 | 14"
  expect tab.attribute(css("[aria-label='March, 7 servers'] .bar"), "style") == "height: 50%;"
}

test "servers that are no longer needed are given back, unless they're kept" {
  tab = open_tab("/")
  tab.type("First month", "October")
  expect text_of(tab, "#plan-steps")
    == "Start October with 7 servers. Add 2 in November, 2 in December, 1 in April and 1 in June. Give back 3 in February."
  expect text_of(tab, "#plan-chart .month small").starts_with("Oct | Nov | Dec | Jan | ")
  tab.click("Keep servers once added")
  expect text_of(tab, "#plan-steps")
    == "Start October with 7 servers. Add 2 in November and 2 in December."
}

test "a single step, and a year without any servers" {
  tab = open_with(steady_feed(1, start: :december))
  expect text_of(tab, "#plan-steps") == "Start January with 2 servers. Add 3 in December."
  choose(tab, "Start a blank sheet")
  tab.click("Replace")
  enter(tab, "Spare servers", "0")
  expect text_of(tab, "#plan-steps") == "Start January with 0 servers. There are none to add."
}

test "thousands of servers are given once, at the top of the chart" {
  tab = open_with(steady_feed(3650, peak: 50_000_000))
  expect text_of(tab, "#plan-chart .top") == "4,382 servers"
    and tab.count(css("#plan-chart b")) == 0
}

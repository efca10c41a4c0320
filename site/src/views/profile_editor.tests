import test_tabs { BrowserTab, css, open_blank_tab, open_tab, role }
import ../steps {
  enter, example_total, pick, rates_field, saved, show_rates, text_of, total, usage,
}

with test_tabs

fn open_feed(tab: BrowserTab) -> BrowserTab {
  tab.resize(1440, 1000)
  pick(tab, "Truck pings")
  show_rates(tab)
  tab
}

fn open_touch_screen(width: Int, height: Int, feed: Str) -> BrowserTab {
  tab = open_blank_tab()
  tab.add_touch_screen()
  tab.resize(width, height)
  tab.visit("/")
  pick(tab, feed)
  show_rates(tab)
  tab
}

fn rates(tab: BrowserTab) -> List<Text> {
  tab.value(rates_field).words().list().map(word => "{word}")
}

fn middle_of(tab: BrowserTab, hour: F64) -> F64 {
  (hour + 0.5) / 24.0 * tab.bounding_box(css(".sketch")).width
}

fn point(tab: BrowserTab, hour: F64, percent: F64) {
  tab.point_at(css(".sketch"), middle_of(tab, hour), 100.0 - percent)
}

fn touch(tab: BrowserTab, hour: F64, percent: F64) {
  tab.finger_down(css(".sketch"), middle_of(tab, hour), 100.0 - percent)
}

test "a pattern is picked, shifted, and kept through a peak of zero" {
  tab = open_feed(open_tab("/"))
  tab.type("Daily pattern", "Overnight")
  tab.click("An hour later")
  tab.click("An hour later")
  tab.click("An hour earlier")
  enter(tab, "Messages at its peak /h", "0")
  enter(tab, "Messages at its peak /h", "100")
  expect rates(tab)[..5] == ["70", "80", "90", "100", "90"]
  expect tab.attribute(css(".sketch span:first-child"), "style") == "height: 35%;"
}

test "pasted rates are used exactly, and a list that's one short is kept for mending" {
  tab = open_feed(open_tab("/"))
  tab.type(rates_field, "1m\n".repeat(23))
  tab.focus("Copies")
  expect text_of(tab, "details .danger").starts_with("Give 24 whole numbers")
  expect rates(tab).size == 23 and tab.is_disabled("Undo")
  tab.type(rates_field, "1m\n".repeat(23) + "2,000,001")
  tab.focus("Copies")
  expect tab.value("Messages at its peak /h") == "2,000,001" and rates(tab)[0] == "1,000,000"
  expect usage(tab).starts_with("Stores 90 GB, from 10 GB a day")
  expect tab.count(css("details .danger")) == 0
}

test "rates that can't be read aren't dropped in silence by Done" {
  tab = open_feed(open_tab("/"))
  tab.type(rates_field, "Messages\n" + "900m\n".repeat(24))
  tab.click("Done")
  expect total(tab) == example_total
  expect text_of(tab, ".toasts").contains("The hourly rates weren't changed.")
}

test "rates that were turned down give way when the day is changed some other way" {
  tab = open_feed(open_tab("/"))
  tab.type(rates_field, "1 2 3")
  enter(tab, "Days kept", "30")
  expect rates(tab) == ["1", "2", "3"] and tab.count(css("details .danger")) == 1
  tab.type("Daily pattern", "Steady")
  expect rates(tab) == List<Text>.filled(24, "72,000,000")
    and tab.count(css("details .danger")) == 0
}

test "pasted rates are scaled when the peak is lowered" {
  tab = open_feed(open_tab("/"))
  tab.type(rates_field, "1m\n".repeat(23) + "2m")
  tab.focus("Copies")
  enter(tab, "Messages at its peak /h", "1m")
  expect rates(tab) == List<Text>.filled(23, "500,000") + ["1,000,000"]
  expect usage(tab).starts_with("Stores 45 GB, from 5 GB a day")
}

test "a drag redraws the hours that it passes, as one step to undo" {
  tab = open_feed(open_tab("/"))
  point(tab, 1.0, 50.0)
  tab.pointer_down()
  point(tab, 3.0, 90.0)
  expect text_of(tab, ".sketch-hint") == "72,000,000 messages at 03:00"
  tab.pointer_up()
  point(tab, 4.0, 90.0)
  expect rates(tab)[..5] == ["7,200,000", "40,000,000", "56,000,000", "72,000,000", "14,400,000"]
  tab.click("Undo")
  expect tab.is_disabled("Undo")
}

test "Escape in the middle of a drag changes nothing" {
  tab = open_feed(open_tab("/"))
  point(tab, 1.0, 90.0)
  tab.pointer_down()
  tab.press("escape")
  tab.pointer_up()
  expect tab.is_disabled("Undo") and total(tab) == example_total
}

test "a touch that the browser cancels changes nothing" {
  tab = open_blank_tab()
  tab.add_touch_screen()
  tab.visit("/")
  open_feed(tab).finger_down(css(".sketch"), 5.0, 10.0)
  expect text_of(tab, ".sketch-hint").ends_with("at 00:00")
  tab.cancel_touch()
  expect tab.is_disabled("Undo") and text_of(tab, ".sketch-hint").starts_with("Drag to redraw")
}

test "a tap on the chart keeps the rates or the peak that were just typed" {
  tab = open_touch_screen(1180, 820, "Truck pings")
  example_rates = rates(tab)
  tab.type(rates_field, "")
  tab.paste(rates_field, "200m\n".repeat(24))
  touch(tab, 0.0, 50.0)
  tab.finger_up()
  expect rates(tab) == ["150,000,000"] + List<Text>.filled(23, "200,000,000")
  expect total(tab) == "15 servers · $9,600.00"
  tab.click(role(:button, "Undo"))
  expect rates(tab) == List<Text>.filled(24, "200,000,000")
  tab.click(role(:button, "Undo"))
  expect rates(tab) == example_rates and tab.is_disabled(role(:button, "Undo"))

  tab.type("Messages at its peak /h", "144m")
  touch(tab, 0.0, 95.0)
  tab.finger_up()
  expect (rates(tab)[0], rates(tab)[1], rates(tab)[9])
    == ("190,000,000", "14,400,000", "144,000,000")
  expect total(tab) == "10 servers · $6,400.00"
}

test "whatever is typed takes effect first, and a drawing is its own step, of only its own hours" {
  set_time_limit(120s)
  (label, typed) = each(
    (rates_field, "1m 2m 3m ".repeat(8)),
    ("Messages at its peak /h", "900m"),
    ("Days kept", "30"),
  )
  (has_finger, last) = each((false, 5), (true, 2), (true, 5))
  tab = open_touch_screen(1180, 820, "Truck pings")
  undo = role(:button, "Undo")
  tab.type(label, typed)
  tab.press("tab")
  (typed_rates, typed_sheet) = (rates(tab), saved(tab))
  tab.click(undo)

  tab.type(label, typed)
  if has_finger {
    touch(tab, 2.0, 95.0)
    if last > 2 {
      tab.finger_move(css(".sketch"), middle_of(tab, F64(last)), 5.0)
    }

    tab.finger_up()
  } else {
    point(tab, 2.0, 95.0)
    tab.pointer_down()
    point(tab, F64(last), 95.0)
    tab.pointer_up()
  }

  for hour, rate in rates(tab) { expect (rate != typed_rates[hour]) == (2 <= hour <= last) }
  tab.click(undo)
  expect saved(tab) == typed_sheet
  tab.click(undo)
  expect tab.is_disabled(undo)
}

test "typing waits while a finger has touched two hours, and takes effect at the third" {
  tab = open_touch_screen(1180, 820, "Truck pings")
  tab.type("Days kept", "30")
  touch(tab, 1.6, 50.0)
  tab.finger_move(css(".sketch"), middle_of(tab, 3.4), 50.0)
  expect text_of(tab, ".sketch-hint").ends_with("at 03:00") and total(tab) == example_total
  tab.finger_move(css(".sketch"), middle_of(tab, 4.0), 50.0)
  expect total(tab) == "18 servers · $11,520.00" and not tab.is_focused("Days kept")
}

test "a change that comes in the middle of a drag stays, in the hours that it doesn't touch" {
  (tab, other) = (open_feed(open_tab("/")), open_feed(open_tab("/")))
  enter(tab, "Messages at its peak /h", "10m")
  point(tab, 1.0, 50.0)
  tab.pointer_down()
  if each("undo", "another tab") == "undo" {
    tab.press("ctrl+z")
  } else {
    enter(other, "Messages at its peak /h", "72m")
  }

  tab.pointer_up()
  expect rates(tab)[..3] == ["7,200,000", "40,000,000", "7,200,000"]
}

test "on a phone, a swipe up from the chart scrolls the editor, and a sideways drag draws" {
  tab = open_touch_screen(390, 844, "Partner truck pings")
  before = rates(tab)
  touch(tab, 16.0, 50.0)
  top = tab.bounding_box(css(".sketch")).y
  tab.finger_move(css(".sketch"), middle_of(tab, 16.0), -50.0)
  tab.finger_up()
  expect (rates(tab)[16], total(tab)) == ("144,000,000", example_total) and tab.is_disabled("Undo")
  expect tab.bounding_box(css(".sketch")).y < top - 50.0

  touch(tab, 1.0, 50.0)
  tab.finger_move(css(".sketch"), middle_of(tab, 3.0), 50.0)
  tab.finger_up()
  expect rates(tab) == before[..1] + List<Text>.filled(3, "100,000,000") + before[4..]
  tab.click("Undo")
  expect rates(tab) == before and tab.is_disabled(role(:button, "Undo"))
}

test "a finger scrolls or draws by the way that it sets off, wherever it goes next" {
  set_time_limit(120s)
  (right, down) = each((0.0, 40.0), (20.0, -40.0), (-20.0, 40.0), (40.0, 20.0), (-40.0, -20.0))
  tab = open_touch_screen(390, 844, "Partner truck pings")
  tab.type("Days kept", "7")
  touch(tab, 12.0, 50.0)
  (x, top) = (middle_of(tab, 12.0), tab.bounding_box(css(".sketch")).y)
  tab.finger_move(css(".sketch"), x + right, 50.0 + down)
  has_scrolled = (tab.bounding_box(css(".sketch")).y - top) * down > 0.0

  // It then turns a corner, and goes further than it has come.
  tab.finger_move(css(".sketch"), x + right + 2.0 * down, 50.0 + down + 2.0 * right)
  tab.finger_up()
  if down.abs() > right.abs() {
    expect has_scrolled and total(tab) == example_total and tab.is_disabled("Undo")
    expect tab.value("Days kept") == "7" and tab.is_focused("Days kept")
  } else {
    expect rates(tab)[12] != "162,000,000"
    expect tab.value("Days kept") == "7" and not tab.is_focused("Days kept")
  }
}

test "a swipe up scrolls the editor and changes nothing, whatever it starts on" {
  set_time_limit(120s)
  tab = open_touch_screen(390, 844, "Partner truck pings")
  for part in [".usage", "[role=switch]", "#shared-with", ".sketch", ".tools", "textarea"] {
    target = css("#editor {part}")
    tab.finger_down(target, 10.0, 10.0)
    top = tab.bounding_box(target).y
    tab.finger_move(target, 10.0, -30.0)
    tab.finger_up()
    expect tab.bounding_box(target).y < top and tab.is_disabled("Undo")
  }
}

test "the mark is on the cluster's busiest hour, and not on the feed's" {
  tab = open_feed(open_tab("/"))
  expect tab.count(css(".sketch .busiest")) == 1 and tab.count(css(".busiest:nth-child(17)")) == 1
}

test "rates that are turned down don't move the button that's pressed to leave them" {
  tab = open_feed(open_tab("/"))
  tab.type(rates_field, "0.5")
  before = tab.bounding_box(css("#editor details")).height
  tab.focus("Copies")
  expect tab.is_visible(css("details .danger"))
  expect tab.bounding_box(css("#editor details")).height == before
  tab.type(rates_field, "1 2 3")
  tab.click("Add a reader")
  expect tab.value("Name") == "New reader"
}

// Undo and Redo by the keys, wherever the cursor is.
import random
import test_tabs { BrowserTab, css, open_tab, role }
import ./rules/example
import ./steps {
  choose, enter, example_total, open_with, pick, rates_field, saved, show_rates, total,
}

with test_tabs

const peak = "Messages at its peak /h"
const with_30_days = "18 servers · $11,520.00"

test "with the cursor still in a field, the keys undo and redo its entry" {
  modifier = each("ctrl", "meta")
  tab = open_tab("/")
  pick(tab, "Truck pings")
  enter(tab, "Days kept", "30")
  enter(tab, peak, "720m")
  expect total(tab) == "122 servers · $78,080.00"
  tab.press("{modifier}+z")
  expect (tab.value(peak), tab.value("Days kept"), total(tab)) == ("72,000,000", "30", with_30_days)
  tab.press("{modifier}+z")
  expect (tab.value("Days kept"), total(tab)) == ("3", example_total)
  tab.press("{modifier}+shift+z")
  expect total(tab) == with_30_days and tab.is_focused(peak)
  tab.click("Done")
  tab.reload()
  expect total(tab) == with_30_days
}

test "Ctrl+Z takes back the typing first, and then the last change" {
  tab = open_tab("/")
  pick(tab, "Truck pings")
  enter(tab, "Days kept", "30")
  tab.type("Copies", "5")
  tab.press("ctrl+z")
  expect (tab.value("Copies"), tab.value("Days kept"), total(tab)) == ("3", "30", with_30_days)
  tab.press("ctrl+z")
  expect (tab.value("Days kept"), total(tab)) == ("3", example_total)
  tab.click("Done")
  expect total(tab) == example_total and tab.is_disabled("Undo") and tab.is_enabled("Redo")
}

test "Ctrl+Z takes back a new feed, and not the title that was typed before it" {
  tab = open_tab("/")
  tab.type("Sheet title", "Budget")
  tab.click("Add a feed")
  expect tab.count(css(".flow-card")) == 12
  tab.press("ctrl+z")
  expect tab.count(css(".flow-card")) == 11 and tab.value("Sheet title") == "Budget"
}

test "in every kind of field, Ctrl+Z takes back the typing alone, and after that it's Undo" {
  set_time_limit(120s)
  (place, label, valid) = each(
    ("Servers", "Sheet title", "Budget"),
    ("Servers", "Price of a server $/month", "700"),
    ("Teams", "Name of Fleet", "Trucks"),
    ("Teams", "New team", "Payroll"),
    ("Truck pings", "Name", "Vans"),
    ("Truck pings", "Copies", "5"),
    ("Truck pings", rates_field, "1m ".repeat(24)),
  )
  tab = open_with(example.parcel_network())
  first = saved(tab)
  enter(tab, "Spare servers", "3")
  second = saved(tab)
  if place == "Truck pings" { pick(tab, place) } else { tab.click(place) }
  if label == rates_field { show_rates(tab) }
  before = tab.value(label)

  for typed in [valid, " "] {
    tab.type(label, typed)
    tab.press("ctrl+z")
    expect (tab.value(label), saved(tab)) == (before, second) and tab.is_focused(label)
    tab.press("ctrl+z")
    expect (tab.value(label), saved(tab)) == (before, first)

    // Redo waits for the typing, which would otherwise land on another sheet.
    tab.type(label, typed)
    tab.press("ctrl+shift+z")
    expect (tab.value(label), saved(tab)) == (typed, first)
    tab.press("ctrl+z")
    tab.press("ctrl+shift+z")
    expect (tab.value(label), saved(tab)) == (before, second)
  }

  tab.click(css("#peaks"))
  expect (tab.value(label), saved(tab)) == (before, second)
  if label == "New team" { expect tab.is_disabled("Add team") }
}

test "Ctrl+Z takes back rates that were turned down, and their warning" {
  tab = open_tab("/")
  pick(tab, "Truck pings")
  enter(tab, "Days kept", "30")
  show_rates(tab)
  before = tab.value(rates_field)
  tab.type(rates_field, "1 2 3")
  tab.focus("Copies")
  expect tab.count(css("details .danger")) == 1
  tab.press_in(rates_field, "ctrl+z")
  expect (tab.value(rates_field), total(tab)) == (before, with_30_days)
  expect tab.count(css("details .danger")) == 0
}

test "after the keys have changed a field, leaving it enters only what's typed afresh" {
  set_time_limit(120s)
  (label, way_out) = each(("Days kept", "enter"), ("Days kept", "tab"), (rates_field, "tab"))
  tab = open_with(example.parcel_network())

  // Only Chromium has its own idea of when a field has changed, and a size needs Chromium.
  _ = tab.bounding_box(css("main"))
  first = saved(tab)
  pick(tab, "Truck pings")
  show_rates(tab)
  tab.type(label, "30 ".repeat(if label == rates_field { 24 } else { 1 }))
  tab.focus("Copies")
  (entered, second) = (tab.value(label), saved(tab))
  tab.type(label, "5")
  tab.press("ctrl+z")
  tab.press("ctrl+z")
  if each(false, true) {
    tab.type(label, entered)
    tab.press(way_out)
    expect saved(tab) == second
  } else {
    tab.press(way_out)
    expect saved(tab) == first and tab.is_enabled("Redo")
  }
}

const labels: List<Text> = [
  "Sheet title",
  "Name",
  "Days kept",
  peak,
  "Growth a month %",
  rates_field,
]

type Step =
  | fill
  | fill_and_enter
  | fill_and_restore
  | go_to
  | undo_key
  | redo_key
  | undo_button
  | redo_button

// The saved sheet, and then what each field shows.
fn seen(tab: BrowserTab) -> List<Text> { [saved(tab)] + labels.map(label => tab.value(label)) }

test "undoing and redoing, by key or by button, only give the sheets that she has had, in order" {
  set_time_limit(120s)
  var rng = random.new(each(1..=4))
  (undo, redo) = (role(:button, "Undo"), role(:button, "Redo"))
  tab = open_with(example.parcel_network())
  pick(tab, "Truck pings")
  show_rates(tab)

  // `at` is the open sheet's place in `had`, and `typing` is the field whose entry is waiting.
  var had = [seen(tab)].list(), at = 0, typing: Text? = none
  for turn in 0..50 {
    (step, label) = (Step.all[rng.below(Step.all.size)], labels[rng.below(labels.size)])

    // Any step but the keys begins by leaving the field, so its entry makes a new sheet.
    if typing is not none and step is not :undo_key | :redo_key {
      tab.press("tab")
      expect saved(tab) != had[at][0]
      had.truncate(at + 1)
      had.push(seen(tab))
      (at, typing) = (at + 1, none)
    }

    // Each turn has a number of its own, so that every entry is a change.
    entry = "{turn + 10} ".repeat(if label == rates_field { 24 } else { 1 })
    match step {
      :fill => {
        tab.type(label, entry)
        typing = label
      }
      :fill_and_enter => if label != rates_field {
        enter(tab, label, entry)
        had.truncate(at + 1)
        had.push(seen(tab))
        at += 1
      }
      :fill_and_restore => {
        tab.press_in(label, "end")
        tab.press("1")
        tab.press("backspace")
      }
      :go_to => tab.focus(label)
      :undo_key => {
        tab.press("ctrl+z")
        if typing is none { at = max(at - 1, 0) }
        typing = none
      }
      :redo_key => {
        tab.press("ctrl+shift+z")
        if typing is none { at = min(at + 1, had.size - 1) }
      }
      :undo_button => if at > 0 {
        tab.click(undo)
        at -= 1
      }
      :redo_button => if at < had.size - 1 {
        tab.click(redo)
        at += 1
      }
    }

    if typing is none { expect seen(tab) == had[at] } else { expect saved(tab) == had[at][0] }
    expect (tab.is_enabled(undo), tab.is_enabled(redo)) == (at > 0, at < had.size - 1)
  }
}

test "the keys leave the sheet and its fields alone while a dialog is open" {
  tab = open_with(example.parcel_network())
  enter(tab, "Spare servers", "3")
  before = saved(tab)
  choose(tab, each("Open a file", "Start a blank sheet"))
  tab.press("ctrl+z")
  tab.click("Cancel")
  expect (tab.value("Spare servers"), saved(tab)) == ("3", before)
}

// The proofs start from the sheet, so these check that what's typed gets there, and nothing else.
import json
import test_tabs { BrowserTab }
import ../rules/profile { shape_of }
import ../rules/sheet { Sheet }
import ../steps { enter, expect_only_change, open_with, pick }

with test_tabs

// No setting has its default, so one that an edit dropped would show.
const feed = Feed {
  message_bytes: 111,
  profile: Profile { peak: 2222, shape: shape_of(:morning) },
  keeping: Keeping { days: 13, copies: 4 },
}

const filter = Filter {
  source: 1,
  percent_kept: 35,
  message_bytes: 66,
  keeping: Keeping { days: 17, copies: 5 },
}

const reader = Reader { source: 3, reads: 8, batch: Batch { start: 6, hours: 2 } }

fn open_at(name: Str) -> (BrowserTab, Sheet) {
  var sheet = Sheet("Test", "Depots")
  sheet.add_team("Fleet")
  quiet = Feed { message_bytes: 1, profile: Profile { peak: 0, shape: shape_of(:steady) } }
  sheet.put(Flow { id: 1, name: "Scans", team: 1, kind: :feed(feed), is_proposed: true })
  sheet.put(Flow { id: 2, name: "Pings", team: 0, kind: :feed(quiet) })
  sheet.put(Flow { id: 3, name: "Late", team: 1, kind: :filter(filter), is_proposed: true })
  sheet.put(Flow { id: 4, name: "Report", team: 1, kind: :reader(reader), is_proposed: true })

  tab = open_with(sheet)
  pick(tab, name)
  (tab, sheet)
}

test "a number changes its own setting, and no other" {
  (name, label, typed, was, now) = each(
    ("Scans", "Message size bytes", "9", `"message_bytes":111`, `"message_bytes":9`),
    ("Scans", "Messages at its peak /h", "9", `"peak":2222`, `"peak":9`),
    ("Scans", "Days kept", "9", `"days":13`, `"days":9`),
    ("Scans", "Copies", "9", `"copies":4`, `"copies":9`),
    ("Late", "Messages kept %", "9.25", "35.00", "9.25"),
    ("Late", "New size bytes", "9", `"message_bytes":66`, `"message_bytes":9`),
    ("Late", "Days kept", "9", `"days":17`, `"days":9`),
    ("Late", "Copies", "9", `"copies":5`, `"copies":9`),
    ("Report", "Reads per message", "9", `"reads":8`, `"reads":9`),
    ("Report", "Takes hours", "9", `"hours":2`, `"hours":9`),
  )
  (tab, sheet) = open_at(name)
  enter(tab, label, typed)
  expect_only_change(tab, sheet, was, now)
}

test "a choice changes its own setting, and no other" {
  (name, label, choice, was, now) = each(
    ("Late", "Reads from", "Pings", `"source":1`, `"source":2`),
    ("Report", "Reads from", "Pings", `"source":3`, `"source":2`),
    ("Report", "Starts at", "23:00", `"start":6`, `"start":23`),
  )
  (tab, sheet) = open_at(name)
  tab.type(label, choice)
  expect_only_change(tab, sheet, was, now)
}

test "a new pattern keeps the peak" {
  (tab, sheet) = open_at("Scans")
  tab.type("Daily pattern", "Overnight")
  expect_only_change(tab, sheet, json.encode(shape_of(:morning)), json.encode(shape_of(:overnight)))
}

test "finding the best start changes only the start" {
  (tab, sheet) = open_at("Report")
  tab.click("Find the best time to start")
  expect_only_change(tab, sheet, `"start":6`, `"start":0`)
}

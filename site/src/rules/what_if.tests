import ./example

// Returns the best start for a batch of three hours, whose feed is busy but for the `quiet` hours.
fn best_for(quiet: [Int], start: Hour) -> Hour {
  profile = Profile.of(List.filled_by(24, hour => if quiet.has(hour) { 0 } else { 1000 }))
  batch = Batch { start, hours: 3 }
  reader = Reader { source: 1, batch }
  flow = Flow { id: 2, name: "Batch", team: 0, kind: :reader(reader) }

  var sheet = Sheet("Test", "Depots")
  sheet.put(Flow { id: 1, name: "Feed", team: 0, kind: :feed(Feed { message_bytes: 10, profile }) })
  sheet.put(flow)
  best_start(sheet, flow, reader, batch)
}

test "a batch finds the quiet hours at any time of day, even across midnight" {
  first = each(0..24)
  expect best_for([first, (first + 1) % 24, (first + 2) % 24], 9) == first
}

test "of equally good starts, a batch keeps its own or else takes the earliest" {
  quiet = [13, 14, 15, 19, 20, 21]
  expect best_for(quiet, 19) == 19
  expect best_for(quiet, 23) == 13
}

test "a scaled peak is priced up to the highest rate that a feed can have" {
  sheet = example.parcel_network()
  :feed(feed) = sheet.flows[0].kind else panic("the example starts with a feed")
  busy = Feed { ..feed, profile: Profile { ..feed.profile, peak: max_rate / 2 } }
  expect servers_at(sheet, sheet.flows[0], busy, 200) is not none
  expect servers_at(sheet, sheet.flows[0], busy, 201) is none
}

import ./flow { Batch, Feed, Kind }
import ./profile { Profile, shape_of }

// Flow 0 is a feed of 101 messages an hour, of 10 bytes each. The others are numbered from 1.
fn loads_after_feed(kinds: [Kind]) -> List<Load> {
  var sheet = Sheet("Test", "Depots")
  feed = Feed { message_bytes: 10, profile: Profile { peak: 101, shape: shape_of(:steady) } }
  sheet.put(Flow { id: 0, name: "Feed", team: 0, kind: :feed(feed) })
  for at, kind in kinds { sheet.put(Flow { id: at + 1, name: "Flow", team: 0, kind }) }

  follow(sheet)
}

test "each filter in a chain rounds up, and passes on its own message size" {
  keeping = Keeping { days: 5, copies: 2 }
  loads = loads_after_feed([
    :filter(Filter { source: 0, percent_kept: 10, message_bytes: 4, keeping }),
    :filter(Filter { source: 1, percent_kept: 10, keeping }),
  ])

  // The first keeps 11 of 101 messages, and the second keeps 2 of those.
  expect loads[1].traffic[0] == 101 * 10 + 11 * 4 * 2
  expect loads[2].traffic[0] == 11 * 4 + 2 * 4 * 2
  expect loads[2].stored == 2 * 4 * 24 * 5 * 2
}

test "a filter that keeps nothing still reads all of its source" {
  load = loads_after_feed([:filter(Filter { source: 0, percent_kept: 0 })])[1]
  expect (load.stored, load.traffic[0]) == (0, 1010)
}

test "a batch that runs past midnight rounds each hour up to a whole byte" {
  reader = Reader { source: 0, batch: Batch { start: 22, hours: 7 } }
  traffic = loads_after_feed([:reader(reader)])[1].traffic

  // A day has 24,240 bytes, which is 3,462.86 for each of 7 hours.
  expect traffic[21..] == [0, 3463, 3463] and traffic[4..6] == [3463, 0]
  expect traffic.sum() == 7 * 3463
}

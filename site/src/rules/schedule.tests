import ./example
import ./flow { Reader }
import ./samples { late_feed_and_filter, steady_feed }

fn peaks(sheet: Sheet) -> List<Int> {
  List.filled_by(12, place => peak_in(place, sheet.flows[0], sheet.first_month))
}

test "a flow waits for its source, down a chain, and starts keep their calendar months" {
  (first, filter_start, starts): (Month, Month?, List<Start>) = each(
    (:january, :february, [3, 3, 3]),
    (:january, none, [3, 3, 3]),
    (:january, :august, [3, 7, 7]),
    (:march, :february, [1, 11, 11]),
    (:april, none, [0, 0, 0]),
    (:may, :august, [11, 11, 11]),
  )
  var sheet = late_feed_and_filter(filter_start)
  sheet.first_month = first
  sheet.put(Flow { id: 3, name: "Report", team: 0, kind: :reader(Reader { source: 2 }) })
  expect starts_of(sheet) == starts
}

test "the example's Parcel scans peak at 166,108,680 in December" {
  expect peaks(example.parcel_network())[11] == 166_108_680
}

test "seasons keep their calendar months, and growth counts from the first month" {
  var sheet = example.parcel_network()
  sheet.first_month = :october
  expect peaks(sheet)[..4] == [60_000_000, 92_700_000, 127_308_000, 65_563_620]
}

test "the factor is rounded up each month, and the peak once" {
  // A half to the 7th is 0.0078125, and 0.007813 halves to 0.0039065.
  expect peaks(steady_feed(1, growth: -50, peak: 10_000_000))[6..9] == [156_250, 78_130, 39_070]
  expect peaks(steady_feed(1, growth: 10, season: List.filled(12, 150), peak: 1))[..5]
    == [2, 2, 2, 2, 3]
}

test "a feed grows from its own first month" {
  expect peaks(steady_feed(1, growth: 100, start: :march))[..4] == [0, 0, 5_000_000, 10_000_000]
}

test "a peak may reach the limit, and not pass it" {
  expect first_excess(steady_feed(1, growth: 100)) == Excess { place: 11, at: 0 }
  expect first_excess(steady_feed(1, growth: 100, start: :february)) is none
  expect first_excess(steady_feed(1, peak: max_rate)) is none
  expect first_excess(steady_feed(1, growth: 0.01, peak: max_rate))?.place == 1
}

test "the excess is the earliest in the plan, whichever feed and calendar month that is" {
  var sheet = steady_feed(1, growth: 100)
  sheet.first_month = :october
  largest = steady_feed(1, growth: 100, season: List.filled(12, 1000), peak: max_rate).flows[0]
  sheet.put(Flow { ..largest, id: 2, start: :february })
  sheet.put(Flow { ..largest, id: 3, start: :november })
  sheet.put(Flow { ..largest, id: 4, start: :november })
  expect first_excess(sheet) == Excess { place: 1, at: 2 }
}

test "a sheet varies once it has a growth, a season or a start" {
  var plain = steady_feed(1)
  plain.first_month = :may
  plain.keeps_servers = true
  expect not varies(plain)
  expect varies(steady_feed(1, growth: -0.01))
  expect varies(steady_feed(1, season: List.filled_by(12, month => if month == 11 {
    0
  } else {
    100
  })))

  expect varies(steady_feed(1, start: :january))
}

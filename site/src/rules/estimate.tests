import ./bill { Charge }
import ./cluster { Cluster }
import ./example
import ./flow { Batch, Feed, Filter, Flow, Keeping, Kind, Reader }
import ./model { Step, build, model_demand }
import ./profile { Profile, max_rate, shape_of }
import ./samples { night_and_day }

test "the example comes to the figures that were worked out separately" {
  estimate = Estimate.of(example.parcel_network())
  expect estimate.demand.stored == 17_523_432_000_000
  expect (estimate.demand.busiest_hour, estimate.demand.peak()) == (16, 960_768_000_000)
  expect estimate.sizing == Sizing { for_disk: 6, for_traffic: 7, working: 7, total: 9 }
  expect estimate.bill.weights[9..18] == [2_81, 2_81, 2_81, 0, 2_81, 6_84, 6_41, 10_00, 9_58]
  expect estimate.bill.weights.count(weight => weight > 0) == 8
  expect estimate.bill.teams.map(team => team.total()) == [960_80, 1483_40, 498_69, 899_73]
  expect estimate.bill.idle().total() == 1917_38
}

test "sharing moves a charge, and leaves the disk and traffic with the team it's billed to" {
  var sheet = example.parcel_network()
  before = Estimate.of(sheet)
  sheet.put(sheet.flows[7].shared_with(0))
  after = Estimate.of(sheet)
  expect after.bill.teams == [
    Charge { storage: 842_25, traffic: 235_14 },
    before.bill.teams[1],
    before.bill.teams[2],
    Charge { storage: 81_93, traffic: 701_21 },
  ]
  expect after.stored_by_team() == before.stored_by_team()
  expect after.traffic_by_team(16) == before.traffic_by_team(16)
}

test "equal feeds that peak at different hours pay the same, and one message doesn't swap that" {
  bill = Estimate.of(night_and_day(504_000_000)).bill
  expect bill.teams == List.filled(2, Charge { storage: 161_28, traffic: 1600_00 })
  expect (bill.idle().total(), bill.total) == (4157_44, 7680_00)
  expect Estimate.of(night_and_day(503_999_999)).bill.teams.map(team => team.total())
    == [1761_28, 1761_26]
}

test "an hour's part of the traffic charge fades to nothing at 90% of the busiest" {
  (day_messages, weight, night, day, idle) = each(
    (478_800_000, 5_00, 2133_33, 1013_33, 4218_85),
    (453_600_001, 1, 3196_80, 2_87, 4173_90),
    (453_600_000, 0, 3200_00, 0, 4173_57),
  )
  bill = Estimate.of(night_and_day(day_messages)).bill
  expect (bill.weights[2], bill.weights[14], bill.weights.sum()) == (10_00, weight, 10_00 + weight)
  expect bill.teams.map(team => Int(team.traffic)) == [night, day]
  expect Int(bill.idle().total()) == idle and bill.total == 7680_00
}

test "the largest sheet on the smallest servers doesn't overflow" {
  var sheet = Sheet("Huge", "Depots")
  sheet.cluster = Cluster {
    monthly_price: 1_000_000,
    disk_gb: 1,
    disk_ceiling: 1,
    mb_per_second: 1,
    traffic_ceiling: 1,
    spares: 0,
  }

  profile = Profile { peak: max_rate, shape: shape_of(:steady) }
  feed = Feed { message_bytes: 10_000_000, profile, keeping: Keeping { days: 3650, copies: 9 } }
  for id in 0..500 {
    sheet.put(Flow { id, name: "Feed", team: 0, kind: :feed(feed) })
  }

  // Each feed fills 10 billion of these 10 MB disks an hour.
  expect Estimate.of(sheet).bill.total == i128(10_000_000_000) * 24 * 3650 * 9 * 500 * 1_000_000_00
}

test "the heaviest batches don't overflow" {
  var sheet = Sheet("Huge", "Depots")
  sheet.cluster = Cluster { monthly_price: 1_000_000, mb_per_second: 1, traffic_ceiling: 1 }
  profile = Profile { peak: max_rate, shape: shape_of(:steady) }
  sheet.put(Flow {
    id: 0,
    name: "Feed",
    team: 0,
    kind: :feed(Feed { message_bytes: 10_000_000, profile }),
  })

  reader = Reader { source: 0, reads: 1000, batch: Batch { start: 23, hours: 1 } }
  for id in 1..500 {
    sheet.put(Flow { id, name: "Batch", team: 0, kind: :reader(reader) })
  }

  // Each batch reads 24 of the feed's hours a thousand times, beside the feed's three copies.
  expect Estimate.of(sheet).demand.peak() == i128(max_rate) * 10_000_000 * (499 * 24 * 1000 + 3)
}

test "matches a plain model, which buys one server at a time" (steps: List<Step>) {
  sheet = build(steps)
  (stored, traffic) = model_demand(sheet)
  estimate = Estimate.of(sheet)
  expect estimate.demand.stored == stored
  expect estimate.demand.traffic.map(bytes => Int(bytes)) == traffic

  var servers = 0
  for flow in sheet.flows {
    if flow.kind is :feed(feed) { servers = max(servers, feed.keeping.copies) }
    if flow.kind is :filter(filter) { servers = max(servers, filter.keeping.copies) }
  }

  while stored > servers * 800_000_000 or traffic.any(bytes => bytes > servers * 36_000_000) {
    servers += 1
  }

  expect estimate.sizing.total == servers + 2
}

test "traffic is charged as in a plain model, which counts down from 100%" (steps: List<Step>) {
  sheet = build(steps)
  (_, traffic) = model_demand(sheet)
  peak = traffic.sorted()[23]
  weights = traffic.map(bytes => {
    var percent = 100_00
    while percent > 90_00 and bytes * 100_00 <= peak * (percent - 1) { percent -= 1 }

    percent - 90_00
  })

  estimate = Estimate.of(sheet)
  expect estimate.bill.weights.map(weight => Int(weight)) == weights
  for at, load in estimate.loads {
    var samples = List<Bytes>()
    for hour, weight in weights { samples.grow_by(weight, load.traffic[hour]) }

    average = if peak == 0 { 0 } else { samples.sum() / samples.size }
    expect estimate.bill.lines[at].charged_traffic == average
    expect estimate.bill.lines[at].charge.traffic == average * 320_00 / 36_000_000
  }
}

fn moved_later(flow: Flow, hours: Hour) -> Flow {
  kind: Kind = match flow.kind {
    :feed(feed) => :feed(Feed { ..feed, profile: feed.profile.shifted(hours) })
    :filter(_) => flow.kind
    :reader(reader) => :reader(Reader {
      ..reader,
      batch: reader.batch.map(batch => Batch { ..batch, start: (batch.start + hours) % 24 }),
    })
  }

  Flow { ..flow, kind }
}

// Gives a second team the same flows, 12 hours later, so that every hour ties with another.
fn with_twins(take sheet: Sheet) -> Sheet {
  offset = (sheet.flows.last()?.id else 0) + 1
  sheet.add_team("Twins")
  for flow in sheet.flows.map(original => moved_later(original, 12)) {
    kind: Kind = match flow.kind {
      :feed(_) => flow.kind
      :filter(filter) => :filter(Filter { ..filter, source: filter.source + offset })
      :reader(reader) => :reader(Reader { ..reader, source: reader.source + offset })
    }

    sheet.put(Flow { ..flow, id: flow.id + offset, team: 1, kind })
  }

  sheet
}

test "teams that differ only in the time of day pay the same" (steps: List<Step>) {
  teams = Estimate.of(with_twins(build(steps))).bill.teams
  expect teams[0] == teams[1]
}

test "moving every feed and batch later changes no charge" (steps: List<Step>, hours: Hour) {
  sheet = if each("tied", "as drawn") == "tied" { with_twins(build(steps)) } else { build(steps) }
  var later = copy sheet
  for flow in sheet.flows { later.put(moved_later(flow, hours)) }

  expect Estimate.of(later).bill.lines == Estimate.of(sheet).bill.lines
}

test "one more byte, in any hour, moves no charge by a fortieth of what traffic costs" (
  steps: List<Step>,
  hour: Hour,
) {
  var sheet = with_twins(build(steps))
  before = Estimate.of(sheet)

  // On a quieter sheet, a byte is more than the 0.01% that hours are compared to.
  if before.demand.peak() < 10_000 { return }
  profile = Profile.of(List.filled_by(24, other => if other == hour { 1 } else { 0 }))
  byte = Feed { message_bytes: 1, profile, keeping: Keeping { copies: 1 } }
  sheet.put(Flow { id: sheet.unused_id(), name: "Byte", team: 0, kind: :feed(byte) })

  after = Estimate.of(sheet).bill
  cost = before.sizing.for_traffic * before.bill.per_server.traffic
  for at, line in before.bill.lines {
    expect (after.lines[at].charge.traffic - line.charge.traffic).abs() * 40 <= cost
  }
}

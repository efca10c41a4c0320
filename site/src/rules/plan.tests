import json
import ./example
import ./cluster { Cluster }
import ./flow { Feed, Flow, Keeping, Season, Sharing }
import ./profile { Profile, max_rate, shape_of }
import ./samples { late_feed_and_filter, save_before_plans, steady_feed }

fn plan_of(sheet: Sheet) -> Plan { Plan.of(sheet) else panic("no peak is too high") }

fn Plan.servers(self) -> List<Int> { @months.map(month => Int(month.servers)) }

fn Plan.gigabytes(self) -> List<Int> {
  @months.map(month => Int(month.needs.demand.stored / 1_000_000_000))
}

test "the example's year" {
  plan = plan_of(example.parcel_network())
  expect plan.servers() == [7, 7, 7, 9, 9, 9, 9, 9, 10, 10, 11, 14]
  expect plan.year
    == Costs { teams: [17319_69, 14269_71, 10515_29, 8012_22], idle: 20923_09, bill: 71040_00 }

  december = plan.months[11]
  expect december.month == :december and december.needs.sizing.limit() == :disk
  expect december.costs
    == Costs { teams: [3027_89, 1344_31, 1905_26, 766_20], idle: 1916_34, bill: 8960_00 }
}

test "from October, January begins with December's disk, and kept servers are idle" {
  var sheet = example.parcel_network()
  sheet.first_month = :october
  plan = plan_of(sheet)
  expect plan.servers() == [7, 9, 11, 11, 8, 8, 9, 9, 10, 10, 10, 10]
  expect plan.months[3].month == :january and plan.gigabytes()[3] == plan.gigabytes()[2]
  expect (plan.year.bill, plan.year.idle, plan.year.teams[0]) == (71680_00, 25144_69, 17846_11)

  sheet.keeps_servers = true
  kept = plan_of(sheet)
  expect kept.servers() == [7, 9] + List.filled(10, 11)
  expect kept.year == Costs { teams: plan.year.teams, idle: 34104_69, bill: 80640_00 }
}

test "the example, as it was saved before there were plans, has twelve months alike" {
  plan = plan_of(json.decode<Sheet>(save_before_plans))
  expect plan.months.all(month => month.servers == 9 and month.costs.bill == 5760_00)
  expect (plan.year.bill, plan.year.teams[0], plan.year.idle) == (69120_00, 11529_60, 23008_56)
}

test "a busy spring is still on disk in June" {
  season: Season = [100, 100, 300, 200, 100, 100, 100, 100, 100, 100, 100, 100]
  plan = plan_of(steady_feed(45, season: season))
  expect plan.gigabytes()
    == [16_200, 16_200, 37_800, 43_200, 37_800, 21_600] + List.filled(6, 16_200)
  expect plan.servers() == [8, 8, 15, 17, 15, 10] + List.filled(6, 8)
  expect (plan.year.bill, plan.year.teams[0]) == (77440_00, 29276_12)
}

test "a filter waits for its feed, and both fill from empty" {
  plan = plan_of(late_feed_and_filter(:february))
  expect plan.gigabytes() == [0, 0, 0, 16_200, 32_400] + List.filled(7, 43_200)
  expect plan.servers() == [2, 2, 2, 8, 13] + List.filled(7, 17)
  expect plan.year.bill == 93440_00
}

test "a filter that starts after its feed fills from its own start" {
  plan = plan_of(late_feed_and_filter(:august))
  expect plan.servers() == [2, 2, 2, 6, 10, 13, 13, 15, 17, 17, 17, 17]
  expect (plan.year.bill, plan.year.teams[1]) == (83840_00, 5316_25)
}

test "a feed that doubles each month has no plan, unless it starts in February" {
  expect Plan.of(steady_feed(1, growth: 100)) is none
  plan = plan_of(steady_feed(1, growth: 100, start: :february))
  expect plan.servers() == [2, 5, 5, 5, 5, 5, 6, 10, 18, 33, 64, 125]
  expect plan.year.bill == 181120_00
}

test "a start in the first month has an empty disk, which one that's already running hasn't" {
  expect plan_of(steady_feed(90, start: :january)).gigabytes()[..3] == [10_800, 21_600, 32_400]
  expect plan_of(steady_feed(90)).gigabytes()[0] == 32_400
}

test "a feed that's out of season keeps its old messages and its copies" {
  plan = plan_of(steady_feed(45, season: List.filled(12, 0)))
  expect plan.gigabytes()[..3] == [16_200, 5400, 0] and plan.servers()[..3] == [8, 5, 5]
}

test "the largest year on the smallest servers doesn't overflow" {
  var sheet = Sheet("Huge", "Depots")
  sheet.cluster = Cluster { monthly_price: 1_000_000, disk_gb: 1, disk_ceiling: 1, spares: 0 }
  profile = Profile { peak: max_rate, shape: shape_of(:steady) }
  feed = Feed { message_bytes: 10_000_000, profile, keeping: Keeping { days: 3650, copies: 9 } }
  sheet.add_team("Fleet")
  sharing: Sharing? = each(none, Sharing { team: 1, percent: 99 })
  for id in 0..500 {
    sheet.put(Flow { id, name: "Feed", team: 0, kind: :feed(feed), sharing })
  }

  // Each feed fills 10 billion of these 10 MB disks an hour.
  expect plan_of(sheet).year.bill == i128(max_rate) * 24 * 3650 * 9 * 500 * 1_000_000_00 * 12
}

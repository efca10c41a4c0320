// Compares the plan with a plain model, which lives through the year a day at a time.
import ./calendar { Month }
import ./estimate { Estimate }
import ./flow { Feed, Flow, Growth, Kind, PartPercent, SeasonPercent, Sharing }
import ./model { Few, Step, build, model_bytes, model_demand }
import ./plan { Plan }
import ./profile { Profile, max_rate }
import ./proposal { plan_without_proposal }
import ./sheet { Sheet }

type Kept = Int where 1 <= it <= 400

type Team = Int where 0 <= it < 3

// A flow's settings for the plan. A season repeats until it has twelve months. The flow is shared
// if its two teams differ.
data Timing {
  start: Month?,
  growth: Growth,
  season: List<SeasonPercent>,
  days: Kept,
  team: Team,
  second_team: Team,
  percent: PartPercent,
}

data Year { first: Month, keeps_servers: Bool, charges_only_the_limit: Bool }

// Each generated sheet has a feed, so that few are empty.
fn build_year(year: Year, feed_timing: Timing, timed: [(Step, Timing)]) -> Sheet {
  timings = [feed_timing] + timed.map(pair => pair.1)
  first_feed: Step = :add_feed(3, :usual(:two_waves), 1, 2)
  var sheet = build([first_feed] + timed.map(pair => pair.0))
  for team in ["Fleet", "Analytics"] { sheet.add_team(team) }
  sheet.first_month = year.first
  sheet.keeps_servers = year.keeps_servers
  sheet.cluster.charges_only_the_limit = year.charges_only_the_limit
  for flow in copy sheet.flows {
    timing = timings[flow.id]
    var kind = flow.kind
    if edit kind is :filter(filter) { filter.keeping.days = timing.days }
    if edit kind is :feed(feed) {
      feed.keeping.days = timing.days
      feed.growth = timing.growth
      if not timing.season.is_empty() {
        feed.season = List.filled_by(12, month => timing.season[month % timing.season.size])
      }
    }

    sharing: Sharing? = if timing.second_team == timing.team {
      none
    } else {
      Sharing { team: timing.second_team, percent: timing.percent }
    }

    sheet.put(Flow { ..flow, kind, start: timing.start, team: timing.team, sharing })
  }

  sheet
}

// The sheet's running part before the plan, and then in each month with that month's peaks.
fn model_sheets(sheet: Sheet) -> List<Sheet>? {
  var unstarted = sheet.flows.filter(flow => flow.start is not none).map(flow => flow.id)
  var sheets: List<Sheet> = [sheet.without(unstarted)], factors = Map<Int, i128>()
  calendar = Month.all[Int(sheet.first_month)..] + Month.all[..Int(sheet.first_month)]
  for month in calendar {
    unstarted.retain(id => sheet.flow(id)?.start != month)
    var running = sheet.without(unstarted)
    for flow in copy running.flows {
      :feed(feed) = flow.kind else continue
      factors[flow.id] = match factors.get(flow.id) {
        some(last) => rounded_up(last * (10_000 + feed.growth.units), 10_000)
        none => 1_000_000
      }

      peak = rounded_up(factors[flow.id] * feed.profile.peak * feed.season[Int(month)], 100_000_000)
      if peak > max_rate { return none }
      kind: Kind = :feed(Feed { ..feed, profile: Profile { ..feed.profile, peak: Int(peak) } })
      running.put(Flow { ..flow, kind })
    }

    sheets.push(running)
  }

  sheets
}

fn rounded_up(amount: i128, unit: i128) -> i128 {
  amount / unit + if amount % unit == 0 { 0 } else { 1 }
}

fn model_day(sheet: Sheet, id: Int) -> Int {
  if sheet.flow(id) is none { return 0 }
  List.filled_by(24, hour => model_bytes(sheet, id, hour)).sum()
}

// The most that a flow holds in each month, with all its copies.
fn model_storage(flow: Flow, sheets: [Sheet]) -> List<Int> {
  (days, copies) = match flow.kind {
    :feed(feed) => (feed.keeping.days, feed.keeping.copies)
    :filter(filter) => (filter.keeping.days, filter.keeping.copies)
    :reader(_) => return List.filled(12, 0)
  }

  var kept = List.filled(days, model_day(sheets[0], flow.id)), most = List<Int>()
  for running in sheets[1..] {
    var midnights: List<Int> = [kept.sum()]
    day = model_day(running, flow.id)
    for _ in 0..30 {
      kept.push(day)
      _ = kept.remove(0)
      midnights.push(kept.sum())
    }

    most.push(midnights.sorted()[30] * copies)
  }

  most
}

// The first team pays the remaining percentage, which is rounded up.
fn model_pay(edit owed: [Int], flow: Flow, cents: Int) {
  own = (cents * (100 - (flow.sharing?.percent else 0))).ceil_div(100)
  owed[flow.team] += own
  if flow.sharing is some(sharing) { owed[sharing.team] += cents - own }
}

test "the plan matches the plain model" (year: Year, feed: Timing, timed: List<(Step, Timing)>) {
  sheet = build_year(year, feed, timed)
  expect (Plan.of(sheet) is none) == (model_sheets(sheet) is none)
  plan = Plan.of(sheet) else return
  sheets = model_sheets(sheet) else return
  storage = sheet.flows.map(flow => model_storage(flow, sheets))

  var servers = 0, bills = 0, charges = [0, 0, 0]
  for place, month in plan.months {
    running = sheets[place + 1]
    (_, traffic) = model_demand(running)
    expect month.needs.demand.traffic.map(bytes => Int(bytes)) == traffic
    expect month.needs.loads.map(load => Int(load.stored)) == storage.map(months => months[place])

    // The month's traffic is charged for as on the monthly bill of what's then running.
    alone = Estimate.of(running)
    for_disk = storage.sum(months => months[place]).ceil_div(800_000_000)
    for_traffic = traffic.sorted()[23].ceil_div(36_000_000)
    working = max(max(for_disk, for_traffic), alone.demand.most_copies)
    servers = max(working + 2, if year.keeps_servers { servers } else { 0 })
    expect month.servers == servers and month.costs.bill == servers * 640_00

    disk_price = match (for_disk == working, for_traffic == working) {
      (true, false) if year.charges_only_the_limit => 640_00
      (false, true) if year.charges_only_the_limit => 0
      else => 320_00
    }

    var owed = [0, 0, 0]
    for at, flow in sheet.flows {
      model_pay(edit owed, flow, Int(i128(storage[at][place]) * disk_price / 800_000_000))
    }

    for at, line in alone.bill.lines {
      cents = Int(line.charged_traffic * (640_00 - disk_price) / 36_000_000)
      model_pay(edit owed, running.flows[at], cents)
    }

    expect month.costs.teams.map(cents => Int(cents)) == owed[..]
    expect month.costs.idle == servers * 640_00 - owed.sum()
    bills += servers * 640_00
    for team, cents in owed { charges[team] += cents }
  }

  expect plan.year.teams.map(cents => Int(cents)) == charges[..]
  expect plan.year.bill == bills and plan.year.idle == bills - charges.sum()
}

test "keeping servers changes no team's charge, and a proposal lowers no month's bill" (
  year: Year,
  feed: Timing,
  timed: List<(Step, Timing)>,
  pick: Few,
) {
  var sheet = build_year(year, feed, timed)
  sheet.put(Flow { ..sheet.flows[pick % sheet.flows.size], is_proposed: true })
  plan = Plan.of(sheet) else return
  without = plan_without_proposal(sheet) else panic("leaving flows out raises no peak")
  sheet.keeps_servers = not sheet.keeps_servers
  switched = Plan.of(sheet) else panic("the switch changes no peak")
  for place, month in plan.months {
    expect without.months[place].costs.bill <= month.costs.bill
    expect switched.months[place].costs.teams == month.costs.teams
  }
}

test "ending a flow's sharing only moves money between its two teams" (
  year: Year,
  feed: Timing,
  timed: List<(Step, Timing)>,
  pick: Few,
) {
  var sheet = build_year(year, feed, timed)
  flow = sheet.flows[pick % sheet.flows.size]
  shared = Plan.of(sheet) else return
  sheet.put(flow.shared_with(none))
  unshared = Plan.of(sheet) else panic("sharing changes no peak")
  for place, month in shared.months {
    other = unshared.months[place]
    expect (month.servers, month.costs.bill, month.costs.idle)
      == (other.servers, other.costs.bill, other.costs.idle)
    for team, cents in month.costs.teams {
      if team != flow.team and team != flow.sharing?.team {
        expect cents == other.costs.teams[team]
      }
    }
  }
}

test "with no growth, season or start, each month is the monthly bill" (
  steps: List<Step>,
  year: Year,
) {
  var sheet = build(steps)
  sheet.first_month = year.first
  sheet.keeps_servers = year.keeps_servers
  sheet.cluster.charges_only_the_limit = year.charges_only_the_limit
  monthly = Estimate.of(sheet)
  plan = Plan.of(sheet) else panic("the typed peaks are within the limit")
  expect plan.months.all(month => month.needs == monthly and month.costs.bill == monthly.bill.total)
}

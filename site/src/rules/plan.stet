// Twelve months, each of which is sized and billed as the monthly estimate is.
import ./bill { Bill }
import ./calendar { Month, Place }
import ./capacity { max_sheet_bytes }
import ./cluster { max_price, max_spares }
import ./estimate { Estimate }
import ./monthly_loads { loads_by_month }
import ./schedule { first_excess, plan_has_figures }
import ./sheet { Sheet }
import ./units { Cents, Servers }

// No month comes to more than these, which is why nothing overflows.
const max_servers: i128 = max_sheet_bytes + max_spares
const max_month_cents: i128 = max_servers * max_price.units

// What a month or the year costs.
pub type Costs {
  pub readonly teams: List<Cents>,
  pub readonly idle: Cents,
  pub readonly bill: Cents,
}
  claim @teams.sum() + @idle == @bill

// `extra` is the price of any servers beyond those that are on the bill.
fn Costs.of(bill: Bill, extra: Cents) -> Costs {
  proved require bill.total + extra <= max_month_cents
  claim never panics
  claim result.teams.size == bill.teams.size
  claim every team, charge in bill.teams { result.teams[team] == charge.storage + charge.traffic }
  claim result.bill == bill.total + extra

  proof parts_fit(bill.teams, charge => charge.storage)
  proof parts_fit(bill.teams, charge => charge.traffic)
  Costs {
    teams: bill.teams.map(charge => charge.total()),
    idle: bill.idle().total() + extra,
    bill: bill.total + extra,
  }
}

fn Costs.plus(self, other: Costs) -> Costs {
  proved require other.teams.size == @teams.size and @bill + other.bill <= 12 * max_month_cents
  claim never panics

  proof parts_fit(@teams, cents => cents)
  proof parts_fit(other.teams, cents => cents)
  Costs {
    teams: List.filled_by(@teams.size, team => @teams[team] + other.teams[team]),
    idle: @idle + other.idle,
    bill: @bill + other.bill,
  }
}

// No amount is negative, so none is more than their sum.
proof fn parts_fit<T: Exact>(items: [T], amount: fn(T) -> Int) {
  require every item in items { amount(item) >= 0 }
  claim items.sum(amount) >= 0 and every item in items { amount(item) <= items.sum(amount) }

  if items.size > 0 { parts_fit(items[..items.size - 1], amount) }
}

// `needs` is the month's own estimate. `servers` and `costs` also have any that were kept.
pub data PlannedMonth { month: Month, needs: Estimate, servers: Servers, costs: Costs }

pub data Plan { months: List<PlannedMonth>, year: Costs }

spec fn is_sum_of(year: Costs, months: [PlannedMonth]) -> Bool {
  year.bill == months.sum(month => month.costs.bill)
    and year.idle == months.sum(month => month.costs.idle)
    and every team, cents in year.teams {
      cents == months.sum(month => month.costs.teams.get(team) else 0)
    }
}

// Returns none if a feed would peak at more than a feed can send.
pub fn Plan.of(sheet: Sheet) -> Plan? {
  claim (result is none) == (not plan_has_figures(sheet))
  claim if result is some(plan) { plan == plan_year(sheet) }

  if first_excess(sheet) is none { plan_year(sheet) } else { none }
}

pub fn plan_year(sheet: Sheet) -> Plan {
  spec cluster = sheet.cluster

  proved require plan_has_figures(sheet)
  claim never panics
  claim result.months.size == 12

  // Each month is sized and billed from its own loads, so all that estimate.stet claims holds for
  // it. The proofs about sharing need to know that the call returned.
  claim every place, month in result.months {
    month.month == sheet.first_month.after(place)
      and month.needs.loads == loads_by_month(sheet)[place]
      and Estimate.for_loads(loads_by_month(sheet)[place], sheet) returns _
      and month.needs == Estimate.for_loads(loads_by_month(sheet)[place], sheet)
  }

  // With the spares out of service, the rest hold all that's stored and carry every hour's traffic.
  claim every month in result.months {
    in_service = month.servers - cluster.spares
    month.needs.loads.sum(load => load.stored) <= in_service * cluster.usable_disk()
      and every hour in 0..24 {
        month.needs.loads.sum(load => load.traffic[hour]) <= in_service * cluster.usable_traffic()
      }
  }

  // A month has the servers that it needs, or those of the month before if more were kept.
  claim every place, month in result.months {
    kept = if sheet.keeps_servers and place > 0 { result.months[place - 1].servers } else { 0 }
    month.servers == max(month.needs.sizing.total, kept)
  }

  // The bill is for all the servers, and the teams pay only what the month's own estimate says.
  claim every month in result.months {
    month.costs.bill == month.servers * cluster.monthly_price.units
      and month.costs.teams.size == sheet.teams.size
      and every team, charge in month.needs.bill.teams {
        month.costs.teams[team] == charge.storage + charge.traffic
      }
  }

  // Idle capacity is the month's own, plus any servers that were kept.
  claim every month in result.months {
    own = month.needs.bill
    month.costs.idle
      == own.spares.storage
        + own.spares.traffic
        + own.unused.storage
        + own.unused.traffic
        + month.costs.bill
        - own.total
  }

  claim is_sum_of(result.year, result.months) and result.year.teams.size == sheet.teams.size

  var months = List<PlannedMonth>(), kept = i128(0)
  var year = Costs { teams: List.filled(sheet.teams.size, 0), idle: 0, bill: 0 }
  for place, loads in take loads_by_month(sheet) {
    invariant is_sum_of(year, months) and year.teams.size == sheet.teams.size
    invariant kept <= max_servers and year.bill <= place * max_month_cents
    invariant kept == if sheet.keeps_servers and place > 0 { months[place - 1].servers } else { 0 }

    needs = Estimate.for_loads(loads, sheet)
    servers = max(needs.sizing.total, kept)
    costs = Costs.of(needs.bill, (servers - needs.sizing.total) * sheet.cluster.server_price())
    year = year.plus(costs)
    months.push(PlannedMonth { month: sheet.first_month.after(place), needs, servers, costs })
    if sheet.keeps_servers { kept = servers }
  }

  Plan { months, year }
}

// The servers to add in a month, which is negative if some can go.
pub fn Plan.servers_to_add(self, place: Place) -> i128 {
  if place == 0 { 0 } else { @months[place].servers - @months[place - 1].servers }
}

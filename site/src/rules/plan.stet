// Twelve months, each of which is sized and billed as the monthly estimate is.
import ./bill { Bill }
import ./calendar { Month, Place }
import ./estimate { Estimate }
import ./monthly_loads { loads_by_month }
import ./schedule { first_excess }
import ./sheet { Sheet }
import ./units { Cents, Servers }

// What a month or the year costs.
pub type Costs {
  pub readonly teams: List<Cents>,
  pub readonly idle: Cents,
  pub readonly bill: Cents,
}

// `extra` is the price of any servers beyond those that are on the bill.
fn Costs.of(bill: Bill, extra: Cents) -> Costs {
  Costs {
    teams: bill.teams.map(charge => charge.total()),
    idle: bill.idle().total() + extra,
    bill: bill.total + extra,
  }
}

fn Costs.plus(self, other: Costs) -> Costs {
  Costs {
    teams: List.filled_by(@teams.size, team => @teams[team] + other.teams[team]),
    idle: @idle + other.idle,
    bill: @bill + other.bill,
  }
}

// `needs` is the month's own estimate. `servers` and `costs` also have any that were kept.
pub data PlannedMonth { month: Month, needs: Estimate, servers: Servers, costs: Costs }

pub data Plan { months: List<PlannedMonth>, year: Costs }

// Returns none if a feed would peak at more than a feed can send.
pub fn Plan.of(sheet: Sheet) -> Plan? {
  if first_excess(sheet) is not none { return none }

  var months = List<PlannedMonth>(), kept = i128(0)
  var year = Costs { teams: List.filled(sheet.teams.size, 0), idle: 0, bill: 0 }
  for place, loads in take loads_by_month(sheet) {
    needs = Estimate.for_loads(loads, sheet)
    servers = max(needs.sizing.total, kept)
    costs = Costs.of(needs.bill, (servers - needs.sizing.total) * sheet.cluster.server_price())
    year = year.plus(costs)
    months.push(PlannedMonth { month: sheet.first_month.after(place), needs, servers, costs })
    if sheet.keeps_servers { kept = servers }
  }

  Plan { months, year }
}

// The servers to add in a month, which is negative if some can go.
pub fn Plan.change_in(self, place: Place) -> i128 {
  if place == 0 { 0 } else { @months[place].servers - @months[place - 1].servers }
}

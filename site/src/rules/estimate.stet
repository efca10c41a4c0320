// One month's loads, servers and bill. The claims here are the rules in SPEC.md.
import ./bill { Bill, columns_add_up, draw_up, is_fair_line, is_price_split }
import ./busy_hours { is_weight_of, weigh_hours }
import ./capacity { Demand, Load, Sizing, add_up, can_carry, limit_of, max_sheet_bytes, size }
import ./loads { follow }
import ./sheet { Sheet }
import ./units { Bytes, Hour }
import ./usage { are_loads_of, covers_feed, feeds_are_covered }

// `loads` and the bill's lines are in the order of the sheet's flows.
pub data Estimate { loads: List<Load>, demand: Demand, sizing: Sizing, bill: Bill }

pub fn Estimate.of(sheet: Sheet) -> Estimate {
  // No sheet overflows a number, or leaves idle capacity below zero.
  claim never panics

  // Each flow's load comes from what was typed for it, and for the streams above it.
  claim are_loads_of(result.loads, sheet.flows)

  // However it's rounded, no feed is sized for less than it sends.
  claim every at, flow in sheet.flows {
    if flow.kind is :feed(feed) { covers_feed(result.loads[at], feed) }
  }

  // So all that's claimed below holds for it.
  claim result == Estimate.for_loads(follow(sheet), sheet)

  loads = follow(sheet)
  proof feeds_are_covered(loads, sheet.flows)
  Estimate.for_loads(loads, sheet)
}

// Each of the sheet's flows has a load, which has its team and its sharing.
pub spec fn are_loads_for(loads: [Load], sheet: Sheet) -> Bool {
  loads.size == sheet.flows.size and every at, load in loads {
    flow = sheet.flows[at]
    load.is_in_range() and load.team == flow.team and load.sharing == flow.sharing
  }
}

// Sizes and bills the typed figures, or a month of the plan.
pub fn Estimate.for_loads(take loads: List<Load>, sheet: Sheet) -> Estimate {
  spec cluster = sheet.cluster
  spec in_service = result.sizing.total - cluster.spares

  proved require are_loads_for(loads, sheet)
  claim never panics
  claim result.loads == old loads and in_service <= max_sheet_bytes

  // The flows are added hour by hour, and no hour is busier than the one that's named.
  claim result.demand.stored == result.loads.sum(load => load.stored)
  claim every hour, traffic in result.demand.traffic {
    traffic == result.loads.sum(load => load.traffic[hour]) and traffic <= result.demand.peak()
  }

  // The peak is that hour's own traffic. Of hours that tie, it's the earliest.
  claim result.demand.peak() == result.loads.sum(load => load.traffic[result.demand.busiest_hour])
  claim every hour in 0..result.demand.busiest_hour {
    result.demand.traffic[hour] < result.demand.peak()
  }

  // With the spares out of service, the rest hold all that's stored and carry every hour's traffic.
  claim result.loads.sum(load => load.stored) <= in_service * cluster.usable_disk()
  claim every hour in 0..24 {
    result.loads.sum(load => load.traffic[hour]) <= in_service * cluster.usable_traffic()
  }

  // Each copy of a stream has a server to itself.
  claim every load in result.loads { load.copies <= result.demand.most_copies <= in_service }
  claim result.demand.most_copies == 0
    or result.loads.any(load => load.copies == result.demand.most_copies)

  // Nobody buys a server that they could do without.
  claim not can_carry(in_service - 1, result.demand, cluster)
  claim result.sizing == size(result.demand, cluster)
  claim result.sizing.limit() == limit_of(in_service, result.demand, cluster)

  // The bill is for all the servers. Its type claims that the teams and idle capacity add up to it.
  claim result.bill.total == result.sizing.total * cluster.monthly_price.units
  claim is_price_split(result.bill.per_server, cluster, result.sizing.limit())
  claim columns_add_up(result.bill, in_service, cluster.spares)
  claim result.bill.teams.size == sheet.teams.size
  claim result.loads.size == sheet.flows.size and result.bill.lines.size == sheet.flows.size

  // The bill's busy hours come from this sheet's own traffic.
  claim every hour, weight in result.bill.weights {
    is_weight_of(weight, result.demand.traffic[hour], result.demand.peak())
  }

  // An hour never counts for less than a quieter one, so hours with equal traffic count equally.
  claim every hour, traffic in result.demand.traffic {
    every other in 0..24 {
      if result.demand.traffic[other] <= traffic {
        result.bill.weights[other] <= result.bill.weights[hour]
      }
    }
  }

  // Each flow is charged to its own team and any that it's shared with, for what it uses.
  claim every at, flow in sheet.flows { result.bill.lines[at].team == flow.team }
  claim every at, flow in sheet.flows { result.bill.lines[at].sharing == flow.sharing }
  claim every at, load in result.loads {
    is_fair_line(result.bill.lines[at], load, result.bill.weights, cluster, result.bill.per_server)
  }

  demand = add_up(loads)
  sizing = size(demand, sheet.cluster)
  bill = draw_up(loads, sheet.teams.size, weigh_hours(demand), sizing, sheet.cluster)
  Estimate { loads, demand, sizing, bill }
}

pub fn Estimate.stored_by_team(self) -> List<Bytes> {
  claim result.size == @bill.teams.size
  claim every team, bytes in result {
    bytes == @loads.sum(load => if load.team == team { load.stored } else { 0 })
  }

  @by_team(load => load.stored)
}

pub fn Estimate.traffic_by_team(self, hour: Hour) -> List<Bytes> {
  claim result.size == @bill.teams.size
  claim every team, bytes in result {
    bytes == @loads.sum(load => if load.team == team { load.traffic[hour] } else { 0 })
  }

  @by_team(load => load.traffic[hour])
}

fn Estimate.by_team(self, amount: fn(Load) -> Bytes) -> List<Bytes> {
  var sums = List<Bytes>.filled(@bill.teams.size, 0)
  for load in @loads { sums[load.team] += amount(load) }

  sums
}

// What the traffic would be if every flow had its own busiest hour at the same time.
pub fn Estimate.sum_of_peaks(self) -> Bytes { @loads.sum(load => load.traffic.max() else 0) }

// Adds up what is asked of the cluster, and finds how many servers that takes.
import ./cluster { Cluster }
import ./flow { Sharing }
import ./sheet { max_flows }
import ./units { Bytes, Hour, Hourly, Servers }

// The limits on what can be typed keep one flow, and so a whole sheet, within this many bytes.
// That's proved, and it's why nothing overflows. No input is tested against these.
pub const max_flow_bytes: i128 = 100_000_000_000_000_000_000_000
pub const max_sheet_bytes: i128 = max_flows * max_flow_bytes

// In the same way, a stream gets at most this many bytes a day.
pub const max_daily_bytes: i128 = 2_400_000_000_000_000_000

// What one stream or reader asks of the cluster, and who pays for it. `team` and `sharing` are the
// flow's.
pub data Load {
  team: Size,
  sharing: Sharing? = none,
  stored: Bytes,
  traffic: Hourly,
  copies: Size,
  // A day of a stream's messages, before they're copied.
  daily_bytes: Bytes = 0,
}

pub spec fn Load.is_in_range(self) -> Bool {
  @stored <= max_flow_bytes and every bytes in @traffic { bytes <= max_flow_bytes }
}

pub spec fn are_in_range(loads: [Load]) -> Bool {
  loads.size <= max_flows and every load in loads { load.is_in_range() }
}

pub data Demand { stored: Bytes, traffic: Hourly, busiest_hour: Hour, most_copies: Size }

pub fn Demand.peak(self) -> Bytes { @traffic[@busiest_hour] }

pub fn add_up(loads: [Load]) -> Demand {
  proved require are_in_range(loads)
  claim never panics
  claim result.stored <= max_sheet_bytes and result.peak() <= max_sheet_bytes
  claim result.stored == loads.sum(load => load.stored)
  claim every hour in 0..24 {
    result.traffic[hour] == loads.sum(load => load.traffic[hour])
  }

  claim every hour in 0..24 { result.traffic[hour] <= result.peak() }
  claim every hour in 0..result.busiest_hour { result.traffic[hour] < result.peak() }
  claim every load in loads { load.copies <= result.most_copies }
  claim result.most_copies == 0 or loads.any(load => load.copies == result.most_copies)

  proof sum_bounds(loads, load => load.stored, 0, max_flow_bytes)
  traffic: Hourly = List.filled_by(24, hour => traffic_at(loads, hour))
  Demand {
    stored: loads.sum(load => load.stored),
    busiest_hour: busiest_hour(traffic),
    traffic,
    most_copies: loads.map(load => load.copies).max() else 0,
  }
}

pub fn traffic_at(loads: [Load], hour: Hour) -> Bytes {
  proved require are_in_range(loads)
  claim never panics
  claim result == loads.sum(load => load.traffic[hour]) and result <= max_sheet_bytes

  proof sum_bounds(loads, load => load.traffic[hour], 0, max_flow_bytes)
  loads.sum(load => load.traffic[hour])
}

// Of hours that tie, the earliest counts as the busiest.
fn busiest_hour(traffic: Hourly) -> Hour {
  claim every hour in 0..24 { traffic[hour] <= traffic[result] }
  claim every hour in 0..result { traffic[hour] < traffic[result] }

  var busiest: Hour = 0
  for hour in 0..24 {
    if traffic[hour] > traffic[busiest] { busiest = hour }
  }

  busiest
}

// What sets the number of servers.
pub type Limit = disk | traffic | both | copies | nothing

// `working` servers carry everything, and `total` has the spares too.
pub data Sizing { for_disk: Servers, for_traffic: Servers, working: Servers, total: Servers }

pub fn servers_for(needed: Bytes, each_offers: Bytes) -> Servers {
  require each_offers > 0
  claim result * each_offers >= needed
  claim (result - 1) * each_offers < needed

  (needed + each_offers - 1) / each_offers
}

// Two copies on one server would be lost together, so each copy needs a server of its own.
pub spec fn can_carry(servers: Int, demand: Demand, cluster: Cluster) -> Bool {
  servers * cluster.usable_disk() >= demand.stored
    and servers * cluster.usable_traffic() >= demand.peak()
    and servers >= demand.most_copies
}

// The limit that would be broken with a server fewer.
pub spec fn limit_of(working: Int, demand: Demand, cluster: Cluster) -> Limit {
  lacks_disk = (working - 1) * cluster.usable_disk() < demand.stored
  lacks_traffic = (working - 1) * cluster.usable_traffic() < demand.peak()
  if working == 0 { return :nothing }
  if lacks_disk {
    return if lacks_traffic { :both } else { :disk }
  }

  if lacks_traffic { :traffic } else { :copies }
}

pub fn size(demand: Demand, cluster: Cluster) -> Sizing {
  proved require demand.stored <= max_sheet_bytes and demand.peak() <= max_sheet_bytes
  claim never panics
  claim result.working <= max_sheet_bytes
  claim result.total == result.working + cluster.spares
  claim can_carry(result.working, demand, cluster)
  claim not can_carry(result.working - 1, demand, cluster)
  claim result.limit() == limit_of(result.working, demand, cluster)
  claim result.for_disk == servers_for(demand.stored, cluster.usable_disk())
  claim result.for_traffic == servers_for(demand.peak(), cluster.usable_traffic())

  for_disk = servers_for(demand.stored, cluster.usable_disk())
  for_traffic = servers_for(demand.peak(), cluster.usable_traffic())
  working = max(max(for_disk, for_traffic), i128(demand.most_copies))
  Sizing { for_disk, for_traffic, working, total: working + cluster.spares }
}

pub fn Sizing.limit(self) -> Limit {
  if @working == 0 { return :nothing }
  match (@for_disk == @working, @for_traffic == @working) {
    (true, true) => :both
    (true, false) => :disk
    (false, true) => :traffic
    (false, false) => :copies
  }
}

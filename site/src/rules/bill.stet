// Divides the price of the servers among those who use them.
//
// A server's price is split between its disk and its traffic. A load pays for the fraction of a
// disk that it fills, and for the fraction of a server's traffic that it takes, on average, in the
// cluster's busy hours. The rest is idle capacity.
import ./busy_hours { Weights, averages_fit, busy_average, is_busy_average, weighted_sum }
import ./capacity { Limit, Load, Sizing, are_in_range, max_flow_bytes, max_sheet_bytes }
import ./cluster { Cluster, max_price }
import ./flow { Sharing, teams_exist }
import ./sheet { max_flows }
import ./units { Bytes, Cents, Servers }

// The largest flow would cost this much if each of its bytes took a server.
const max_line_cents: i128 = max_flow_bytes * max_price.units

pub data Charge { storage: Cents = 0, traffic: Cents = 0 }

pub fn Charge.total(self) -> Cents { @storage + @traffic }

pub fn Charge.plus(self, other: Charge) -> Charge {
  Charge { storage: @storage + other.storage, traffic: @traffic + other.traffic }
}

fn Charge.times(self, servers: Servers) -> Charge {
  Charge { storage: @storage * servers, traffic: @traffic * servers }
}

// `charged_traffic` is the bytes an hour that the traffic charge is for.
pub data Line { team: Size, sharing: Sharing?, charged_traffic: Bytes, charge: Charge }

// No cent is lost or paid twice, and neither team is a whole cent away from its percentage.
spec fn is_split(whole: Int, own: Int, theirs: Int, percent: Int) -> Bool {
  own + theirs == whole
    and theirs * 100 <= whole * percent < (theirs + 1) * 100
    and (own - 1) * 100 < whole * (100 - percent) <= own * 100
}

// What the line's own team pays, and what its second team does. The first has the odd cents.
pub fn Line.parts(self) -> (Charge, Charge) {
  spec their_percent = if @sharing is some(sharing) { sharing.percent } else { 0 }
  claim is_split(@charge.storage, result.0.storage, result.1.storage, their_percent)
  claim is_split(@charge.traffic, result.0.traffic, result.1.traffic, their_percent)

  sharing = @sharing else return (@charge, Charge {})
  theirs = Charge {
    storage: @charge.storage * sharing.percent / 100,
    traffic: @charge.traffic * sharing.percent / 100,
  }

  own = Charge {
    storage: @charge.storage - theirs.storage,
    traffic: @charge.traffic - theirs.traffic,
  }

  (own, theirs)
}

// How much a team pays of `cents`, which is a line's storage charge or its traffic charge.
pub spec fn part_of(cents: Int, line: Line, team: Int) -> Int {
  theirs = if line.sharing is some(sharing) { cents * sharing.percent / 100 } else { 0 }
  as_owner = if line.team == team { cents - theirs } else { 0 }
  as_second = if line.sharing?.team == team { theirs } else { 0 }
  as_owner + as_second
}

spec fn is_owed_by(charge: Charge, team: Int, lines: [Line]) -> Bool {
  charge.storage == lines.sum(line => part_of(line.charge.storage, line, team))
    and charge.traffic == lines.sum(line => part_of(line.charge.traffic, line, team))
}

// There's a line for each load, and a charge for each team.
pub type Bill {
  pub readonly total: Cents,
  pub readonly per_server: Charge,
  pub readonly weights: Weights,
  pub readonly lines: List<Line>,
  pub readonly teams: List<Charge>,
  pub readonly spares: Charge,
  pub readonly unused: Charge,
}
  claim @teams.sum(team => team.storage)
      + @teams.sum(team => team.traffic)
      + @spares.storage
      + @spares.traffic
      + @unused.storage
      + @unused.traffic
    == @total
  claim every team, charge in @teams { is_owed_by(charge, team, @lines) }
  // However the lines are shared, the teams pay all of them and no more.
  claim @teams.sum(team => team.storage) == @lines.sum(line => line.charge.storage)
  claim @teams.sum(team => team.traffic) == @lines.sum(line => line.charge.traffic)

pub fn Bill.charged(self) -> Charge {
  claim result.storage == @teams.sum(team => team.storage)
  claim result.traffic == @teams.sum(team => team.traffic)

  Charge { storage: @teams.sum(team => team.storage), traffic: @teams.sum(team => team.traffic) }
}

pub fn Bill.idle(self) -> Charge {
  claim result.storage == @spares.storage + @unused.storage
  claim result.traffic == @spares.traffic + @unused.traffic

  // No team ever pays for the spares.
  claim result.storage >= @spares.storage and result.traffic >= @spares.traffic

  @spares.plus(@unused)
}

pub fn Bill.whole(self) -> Charge {
  claim result.storage + result.traffic == @total
  claim result.storage == @charged().storage + @idle().storage

  @charged().plus(@idle())
}

// With the switch on, disk or traffic bears the whole price if it alone sets the count. Otherwise
// the disk's part is its percentage, rounded down to a cent, and traffic has the rest.
pub spec fn is_price_split(per_server: Charge, cluster: Cluster, limit: Limit) -> Bool {
  price = cluster.monthly_price.units
  if per_server.storage + per_server.traffic != price { return false }
  if cluster.charges_only_the_limit and limit is :disk { return per_server.traffic == 0 }
  if cluster.charges_only_the_limit and limit is :traffic { return per_server.storage == 0 }
  per_server.storage * 100 <= price * cluster.disk_price_percent < (per_server.storage + 1) * 100
}

// The storage and traffic columns each add up by themselves: the spares at one server's rates, and
// the teams and the unused room to what the working servers cost.
pub spec fn columns_add_up(bill: Bill, working: Int, spares: Int) -> Bool {
  bill.spares.storage == spares * bill.per_server.storage
    and bill.spares.traffic == spares * bill.per_server.traffic
    and bill.teams.sum(team => team.storage) + bill.unused.storage
      == working * bill.per_server.storage
    and bill.teams.sum(team => team.traffic) + bill.unused.traffic
      == working * bill.per_server.traffic
}

// What it costs to fill one server's disk, and to take all of one server's traffic.
fn split_price(cluster: Cluster, sizing: Sizing) -> Charge {
  claim is_price_split(result, cluster, sizing.limit())

  disk_percent = match sizing.limit() {
    :disk if cluster.charges_only_the_limit => 100
    :traffic if cluster.charges_only_the_limit => 0
    else => cluster.disk_price_percent
  }

  storage = cluster.server_price() * disk_percent / 100
  Charge { storage, traffic: cluster.server_price() - storage }
}

// Nobody pays for more than they use, or a whole cent less.
spec fn is_fair(charge: Int, used: Int, server_offers: Int, server_price: Int) -> Bool {
  charge * server_offers <= used * server_price < (charge + 1) * server_offers
}

pub spec fn is_fair_line(
  line: Line,
  load: Load,
  weights: Weights,
  cluster: Cluster,
  per_server: Charge,
) -> Bool {
  line.team == load.team
    and line.sharing == load.sharing
    and is_fair(line.charge.storage, load.stored, cluster.usable_disk(), per_server.storage)
    and is_busy_average(line.charged_traffic, load.traffic, weights)
    and is_fair(
      line.charge.traffic,
      line.charged_traffic,
      cluster.usable_traffic(),
      per_server.traffic,
    )
}

fn price_of(used: Bytes, server_offers: Bytes, server_price: Cents) -> Cents {
  require server_offers > 0
  proved require used <= max_flow_bytes and server_price <= max_price.units
  claim never panics
  claim is_fair(result, used, server_offers, server_price)

  used * server_price / server_offers
}

fn price_load(load: Load, weights: Weights, cluster: Cluster, per_server: Charge) -> Line {
  proved require load.is_in_range() and per_server.storage + per_server.traffic <= max_price.units
  claim never panics
  claim max(result.charge.storage, result.charge.traffic) <= max_line_cents
  claim is_fair_line(result, load, weights, cluster, per_server)

  charged_traffic = busy_average(load.traffic, weights)
  storage = price_of(load.stored, cluster.usable_disk(), per_server.storage)
  traffic = price_of(charged_traffic, cluster.usable_traffic(), per_server.traffic)
  Line {
    team: load.team,
    sharing: load.sharing,
    charged_traffic,
    charge: Charge { storage, traffic },
  }
}

fn total_by_team(lines: [Line], team_count: Size) -> List<Charge> {
  proved require every line in lines { teams_exist(line.team, line.sharing, team_count) }
  proved require lines.size <= max_flows
  proved require every line in lines {
    max(line.charge.storage, line.charge.traffic) <= max_line_cents
  }

  claim never panics
  claim result.size == team_count
  claim result.sum(team => team.storage) == lines.sum(line => line.charge.storage)
  claim result.sum(team => team.traffic) == lines.sum(line => line.charge.traffic)
  claim every team, charge in result { is_owed_by(charge, team, lines) }

  var teams = List.filled(team_count, Charge {})
  for at, line in lines {
    invariant every team in teams { max(team.storage, team.traffic) <= at * max_line_cents }

    (own, theirs) = line.parts()
    teams[line.team] = teams[line.team].plus(own)
    if line.sharing is some(sharing) { teams[sharing.team] = teams[sharing.team].plus(theirs) }
  }

  teams
}

pub fn draw_up(
  loads: [Load],
  team_count: Size,
  weights: Weights,
  sizing: Sizing,
  cluster: Cluster,
) -> Bill {
  proved require every load in loads { teams_exist(load.team, load.sharing, team_count) }
  proved require sizing.total == sizing.working + cluster.spares
  proved require loads.sum(load => load.stored) <= sizing.working * cluster.usable_disk()
  proved require every hour in 0..24 {
    loads.sum(load => load.traffic[hour]) <= sizing.working * cluster.usable_traffic()
  }

  proved require sizing.working <= max_sheet_bytes and are_in_range(loads)
  claim never panics
  claim result.total == sizing.total * cluster.server_price()
  claim result.spares.storage + result.spares.traffic == cluster.spares * cluster.server_price()
  claim is_price_split(result.per_server, cluster, sizing.limit())
  claim columns_add_up(result, sizing.working, cluster.spares)
  claim result.weights == weights
  claim result.lines.size == loads.size and result.teams.size == team_count
  claim every at, load in loads {
    is_fair_line(result.lines[at], load, weights, cluster, result.per_server)
  }

  per_server = split_price(cluster, sizing)
  var lines = List<Line>(), charged = Charge {}
  for at, load in loads {
    // The charges so far are no more than the disk that was used is worth.
    invariant charged.storage * cluster.usable_disk()
      <= loads[..at].sum(done => done.stored) * per_server.storage

    // The same goes for traffic.
    invariant charged.traffic * cluster.usable_traffic()
      <= lines.sum(done => done.charged_traffic) * per_server.traffic

    // The averages so far were all rounded down.
    invariant lines.sum(done => done.charged_traffic) * weights.sum()
      <= loads[..at].sum(done => weighted_sum(done.traffic, weights))
    invariant if weights.sum() == 0 { lines.sum(done => done.charged_traffic) == 0 }

    // This shows that the sums don't overflow.
    invariant max(charged.storage, charged.traffic) <= at * max_line_cents

    line = price_load(load, weights, cluster, per_server)
    charged = charged.plus(line.charge)
    lines.push(line)
  }

  working = per_server.times(sizing.working)

  proof averages_fit(loads, weights, sizing.working * cluster.usable_traffic())
  prove lines.sum(line => line.charged_traffic) <= sizing.working * cluster.usable_traffic()

  // The teams are never charged more than the working servers cost, so what's left isn't negative.
  // Without this step, that would only be guarded as the page runs.
  prove charged.storage <= working.storage and charged.traffic <= working.traffic

  Bill {
    total: sizing.total * cluster.server_price(),
    per_server,
    weights,
    teams: total_by_team(lines, team_count),
    lines,
    spares: per_server.times(cluster.spares),
    unused: Charge {
      storage: working.storage - charged.storage,
      traffic: working.traffic - charged.traffic,
    },
  }
}

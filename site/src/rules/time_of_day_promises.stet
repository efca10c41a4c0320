// Proves that no charge depends on where midnight falls. Only the prover reads this.
import ./bill { Bill, Line, is_fair_line }
import ./busy_hours { Weights, is_weight_of, weighted_sum }
import ./capacity { Load }
import ./cluster { Cluster }
import ./estimate { Estimate }
import ./sheet { Sheet }
import ./units { Bytes, Hourly }

spec fn is_an_hour_later<T: Exact + Equal>(later: [T], earlier: [T]) -> Bool {
  later.size == 24
    and earlier.size == 24
    and later[0] == earlier[23]
    and every hour in 1..24 { later[hour] == earlier[hour - 1] }
}

spec fn is_load_an_hour_later(later: Load, earlier: Load) -> Bool {
  later.stored == earlier.stored
    and later.copies == earlier.copies
    and is_an_hour_later(later.traffic, earlier.traffic)
}

// One hour is enough, since any longer move is several of these.
pub proof fn moving_all_traffic_changes_no_charge(earlier: Sheet, later: Sheet) {
  spec before = Estimate.of(earlier)
  spec after = Estimate.of(later)

  require later.cluster == earlier.cluster and after.loads.size == before.loads.size
  require every at, load in before.loads { is_load_an_hour_later(after.loads[at], load) }

  claim after.bill.total == before.bill.total
  claim every at, line in before.bill.lines { after.bill.lines[at].charge == line.charge }

  later_loads_have_later_totals(before.loads, after.loads)
  prove is_an_hour_later(after.demand.traffic, before.demand.traffic)
  prove after.demand.peak() == before.demand.peak()
  prove after.demand.most_copies == before.demand.most_copies
  prove after.sizing == before.sizing
  prove after.bill.per_server == before.bill.per_server
  later_traffic_has_later_weights(
    before.demand.traffic,
    after.demand.traffic,
    before.demand.peak(),
    before.bill.weights,
    after.bill.weights,
  )
  prove every at, line in before.bill.lines { after.bill.lines[at].charge == line.charge } by {
    later_load_has_the_same_charge(
      before.bill,
      after.bill,
      before.loads[at],
      after.loads[at],
      line,
      after.bill.lines[at],
      earlier.cluster,
    )
  }
}

proof fn later_traffic_has_later_weights(
  traffic: Hourly,
  later_traffic: Hourly,
  peak: Bytes,
  weights: Weights,
  later_weights: Weights,
) {
  require is_an_hour_later(later_traffic, traffic)
  require every hour, weight in weights { is_weight_of(weight, traffic[hour], peak) }
  require every hour, weight in later_weights { is_weight_of(weight, later_traffic[hour], peak) }
  claim is_an_hour_later(later_weights, weights)
}

proof fn later_load_has_the_same_charge(
  bill: Bill,
  later_bill: Bill,
  load: Load,
  later_load: Load,
  line: Line,
  later_line: Line,
  cluster: Cluster,
) {
  require is_load_an_hour_later(later_load, load)
    and is_an_hour_later(later_bill.weights, bill.weights)
  require is_fair_line(line, load, bill.weights, cluster, bill.per_server)
  require is_fair_line(later_line, later_load, later_bill.weights, cluster, bill.per_server)
  claim later_line.charge == line.charge

  later_hours_have_the_same_sums(
    load.traffic,
    later_load.traffic,
    bill.weights,
    later_bill.weights,
    23,
  )
  prove later_bill.weights.sum() == bill.weights.sum()
  prove weighted_sum(later_load.traffic, later_bill.weights)
    == weighted_sum(load.traffic, bill.weights)
}

proof fn later_loads_have_later_totals(earlier: [Load], later: [Load]) {
  require later.size == earlier.size
  require every at, load in earlier { is_load_an_hour_later(later[at], load) }
  claim later.sum(load => load.stored) == earlier.sum(load => load.stored)
  claim later.sum(load => load.traffic[0]) == earlier.sum(load => load.traffic[23])
  claim every hour in 1..24 {
    later.sum(load => load.traffic[hour]) == earlier.sum(load => load.traffic[hour - 1])
  }

  if later.size > 0 {
    later_loads_have_later_totals(earlier[..later.size - 1], later[..later.size - 1])
  }
}

// The last hour comes round to the front, and the first `hours` follow it.
proof fn later_hours_have_the_same_sums(
  traffic: Hourly,
  later_traffic: Hourly,
  weights: Weights,
  later_weights: Weights,
  hours: Int,
) {
  require 0 <= hours < 24
  require is_an_hour_later(later_traffic, traffic) and is_an_hour_later(later_weights, weights)
  claim later_weights[..hours + 1].sum() == weights[..hours].sum() + weights[23]
  claim weighted_sum(later_traffic, later_weights[..hours + 1])
    == weighted_sum(traffic, weights[..hours]) + weights[23] * traffic[23]

  if hours > 0 {
    later_hours_have_the_same_sums(traffic, later_traffic, weights, later_weights, hours - 1)
  }
}

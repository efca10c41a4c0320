// Finds the hours that traffic is charged for. They are those near the peak, since the servers are
// bought for the peak. An hour's weight fades to nothing as it falls away from there, so no small
// change in traffic can make a large one in who pays.
import ./capacity { Demand, Load, max_flow_bytes, max_sheet_bytes }
import ./units { Bytes, Hour, Hourly }

// An hour is busy if it has more than this percentage of the busiest hour's traffic.
pub const busy_percent = 90

// How many hundredths of a percent an hour is above that.
pub type Weight = Int where 0 <= it <= 10_00
pub type Weights = List<Weight> where it.size == 24

// The hour's percentage is rounded up to two decimals, so any hour above 90% has some weight.
pub spec fn is_weight_of(weight: Int, traffic: Int, peak: Int) -> Bool {
  if traffic * 100 <= peak * 90 { return weight == 0 }
  weight > 0 and (90_00 + weight - 1) * peak < traffic * 100_00 <= (90_00 + weight) * peak
}

fn weight_of(traffic: Bytes, peak: Bytes) -> Weight {
  proved require traffic <= peak <= max_sheet_bytes
  claim never panics
  claim is_weight_of(result, traffic, peak)

  if traffic * 100 <= peak * busy_percent { return 0 }
  Int((traffic * 100_00 + peak - 1) / peak) - busy_percent * 100
}

pub fn weigh_hours(demand: Demand) -> Weights {
  proved require every traffic in demand.traffic { traffic <= demand.peak() <= max_sheet_bytes }
  claim never panics
  claim every hour, weight in result { is_weight_of(weight, demand.traffic[hour], demand.peak()) }

  demand.traffic.map(traffic => weight_of(traffic, demand.peak()))
}

pub spec fn weighted_sum(traffic: Hourly, weights: [Weight]) -> Int {
  require weights.size <= 24

  weight = weights.last() else return 0
  hour = weights.size - 1
  weighted_sum(traffic, weights[..hour]) + weight * traffic[hour]
}

// The weighted average is rounded down to a whole byte. Without any busy hours, it's nothing.
pub spec fn is_busy_average(average: Int, traffic: Hourly, weights: Weights) -> Bool {
  if weights.sum() == 0 { return average == 0 }
  average * weights.sum() <= weighted_sum(traffic, weights) < (average + 1) * weights.sum()
}

pub fn busy_average(traffic: Hourly, weights: Weights) -> Bytes {
  proved require every bytes in traffic { bytes <= max_flow_bytes }
  claim never panics
  claim is_busy_average(result, traffic, weights) and result <= max_flow_bytes

  var weighted = i128(0), total = 0
  for hour, weight in weights {
    invariant weighted <= total * max_flow_bytes

    weighted += traffic[hour] * weight
    total += weight
  }

  if total == 0 { 0 } else { weighted / total }
}

// Servers that carry every hour also carry the loads' averages, whatever the weights are.
pub proof fn averages_fit(loads: [Load], weights: [Weight], capacity: Int) {
  require weights.size <= 24
  require every hour in 0..24 { loads.sum(load => load.traffic[hour]) <= capacity }
  claim loads.sum(load => weighted_sum(load.traffic, weights)) <= weights.sum() * capacity

  if weights.size > 0 {
    hour = weights.size - 1
    averages_fit(loads, weights[..hour], capacity)
    last_hour_splits_off(loads, weights, hour)
  }
}

proof fn last_hour_splits_off(loads: [Load], weights: [Weight], hour: Hour) {
  require weights.size == hour + 1
  claim loads.sum(load => weighted_sum(load.traffic, weights))
    == loads.sum(load => weighted_sum(load.traffic, weights[..hour]))
      + weights[hour] * loads.sum(load => load.traffic[hour])

  if loads.size > 0 { last_hour_splits_off(loads[..loads.size - 1], weights, hour) }
}

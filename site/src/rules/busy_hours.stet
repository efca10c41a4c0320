// Finds the hours that traffic is charged for. They are those near the peak, since the servers are
// bought for the peak. An hour's weight fades to nothing as it falls away from there, so no small
// change in traffic can make a large one in who pays.
import ./capacity { Demand, max_flow_bytes, max_sheet_bytes }
import ./units { Bytes, Hourly }

// An hour is busy if it has more than this percentage of the busiest hour's traffic.
pub const busy_percent = 90

// How many hundredths of a percent an hour is above that.
pub type Weight = Int where 0 <= it <= 10_00
pub type Weights = List<Weight> where it.size == 24

// The hour's percentage is rounded up to two decimals, so any hour above 90% has some weight.
pub spec fn is_weight_of(weight: Int, traffic: Int, peak: Int) -> Bool {
  if traffic * 100 <= peak * 90 { return weight == 0 }
  weight > 0 and (90_00 + weight - 1) * peak < traffic * 100_00 <= (90_00 + weight) * peak
}

fn weight_of(traffic: Bytes, peak: Bytes) -> Weight {
  proved require traffic <= peak <= max_sheet_bytes
  claim never panics
  claim is_weight_of(result, traffic, peak)

  if traffic * 100 <= peak * busy_percent { return 0 }
  Int((traffic * 100_00 + peak - 1) / peak) - busy_percent * 100
}

pub fn weigh_hours(demand: Demand) -> Weights {
  proved require every traffic in demand.traffic { traffic <= demand.peak() <= max_sheet_bytes }
  claim never panics
  claim every hour, weight in result { is_weight_of(weight, demand.traffic[hour], demand.peak()) }

  demand.traffic.map(traffic => weight_of(traffic, demand.peak()))
}

spec fn weighted_sum(traffic: Hourly, weights: Weights) -> Int {
  range_list(0, 24).sum(hour => weights[hour] * traffic[hour])
}

// The weighted average is rounded down to a whole byte. Without any busy hours, it's nothing.
pub spec fn is_busy_average(average: Int, traffic: Hourly, weights: Weights) -> Bool {
  if weights.sum() == 0 { return average == 0 }
  average * weights.sum() <= weighted_sum(traffic, weights) < (average + 1) * weights.sum()
}

pub fn busy_average(traffic: Hourly, weights: Weights) -> Bytes {
  proved require every bytes in traffic { bytes <= max_flow_bytes }
  claim never panics
  claim is_busy_average(result, traffic, weights) and result <= max_flow_bytes

  var weighted = i128(0), total = 0
  for hour, weight in weights {
    weighted += traffic[hour] * weight
    total += weight
  }

  if total == 0 { 0 } else { weighted / total }
}

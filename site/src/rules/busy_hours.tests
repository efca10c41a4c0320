// The day starts with these hours, and the rest of it is silent.
fn day(first_hours: [Bytes]) -> Hourly { List.filled_by(24, hour => first_hours.get(hour) else 0) }

// The first hour is the busiest.
fn weights_for(first_hours: [Bytes]) -> Weights {
  weigh_hours(Demand { stored: 0, traffic: day(first_hours), busiest_hour: 0, most_copies: 0 })
}

test "an hour weighs as much as it's above 90% of the busiest, rounded up to two decimals" {
  expect weights_for([100_000, 100_000, 99_991, 99_990, 95_000, 90_001, 90_000, 50_000])[..9]
    == [10_00, 10_00, 10_00, 9_99, 5_00, 1, 0, 0, 0]
}

test "a day without traffic has no busy hours, and one byte makes one" {
  expect weights_for([]).sum() == 0 and busy_average(day([]), weights_for([])) == 0
  expect weights_for([1]).sum() == 10_00
}

test "the average goes by the weights, leaves out quiet hours, and is rounded down" {
  // That's (10 × 1 + 5 × 30) / 15, or 10.67.
  expect busy_average(day([1, 30, 80]), weights_for([100, 95, 90])) == 10
}

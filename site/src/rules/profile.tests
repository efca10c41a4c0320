test "a pattern is scaled to the peak" {
  rates = Profile { peak: 5000, shape: shape_of(:morning) }.rates()
  expect (rates[0], rates[4], rates[6]) == (500, 3500, 5000)
}

test "setting one hour leaves the others as they were" (
  peak: Rate,
  pattern: Pattern,
  hour: Hour,
  rate: Rate,
) {
  profile = Profile { peak, shape: shape_of(pattern) }
  var expected = profile.rates()
  expected[hour] = rate
  expect profile.with_rate(hour, rate).rates() == expected
}

test "a silent feed that's given a peak is steady" {
  expect Profile { peak: 7, shape: List.filled(24, 0) }.rates().all(rate => rate == 7)
}

test "a shift wraps around at midnight" {
  profile = Profile { peak: 10, shape: shape_of(:overnight) }
  expect profile.shifted(1).rates()[..4] == [7, 8, 9, 10]
  expect profile.shifted(-3).rates()[21..] == [8, 9, 10]
}

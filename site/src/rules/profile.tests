test "a pattern is scaled to the peak" {
  rates = Profile { peak: 5000, shape: shape_of(:morning) }.rates()
  expect (rates[0], rates[4], rates[6]) == (500, 3500, 5000)
}

test "a peak below the pasted rates scales every hour down" {
  pasted = Profile.of(List<Rate>.filled(23, 1_000_000) + [2_000_000])
  expect Profile { ..pasted, peak: 1_000_000 }.rates()
    == List<Rate>.filled(23, 500_000) + [1_000_000]
}

test "a scaled hour is rounded up, even at the highest rates" {
  expect Profile { peak: 19, shape: shape_of(:morning) }.rates()[..7] == [2, 2, 4, 8, 14, 18, 19]

  pasted = Profile.of(List<Rate>.filled(23, max_rate - 1) + [max_rate])
  expect Profile { ..pasted, peak: max_rate - 1 }.rates()[0] == max_rate - 1
}

test "setting one hour leaves the others as they were" (
  peak: Rate,
  pattern: Pattern,
  hour: Hour,
  rate: Rate,
) {
  profile = Profile { peak, shape: shape_of(pattern) }
  var expected = profile.rates()
  expected[hour] = rate
  expect profile.with_rate(hour, rate).rates() == expected
}

test "a silent feed that's given a peak is steady" {
  expect Profile { peak: 7, shape: List.filled(24, 0) }.rates().all(rate => rate == 7)
}

test "a shift wraps around at midnight" {
  profile = Profile { peak: 10, shape: shape_of(:overnight) }
  expect profile.shifted(1).rates()[..4] == [7, 8, 9, 10]
  expect profile.shifted(-3).rates()[21..] == [8, 9, 10]
}

test "a shift moves every hour's messages, and loses none" (
  peak: Rate,
  pattern: Pattern,
  hours: i8,
) {
  profile = Profile { peak, shape: shape_of(pattern) }
  (before, after) = (profile.rates(), profile.shifted(hours).rates())
  for hour in 0..24 { expect after[(hour + 240 + hours) % 24] == before[hour] }
}

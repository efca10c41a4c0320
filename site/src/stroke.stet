// A drag across a feed's chart, which redraws the hours that it passes.
import ./rules/profile { Profile, Rate, max_rate }
import ./rules/units { Hour }

// `percent` is how far up the chart the pointer is.
pub data Point { hour: Hour, percent: Int }

// The chart's top stays put during a stroke, so that the bars don't move under the pointer.
pub data Stroke { profile: Profile, top: Rate, last: Point }

// A round number above the peak, which leaves room to draw higher.
pub fn chart_top(peak: Rate) -> Rate {
  var step = 100
  while step * 10 <= peak { step *= 10 }

  min((peak / step + 1) * step, max_rate)
}

pub fn Stroke.new(profile: Profile, start: Point) -> Stroke {
  var stroke = Stroke { profile, top: chart_top(profile.peak), last: start }
  stroke.move_to(start)
  stroke
}

// A quick drag skips hours, so this draws a straight line from the last point.
pub fn Stroke.move_to(edit self, point: Point) {
  span = point.hour - @last.hour
  for hour in min(point.hour, @last.hour)..=max(point.hour, @last.hour) {
    percent = if span == 0 {
      point.percent
    } else {
      @last.percent + (point.percent - @last.percent) * (hour - @last.hour) / span
    }

    @profile = @profile.with_rate(hour, @top * percent / 100)
  }

  @last = point
}

expect (chart_top(0), chart_top(72_000), chart_top(max_rate)) == (100, 80_000, max_rate)

test "a quick drag to the left fills in the hours that it skipped" {
  var stroke = Stroke(Profile.of(List.filled(24, 5)), Point { hour: 4, percent: 10 })
  stroke.move_to(Point { hour: 1, percent: 70 })
  expect stroke.profile.rates()[..6] == [5, 70, 50, 30, 10, 5]
}

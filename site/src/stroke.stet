// A drag across a feed's chart, which redraws the hours that it passes.
import ./rules/profile { Profile, Rate, max_rate, sent_at }
import ./rules/units { Hour }

// How far up the chart the pointer is.
type Percent = Int where 0 <= it <= 100
type Heights = List<Percent?> where it.size == 24

pub data Point { hour: Hour, percent: Percent }

// It holds no rates, so it can't undo a change that takes effect while it's being drawn.
pub type Stroke { heights: Heights, pub readonly last: Point }

// A round number above the peak, which leaves room to draw higher.
pub fn chart_top(peak: Rate) -> Rate {
  var step = 100
  while step * 10 <= peak { step *= 10 }

  min((peak / step + 1) * step, max_rate)
}

pub fn Stroke.new(start: Point) -> Stroke {
  var stroke = Stroke { heights: List.filled(24, none), last: start }
  stroke.move_to(start)
  stroke
}

// A quick drag skips hours, so this draws a straight line from the last point.
pub fn Stroke.move_to(edit self, point: Point) {
  span = point.hour - @last.hour
  for hour in min(point.hour, @last.hour)..=max(point.hour, @last.hour) {
    @heights[hour] = if span == 0 {
      point.percent
    } else {
      @last.percent + (point.percent - @last.percent) * (hour - @last.hour) / span
    }
  }

  @last = point
}

pub fn Stroke.hours_touched(self) -> Size { @heights.count(height => height is not none) }

pub fn Stroke.drawn_on(self, profile: Profile) -> Profile {
  // An hour that it touched has the rate at that height of the chart, and no other hour changes.
  claim every hour in 0..24 {
    sent_at(result, hour)
      == if @heights[hour] is some(percent) {
        chart_top(profile.peak) * percent / 100
      } else {
        sent_at(profile, hour)
      }
  }

  top = chart_top(profile.peak)
  var drawn = profile
  for hour, height in @heights {
    if height is some(percent) { drawn = drawn.with_rate(hour, top * percent / 100) }
  }

  drawn
}

expect (chart_top(0), chart_top(72_000), chart_top(max_rate)) == (100, 80_000, max_rate)

test "a quick drag to the left fills in the hours that it skipped" {
  var stroke = Stroke(Point { hour: 4, percent: 10 })
  stroke.move_to(Point { hour: 1, percent: 70 })
  expect stroke.drawn_on(Profile.of(List.filled(24, 5))).rates()[..6] == [5, 70, 50, 30, 10, 5]
}

// How many messages a feed sends in each hour of the day.
import json { Json }
import ./units { Hour }

pub const max_rate = 10_000_000_000

pub type Rate = Int where 0 <= it <= max_rate
pub type Rates = List<Rate> where it.size == 24, "must have a rate for each of the 24 hours"

// The shape is kept apart from the peak, so that it survives a peak of 1 or 0.
pub data Profile { peak: Rate, shape: Rates }

pub Profile is Json

// The shape is scaled so that its highest hour is the peak, and each hour is rounded up to a
// whole message. A shape that's all zeros counts as flat.
pub spec fn sent_at(profile: Profile, hour: Hour) -> Int {
  top = profile.shape.max() else 0
  if top == 0 { profile.peak } else { (profile.peak * profile.shape[hour]).ceil_div(top) }
}

pub fn Profile.of(rates: Rates) -> Profile {
  // Pasted rates are used exactly.
  claim every hour in 0..24 { sent_at(result, hour) == rates[hour] }

  Profile { peak: highest(rates), shape: rates }
}

fn highest(rates: Rates) -> Rate {
  claim rates.has(result) and every rate in rates { rate <= result }

  rates.max() else panic("a day has hours")
}

pub fn Profile.rates(self) -> Rates {
  claim every hour in 0..24 { result[hour] == sent_at(self, hour) }

  top = highest(@shape)
  @shape.map(part => scale(@peak, part, top))
}

fn scale(peak: Rate, part: Rate, whole: Rate) -> Rate {
  require part <= whole
  claim result <= peak
  claim if part == whole { result == peak }
  claim if peak == whole { result == part }

  // Rounding loses nothing, and never adds a whole message.
  claim if whole > 0 { (result - 1) * whole < peak * part <= result * whole }

  if part == whole { peak } else { Int((i128(peak) * part + whole - 1) / whole) }
}

pub fn Profile.with_rate(self, hour: Hour, rate: Rate) -> Profile {
  claim every other in 0..24 {
    sent_at(result, other) == if other == hour { rate } else { sent_at(self, other) }
  }

  var rates = @rates()
  rates[hour] = rate
  Profile.of(rates)
}

// Moves the whole day later, or earlier if `hours` is negative. It wraps around at midnight.
pub fn Profile.shifted(self, hours: Int) -> Profile {
  Profile { peak: @peak, shape: List.filled_by(24, hour => @shape[(hour - hours).floor_mod(24)]) }
}

pub table Pattern | label: Str {
  steady          | "Steady"
  working_day     | "Working day"
  morning         | "Morning rush"
  evening         | "Evening rush"
  two_waves       | "Two waves"
  overnight       | "Overnight"
}

pub table shape_of(pattern: Pattern) -> Rates {
  :steady      => List.filled(24, 1)
  :working_day => [1, 1, 1, 1, 2, 3, 5, 7, 9, 10, 10, 10, 9, 10, 10, 9, 8, 7, 5, 3, 2, 2, 1, 1]
  :morning     => [1, 1, 2, 4, 7, 9, 10, 9, 7, 4, 3, 2, 2, 2, 2, 2, 2, 2, 2, 1, 1, 1, 1, 1]
  :evening     => [2, 1, 1, 1, 1, 1, 1, 2, 2, 2, 3, 3, 3, 3, 4, 5, 7, 9, 10, 9, 7, 5, 3, 2]
  :two_waves   => [2, 2, 3, 5, 7, 8, 7, 5, 3, 2, 2, 2, 2, 2, 3, 5, 8, 10, 9, 8, 6, 4, 3, 2]
  :overnight   => [8, 9, 10, 9, 7, 4, 2, 1, 1, 1, 1, 1, 1, 1, 1, 1, 1, 1, 1, 1, 2, 3, 5, 7]
}

// How a stream's disk fills and drains when its rate changes from month to month.
import ./capacity { max_daily_bytes }
import ./flow { Days }
import ./units { Bytes }

const month_days = 30

pub type Monthly = List<Bytes> where it.size == 12

// The bytes that a stream gets each day, before the plan and in each of its months.
pub data Intake { before: Bytes, months: Monthly }

pub spec fn Intake.is_in_range(self) -> Bool {
  @before <= max_daily_bytes and every bytes in @months { bytes <= max_daily_bytes }
}

// The plan begins on day 0.
spec fn got_on(day: Int, intake: Intake) -> Int {
  if day < 0 { intake.before } else { intake.months.get(day / 30) else 0 }
}

// At the midnight that begins a day, a stream holds what it got in the `days` before.
pub spec fn held_at(midnight: Int, intake: Intake, days: Int) -> Int {
  claim result >= 0
  claim if intake.is_in_range() and days >= 0 { result <= days * max_daily_bytes }

  if days <= 0 {
    0
  } else {
    held_at(midnight, intake, days - 1) + got_on(midnight - days, intake)
  }
}

pub spec fn is_most_held(most: Int, place: Int, intake: Intake, days: Int) -> Bool {
  (first, last) = (place * 30, place * 30 + 30)
  (every midnight in first..=last { held_at(midnight, intake, days) <= most })
    and any midnight in first..=last { held_at(midnight, intake, days) == most }
}

fn Intake.on(self, day: Int) -> Bytes {
  require day < 12 * month_days

  if day < 0 { @before } else { @months[day / month_days] }
}

// The most that one copy holds at any midnight of each month.
//
// Each day adds one of this month's days and drops an older one. The dropped days cross from one
// month into the next just once, at the turn, so the most is there or at an end of the month.
pub fn most_held(intake: Intake, days_kept: Days) -> Monthly {
  proved require intake.is_in_range()
  claim never panics
  claim every place, most in result { is_most_held(most, place, intake, days_kept) }
  claim every most in result { most <= days_kept * max_daily_bytes }

  turn = days_kept % month_days
  var most = List<Bytes>(), held = intake.before * days_kept
  for place, added in intake.months {
    invariant held == held_at(place * 30, intake, days_kept)
    invariant every done, bytes in most { is_most_held(bytes, done, intake, days_kept) }

    oldest = place * month_days - days_kept
    proof changes_evenly(place * 30, turn, intake, days_kept)
    proof changes_evenly(place * 30 + turn, 30 - turn, intake, days_kept)
    at_turn = held + (i128(added) - intake.on(oldest)) * turn
    at_end = at_turn + (i128(added) - intake.on(oldest + turn)) * (month_days - turn)
    most.push(max(held, max(at_turn, at_end)))
    held = at_end
  }

  most
}

proof fn one_day_passes(midnight: Int, intake: Intake, days: Int) {
  require days >= 0
  claim held_at(midnight + 1, intake, days)
    == held_at(midnight, intake, days) + got_on(midnight, intake) - got_on(midnight - days, intake)

  if days > 0 { one_day_passes(midnight, intake, days - 1) }
}

// While each day adds and drops the same amounts, the most is held at the start or at the end.
proof fn changes_evenly(from: Int, length: Int, intake: Intake, days: Int) {
  spec gain = got_on(from, intake) - got_on(from - days, intake)

  require length >= 0 and days >= 0
  require every day in from..from + length {
    got_on(day, intake) - got_on(day - days, intake) == gain
  }

  claim held_at(from + length, intake, days) == held_at(from, intake, days) + gain * length
  claim every midnight in from..=from + length {
    held_at(midnight, intake, days)
      <= held_at(if gain > 0 { from + length } else { from }, intake, days)
  }

  if length > 0 {
    changes_evenly(from, length - 1, intake, days)
    one_day_passes(from + length - 1, intake, days)
  }
}

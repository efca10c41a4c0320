// How a stream's disk fills and drains when its rate changes from month to month.
import ./flow { Days }
import ./units { Bytes }

const month_days = 30

pub type Monthly = List<Bytes> where it.size == 12

// The bytes that a stream gets each day, before the plan and in each of its months.
pub data Intake { before: Bytes, months: Monthly }

// The plan begins on day 0.
fn Intake.on(self, day: Int) -> Bytes {
  if day < 0 { @before } else { @months[day / month_days] }
}

// The most that one copy holds at any midnight of each month.
//
// Each day adds one of this month's days and drops an older one. The dropped days cross from one
// month into the next just once, at the turn, so the most is there or at an end of the month.
pub fn most_held(intake: Intake, days_kept: Days) -> Monthly {
  turn = days_kept % month_days
  var most = List<Bytes>(), held = intake.before * days_kept
  for place, added in intake.months {
    oldest = place * month_days - days_kept
    at_turn = held + (i128(added) - intake.on(oldest)) * turn
    at_end = at_turn + (i128(added) - intake.on(oldest + turn)) * (month_days - turn)
    most.push(max(held, max(at_turn, at_end)))
    held = at_end
  }

  most
}

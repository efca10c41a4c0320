// What each flow asks of the cluster in each month of the plan.
import ./capacity { Load, max_daily_bytes, max_flow_bytes }
import ./estimate { are_loads_for }
import ./flow { Flow }
import ./loads { follow }
import ./retention { Intake, Monthly, is_most_held, most_held }
import ./schedule { Start, already_running, peak_in, plan_has_figures, starts_of }
import ./sheet { Sheet }

// Before the plan, the feeds have their typed peaks.
pub fn sheet_in(now: Start, sheet: Sheet) -> Sheet {
  proved require plan_has_figures(sheet)
  claim never panics
  claim result.flows.size == sheet.flows.size
  claim every at, flow in sheet.flows {
    result.flows[at]
      == if now == already_running {
        flow
      } else {
        flow.with_peak(peak_in(now, flow, sheet.first_month))
      }
  }

  if now == already_running { return copy sheet }
  sheet.with_peaks(sheet.flows.map(flow => peak_in(now, flow, sheet.first_month)))
}

pub spec fn needs_nothing(load: Load) -> Bool {
  load.stored == 0
    and load.daily_bytes == 0
    and load.copies == 0
    and every bytes in load.traffic { bytes == 0 }
}

// The loads in a month or before the plan, with the storage that they'd have if no day differed.
pub fn steady_loads(now: Start, sheet: Sheet, starts: [Start]) -> List<Load> {
  proved require plan_has_figures(sheet) and starts.size == sheet.flows.size
  claim never panics
  claim are_loads_for(result, sheet)
  claim every load in result { load.daily_bytes <= max_daily_bytes }
  claim every at, load in result {
    if starts[at] <= now { load == follow(sheet_in(now, sheet))[at] } else { needs_nothing(load) }
  }

  var loads = follow(sheet_in(now, sheet))
  for at, start in starts {
    if start > now {
      (team, sharing) = (loads[at].team, loads[at].sharing)
      loads[at] = Load { team, sharing, stored: 0, traffic: List.filled(24, 0), copies: 0 }
    }
  }

  loads
}

// A stream stores each copy of the most that it holds in the month, and a reader stores nothing.
pub spec fn is_storage_of(stored: Int, place: Int, flow: Flow, intake: Intake) -> Bool {
  opaque

  keeping = match flow.kind {
    :feed(feed) => feed.keeping
    :filter(filter) => filter.keeping
    :reader(_) => return stored == 0
  }

  stored % keeping.copies == 0
    and is_most_held(stored / keeping.copies, place, intake, keeping.days)
}

fn storage_of(flow: Flow, intake: Intake) -> Monthly {
  proved require intake.is_in_range()
  claim never panics
  claim every place, stored in result { is_storage_of(stored, place, flow, intake) }
  claim every stored in result { stored <= max_flow_bytes }

  keeping = flow.keeping() else return List.filled(12, 0)
  most_held(intake, keeping.days).map(held => held * keeping.copies)
}

// Each flow's steady load, before the plan and in each of its months.
pub data Course { before: List<Load>, months: List<List<Load>> }

pub fn Course.of(sheet: Sheet) -> Course {
  proved require plan_has_figures(sheet)
  claim never panics
  claim result.before == steady_loads(already_running, sheet, starts_of(sheet))
  claim result.months.size == 12
  claim every place, loads in result.months {
    loads == steady_loads(place, sheet, starts_of(sheet))
  }

  starts = starts_of(sheet)
  Course {
    before: steady_loads(already_running, sheet, starts),
    months: List.filled_by(12, place => steady_loads(place, sheet, starts)),
  }
}

pub fn Course.intake(self, at: Size) -> Intake {
  proved require @months.size == 12 and at < @before.size
  proved require every loads in @months { at < loads.size }
  claim never panics
  claim result.before == @before[at].daily_bytes
  claim every place, loads in @months { result.months[place] == loads[at].daily_bytes }

  months: Monthly = List.filled_by(12, place => @months[place][at].daily_bytes)
  Intake { before: @before[at].daily_bytes, months }
}

// Returns the loads of each month, in the order of the sheet's flows.
pub fn loads_by_month(sheet: Sheet) -> List<List<Load>> {
  proved require plan_has_figures(sheet)
  claim never panics
  claim result.size == 12 and every loads in result { are_loads_for(loads, sheet) }

  // All but the storage comes from the month's own peaks.
  claim every place, loads in result {
    every at, steady in Course.of(sheet).months[place] {
      loads[at] == Load { ..steady, stored: loads[at].stored }
    }
  }

  // The storage comes from what the flow got in the months so far, and before the plan.
  claim every place, loads in result {
    every at, flow in sheet.flows {
      is_storage_of(loads[at].stored, place, flow, Course.of(sheet).intake(at))
    }
  }

  course = Course.of(sheet)
  storage = List.filled_by(sheet.flows.size, at => storage_of(sheet.flows[at], course.intake(at)))
  List.filled_by(12, place => List.filled_by(sheet.flows.size, at => Load {
    ..course.months[place][at],
    stored: storage[at][place],
  }))
}

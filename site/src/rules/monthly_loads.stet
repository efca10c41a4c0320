// What each flow asks of the cluster in each month of the plan.
import ./calendar { Place }
import ./capacity { Load }
import ./flow { Flow }
import ./loads { follow }
import ./retention { Intake, Monthly, most_held }
import ./schedule { Start, already_running, peak_in, starts_of }
import ./sheet { Sheet }

// A flow that hasn't started needs nothing, not even a place for its copies.
fn only_started(take loads: List<Load>, starts: [Start], now: Start) -> List<Load> {
  for at, start in starts {
    if start > now {
      loads[at] = Load { team: loads[at].team, stored: 0, traffic: List.filled(24, 0), copies: 0 }
    }
  }

  loads
}

// The month's loads, with the storage that they'd have if every earlier day had been like it.
fn steady_loads(place: Place, sheet: Sheet, starts: [Start]) -> List<Load> {
  grown = sheet.with_peaks(sheet.flows.map(flow => peak_in(place, flow, sheet.first_month)))
  only_started(follow(grown), starts, place)
}

fn storage_of(flow: Flow, intake: Intake) -> Monthly {
  keeping = flow.keeping() else return List.filled(12, 0)
  most_held(intake, keeping.days).map(held => held * keeping.copies)
}

// Returns the loads of each month, in the order of the sheet's flows.
pub fn loads_by_month(sheet: Sheet) -> List<List<Load>> {
  starts = starts_of(sheet)
  before = only_started(follow(sheet), starts, already_running)
  steady = List.filled_by(12, place => steady_loads(place, sheet, starts))
  storage = List.filled_by(sheet.flows.size, at => storage_of(sheet.flows[at], Intake {
    before: before[at].daily_bytes,
    months: steady.map(loads => loads[at].daily_bytes),
  }))

  List.filled_by(12, place => List.filled_by(sheet.flows.size, at => Load {
    ..steady[place][at],
    stored: storage[at][place],
  }))
}

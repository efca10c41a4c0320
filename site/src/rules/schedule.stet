// When each flow of a plan starts, and how high each feed peaks from month to month.
import ./calendar { Month, Place }
import ./flow { Flow, Growth, no_season }
import ./profile { max_rate }
import ./sheet { Sheet }

// The place of the month in which a flow starts, or `already_running`.
pub type Start = Int where already_running <= it < 12

pub const already_running = -1

// A growth factor is counted in millionths.
const unit_factor = 1_000_000

pub fn chosen_start(flow: Flow, first: Month) -> Start {
  flow.start?.place_from(first) else already_running
}

// Returns a start for each of the sheet's flows. One whose source starts later waits for it.
pub fn starts_of(sheet: Sheet) -> List<Start> {
  var starts = List<Start>()
  for at, flow in sheet.flows {
    var start = chosen_start(flow, sheet.first_month)
    if flow.source() is some(id) {
      source = sheet.flows[..at].find_where(earlier => earlier.id == id)
        else panic("a source comes before whatever reads it")
      start = max(start, starts[source])
    }

    starts.push(start)
  }

  starts
}

fn growth_factor(growth: Growth, months: Place) -> Int {
  if months == 0 { return unit_factor }
  (growth_factor(growth, months - 1) * (100_00 + growth.units)).ceil_div(100_00)
}

// This may be more than a feed can send. It's 0 for a flow that isn't a feed, or hasn't started.
pub fn peak_in(place: Place, flow: Flow, first: Month) -> Int {
  :feed(feed) = flow.kind else return 0
  start = chosen_start(flow, first)
  if place < start { return 0 }
  factor = growth_factor(feed.growth, place - max(start, 0))
  season = feed.season[Int(first.after(place))]
  whole = unit_factor * 100
  Int((i128(feed.profile.peak) * factor * season + whole - 1) / whole)
}

// A feed that would peak at more than a feed can send. `at` is its position on the sheet.
pub data Excess { place: Place, at: Size }

pub fn first_excess(sheet: Sheet) -> Excess? {
  for place in 0..12 {
    for at, flow in sheet.flows {
      if peak_in(place, flow, sheet.first_month) > max_rate { return Excess { place, at } }
    }
  }

  none
}

// Whether any growth, season or start is set.
pub fn varies(sheet: Sheet) -> Bool {
  sheet.flows.any(
    flow => flow.start is not none
      or (flow.kind is :feed(feed) and (feed.growth != 0 or feed.season != no_season))
  )
}

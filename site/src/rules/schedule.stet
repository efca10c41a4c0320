// When each flow of a plan starts, and how high each feed peaks from month to month.
import ./calendar { Month, Place }
import ./flow { Flow, Growth, no_season }
import ./profile { max_rate }
import ./sheet { Sheet }

// The place of the month in which a flow starts, or `already_running`.
pub type Start = Int where already_running <= it < 12

pub const already_running = -1

// A growth factor is counted in millionths.
const unit_factor = 1_000_000

pub fn chosen_start(flow: Flow, first: Month) -> Start {
  claim (result == already_running) == (flow.start is none)
  claim if flow.start is some(month) { result >= 0 and first.after(result) == month }

  flow.start?.place_from(first) else already_running
}

// A feed starts when it's set to. Anything else takes that or its source's start, whichever is
// later.
spec fn is_start_of(starts: [Start], at: Int, sheet: Sheet) -> Bool {
  require 0 <= at < starts.size <= sheet.flows.size

  flow = sheet.flows[at]
  chosen = chosen_start(flow, sheet.first_month)
  if flow.kind is :feed(_) { return starts[at] == chosen }
  every earlier in 0..at {
    if flow.source() == sheet.flows[earlier].id { starts[at] == max(chosen, starts[earlier]) }
  }
}

// Returns a start for each of the sheet's flows. One whose source starts later waits for it.
pub fn starts_of(sheet: Sheet) -> List<Start> {
  claim never panics
  claim result.size == sheet.flows.size
  claim every at in 0..result.size { is_start_of(result, at, sheet) }

  // Nothing reads a stream that doesn't exist yet.
  claim every at, flow in sheet.flows {
    every other, stream in sheet.flows {
      if flow.source() == stream.id { result[other] <= result[at] }
    }
  }

  var starts = List<Start>()
  for at, flow in sheet.flows {
    var start = chosen_start(flow, sheet.first_month)
    if flow.source() is some(id) {
      source = sheet.flows[..at].find_where(earlier => earlier.id == id)
        else panic("a source comes before whatever reads it")
      start = max(start, starts[source])
    }

    starts.push(start)
  }

  starts
}

// The flows that start in one of the plan's later months, by their positions on the sheet.
pub data LateStart { place: Place, positions: List<Size> }

pub fn late_starts(starts: [Start]) -> List<LateStart> {
  // Nothing that's missing from the first month goes unlisted, and nothing else is listed.
  claim every at, start in starts {
    if start > 0 {
      any late in result { late.positions.has(at) }
    }
  }

  claim every late in result {
    late.place > 0
      and not late.positions.is_empty()
      and every at in late.positions { at < starts.size and starts[at] == late.place }
  }

  // The months are in the plan's order, and each one's flows in the sheet's.
  claim every next in 1..result.size { result[next - 1].place < result[next].place }
  claim every late in result {
    every next in 1..late.positions.size { late.positions[next - 1] < late.positions[next] }
  }

  var months = List<LateStart>()
  for place in 1..12 {
    invariant every at, start in starts {
      if 0 < start < place {
        any late in months { late.positions.has(at) }
      }
    }

    var positions = List<Size>()
    for at, start in starts {
      invariant every earlier in 0..at {
        if starts[earlier] == place { positions.has(earlier) }
      }

      if start == place { positions.push(at) }
    }

    if not positions.is_empty() { months.push(LateStart { place, positions }) }
  }

  months
}

spec fn factor_after(months: Int, growth: Growth) -> Int {
  if months <= 0 { return 1_000_000 }
  (factor_after(months - 1, growth) * (100_00 + growth.units)).ceil_div(100_00)
}

fn growth_factor(growth: Growth, months: Place) -> Int {
  claim never panics
  claim result == factor_after(months, growth)
  claim 0 < result <= unit_factor * 2048
  claim if growth == 0 { result == unit_factor }

  var factor = unit_factor
  for done in 0..months {
    invariant factor == factor_after(done, growth)
    invariant 0 < factor <= unit_factor * 2.pow(done)
    invariant if growth == 0 { factor == unit_factor }

    factor = (factor * (100_00 + growth.units)).ceil_div(100_00)
  }

  factor
}

// This may be more than a feed can send. It's 0 for a flow that isn't a feed, or hasn't started.
pub fn peak_in(place: Place, flow: Flow, first: Month) -> Int {
  spec months_run = if flow.start is some(month) { place - month.place_from(first) } else { place }
  claim never panics
  claim result >= 0
  claim if flow.kind is :feed(feed) and months_run >= 0 {
    percent = feed.season[Int(first.after(place))]
    exact = feed.profile.peak * factor_after(months_run, feed.growth) * percent
    (result - 1) * 100_000_000 < exact <= result * 100_000_000
  } else {
    result == 0
  }

  :feed(feed) = flow.kind else return 0
  start = chosen_start(flow, first)
  if place < start { return 0 }
  factor = growth_factor(feed.growth, place - max(start, 0))
  season = feed.season[Int(first.after(place))]
  whole = unit_factor * 100
  Int((i128(feed.profile.peak) * factor * season + whole - 1) / whole)
}

// A feed that would peak at more than a feed can send. `at` is its position on the sheet.
pub data Excess { place: Place, at: Size }

// No feed peaks at more than a feed can send, in the plan's first `months`.
spec fn is_within_limit(sheet: Sheet, months: Int) -> Bool {
  require months <= 12

  every place in 0..months {
    every flow in sheet.flows { peak_in(place, flow, sheet.first_month) <= max_rate }
  }
}

pub spec fn plan_has_figures(sheet: Sheet) -> Bool { is_within_limit(sheet, 12) }

pub fn first_excess(sheet: Sheet) -> Excess? {
  claim never panics
  claim (result is none) == plan_has_figures(sheet)
  claim if result is some(excess) {
    excess.at < sheet.flows.size
      and peak_in(excess.place, sheet.flows[excess.at], sheet.first_month) > max_rate
      and is_within_limit(sheet, excess.place)
  }

  for place in 0..12 {
    for at, flow in sheet.flows {
      if peak_in(place, flow, sheet.first_month) > max_rate { return Excess { place, at } }
    }
  }

  none
}

// Whether any growth, season or start is set.
pub fn varies(sheet: Sheet) -> Bool {
  claim result != every flow in sheet.flows {
    flow.start is none
      and if flow.kind is :feed(feed) {
        feed.growth == 0 and every percent in feed.season { percent == 100 }
      }
  }

  sheet.flows.any(
    flow => flow.start is not none
      or (flow.kind is :feed(feed) and (feed.growth != 0 or feed.season != no_season))
  )
}

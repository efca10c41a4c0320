// What a plan's reader relies on, proved from the sheet to the plan. Only the prover reads this.
import ./bill { Bill, Line, is_fair_line }
import ./calendar { Place }
import ./capacity { Load }
import ./cluster { Cluster }
import ./estimate { Estimate }
import ./flow { Flow }
import ./loads { follow }
import ./monthly_loads { Course, is_storage_of, loads_by_month, needs_nothing, steady_loads }
import ./plan { plan_year }
import ./retention { Intake, held_at }
import ./schedule { Start, already_running, peak_in, plan_has_figures, starts_of, varies }
import ./sheet { Sheet }

// All the copies that a flow has on disk at a midnight, counted in days from the plan's start.
spec fn on_disk(midnight: Int, flow: Flow, intake: Intake) -> Int {
  match flow.kind {
    :feed(feed) => held_at(midnight, intake, feed.keeping.days) * feed.keeping.copies
    :filter(filter) => held_at(midnight, intake, filter.keeping.days) * filter.keeping.copies
    :reader(_) => 0
  }
}

// The same for the sheet's first `count` flows.
spec fn all_on_disk(midnight: Int, sheet: Sheet, count: Int) -> Int {
  require plan_has_figures(sheet) and count <= sheet.flows.size

  if count <= 0 { return 0 }
  all_on_disk(midnight, sheet, count - 1)
    + on_disk(midnight, sheet.flows[count - 1], Course.of(sheet).intake(count - 1))
}

pub proof fn no_midnight_runs_out_of_disk(sheet: Sheet, place: Place, midnight: Int) {
  require plan_has_figures(sheet) and place * 30 <= midnight <= place * 30 + 30
  claim all_on_disk(midnight, sheet, sheet.flows.size)
    <= (plan_year(sheet).months[place].servers - sheet.cluster.spares) * sheet.cluster.usable_disk()

  storage_covers_a_midnight(
    sheet,
    plan_year(sheet).months[place].needs.loads,
    place,
    midnight,
    sheet.flows.size,
  )
}

proof fn storage_covers_a_midnight(
  sheet: Sheet,
  loads: [Load],
  place: Place,
  midnight: Int,
  count: Int,
) {
  require plan_has_figures(sheet) and place * 30 <= midnight <= place * 30 + 30
  require 0 <= count <= loads.size and loads.size == sheet.flows.size
  require every at, flow in sheet.flows {
    is_storage_of(loads[at].stored, place, flow, Course.of(sheet).intake(at))
  }

  claim all_on_disk(midnight, sheet, count) <= loads[..count].sum(load => load.stored)

  if count > 0 {
    at = count - 1
    storage_covers_a_midnight(sheet, loads, place, midnight, at)
  }
}

pub proof fn nothing_is_needed_before_a_start(sheet: Sheet, place: Place, at: Size) {
  require plan_has_figures(sheet) and at < sheet.flows.size and place < starts_of(sheet)[at]
  claim needs_nothing(loads_by_month(sheet)[place][at])

  intake = Course.of(sheet).intake(at)

  // It has got nothing so far, so it has nothing to keep.
  prove intake.before == 0 and every earlier in 0..=place { intake.months[earlier] == 0 }
  even_intake_stores_the_days_kept(
    loads_by_month(sheet)[place][at].stored,
    place,
    sheet.flows[at],
    intake,
  )
}

pub proof fn needing_nothing_costs_nothing(bill: Bill, line: Line, load: Load, cluster: Cluster) {
  require needs_nothing(load) and is_fair_line(line, load, bill.weights, cluster, bill.per_server)
  claim line.charge.storage == 0 and line.charge.traffic == 0
}

// A flow whose rate hasn't changed yet stores a day's bytes × days kept × copies.
proof fn even_intake_stores_the_days_kept(stored: Int, place: Place, flow: Flow, intake: Intake) {
  require is_storage_of(stored, place, flow, intake)
  require every earlier in 0..=place { intake.months[earlier] == intake.before }
  claim stored == match flow.keeping() {
    some(keeping) => intake.before * keeping.days * keeping.copies
    none => 0
  }

  if flow.keeping() is some(keeping) {
    even_intake_holds_the_days_kept(place, intake, keeping.days)
  }
}

proof fn even_intake_holds_the_days_kept(place: Place, intake: Intake, days: Int) {
  require days >= 0 and every earlier in 0..=place { intake.months[earlier] == intake.before }
  claim every midnight in 0..=place * 30 + 30 {
    held_at(midnight, intake, days) == intake.before * days
  }

  if days > 0 { even_intake_holds_the_days_kept(place, intake, days - 1) }
}

pub proof fn a_steady_year_repeats_the_monthly_bill(sheet: Sheet, place: Place) {
  require not varies(sheet)
  claim plan_has_figures(sheet)
  claim plan_year(sheet).months[place].needs == Estimate.of(sheet)
  claim plan_year(sheet).months[place].servers == Estimate.of(sheet).sizing.total
  claim plan_year(sheet).months[place].costs.bill == Estimate.of(sheet).bill.total

  unvaried_monthly_loads_are_as_typed(sheet, place)
  if place > 0 { a_steady_year_repeats_the_monthly_bill(sheet, place - 1) }
}

// A sheet is unvaried if it has no growth, season or start.
proof fn unvaried_peaks_are_as_typed(sheet: Sheet) {
  require not varies(sheet)
  claim every place in 0..12 {
    every flow in sheet.flows {
      peak_in(place, flow, sheet.first_month)
        == if flow.kind is :feed(feed) { feed.profile.peak } else { 0 }
    }
  }
}

proof fn unvaried_flows_are_already_running(sheet: Sheet, count: Int) {
  require not varies(sheet) and count <= sheet.flows.size
  claim every at in 0..count { starts_of(sheet)[at] == already_running }

  if count > 0 { unvaried_flows_are_already_running(sheet, count - 1) }
}

proof fn unvaried_steady_loads_are_as_typed(sheet: Sheet, now: Start) {
  require not varies(sheet) and plan_has_figures(sheet)
  claim steady_loads(now, sheet, starts_of(sheet)) == follow(sheet)

  unvaried_peaks_are_as_typed(sheet)
  unvaried_flows_are_already_running(sheet, sheet.flows.size)
}

proof fn unvaried_monthly_loads_are_as_typed(sheet: Sheet, place: Place) {
  spec loads = loads_by_month(sheet)[place]

  require not varies(sheet) and plan_has_figures(sheet)

  claim loads == follow(sheet)

  unvaried_steady_loads_are_as_typed(sheet, already_running)

  prove every at, flow in sheet.flows { loads[at].stored == follow(sheet)[at].stored } by {
    even_intake_stores_the_days_kept(loads[at].stored, place, flow, Course.of(sheet).intake(at))
  }
}

// Proves that sharing only moves money between a flow's two teams. Only the prover reads this.
import ./bill { Bill, Line, is_fair_line, part_of }
import ./calendar { Place }
import ./capacity { Load }
import ./cluster { Cluster }
import ./estimate { Estimate, are_loads_for }
import ./flow { Flow }
import ./loads { follow }
import ./monthly_loads { Course, is_storage_of, loads_by_month, sheet_in, steady_loads }
import ./plan { Plan, plan_year }
import ./retention { Intake }
import ./schedule { Start, already_running, peak_in, plan_has_figures, starts_of }
import ./sheet { Sheet }
import ./usage { is_load_of, messages_in }

// To reshare a flow is to start, change or end its sharing, and change nothing else that's priced.
spec fn is_reshared(a: Flow, b: Flow) -> Bool {
  a.id == b.id and a.team == b.team and a.kind == b.kind and a.start == b.start
}

spec fn are_reshared(a: [Flow], b: [Flow]) -> Bool {
  a.size == b.size and every at, flow in a { is_reshared(flow, b[at]) }
}

// The loads use the same disk and traffic, and differ at most in their sharing.
spec fn use_the_same(a: [Load], b: [Load]) -> Bool {
  a.size == b.size and every at, load in a { b[at] == Load { ..load, sharing: b[at].sharing } }
}

// The two sheets may share any of their flows differently, and are otherwise priced alike.
spec fn differ_in_sharing(a: Sheet, b: Sheet) -> Bool {
  a.cluster == b.cluster
    and a.teams.size == b.teams.size
    and a.first_month == b.first_month
    and a.keeps_servers == b.keeps_servers
    and are_reshared(a.flows, b.flows)
}

spec fn pays_for(team: Int, flow: Flow) -> Bool { flow.team == team or flow.sharing?.team == team }

// The team has no part, on either sheet, in any flow whose sharing differs.
spec fn is_bystander(team: Int, a: [Flow], b: [Flow]) -> Bool {
  a.size == b.size and every at, flow in a {
    flow.sharing == b[at].sharing or not (pays_for(team, flow) or pays_for(team, b[at]))
  }
}

// The servers, the whole bill, idle capacity and each line item's whole charge are the same.
spec fn cost_the_same(a: Estimate, b: Estimate) -> Bool {
  a.sizing == b.sizing
    and a.bill.total == b.bill.total
    and a.bill.spares == b.bill.spares
    and a.bill.unused == b.bill.unused
    and a.bill.lines.size == b.bill.lines.size
    and every at, line in a.bill.lines { b.bill.lines[at].charge == line.charge }
}

pub proof fn sharing_changes_only_who_pays(a: Sheet, b: Sheet, team: Size) {
  require differ_in_sharing(a, b) and team < a.teams.size
  claim cost_the_same(Estimate.of(a), Estimate.of(b))
  claim if is_bystander(team, a.flows, b.flows) {
    Estimate.of(a).bill.teams[team] == Estimate.of(b).bill.teams[team]
  }

  resharing_keeps_typed_loads(a, b)
  resharing_keeps_the_costs(Estimate.of(a), Estimate.of(b), follow(a), follow(b), a, b, team)
}

pub proof fn sharing_changes_only_who_pays_in_a_month(
  a: Sheet,
  b: Sheet,
  before: Plan,
  after: Plan,
  place: Place,
  team: Size,
) {
  require differ_in_sharing(a, b) and team < a.teams.size
  require plan_has_figures(a) and plan_has_figures(b)
  require before == plan_year(a) and after == plan_year(b)

  claim before.months[place].servers == after.months[place].servers
  claim before.months[place].costs.bill == after.months[place].costs.bill
  claim before.months[place].costs.idle == after.months[place].costs.idle
  claim if is_bystander(team, a.flows, b.flows) {
    before.months[place].costs.teams[team] == after.months[place].costs.teams[team]
  }

  resharing_keeps_monthly_loads(a, b, place)
  resharing_keeps_the_costs(
    before.months[place].needs,
    after.months[place].needs,
    loads_by_month(a)[place],
    loads_by_month(b)[place],
    a,
    b,
    team,
  )
  if place > 0 {
    sharing_changes_only_who_pays_in_a_month(a, b, before, after, place - 1, team)
  }
}

pub proof fn sharing_leaves_the_plan_its_figures(a: Sheet, b: Sheet) {
  require differ_in_sharing(a, b)
  claim plan_has_figures(a) == plan_has_figures(b)
}

pub proof fn unshared_lines_are_paid_whole(bill: Bill, team: Size) {
  require team < bill.teams.size and every line in bill.lines { line.sharing is none }
  claim bill.teams[team].storage
    == bill.lines.sum(line => if line.team == team { line.charge.storage } else { 0 })
  claim bill.teams[team].traffic
    == bill.lines.sum(line => if line.team == team { line.charge.traffic } else { 0 })
}

proof fn resharing_keeps_the_costs(
  before: Estimate,
  after: Estimate,
  loads_a: List<Load>,
  loads_b: List<Load>,
  a: Sheet,
  b: Sheet,
  team: Size,
) {
  require differ_in_sharing(a, b) and team < a.teams.size
  require are_loads_for(loads_a, a) and are_loads_for(loads_b, b) and use_the_same(loads_a, loads_b)
  require before == Estimate.for_loads(loads_a, a) and after == Estimate.for_loads(loads_b, b)

  claim cost_the_same(before, after)
  claim if is_bystander(team, a.flows, b.flows) {
    before.bill.teams[team] == after.bill.teams[team]
  }

  same_use_has_the_same_totals(loads_a, loads_b)
  prove before.demand == after.demand and before.sizing == after.sizing
  prove before.bill.per_server == after.bill.per_server
  prove before.bill.weights == after.bill.weights
  prove every at, line in before.bill.lines { line.charge == after.bill.lines[at].charge } by {
    same_use_has_the_same_charge(before.bill, line, after.bill.lines[at], loads_a[at], a.cluster)
  }

  same_charges_have_the_same_sums(before.bill.lines, after.bill.lines)
  if is_bystander(team, a.flows, b.flows) {
    same_parts_have_the_same_sums(before.bill.lines, after.bill.lines, team)
  }
}

proof fn same_use_has_the_same_totals(a: [Load], b: [Load]) {
  require use_the_same(a, b)
  claim a.sum(load => load.stored) == b.sum(load => load.stored)
  claim every hour in 0..24 {
    a.sum(load => load.traffic[hour]) == b.sum(load => load.traffic[hour])
  }

  if a.size > 0 {
    same_use_has_the_same_totals(a[..a.size - 1], b[..a.size - 1])
  }
}

proof fn same_use_has_the_same_charge(bill: Bill, a: Line, b: Line, load: Load, cluster: Cluster) {
  require is_fair_line(a, load, bill.weights, cluster, bill.per_server)
  require is_fair_line(
    b,
    Load { ..load, sharing: b.sharing },
    bill.weights,
    cluster,
    bill.per_server,
  )
  claim a.charge == b.charge
}

proof fn same_charges_have_the_same_sums(a: [Line], b: [Line]) {
  require a.size == b.size and every at, line in a { line.charge == b[at].charge }
  claim a.sum(line => line.charge.storage) == b.sum(line => line.charge.storage)
  claim a.sum(line => line.charge.traffic) == b.sum(line => line.charge.traffic)

  if a.size > 0 {
    same_charges_have_the_same_sums(a[..a.size - 1], b[..a.size - 1])
  }
}

proof fn same_parts_have_the_same_sums(a: [Line], b: [Line], team: Size) {
  require a.size == b.size and every at, line in a {
    part_of(line.charge.storage, line, team) == part_of(b[at].charge.storage, b[at], team)
      and part_of(line.charge.traffic, line, team) == part_of(b[at].charge.traffic, b[at], team)
  }

  claim a.sum(line => part_of(line.charge.storage, line, team))
    == b.sum(line => part_of(line.charge.storage, line, team))
  claim a.sum(line => part_of(line.charge.traffic, line, team))
    == b.sum(line => part_of(line.charge.traffic, line, team))

  if a.size > 0 {
    same_parts_have_the_same_sums(a[..a.size - 1], b[..a.size - 1], team)
  }
}

proof fn resharing_keeps_typed_loads(a: Sheet, b: Sheet) {
  require are_reshared(a.flows, b.flows)
  claim use_the_same(follow(a), follow(b))

  prove every at, flow in a.flows {
    follow(b)[at] == Load { ..follow(a)[at], sharing: b.flows[at].sharing }
  } by {
    resharing_keeps_messages(a.flows[..at], b.flows[..at], flow.source())
    unfold is_load_of(follow(a)[at], flow, messages_in(a.flows[..at], flow.source()))
    unfold is_load_of(follow(b)[at], b.flows[at], messages_in(b.flows[..at], flow.source()))
  }
}

proof fn resharing_keeps_messages(a: [Flow], b: [Flow], id: Int?) {
  require are_reshared(a, b)
  claim messages_in(a, id) == messages_in(b, id)

  if a.size > 0 {
    last = a.size - 1
    resharing_keeps_messages(a[..last], b[..last], id)
    resharing_keeps_messages(a[..last], b[..last], a[last].source())
  }
}

proof fn resharing_keeps_monthly_loads(a: Sheet, b: Sheet, place: Place) {
  require differ_in_sharing(a, b) and plan_has_figures(a) and plan_has_figures(b)
  claim use_the_same(loads_by_month(a)[place], loads_by_month(b)[place])

  resharing_keeps_the_course(a, b)
  (loads_a, loads_b) = (loads_by_month(a)[place], loads_by_month(b)[place])

  // Each flow gets the same bytes in each month on both sheets, so it stores the same.
  prove every at, flow in a.flows { loads_a[at].stored == loads_b[at].stored } by {
    intake = Course.of(a).intake(at)
    prove Course.of(b).intake(at) == intake
    same_intake_has_the_same_storage(
      loads_a[at].stored,
      loads_b[at].stored,
      place,
      flow,
      b.flows[at],
      intake,
    )
  }
}

proof fn same_intake_has_the_same_storage(
  stored_a: Int,
  stored_b: Int,
  place: Place,
  a: Flow,
  b: Flow,
  intake: Intake,
) {
  require is_reshared(a, b)
  require is_storage_of(stored_a, place, a, intake) and is_storage_of(stored_b, place, b, intake)
  claim stored_a == stored_b
}

proof fn resharing_keeps_the_course(a: Sheet, b: Sheet) {
  require differ_in_sharing(a, b) and plan_has_figures(a) and plan_has_figures(b)
  claim use_the_same(Course.of(a).before, Course.of(b).before)
  claim every place in 0..12 {
    use_the_same(Course.of(a).months[place], Course.of(b).months[place])
  }

  resharing_keeps_starts(a, b, a.flows.size)
  resharing_keeps_steady_loads(already_running, a, b, starts_of(a))

  // What holds before the plan holds in each of its months, for the same reason.
  prove every place in 0..12 {
    use_the_same(Course.of(a).months[place], Course.of(b).months[place])
  } by {
    resharing_keeps_steady_loads(place, a, b, starts_of(a))
  }
}

proof fn resharing_keeps_steady_loads(now: Start, a: Sheet, b: Sheet, starts: [Start]) {
  require differ_in_sharing(a, b) and plan_has_figures(a) and plan_has_figures(b)
  require starts.size == a.flows.size
  claim use_the_same(steady_loads(now, a, starts), steady_loads(now, b, starts))

  resharing_keeps_typed_loads(sheet_in(now, a), sheet_in(now, b))
}

proof fn resharing_keeps_starts(a: Sheet, b: Sheet, count: Int) {
  require differ_in_sharing(a, b) and count <= a.flows.size
  claim every at in 0..count { starts_of(a)[at] == starts_of(b)[at] }

  if count > 0 { resharing_keeps_starts(a, b, count - 1) }
}

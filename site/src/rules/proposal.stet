// Compares the sheet with what it would be without the flows that are only proposed.
import ./bill { Bill, Line }
import ./estimate { Estimate }
import ./flow { Flow }
import ./plan { Plan }
import ./sheet { Sheet, has_id, has_lost_source }

// `flows` has those that are marked as proposed, and all that depend on them. The amounts are in
// cents, and what it adds is negative where something falls.
pub type Proposal {
  pub readonly flows: List<Flow>,
  pub readonly today: Estimate,
  pub readonly own_charges: i128,
  pub readonly adds_to_others: i128,
  pub readonly adds_to_idle: i128,
  pub readonly adds_to_bill: i128,
}
  claim @own_charges + @adds_to_others + @adds_to_idle == @adds_to_bill

// The sheet as it runs today.
fn running_part(sheet: Sheet) -> Sheet {
  claim result.teams == sheet.teams and result.cluster == sheet.cluster
  claim result.first_month == sheet.first_month and result.keeps_servers == sheet.keeps_servers
  claim result.flows == sheet.flows.filter(flow => has_id(result.flows, flow.id))
  claim every flow in sheet.flows {
    has_id(result.flows, flow.id)
      == (not flow.is_proposed and not has_lost_source(result.flows, flow))
  }

  sheet.without(sheet.flows.filter(flow => flow.is_proposed).map(flow => flow.id))
}

// What's charged for those of `flows` that aren't `running`. Each flow has a line.
spec fn charges_beyond(running: [Flow], flows: [Flow], lines: [Line]) -> Int {
  require flows.size <= lines.size

  flow = flows.last() else return 0
  charge = lines[flows.size - 1].charge
  own = if has_id(running, flow.id) { 0 } else { charge.storage + charge.traffic }
  charges_beyond(running, flows[..flows.size - 1], lines) + own
}

spec fn idle_cents(bill: Bill) -> Int {
  bill.spares.storage + bill.spares.traffic + bill.unused.storage + bill.unused.traffic
}

// `proposed` is the estimate of the whole sheet. Returns none if nothing is proposed.
pub fn Proposal.of(sheet: Sheet, proposed: Estimate) -> Proposal? {
  claim (result is none) == every flow in sheet.flows { not flow.is_proposed }

  // It has every flow that isn't running today, and is compared with those that are.
  claim if result is some(proposal) {
    proposal.flows == sheet.flows.filter(flow => not has_id(running_part(sheet).flows, flow.id))
      and proposal.today == Estimate.of(running_part(sheet))
  }

  // Its own charges are those flows' lines on the bill.
  claim if result is some(proposal) and proposed.bill.lines.size == sheet.flows.size {
    proposal.own_charges
      == charges_beyond(running_part(sheet).flows, sheet.flows, proposed.bill.lines)
  }

  // With these two, the type's claim leaves only one value for what it adds to the others' charges.
  claim if result is some(proposal) {
    proposal.adds_to_bill == proposed.bill.total - proposal.today.bill.total
      and proposal.adds_to_idle == idle_cents(proposed.bill) - idle_cents(proposal.today.bill)
  }

  if not sheet.flows.any(flow => flow.is_proposed) { return none }
  running = running_part(sheet)

  var flows = List<Flow>(), own_charges = i128(0)
  for at, flow in sheet.flows {
    if running.flows.any(other => other.id == flow.id) { continue }
    flows.push(flow)
    own_charges += proposed.bill.lines[at].charge.total()
  }

  today = Estimate.of(running)
  Proposal {
    flows,
    own_charges,
    adds_to_others: proposed.bill.charged().total() - own_charges - today.bill.charged().total(),
    adds_to_idle: proposed.bill.idle().total() - today.bill.idle().total(),
    adds_to_bill: proposed.bill.total - today.bill.total,
    today,
  }
}

// The year that a proposal is compared with. Returns none if nothing is proposed.
pub fn plan_without_proposal(sheet: Sheet) -> Plan? {
  spec is_anything_proposed = any flow in sheet.flows { flow.is_proposed }
  claim result == if is_anything_proposed { Plan.of(running_part(sheet)) } else { none }

  if not sheet.flows.any(flow => flow.is_proposed) { return none }
  Plan.of(running_part(sheet))
}

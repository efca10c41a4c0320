// Compares the sheet with what it would be without the flows that are only proposed.
import ./estimate { Estimate }
import ./flow { Flow }
import ./sheet { Sheet }

// `flows` has those that are marked as proposed, and all that depend on them. The amounts are in
// cents, and a change is negative where something falls.
pub type Proposal {
  pub readonly flows: List<Flow>,
  pub readonly today: Estimate,
  pub readonly own_charges: i128,
  pub readonly others_change: i128,
  pub readonly idle_change: i128,
  pub readonly bill_change: i128,
}
  claim @own_charges + @others_change + @idle_change == @bill_change

// `proposed` is the estimate of the whole sheet. Returns none if nothing is proposed.
pub fn Proposal.of(sheet: Sheet, proposed: Estimate) -> Proposal? {
  marked = sheet.flows.filter(flow => flow.is_proposed).map(flow => flow.id)
  if marked.is_empty() { return none }
  running = sheet.without(marked)

  var flows = List<Flow>(), own_charges = i128(0)
  for at, flow in sheet.flows {
    if running.flows.any(other => other.id == flow.id) { continue }
    flows.push(flow)
    own_charges += proposed.bill.lines[at].charge.total()
  }

  today = Estimate.of(running)
  Proposal {
    flows,
    own_charges,
    others_change: proposed.bill.charged().total() - own_charges - today.bill.charged().total(),
    idle_change: proposed.bill.idle().total() - today.bill.idle().total(),
    bill_change: proposed.bill.total - today.bill.total,
    today,
  }
}

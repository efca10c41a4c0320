import ./example

type ExampleId = Int where 1 <= it <= 11

fn proposing(ids: [ExampleId]) -> Proposal? {
  var sheet = example.parcel_network()
  for flow in copy sheet.flows {
    sheet.put(Flow { ..flow, is_proposed: ids.any(id => id == flow.id) })
  }

  Proposal.of(sheet, Estimate.of(sheet))
}

expect proposing([]) is none

test "a proposed filter brings its reader, and not its source or its source's other readers" {
  proposal = proposing([3]) else panic("a flow is marked")
  expect proposal.flows.map(flow => flow.name) == ["Late parcels", "Customer texts"]

  // The filter stores 2.1384 TB. At 16:00 it moves 13.44 MB/s, and its reader moves 0.48.
  expect proposal.own_charges == 228_09 + 102_40 + 3_65
}

test "when every feed is proposed, today has only the spares" {
  proposal = proposing([1, 6, 10]) else panic("a flow is marked")
  expect (proposal.flows.size, proposal.today.sizing.total) == (11, 2)
  expect (proposal.own_charges, proposal.others_change, proposal.idle_change)
    == (3902_48, 0, 577_52)
}

test "a proposal never lowers the bill, and leaves others alone if the busiest hour stays" (
  first: ExampleId,
  second: ExampleId,
) {
  proposal = proposing([first, second]) else panic("a flow is marked")
  expect proposal.bill_change >= 0
  if proposal.today.demand.busiest_hour == 16 { expect proposal.others_change == 0 }
}

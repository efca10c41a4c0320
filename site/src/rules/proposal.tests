import ./example

type ExampleId = Int where 1 <= it <= 11

fn proposing(ids: [ExampleId]) -> Proposal? {
  var sheet = example.parcel_network()
  for flow in copy sheet.flows {
    sheet.put(Flow { ..flow, is_proposed: ids.any(id => id == flow.id) })
  }

  Proposal.of(sheet, Estimate.of(sheet))
}

expect proposing([]) is none

test "a proposed filter brings its reader, and not its source or its source's other readers" {
  proposal = proposing([3]) else panic("a flow is marked")
  expect proposal.flows.map(flow => flow.name) == ["Late parcels", "Customer texts"]

  // The filter stores 2.1384 TB. In the busy hours it moves 9.56 MB/s, and its reader moves 0.34.
  expect proposal.own_charges == 228_09 + 72_85 + 2_60
}

test "today's bill goes by today's own busy hours" {
  today = proposing([10])?.today.bill else panic("a flow is marked")
  expect (today.weights[17], today.weights.sum()) == (10_00, 10_00)
  expect today.teams.map(team => team.total()) == [1107_43, 564_45, 703_51, 219_32]
}

test "a batch that runs outside the busy hours changes no other charge" {
  proposal = proposing([5]) else panic("a flow is marked")
  expect (proposal.own_charges, proposal.adds_to_others) == (0, 0)
}

test "when every feed is proposed, today has only the spares" {
  proposal = proposing([1, 6, 10]) else panic("a flow is marked")
  expect (proposal.flows.size, proposal.today.sizing.total) == (11, 2)
  expect (proposal.own_charges, proposal.adds_to_others, proposal.adds_to_idle)
    == (3842_62, 0, 637_38)
}

test "a proposal never lowers the bill, and leaves others alone if the weights stay" (
  first: ExampleId,
  second: ExampleId,
) {
  proposal = proposing([first, second]) else panic("a flow is marked")
  expect proposal.adds_to_bill >= 0
  if proposal.today.bill.weights == Estimate.of(example.parcel_network()).bill.weights {
    expect proposal.adds_to_others == 0
  }
}

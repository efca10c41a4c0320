// Arranges the flows as trees that grow to the right, with each source level with the middle of
// those that read it.
import ./rules/flow { Flow }

// Where a flow's card goes. `at` is the flow's position on the sheet. A source's row may lie
// between two whole rows.
pub data Spot { at: Size, column: Int, row: F64 }
pub data Link { source: Spot, target: Spot }

// `spots` is in reading order, so each flow comes just before those that depend on it.
pub data Layout { spots: List<Spot> = [], links: List<Link> = [], columns: Int = 0, rows: Int = 0 }

pub fn Layout.of(flows: [Flow]) -> Layout {
  var layout = Layout {}
  for at, flow in flows {
    if flow.source() is none { _ = layout.add_tree(flows, at, 0) }
  }

  layout
}

fn Layout.add_tree(edit self, flows: [Flow], at: Size, column: Int) -> Spot {
  order = @spots.size
  var targets = List<Spot>()
  for other, flow in flows {
    if flow.source() == flows[at].id { targets.push(@add_tree(flows, other, column + 1)) }
  }

  var row = F64(@rows)
  if targets.first() is some(top) and targets.last() is some(bottom) {
    row = (top.row + bottom.row) / 2.0
  } else {
    @rows += 1
  }

  spot = Spot { at, column, row }
  @spots.insert(order, spot)
  @links.append(targets.map(target => Link { source: spot, target }))
  @columns = max(@columns, column + 1)
  spot
}

// What each stream and reader uses, and what it's charged for that.
import fields
import extra/data_table { column }
import ../rules/sheet { max_flows }
import ../state
import ../words
import ./parts { TeamName }

// `team` and the floats are only for sorting. The cells show what the bill has at position `at`.
data Item { at: Size, name: Text, team: Text, stored: F64, traffic: F64, charge: F64 }

Item is fields.Fields

fn item(at: Size) -> Item {
  (flow, load) = (state.sheet.flows[at], state.figures.loads[at])
  line = state.figures.bill.lines[at]
  Item {
    at,
    name: flow.name,
    team: state.sheet.teams[flow.team],
    stored: F64(load.stored),
    traffic: F64(line.charged_traffic),
    charge: F64(line.charge.total()),
  }
}

pub view LineItems() {
  // All the rows are on one page, so that a printout has them all.
  var query = data_table.Query { page_size: max_flows }
  live columns = [
    column("name", "Stream or reader"),
    column("team", "Team"),
    column("stored", "Stored"),
    column("traffic", "Traffic charged for"),
    column("charge", "A month", cell_class: "card-top"),
  ]
  live items = List.filled_by(state.sheet.flows.size, at => item(at))
  live table = data_table.table(
    @items,
    row => "{row.at}",
    @columns,
    @query,
    default_sort: "-charge",
    on.query: @query = value,
  )

  <section id="line-items" class="panel" aria-label="Line items">
    <header>
      <hgroup>
        <h2>"Line items"</h2>
        <p>
          "Storage and traffic include every copy, and a filter reads all of its source. Traffic is averaged over the busy hours. Fractions of a cent count as unused room."
        </p>
      </hgroup>
    </header>
    <data_table.Table
      table={@table}
      label="Charges by stream and reader"
      empty="Nothing is charged to a team yet."
    >
      view cell(row, field) { <Cell row={row} field={field}/> }
    </data_table.Table>
  </section>
}

view Cell(row: Item, field: Str) {
  load = state.figures.loads.get(row.at) else return
  line = state.figures.bill.lines[row.at]

  match field {
    "name" => {
      "{row.name}"
      if state.is_in_proposal(state.sheet.flows[row.at].id) {
        " "
        <span class="badge">"Proposed"</span>
      }
    }
    "team" => if line.sharing is some(sharing) {
      <span class="shared">
        <Payer team={line.team} percent={sharing.owner_percent()}/>
        " "
        <Payer team={sharing.team} percent={sharing.percent}/>
      </span>
    } else {
      <TeamName team={line.team} name={state.sheet.teams[line.team]}/>
    }
    "stored" => "{words.bytes(load.stored)}"
    "traffic" => "{words.speed(line.charged_traffic)}"
    else => "{words.dollars(line.charge.total())}"
  }
}

view Payer(team: Size, percent: Int) {
  <TeamName team={team} name="{state.sheet.teams[team]} {percent}%"/>
}

// The monthly bill by team, with idle capacity shown apart.
import icons { Icon }
import extra/data_table { Column, column }
import ../rules/busy_hours { busy_percent }
import ../rules/schedule
import ../state
import ../statement { Row }
import ../words
import ./parts { TeamName, color_of, percent_of }

pub view TeamBill() {
  live columns = bill_columns()
  live one_page = data_table.Query { page_size: state.bill_rows.size }
  live table = data_table.table(state.bill_rows, row => row.id(), @columns, @one_page)

  <section id="bill" class="panel" aria-label="Monthly bill">
    <header>
      <hgroup>
        <h2>"Monthly bill"</h2>
        if schedule.varies(state.sheet) {
          <p id="typed-figures">
            "Growth, seasons and starts count only in "
            <a href="#plan">"the year's plan"</a>
            ". This bill, its CSV and the rest of the page price the typed figures with everything running."
          </p>
        }
        <p id="rates">{describe_rates()}</p>
        <p id="busy-hours">{describe_busy_hours()}</p>
      </hgroup>
      <button class="screen-only" on.click={Window.print()}>
        <Icon name={icons.printer}/>"Print"
      </button>
    </header>
    <data_table.Table table={@table} label="Charges by team">
      view cell(row, field) { <Cell row={row} field={field}/> }
    </data_table.Table>
  </section>
}

fn bill_columns() -> List<Column> {
  var columns: List<Column> = [
    column("name", "Charged to", sortable: false),
    column("share", "Share of the bill", cell_class: "wide-only", has_data: false),
    column("storage", "Storage", numeric: true, has_data: false),
    column("traffic", "Traffic", numeric: true, has_data: false),
    column("total", "A month", numeric: true, cell_class: "card-top", has_data: false),
  ]
  if statement.shows_proposal(state.bill_rows) {
    columns.push(column("adds", "Proposal adds", numeric: true, has_data: false))
  }

  columns
}

fn describe_rates() -> Text {
  (cluster, per_server) = (state.sheet.cluster, state.figures.bill.per_server)
  disk =
    "{words.dollars(per_server.storage)} for the {words.bytes(cluster.usable_disk())} it may hold"
  traffic = "{words.dollars(per_server.traffic)} for the {words.speed(cluster.usable_traffic())} it may carry"
  "A server costs {disk}, and {traffic}. Teams pay for what they store, and for their traffic in the busy hours."
}

fn describe_busy_hours() -> Text {
  var hours = List<Text>()
  for hour, weight in state.figures.bill.weights {
    if weight > 0 { hours.push(words.weighted_hour(hour, weight)) }
  }

  if hours.is_empty() { return "There's no traffic, so there are no busy hours." }
  named = if hours.size == 1 {
    "The only busy hour, with its weight, is {hours[0]}."
  } else {
    "The busy hours, with their weights, are {words.list(hours)}."
  }

  "{named} An hour weighs 1 for each point that its traffic is above {busy_percent}% of the busiest hour's, and each stream and reader is charged for the weighted average of its own traffic."
}

view Cell(row: Row, field: Str) {
  match field {
    "name" => match row.role {
      :team(team) => <TeamName team={team} name={row.name}/>
      :idle => <span class="team-name idle">{row.name}</span>
      :subtotal => <span class="subtotal">{row.name}</span>
      :total => <span class="grand-total">{row.name}</span>
    }
    "share" => <Share row={row}/>
    "storage" => "{words.dollars(row.charge.storage)}"
    "traffic" => "{words.dollars(row.charge.traffic)}"
    "adds" => if row.proposal_adds is some(cents) {
      <span class="adds">{words.signed_dollars(cents)}</span>
    }
    else => <span class="amount">{words.dollars(row.charge.total())}</span>
  }
}

view Share(row: Row) {
  percent = percent_of(row.charge.total(), state.figures.bill.total, places: 1)

  <span class="share">
    <span>"{percent.to_fixed(1)}%"</span>
    <span>
      if row.role is :team(team) {
        <i class="team-{color_of(team)}" style.width="{percent}%"></i>
      }
      if row.role is :idle { <i class="idle" style.width="{percent}%"></i> }
    </span>
  </span>
}

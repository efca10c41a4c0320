// The monthly bill by team, with idle capacity shown apart.
import icons { Icon }
import extra/data_table { Column, column }
import ../rules/busy_hours { busy_percent }
import ../rules/schedule
import ../state
import ../statement { Entry }
import ../words
import ./parts { TeamName, color_of, percent_of }

pub view TeamBill() {
  live columns = bill_columns()
  live one_page = data_table.Query { page_size: state.bill_entries.size }
  live table = data_table.table(state.bill_entries, entry => entry.id(), @columns, @one_page)

  <section id="bill" class="panel" aria-label="Monthly bill">
    <header>
      <hgroup>
        <h2>"Monthly bill"</h2>
        if schedule.varies(state.sheet) {
          <p id="typed-figures">
            "Growth, seasons and starts count only in "
            <a href="#plan">"the year's plan"</a>
            ". This bill, its CSV and the rest of the page price the typed figures with everything running."
          </p>
        }
        <p id="rates">{describe_rates()}</p>
        <p id="busy-hours">{describe_busy_hours()}</p>
      </hgroup>
      <button class="screen-only" on.click={Window.print()}>
        <Icon name={icons.printer}/>"Print"
      </button>
    </header>
    <data_table.Table table={@table} label="Charges by team">
      view cell(entry, field) { <Cell entry={entry} field={field}/> }
    </data_table.Table>
  </section>
}

fn bill_columns() -> List<Column> {
  var columns: List<Column> = [
    column("name", "Charged to", sortable: false),
    column("share", "Share of the bill", cell_class: "wide-only", has_data: false),
    column("storage", "Storage", numeric: true, has_data: false),
    column("traffic", "Traffic", numeric: true, has_data: false),
    column("total", "A month", numeric: true, cell_class: "card-top", has_data: false),
  ]
  if state.proposal is not none {
    columns.push(column("change", "Proposal adds", numeric: true, has_data: false))
  }

  columns
}

fn describe_rates() -> Text {
  (cluster, per_server) = (state.sheet.cluster, state.figures.bill.per_server)
  disk =
    "{words.dollars(per_server.storage)} for the {words.bytes(cluster.usable_disk())} it may hold"
  traffic = "{words.dollars(per_server.traffic)} for the {words.speed(cluster.usable_traffic())} it may carry"
  "A server costs {disk}, and {traffic}. Teams pay for what they store, and for their traffic in the busy hours."
}

fn describe_busy_hours() -> Text {
  var hours = List<Text>()
  for hour, weight in state.figures.bill.weights {
    if weight > 0 { hours.push(words.weighted_hour(hour, weight)) }
  }

  if hours.is_empty() { return "There's no traffic, so there are no busy hours." }
  named = if hours.size == 1 {
    "The only busy hour, with its weight, is {hours[0]}."
  } else {
    "The busy hours, with their weights, are {words.list(hours)}."
  }

  "{named} An hour weighs 1 for each point that its traffic is above {busy_percent}% of the busiest hour's, and each stream and reader is charged for the weighted average of its own traffic."
}

view Cell(entry: Entry, field: Str) {
  match field {
    "name" => match entry.role {
      :team(team) => <TeamName team={team} name={entry.name}/>
      :idle => <span class="team-name idle">{entry.name}</span>
      :subtotal => <span class="subtotal">{entry.name}</span>
      :total => <span class="grand-total">{entry.name}</span>
    }
    "share" => <Share entry={entry}/>
    "storage" => "{words.dollars(entry.charge.storage)}"
    "traffic" => "{words.dollars(entry.charge.traffic)}"
    "change" => <span class="change">{words.dollars_change(entry.change)}</span>
    else => <span class="amount">{words.dollars(entry.charge.total())}</span>
  }
}

view Share(entry: Entry) {
  percent = percent_of(entry.charge.total(), state.figures.bill.total, places: 1)

  <span class="share">
    <span>"{percent.to_fixed(1)}%"</span>
    <span>
      if entry.role is :team(team) {
        <i class="team-{color_of(team)}" style.width="{percent}%"></i>
      }
      if entry.role is :idle { <i class="idle" style.width="{percent}%"></i> }
    </span>
  </span>
}

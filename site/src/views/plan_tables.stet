// The plan's figures. The teams have tables of their own, with a row each, since there may be 500.
import fields
import extra/data_table { Column, column }
import ../plan_statement { Period }
import ../state
import ../words
import ./parts { TeamName }

const many_teams = 50

pub view PlanTables(periods: List<Period>) {
  <MonthTable periods={periods}/>
  <h3>"Each team's charge"</h3>

  // Thirteen columns of dollars wouldn't fit across a sheet of paper.
  <TeamTable label="Charges by team, in the first six months" periods={periods[..6]}/>
  <TeamTable label="Charges by team, in the last six months and the year" periods={periods[6..]}/>
}

fn number_column(field: Str, label: Str) -> Column {
  column(field, label, numeric: true, has_data: false)
}

view MonthTable(periods: List<Period>) {
  live columns = month_columns(periods)
  live table = data_table.table(periods, period => period.name, @columns)

  <data_table.Table id="plan-months" class="pin-first" table={@table} label="The plan by month">
    view cell(period, field) { <MonthCell period={period} field={field}/> }
  </data_table.Table>
}

fn month_columns(periods: [Period]) -> List<Column> {
  var columns: List<Column> = [
    column("name", "Month", sortable: false),
    number_column("servers", "Servers"),
    column("cause", "What sets the count", has_data: false),
    number_column("stored", "Storage"),
    number_column("teams", "Team charges"),
    number_column("idle", "Idle capacity"),
    column("bill", "Bill", numeric: true, cell_class: "card-top", has_data: false),
  ]
  if plan_statement.shows_proposal(periods) { columns.push(number_column("adds", "Proposal adds")) }

  columns
}

view MonthCell(period: Period, field: Str) {
  match field {
    "name" => <span class="period" class.year={period.capacity is none}>{period.name}</span>
    "servers" => if period.capacity is some(capacity) { "{words.count(capacity.servers)}" }
    "cause" => if period.capacity is some(capacity) { "{capacity.cause}" }
    "stored" => if period.capacity is some(capacity) { "{words.bytes(capacity.stored)}" }
    "teams" => "{words.dollars(period.teams.sum())}"
    "idle" => "{words.dollars(period.idle)}"
    "adds" => if period.proposal_adds is some(cents) {
      <span class="adds">{words.signed_dollars(cents)}</span>
    }
    else => "{words.dollars(period.bill)}"
  }
}

// `charges` are already written out, so that a cell is only drawn again if its amount changes.
data TeamRow { team: Size, name: Text, charges: List<Text> }

TeamRow is fields.Fields

// A period's column has its position for a field.
view TeamTable(label: Str, periods: List<Period>) {
  live columns = [column("name", "Team", sortable: false)]
    + List.filled_by(periods.size, at => number_column("{at}", periods[at].name))
  live rows = List.filled_by(state.sheet.teams.size, team => TeamRow {
    team,
    name: state.sheet.teams[team],
    charges: periods.map(period => words.dollars(period.teams[team])),
  })

  live one_page = data_table.Query { page_size: @rows.size }
  live table = data_table.table(@rows, row => "{row.team}", @columns, @one_page)

  <data_table.Table
    class="pin-first plan-teams"
    class.long={@rows.size > many_teams}
    table={@table}
    label={label}
  >
    view cell(row, field) {
      if field.to_int() is some(at) {
        "{row.charges[at]}"
      } else {
        <span class="team"><TeamName team={row.team} name={row.name}/></span>
      }
    }
  </data_table.Table>
}

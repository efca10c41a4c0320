// The monthly bill as the rows that are printed.
import fields
import ./rules/bill { Bill, Charge }
import ./rules/flow { Name }

pub type Role = team(Size) | idle | subtotal | total

// `proposal_adds` is in cents. It's none if nothing is proposed, and 0 if a proposal adds nothing.
pub data Row { name: Text, role: Role, charge: Charge, proposal_adds: i128? = none }

pub Row is fields.Fields

// Each team has a row under its own name, and the five rows below them come from the same bill.
spec fn lists(rows: [Row], teams: [Name], bill: Bill) -> Bool {
  count = bill.teams.size
  rows.size == count + 5
    and (every team, charge in bill.teams {
      rows[team].role == :team(team)
        and rows[team].name == teams.get(team)
        and rows[team].charge == charge
    })
    and rows[count].charge == bill.charged()
    and rows[count + 1].charge == bill.spares
    and rows[count + 2].charge == bill.unused
    and rows[count + 3].charge == bill.idle()
    and rows[count + 4].charge == bill.whole()
}

// `today` is the bill without the proposal, or none if nothing is proposed.
pub fn bill_rows(teams: [Name], bill: Bill, today: Bill?) -> List<Row> {
  claim lists(result, teams, bill)

  // What's printed adds up: the rows of teams and of idle capacity come to the bill.
  claim result.sum(row => if row.role is :team(_) | :idle {
    row.charge.storage + row.charge.traffic
  } else {
    0
  }) == bill.total

  var rows = rows_of(teams, bill)
  for at, earlier in rows_of(teams, today else return rows) {
    rows[at].proposal_adds = rows[at].charge.total() - earlier.charge.total()
  }

  rows
}

pub fn shows_proposal(rows: [Row]) -> Bool { rows.any(row => row.proposal_adds is not none) }

fn rows_of(teams: [Name], bill: Bill) -> List<Row> {
  var rows = List<Row>()
  for team, charge in bill.teams {
    rows.push(Row { name: teams[team], role: :team(team), charge })
  }

  rows + [
    Row { name: "Team charges", role: :subtotal, charge: bill.charged() },
    Row { name: "Spare servers", role: :idle, charge: bill.spares },
    Row { name: "Unused room", role: :idle, charge: bill.unused },
    Row { name: "Idle capacity", role: :subtotal, charge: bill.idle() },
    Row { name: "Monthly bill", role: :total, charge: bill.whole() },
  ]
}

// A team may have the same name as one of the other rows.
pub fn Row.id(self) -> Text {
  if @role is :team(team) { "{team}" } else { @name }
}

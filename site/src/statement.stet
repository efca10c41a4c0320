// The monthly bill as the rows that are printed.
import fields
import ./rules/bill { Bill, Charge }
import ./rules/flow { Name }

pub type Role = team(Size) | idle | subtotal | total

// `change` is how many cents the proposal adds to the charge.
pub data Entry { name: Text, role: Role, charge: Charge, change: i128 = 0 }

pub Entry is fields.Fields

// `today` is the bill without the proposal, if there is one.
pub fn entries(teams: [Name], bill: Bill, today: Bill?) -> List<Entry> {
  var rows = rows_of(teams, bill)
  for at, earlier in rows_of(teams, today else return rows) {
    rows[at].change = rows[at].charge.total() - earlier.charge.total()
  }

  rows
}

fn rows_of(teams: [Name], bill: Bill) -> List<Entry> {
  var rows = List<Entry>()
  for team, charge in bill.teams {
    rows.push(Entry { name: teams[team], role: :team(team), charge })
  }

  rows + [
    Entry { name: "Team charges", role: :subtotal, charge: bill.charged() },
    Entry { name: "Spare servers", role: :idle, charge: bill.spares },
    Entry { name: "Unused room", role: :idle, charge: bill.unused },
    Entry { name: "Idle capacity", role: :subtotal, charge: bill.idle() },
    Entry { name: "Monthly bill", role: :total, charge: bill.whole() },
  ]
}

// A team may have the same name as one of the other rows.
pub fn Entry.id(self) -> Text {
  if @role is :team(team) { "{team}" } else { @name }
}

// The monthly bill as the rows that are printed.
import fields
import ./rules/bill { Bill, Charge }
import ./rules/flow { Name }

pub type Role = team(Size) | idle | subtotal | total

// `change` is how many cents the proposal adds to the charge.
pub data Entry { name: Text, role: Role, charge: Charge, change: i128 = 0 }

pub Entry is fields.Fields

// Each team has a row under its own name, and the five rows below them come from the same bill.
spec fn lists(rows: [Entry], teams: [Name], bill: Bill) -> Bool {
  count = bill.teams.size
  rows.size == count + 5
    and (every team, charge in bill.teams {
      rows[team].role == :team(team)
        and rows[team].name == teams.get(team)
        and rows[team].charge == charge
    })
    and rows[count].charge == bill.charged()
    and rows[count + 1].charge == bill.spares
    and rows[count + 2].charge == bill.unused
    and rows[count + 3].charge == bill.idle()
    and rows[count + 4].charge == bill.whole()
}

// `today` is the bill without the proposal, if there is one.
pub fn entries(teams: [Name], bill: Bill, today: Bill?) -> List<Entry> {
  claim lists(result, teams, bill)

  // What's printed adds up: the rows of teams and of idle capacity come to the bill.
  claim result.sum(row => if row.role is :team(_) | :idle {
    row.charge.storage + row.charge.traffic
  } else {
    0
  }) == bill.total

  var rows = rows_of(teams, bill)
  for at, earlier in rows_of(teams, today else return rows) {
    rows[at].change = rows[at].charge.total() - earlier.charge.total()
  }

  rows
}

fn rows_of(teams: [Name], bill: Bill) -> List<Entry> {
  var rows = List<Entry>()
  for team, charge in bill.teams {
    rows.push(Entry { name: teams[team], role: :team(team), charge })
  }

  rows + [
    Entry { name: "Team charges", role: :subtotal, charge: bill.charged() },
    Entry { name: "Spare servers", role: :idle, charge: bill.spares },
    Entry { name: "Unused room", role: :idle, charge: bill.unused },
    Entry { name: "Idle capacity", role: :subtotal, charge: bill.idle() },
    Entry { name: "Monthly bill", role: :total, charge: bill.whole() },
  ]
}

// A team may have the same name as one of the other rows.
pub fn Entry.id(self) -> Text {
  if @role is :team(team) { "{team}" } else { @name }
}

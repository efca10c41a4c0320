// The year's plan as the rows that are printed: one for each month, and then one for the year.
import fields
import ./rules/plan { Costs, Plan, PlannedMonth }
import ./rules/units { Bytes, Cents, Servers }

pub data Capacity { servers: Servers, cause: Text, stored: Bytes }

// The year has no `capacity`. `change` is how many cents the proposal adds to the bill.
pub data Period {
  name: Text,
  capacity: Capacity?,
  teams: List<Cents>,
  idle: Cents,
  bill: Cents,
  change: i128,
}

pub Period is fields.Fields

fn Period.of(name: Text, capacity: Capacity?, costs: Costs, without: Costs) -> Period {
  Period {
    name,
    capacity,
    teams: costs.teams,
    idle: costs.idle,
    bill: costs.bill,
    change: costs.bill - without.bill,
  }
}

spec fn lists(row: Period, costs: Costs, without: Costs) -> Bool {
  row.teams == costs.teams
    and row.idle == costs.idle
    and row.bill == costs.bill
    and row.change == costs.bill - without.bill
}

// `without` is the plan without the proposal, or the same plan if there's none.
pub fn periods(plan: Plan, without: Plan) -> List<Period> {
  claim result.size == plan.months.size + 1
  claim every place, month in plan.months {
    lists(result[place], month.costs, without.months[place].costs)
      and result[place].capacity?.servers == month.servers
      and result[place].capacity?.stored == month.needs.demand.stored
  }

  claim lists(result[plan.months.size], plan.year, without.year)

  var rows = List<Period>()
  for place, month in plan.months {
    rows.push(
      Period.of(month.month.label, capacity_of(month), month.costs, without.months[place].costs)
    )
  }

  rows + [Period.of("Year", none, plan.year, without.year)]
}

fn capacity_of(month: PlannedMonth) -> Capacity {
  Capacity { servers: month.servers, cause: cause_of(month), stored: month.needs.demand.stored }
}

fn cause_of(month: PlannedMonth) -> Text {
  if month.servers > month.needs.sizing.total { return "Kept from earlier" }
  match month.needs.sizing.limit() {
    :disk => "Disk space"
    :traffic => "Busiest hour"
    :both => "Disk and busiest hour"
    :copies => "Copies"
    :nothing => "Spares only"
  }
}

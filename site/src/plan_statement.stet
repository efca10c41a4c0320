// The year's plan as the rows that are printed: one for each month, and then one for the year.
import fields
import ./rules/plan { Costs, Plan, PlannedMonth }
import ./rules/units { Bytes, Cents, Servers }

pub data Capacity { servers: Servers, cause: Text, stored: Bytes }

// The year has no `capacity`.
pub data Period { name: Text, capacity: Capacity?, teams: List<Cents>, idle: Cents, bill: Cents }

pub Period is fields.Fields

fn Period.of(name: Text, capacity: Capacity?, costs: Costs) -> Period {
  Period { name, capacity, teams: costs.teams, idle: costs.idle, bill: costs.bill }
}

pub fn periods(plan: Plan) -> List<Period> {
  months = plan.months.map(month => Period.of(month.month.label, capacity_of(month), month.costs))
  months + [Period.of("Year", none, plan.year)]
}

fn capacity_of(month: PlannedMonth) -> Capacity {
  Capacity { servers: month.servers, cause: cause_of(month), stored: month.needs.demand.stored }
}

fn cause_of(month: PlannedMonth) -> Text {
  if month.servers > month.needs.sizing.total { return "Kept from earlier" }
  match month.needs.sizing.limit() {
    :disk => "Disk space"
    :traffic => "Busiest hour"
    :both => "Disk and busiest hour"
    :copies => "Copies"
    :nothing => "Spares only"
  }
}

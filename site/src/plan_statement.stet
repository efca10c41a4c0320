// The year's plan as the rows that are printed: one for each month, and then one for the year.
import fields
import ./rules/plan { Costs, Plan, PlannedMonth }
import ./rules/units { Bytes, Cents, Servers }

pub data Capacity { servers: Servers, cause: Text, stored: Bytes }

// The year has no `capacity`. `proposal_adds` is in cents, and is none if nothing is proposed.
pub data Period {
  name: Text,
  capacity: Capacity?,
  teams: List<Cents>,
  idle: Cents,
  bill: Cents,
  proposal_adds: i128?,
}

pub Period is fields.Fields

fn Period.of(name: Text, capacity: Capacity?, costs: Costs, todays_bill: Cents?) -> Period {
  Period {
    name,
    capacity,
    teams: costs.teams,
    idle: costs.idle,
    bill: costs.bill,
    proposal_adds: todays_bill.map(cents => costs.bill - cents),
  }
}

spec fn lists(row: Period, costs: Costs, today: Costs?) -> Bool {
  row.teams == costs.teams and row.idle == costs.idle and row.bill == costs.bill and match today {
    some(without) => row.proposal_adds == costs.bill - without.bill
    none => row.proposal_adds is none
  }
}

// `today` is the plan without the proposal, or none if nothing is proposed.
pub fn periods(plan: Plan, today: Plan?) -> List<Period> {
  claim result.size == plan.months.size + 1
  claim every place, month in plan.months {
    lists(result[place], month.costs, today?.months[place].costs)
      and result[place].capacity?.servers == month.servers
      and result[place].capacity?.stored == month.needs.demand.stored
  }

  claim lists(result[plan.months.size], plan.year, today?.year)

  var rows = List<Period>()
  for place, month in plan.months {
    todays_bill = today?.months[place].costs.bill
    rows.push(Period.of(month.month.label, capacity_of(month), month.costs, todays_bill))
  }

  rows + [Period.of("Year", none, plan.year, today?.year.bill)]
}

pub fn shows_proposal(periods: [Period]) -> Bool {
  periods.any(period => period.proposal_adds is not none)
}

fn capacity_of(month: PlannedMonth) -> Capacity {
  Capacity { servers: month.servers, cause: cause_of(month), stored: month.needs.demand.stored }
}

fn cause_of(month: PlannedMonth) -> Text {
  if month.servers > month.needs.sizing.total { return "Kept from earlier" }
  match month.needs.sizing.limit() {
    :disk => "Disk space"
    :traffic => "Busiest hour"
    :both => "Disk and busiest hour"
    :copies => "Copies"
    :nothing => "Spares only"
  }
}

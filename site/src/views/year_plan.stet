// The twelve-month plan, with the settings that belong to it as a whole.
import ../rules/calendar { Month }
import ../rules/profile { max_rate }
import ../rules/schedule
import ../selection
import ../state { change }
import ../words
import ./inputs { Switch }
import ./plan_chart { PlanChart }
import ./plan_tables { PlanTables }

const max_named = 3

pub view YearPlan() {
  first = state.sheet.first_month

  <section id="plan" class="panel" aria-label="The year's plan">
    <header>
      <hgroup>
        <h2>"The year's plan"</h2>
        <p id="plan-span">
          "{first.label} to {first.after(11).label}, in months of 30 days."
          if state.sheet.keeps_servers { " Servers are kept once added." }
          <span class="screen-only">
            " Pick a stream or a reader on the map to set its start, or a feed's growth and season."
          </span>
        </p>
      </hgroup>
    </header>
    <div class="settings screen-only">
      <label>
        "First month"
        <select value={first} on.change={change(it => it.first_month = value)}>
          for month in Month.all { <option value={month.name}>{month.label}</option> }
        </select>
      </label>
      <Switch
        label="Keep servers once added"
        is_on={state.sheet.keeps_servers}
        on.flip={change(it => it.keeps_servers = value)}
      />
    </div>
    <LateStarts/>
    if state.plan is some(plan) { <PlanChart plan={plan}/> }
    if state.plan_periods is some(periods) { <PlanTables periods={periods}/> } else { <TooHigh/> }
  </section>
}

// A start is a calendar month, so one that has passed counts as next year's.
view LateStarts() {
  months = schedule.late_starts(state.starts)

  if months.is_empty() { return }

  <div id="plan-late" class="alert">
    <ul>
      for late in months key late.place {
        month = state.sheet.first_month.after(late.place)
        <li>"Not running until {month.label}: {name_some(late.positions)}."</li>
      }
    </ul>
    <p class="screen-only">"Choose “Already running” for any that has started."</p>
  </div>
}

fn name_some(positions: [Size]) -> Text {
  shown = min(positions.size, max_named)
  var parts: List<Text> = positions[..shown].map(at => state.sheet.flows[at].name)
  if positions.size > shown {
    parts.push((positions.size - shown).with_noun("other", "others"))
  }

  words.list(parts)
}

view TooHigh() {
  excess = schedule.first_excess(state.sheet) else return
  feed = state.sheet.flows[excess.at]

  <div id="plan-excess" class="alert warning" role="alert">
    <p>
      "In {state.sheet.first_month.after(excess.place).label}, "
      <button class="link" on.click={selection.select(feed.id)}>{feed.name}</button>
      " would peak at more than {words.count(max_rate)} messages an hour, so the plan has no figures. Lower its peak, growth or season."
    </p>
  </div>
}

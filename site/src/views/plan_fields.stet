// A flow's settings that only the year's plan reads.
import ../rules/calendar { Month }
import ../rules/flow { Feed, Flow, SeasonPercent, max_growth, max_season, min_growth }
import ../rules/schedule { chosen_start }
import ../selection { update }
import ../state
import ./inputs { CountField, DecimalField }

pub view PlanFields(flow: Flow, at: Size) {
  <h3>"In the year's plan"</h3>
  <label>
    "Starts"
    <select id="flow-start" value={flow.start} on.change={update(Flow { ..flow, start: value })}>
      <option value="">"Already running"</option>
      for place in 0..12 {
        month = state.sheet.first_month.after(place)
        <option value={month.name}>{month.label}</option>
      }
    </select>
  </label>

  first = state.sheet.first_month

  if state.starts.get(at) is some(start) and start > chosen_start(flow, first) {
    <small id="waiting">"It waits for {first.after(start).label}, when its source starts."</small>
  }
  if flow.kind is :feed(feed) {
    <GrowthFields feed={feed} on.edit={update(Flow { ..flow, kind: :feed(value) })}/>
  }
}

view GrowthFields(feed: Feed, on.edit: Feed) {
  fn set_season(month: Month, percent: SeasonPercent) {
    var season = feed.season
    season[Int(month)] = percent
    on.edit(Feed { ..feed, season })
  }

  <DecimalField
    label="Growth a month"
    amount={feed.growth}
    least={min_growth}
    most={max_growth}
    unit="%"
    on.enter={on.edit(Feed { ..feed, growth: value })}
  />
  <small id="season-hint">"Its season: how much of its usual rate it sends in each month."</small>
  <div class="season" role="group" aria-labelledby="season-hint">
    for month in Month.all {
      <CountField
        label={month.label}
        count={feed.season[Int(month)]}
        least={0}
        most={max_season}
        unit="%"
        on.enter={set_season(month, value)}
      />
    }
  </div>
}

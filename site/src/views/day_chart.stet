// The cluster's traffic in each hour, stacked by team and measured in servers.
import ../rules/capacity { servers_for }
import ../rules/units { Hour, Servers }
import ../state
import ../words
import ./parts { HourAxis, TeamName, color_of, percent_of }

const max_grid_lines = 4

live demand = state.figures.demand
live needed = state.figures.sizing.for_traffic
live each_carries = state.sheet.cluster.usable_traffic()

pub view DayChart() {
  var pointed: Hour? = none
  live shown = @pointed else @demand.busiest_hour

  fn step(hours: Int) { @pointed = (@shown + hours).floor_mod(24) }

  <section class="panel screen-only" aria-label="Traffic by the hour">
    <header>
      <hgroup>
        <h2>"Traffic by the hour"</h2>
        <p id="peaks">{describe_peaks()}</p>
      </hgroup>
    </header>
    <div class="chart" hidden={@demand.peak() == 0}>
      <div
        class="plot"
        role="group"
        aria-label="Hours of the day, which the left and right arrows step through"
        tabindex="0"
        on.keydown.left.prevent={step(-1)}
        on.keydown.right.prevent={step(1)}
        on.blur={@pointed = none}
        on.pointerleave={if not event.touch { @pointed = none }}
      >
        for servers in grid_lines(@needed) key "{servers}" {
          <div class="grid-line" style.bottom="{percent_of(servers, @needed)}%">
            <span>
              "{words.servers(servers)} "<small>{words.speed(servers * @each_carries)}</small>
            </span>
          </div>
        }
        for hour in 0..24 {
          <Column hour={hour} class.shown={hour == @shown} on.pointerenter={@pointed = hour}/>
        }
      </div>
      <HourAxis/>
    </div>
    if @demand.peak() > 0 {
      <Readout hour={@shown} aria-live={if @pointed is none { "off" } else { "polite" }}/>
    }
  </section>
}

fn describe_peaks() -> Text {
  if @demand.peak() == 0 { return "There's no traffic yet." }
  peak = "Added hour by hour, traffic peaks at {words.speed(@demand.peak())} at {words.clock(@demand.busiest_hour)}."
  at_once = state.figures.sum_of_peaks()
  if at_once == @demand.peak() { return peak }
  servers = words.servers(servers_for(at_once, @each_carries))
  "{peak} If everything peaked at once, it would be {words.speed(at_once)} and fill {servers}."
}

// The lines count down from the top, so that the number of servers needed always has one.
fn grid_lines(top: Servers) -> List<Servers> {
  step = (top + max_grid_lines - 1) / max_grid_lines
  var lines = List<Servers>()
  for line in 0..max_grid_lines {
    if top > step * line { lines.push(top - step * line) }
  }

  lines
}

view Column(hour: Hour, ...div) {
  <div
    class="hour"
    role="img"
    aria-label="{words.clock(hour)}, {words.speed(@demand.traffic[hour])}"
    ...
  >
    for team, bytes in state.figures.traffic_by_team(hour) key team {
      <span
        class="team-{color_of(team)}"
        style.height="{percent_of(bytes, @needed * @each_carries)}%"
      ></span>
    }
    if hour == @demand.busiest_hour and @demand.peak() > 0 { <b>"Busiest"</b> }
  </div>
}

view Readout(hour: Hour, ...p) {
  <p class="legend readout" ...>
    <strong>"{words.clock(hour)} · {words.speed(@demand.traffic[hour])}"</strong>
    for team, bytes in state.figures.traffic_by_team(hour) key team {
      <TeamName team={team} name="{state.sheet.teams[team]} {words.speed(bytes)}"/>
    }
  </p>
}

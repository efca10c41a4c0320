// The answer: how many servers there are, and what sets that number.
import ../rules/estimate { Estimate }
import ../rules/units { Bytes, Servers }
import ../state
import ../words
import ./parts { Legend, color_of, percent_of }

// With more servers than this, they're drawn as two blocks.
const max_servers_drawn = 32

pub view Verdict() {
  live demand = state.figures.demand
  live sizing = state.figures.sizing

  <section class="panel verdict" aria-label="Server count">
    <h2>
      <span id="servers">{words.servers(@sizing.total)}</span>
      " "
      <span id="monthly-cost">"{words.dollars(state.figures.bill.total)} a month"</span>
    </h2>
    (cause, detail) = explain(state.figures)
    <p id="reason"><strong>{cause}</strong>" {detail}"</p>
    <div class="rack">
      <div class="rack-label">
        <b>"Servers"</b>
        <small>
          "{words.count(@sizing.working)} working + {words.count(state.sheet.cluster.spares)} spare"
        </small>
      </div>
      <div class="units" aria-hidden="true">
        <Units count={@sizing.working} is_spare={false}/>
        <Units count={state.sheet.cluster.spares} is_spare={true}/>
      </div>
      <Gauge
        label="Disk space"
        amount={words.bytes(@demand.stored)}
        by_team={state.figures.stored_by_team()}
        each_offers={state.sheet.cluster.usable_disk()}
        is_limit={@sizing.limit() is :disk | :both}
      />
      <Gauge
        label="Busiest hour"
        amount={words.speed(@demand.peak())}
        by_team={state.figures.traffic_by_team(@demand.busiest_hour)}
        each_offers={state.sheet.cluster.usable_traffic()}
        is_limit={@sizing.limit() is :traffic | :both}
      />
    </div>
    <Legend/>
    <a class="to-settings screen-only" href="#server-settings">"Change the servers or the teams"</a>
  </section>
}

fn explain(figures: Estimate) -> (Text, Text) {
  sizing = figures.sizing
  (needed, hour) = (words.servers(sizing.working), words.clock(figures.demand.busiest_hour))
  match sizing.limit() {
    :disk => (
      "Disk space sets the count.",
      "It needs {needed}, and the busiest hour, {hour}, needs {words.count(sizing.for_traffic)}.",
    )
    :traffic => (
      "The busiest hour sets the count.",
      "Traffic at {hour} needs {needed}, and disk space needs {words.count(sizing.for_disk)}.",
    )
    :both => ("Disk space and the busiest hour both set the count.", "Each needs {needed}.")
    :copies => (
      "The copies set the count.",
      "The load would fit on fewer, but a stream with {figures.demand.most_copies.with_noun("copy", "copies")} needs {needed}.",
    )
    :nothing => ("There's nothing to carry yet.", "Any servers here are spares.")
  }
}

view Units(count: Servers, is_spare: Bool) {
  total = state.figures.sizing.total

  if total <= max_servers_drawn {
    for _unit in 0..Int(count) {
      <span class="unit" class.spare={is_spare} style.width="{percent_of(1, total)}%"></span>
    }
  } else if count > 0 {
    <span class="unit many" class.spare={is_spare} style.width="{percent_of(count, total)}%"></span>
  }
}

// A bar that reaches as far along the row of servers as the load fills them.
view Gauge(label: Str, amount: Str, by_team: [Bytes], each_offers: Bytes, is_limit: Bool) {
  sizing = state.figures.sizing

  <div class="rack-label" class.is-limit={is_limit}>
    <b>{label}</b>
    <small>"{amount} fills {words.servers_worth(by_team.sum(), each_offers)} servers"</small>
  </div>
  <div class="gauge" aria-hidden="true" style.width="{percent_of(sizing.working, sizing.total)}%">
    for team, used in by_team key team {
      <span
        class="team-{color_of(team)}"
        style.width="{percent_of(used, each_offers * sizing.working)}%"
      ></span>
    }
  </div>
}

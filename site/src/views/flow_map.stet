// A diagram of the flows, in which messages run from left to right.
import icons { Icon }
import ../map_layout { Layout, Link, Spot }
import ../selection
import ../state
import ../words
import ./parts { KindIcon, color_of }

// Heights are in pixels. Widths are in hundredths of a column, since the map stretches to fit.
const row_height = 70.0
const column_width = 100
const card_width = 82
const widest_ribbon = 26.0

live layout = Layout.of(state.sheet.flows)
live map_width = (max(@layout.columns, 3) - 1) * column_width + card_width
live map_height = F64(@layout.rows) * row_height
live most_daily_bytes = state.figures.loads.map(load => load.daily_bytes).max() else 0

pub view FlowMap() {
  <section class="panel screen-only" aria-label="Streams and readers">
    <header>
      <hgroup>
        <h2>"Streams and readers"</h2>
        <p>
          "Pick one to edit it, or to add a filter or a reader."
          <span class="wide-only">" A wider ribbon comes from a bigger stream."</span>
        </p>
      </hgroup>
      <button on.click={selection.add_feed()}><Icon name={icons.plus}/>"Add a feed"</button>
    </header>
    if state.sheet.flows.is_empty() {
      <p class="empty">
        "Start with a feed, such as parcel scans. Then add the filters and readers that depend on it."
      </p>
    } else {
      <Diagram/>
    }
  </section>
}

view Diagram() {
  <div class="map-frame">
    <div class="map" style.height="{@map_height}px" style.min-width="{@map_width * 5 / 2}px">
      <svg viewBox="0 0 {@map_width} {@map_height}" preserveAspectRatio="none" aria-hidden="true">
        for link in @layout.links key link.target.at { <Ribbon link={link}/> }
      </svg>
      for spot in @layout.spots key state.sheet.flows[spot.at].id { <Card spot={spot}/> }
    </div>
  </div>
}

fn curve(link: Link) -> Text {
  (left, right) =
    (link.source.column * column_width + card_width, link.target.column * column_width)
  (start, end) = ((link.source.row + 0.5) * row_height, (link.target.row + 0.5) * row_height)
  middle = (left + right) / 2
  "M{left} {start} C{middle} {start} {middle} {end} {right} {end}"
}

view Ribbon(link: Link) {
  source = state.figures.loads.get(link.source.at) else return
  share = F64(source.daily_bytes) / F64(max(@most_daily_bytes, 1))

  <g class="team-{color_of(source.team)}">
    <path class="ribbon" d={curve(link)} stroke-width={max((share * widest_ribbon).round(), 3.0)}/>
    <path class="messages" d={curve(link)}/>
  </g>
}

view Card(spot: Spot) {
  flow = state.sheet.flows.get(spot.at) else return

  <button
    id="flow-{flow.id}"
    class="plain flow-card team-{color_of(flow.team)}"
    class.proposed={state.is_in_proposal(flow.id)}
    aria-current={selection.position == spot.at}
    data-tip="{flow.name} · {state.sheet.teams[flow.team]}"
    on.click={selection.select(flow.id)}
    style.--depth={spot.column}
    style.left="{F64(spot.column * column_width * 100) / F64(@map_width)}%"
    style.width="{F64(card_width * 100) / F64(@map_width)}%"
    style.top="{(spot.row + 0.5) * row_height}px"
  >
    <KindIcon kind={flow.kind}/>
    <b>{flow.name}</b>
    <span class="charge">{words.dollars(state.figures.bill.lines[spot.at].charge.total())}</span>
    <small>{words.summary(flow.kind)}</small>
    if state.is_in_proposal(flow.id) { <span class="tag">"Proposed"</span> }
  </button>
}

// The parts of the editor that try out a change before the person makes it.
import icons { Icon }
import widgets/toasts
import ../rules/flow { Batch, Feed, Flow, Reader }
import ../rules/what_if
import ../selection
import ../state
import ../words

table Scale | label: Str | percent: Size {
  half      | "Half"     | 50
  double    | "Twice"    | 200
  fivefold  | "5 times"  | 500
}

pub view ScaledPeaks(flow: Flow, feed: Feed) {
  <h3>"If it sent less, or more"</h3>
  <dl class="scaled">
    for scale in Scale.all {
      servers = what_if.servers_at(state.sheet, flow, feed, scale.percent) else continue
      extra_servers = servers - state.figures.sizing.total
      <div>
        <dt>{scale.label}</dt>
        <dd>{words.servers(servers)}</dd>
        <dd>{words.signed_dollars(extra_servers * state.sheet.cluster.server_price())}</dd>
      </div>
    }
  </dl>
}

pub view BestStartButton(flow: Flow, reader: Reader, batch: Batch) {
  fn move() {
    start = what_if.best_start(state.sheet, flow, reader, batch)
    if start == batch.start {
      return toasts.show("No other start gives the cluster a lower peak.")
    }

    selection.update(Flow {
      ..flow,
      kind: :reader(Reader { ..reader, batch: Batch { ..batch, start } }),
    })
  }

  <button on.click={move()}><Icon name={icons.moon}/>"Find the best time to start"</button>
}

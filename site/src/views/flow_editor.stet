// Edits the selected flow. A choice takes effect at once, and typing when typing.stet says.
import icons { Icon }
import ../rules/flow { Flow }
import ../selection { update }
import ../state
import ../words
import ./advice { BestStartButton, ScaledPeaks }
import ./billing_fields { BillingFields }
import ./inputs { NameInput, Switch }
import ./kind_fields { KindFields }
import ./parts { KindIcon, color_of }
import ./plan_fields { PlanFields }

pub view FlowEditor(flow: Flow, at: Size) {
  <div id="editor" class="fields team-{color_of(flow.team)}" tabindex="-1">
    <header>
      <KindIcon kind={flow.kind}/>
      <h2>{words.kind_name(flow.kind)}</h2>
      <button class="ghost small" on.click={selection.remove(flow)}>
        <Icon name={icons.trash_2}/>"Remove"
      </button>
      <button class="small" on.click={selection.close()}>"Done"</button>
    </header>
    <Usage at={at} is_stream={flow.is_stream()}/>
    if flow.source() is some(source) and state.is_in_proposal(source) {
      <small>"This is proposed, because its source is."</small>
    } else {
      <Switch
        label="Only proposed"
        is_on={flow.is_proposed}
        on.flip={update(Flow { ..flow, is_proposed: value })}
      />
    }
    <label class="full">
      "Name"
      <NameInput id="flow-name" text={flow.name} on.rename={update(Flow { ..flow, name: value })}/>
    </label>
    <BillingFields flow={flow} at={at}/>
    <KindFields flow={flow}/>
    if flow.is_stream() {
      <h3>"What depends on it"</h3>
      <div class="row">
        <button on.click={selection.add_filter(flow)}>
          <Icon name={icons.funnel}/>"Add a filter"
        </button>
        <button on.click={selection.add_reader(flow)}>
          <Icon name={icons.eye}/>"Add a reader"
        </button>
      </div>
    }
    if flow.kind is :feed(feed) { <ScaledPeaks flow={flow} feed={feed}/> }
    if flow.kind is :reader(reader) and reader.batch is some(batch) {
      <BestStartButton flow={flow} reader={reader} batch={batch}/>
    }
    <PlanFields flow={flow} at={at}/>
  </div>
}

view Usage(at: Size, is_stream: Bool) {
  load = state.figures.loads.get(at) else return
  line = state.figures.bill.lines[at]
  charge = line.charge

  <dl class="usage">
    if is_stream {
      <dt>"Stores {words.bytes(load.stored)}, from {words.bytes(load.daily_bytes)} a day"</dt>
      <dd>{words.dollars(charge.storage)}</dd>
    }
    <dt>"Charged for {words.speed(line.charged_traffic)} in the busy hours"</dt>
    <dd>{words.dollars(charge.traffic)}</dd>
    <dt>"A month"</dt>
    <dd>{words.dollars(charge.total())}</dd>
  </dl>
}

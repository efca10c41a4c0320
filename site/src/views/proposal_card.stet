// Answers the question of what one more feed would cost.
import icons { Icon }
import ../rules/proposal { Proposal }
import ../selection
import ../state
import ../words

pub view ProposalCard() {
  if state.proposal is some(proposal) { <Comparison proposal={proposal}/> } else { <Invitation/> }
}

view Comparison(proposal: Proposal) {
  first = proposal.flows.first() else return

  <section id="proposal" class="panel" aria-label="Proposal">
    <h2>
      "What would "
      <button class="link" on.click={selection.select(first.id)}>{first.name}</button>
      if proposal.flows.size == 2 { " and {proposal.flows[1].name}" }
      if proposal.flows.size > 2 { " and {proposal.flows.size - 1} others" }
      " cost?"
    </h2>
    <div>
      <p class="answer">{words.signed_dollars(proposal.adds_to_bill)}<small>" a month"</small></p>
      <p class="effect">{describe_effect(proposal)}</p>
    </div>
    <dl>
      <dt>"The proposal's own charges"</dt>
      <dd>{words.signed_dollars(proposal.own_charges)}</dd>
      <dt>"Charges for everything else"</dt>
      <dd>{words.signed_dollars(proposal.adds_to_others)}</dd>
      <dt>"Idle capacity"</dt>
      <dd>{words.signed_dollars(proposal.adds_to_idle)}</dd>
    </dl>
    <footer>
      <small>"The page's figures include it."</small>
      <button class="small screen-only" on.click={state.change(sheet => sheet.approve_proposal())}>
        <Icon name={icons.check}/>"Approve"
      </button>
    </footer>
  </section>
}

fn describe_effect(proposal: Proposal) -> Text {
  (before, after) = (proposal.today.sizing.total, state.figures.sizing.total)
  servers = if before == after {
    "It fits on today's {words.servers(before)}."
  } else {
    "It takes the cluster from {words.count(before)} to {words.servers(after)}."
  }

  (old_hour, new_hour) = (proposal.today.demand.busiest_hour, state.figures.demand.busiest_hour)
  if old_hour == new_hour or proposal.today.demand.peak() == 0 { return servers }
  "{servers} The busiest hour moves from {words.clock(old_hour)} to {words.clock(new_hour)}."
}

view Invitation() {
  <section id="proposal" class="panel screen-only" aria-label="Proposal">
    <h2>"What would one more feed cost?"</h2>
    if state.figures.sizing.working > 0 { <p class="effect">{describe_room()}</p> }
    <p class="muted">
      "Propose a feed, or mark any stream or reader as proposed, to compare the bill with and without it."
    </p>
    <button class="primary" on.click={selection.add_feed(is_proposed: true)}>
      <Icon name={icons.plus}/>"Propose a feed"
    </button>
  </section>
}

fn describe_room() -> Text {
  working = state.figures.sizing.working
  disk = working * state.sheet.cluster.usable_disk() - state.figures.demand.stored
  traffic = working * state.sheet.cluster.usable_traffic() - state.figures.demand.peak()
  "There's room for {words.bytes(disk)} more, and for {words.speed(traffic)} more in the busiest hour."
}

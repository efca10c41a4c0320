// Who pays for a flow: the team that it's billed to, and any team that it's shared with.
import ../rules/flow { Flow, Sharing, max_part }
import ../selection { update }
import ../state
import ../words
import ./inputs { CountField }
import ./parts { TeamName }

pub view BillingFields(flow: Flow, at: Size) {
  <label>
    "Billed to"
    <select value={flow.team} on.change={update(flow.billed_to(value))}>
      for team, name in state.sheet.teams key team { <option value={team}>{name}</option> }
    </select>
  </label>
  <label>
    "Shared with"
    <select id="shared-with" value={flow.sharing?.team} on.change={update(flow.shared_with(value))}>
      <option value="">"Nobody"</option>
      for team, name in state.sheet.teams key team {
        if team != flow.team { <option value={team}>{name}</option> }
      }
    </select>
  </label>
  if flow.sharing is some(sharing) {
    <CountField
      label="Their part"
      count={sharing.percent}
      most={max_part}
      unit="%"
      on.enter={update(Flow { ..flow, sharing: Sharing { ..sharing, percent: value } })}
    />
    <Parts at={at}/>
  }
}

view Parts(at: Size) {
  line = state.figures.bill.lines.get(at) else return
  sharing = line.sharing else return
  (own, theirs) = line.parts()

  <dl id="parts">
    <Part team={line.team} percent={sharing.owner_percent()} cents={own.total()}/>
    <Part team={sharing.team} percent={sharing.percent} cents={theirs.total()}/>
  </dl>
}

view Part(team: Size, percent: Int, cents: i128) {
  <dt><TeamName team={team} name="{state.sheet.teams[team]} pays {percent}%"/></dt>
  <dd>"{words.dollars(cents)} a month"</dd>
}

// Small pieces that several views share.
import icons { Icon }
import ../rules/flow { Kind }
import ../state

// The style sheet has this many colors for teams. After that they repeat.
const color_count = 8

pub fn color_of(team: Size) -> Int { team % color_count }

pub fn percent_of(part: i128, whole: i128, places: Size = 2) -> F64 {
  if whole == 0 { return 0.0 }
  steps = F64(10.pow(places))
  (F64(part) / F64(whole) * 100.0 * steps).round() / steps
}

pub view TeamName(team: Size, name: Str) {
  <span class="team-name team-{color_of(team)}">{name}</span>
}

pub view Legend() {
  <p class="legend">
    for team, name in state.sheet.teams key team { <TeamName team={team} name={name}/> }
  </p>
}

pub view KindIcon(kind: Kind) {
  <span class="kind-icon">
    match kind {
      :feed(_) => <Icon name={icons.radio_tower}/>
      :filter(_) => <Icon name={icons.funnel}/>
      :reader(_) => <Icon name={icons.eye}/>
    }
  </span>
}

pub view HourAxis() {
  <div class="hour-axis" aria-hidden="true">
    for hour in 0..24 by 3 { <span>{hour.zero_pad(2)}</span> }
  </div>
}

// The document that a person edits. No change can leave a flow without its team or its source.
import json { Json }
import unicode
import ./calendar { Month }
import ./cluster { Cluster }
import ./flow { Flow, Name, Sharing, teams_exist }
import ./profile { Rate }

// Checking the links takes time that grows with the square of the number of flows, and a sheet may
// come from a stranger's file.
pub const max_flows = 500

// The page draws each team in every hour, so thousands would freeze it. This lets each flow have
// its own. It's checked where teams come in, and not by the type, so that no saved sheet is lost.
pub const max_teams = max_flows

pub type Sheet {
  pub title: Name,
  pub cluster: Cluster,
  pub first_month: Month = :january,
  pub keeps_servers: Bool = false,
  pub readonly teams: List<Name>,
  pub readonly flows: List<Flow>,
} where flows.size <= max_flows, "has too many flows"
  claim @teams.size > 0
  claim every flow in @flows { flow.team < @teams.size }
  claim every flow in @flows {
    if flow.sharing is some(sharing) { sharing.team < @teams.size }
  }
  // Since a source comes first, nothing can feed itself.
  claim every at, flow in @flows { can_follow(@flows[..at], flow) }

pub Sheet is Json

pub type Refusal =
  | full
  | no_such_source
  | no_such_team
  | name_taken
  | too_many_teams
  | team_in_use
  | team_shares
  | last_team

fn can_follow(earlier: [Flow], flow: Flow) -> Bool {
  earlier.all(other => other.id != flow.id) and has_source_among(earlier, flow)
}

fn has_source_among(flows: [Flow], flow: Flow) -> Bool {
  source = flow.source() else return true
  flows.any(other => other.id == source and other.is_stream())
}

// The type's claim shares `can_follow` with the code that checks an edit, so this spells it out.
pub proof fn links_are_sound(sheet: Sheet) {
  claim every at, flow in sheet.flows {
    every earlier in 0..at { sheet.flows[earlier].id != flow.id }
  }

  claim every at, flow in sheet.flows {
    match flow.kind {
      :feed(_) => flow.source() is none
      :filter(filter) =>
        flow.source() == filter.source and has_stream(sheet.flows[..at], filter.source)
      :reader(reader) =>
        flow.source() == reader.source and has_stream(sheet.flows[..at], reader.source)
    }
  }
}

spec fn has_stream(flows: [Flow], id: Int) -> Bool {
  any flow in flows { flow.id == id and flow.kind is :feed(_) | :filter(_) }
}

pub fn Sheet.new(title: Name, first_team: Name) -> Sheet {
  Sheet { title, cluster: Cluster {}, teams: [first_team], flows: [] }
}

pub fn Sheet.flow(self, id: Int) -> Flow? { @flows.first_where(flow => flow.id == id) }

pub spec fn has_id(flows: [Flow], id: Int) -> Bool {
  any flow in flows { flow.id == id }
}

pub fn Sheet.unused_id(self) -> Int {
  claim not has_id(@flows, result)

  var id = 1
  while @flows.any(flow => flow.id == id) { id += 1 }

  id
}

pub spec fn has_lost_source(kept: [Flow], flow: Flow) -> Bool {
  flow.source() is some(source) and not has_id(kept, source)
}

// Leaves out the flows that have these ids, and all that depend on them.
pub fn Sheet.without(self, ids: [Int]) -> Sheet {
  claim result.title == @title and result.teams == @teams and result.cluster == @cluster
  claim result.first_month == @first_month and result.keeps_servers == @keeps_servers
  claim every flow in result.flows { @flows.has(flow) and not ids.has(flow.id) }

  // Nothing else goes, and the rest stay in order.
  claim every flow in @flows {
    has_id(result.flows, flow.id)
      == (not ids.has(flow.id) and not has_lost_source(result.flows, flow))
  }

  claim result.flows == @flows.filter(flow => has_id(result.flows, flow.id))
  claim if every flow in @flows { not ids.has(flow.id) } { result.flows == @flows }

  var kept = List<Flow>()
  for at, flow in @flows {
    invariant kept == @flows[..at].filter(done => has_id(kept, done.id))
    invariant every other in kept { has_id(@flows[..at], other.id) }
    invariant every done in @flows[..at] {
      has_id(kept, done.id) == (not ids.has(done.id) and not has_lost_source(kept, done))
    }

    spec before = kept
    if not ids.has(flow.id) and can_follow(kept, flow) { kept.push(flow) }

    // Ids are unique, so keeping this flow doesn't change which of the earlier ones count as kept.
    proof filter_same(@flows[..at], done => has_id(before, done.id), done => has_id(kept, done.id))
  }

  Sheet { ..copy self, flows: kept }
}

// The flows that read this one, directly or through filters.
pub fn Sheet.dependents(self, id: Int) -> List<Flow> {
  others = @without([id])
  @flows.filter(flow => flow.id != id and others.flow(flow.id) is none)
}

pub spec fn has_same_links(a: Flow, b: Flow) -> Bool {
  a.id == b.id and a.source() == b.source() and a.is_stream() == b.is_stream()
}

// Adds a flow, or replaces the one that has its id.
pub fn Sheet.put(edit self, flow: Flow) {
  claim if fails { identical(self, old self) }
  claim identical(self, Sheet { ..old self, flows: @flows })

  // No other flow is lost, changed or made up.
  claim if succeeds { @flows.has(flow) }
  claim every other in old @flows { other.id == flow.id or @flows.has(other) }
  claim every other in @flows { other == flow or (old @flows).has(other) }

  // An edit that keeps a flow's links is accepted, and leaves it where it was.
  claim every at, other in old @flows {
    if has_same_links(other, flow) and teams_exist(flow.team, flow.sharing, @teams.size) {
      succeeds and @flows == (old @flows).with_item_at(at, flow)
    }
  }

  // A new flow is accepted exactly when it has room, its teams and any source that it needs.
  claim if not has_id(old @flows, flow.id) {
    succeeds
      == (old @flows.size < max_flows
        and teams_exist(flow.team, flow.sharing, @teams.size)
        and has_source_among(old @flows, flow))
  }

  var flows = @flows
  if flows.find_where(other => other.id == flow.id and other.source() == flow.source())
      is some(at) {
    flows[at] = flow
  } else {
    // Its new source may be anywhere in the list, so it goes last, with whatever depends on it.
    flows = @without([flow.id]).flows + [flow] + @dependents(flow.id)
  }

  if flows.size > max_flows { fail Refusal.full }
  for at, placed in flows {
    if not teams_exist(placed.team, placed.sharing, @teams.size) { fail Refusal.no_such_team }
    if not can_follow(flows[..at], placed) { fail Refusal.no_such_source }
  }

  @flows = flows
}

// Gives each feed the peak that's at its position.
pub fn Sheet.with_peaks(self, peaks: [Rate]) -> Sheet {
  proved require peaks.size == @flows.size
  claim never panics
  claim result.flows.size == @flows.size
  claim every at, flow in @flows { result.flows[at] == flow.with_peak(peaks[at]) }
  claim identical(result, Sheet { ..self, flows: result.flows })

  Sheet { ..self, flows: List.filled_by(@flows.size, at => @flows[at].with_peak(peaks[at])) }
}

pub fn Sheet.approve_proposal(edit self) {
  // Nothing stays proposed, and nothing else changes.
  claim @flows.size == old @flows.size
  claim every at, flow in old @flows { @flows[at] == Flow { ..flow, is_proposed: false } }
  claim identical(self, Sheet { ..old self, flows: @flows })

  @flows = @flows.map(flow => Flow { ..flow, is_proposed: false })
}

fn Sheet.team_named(self, name: Str) -> Size? {
  @teams.find_where(team => unicode.name_key(team) == unicode.name_key(name))
}

pub fn Sheet.add_team(edit self, name: Name) {
  claim if succeeds { @teams.size <= max_teams }
  claim @teams == if succeeds { old @teams + [name] } else { old @teams }
  claim identical(self, Sheet { ..old self, teams: @teams })

  if @team_named(name) is not none { fail Refusal.name_taken }
  if @teams.size >= max_teams { fail Refusal.too_many_teams }
  @teams.push(name)
}

pub fn Sheet.rename_team(edit self, team: Size, name: Name) {
  claim @teams == if succeeds { (old @teams).with_item_at(team, name) } else { old @teams }
  claim identical(self, Sheet { ..old self, teams: @teams })

  if team >= @teams.size { fail Refusal.no_such_team }
  if @team_named(name) is some(other) and other != team { fail Refusal.name_taken }
  @teams[team] = name
}

pub fn Sheet.remove_team(edit self, team: Size) {
  // The later teams move up, and no flow changes hands.
  claim @flows.size == old @flows.size
  claim every at, flow in old @flows { @teams[@flows[at].team] == (old @teams)[flow.team] }
  claim every at, flow in old @flows {
    match (flow.sharing, @flows[at].sharing) {
      (some(was), some(now)) =>
        @teams[now.team] == (old @teams)[was.team] and now.percent == was.percent
      (none, none) => true
      else => false
    }
  }

  // That team goes, and nothing else changes.
  claim if fails { identical(self, old self) }
  claim if succeeds { @teams == (old @teams)[..team] + (old @teams)[team + 1..] }
  claim every at, flow in old @flows {
    @flows[at] == Flow { ..flow, team: @flows[at].team, sharing: @flows[at].sharing }
  }

  claim identical(self, Sheet { ..old self, teams: @teams, flows: @flows })

  if team >= @teams.size { fail Refusal.no_such_team }
  if @flows.any(flow => flow.team == team) { fail Refusal.team_in_use }
  if @flows.any(flow => flow.sharing?.team == team) { fail Refusal.team_shares }
  if @teams.size == 1 { fail Refusal.last_team }
  _ = @teams.remove(team)
  @flows = @flows.map(flow => Flow {
    ..flow,
    team: moved_up(flow.team, team),
    sharing: flow.sharing.map(sharing => Sharing { ..sharing, team: moved_up(sharing.team, team) }),
  })
}

fn moved_up(team: Size, removed: Size) -> Size {
  if team > removed { team - 1 } else { team }
}

// The document that a person edits. No change can leave a flow without its team or its source.
import json { Json }
import unicode
import ./cluster { Cluster }
import ./flow { Flow, Name }

// Checking the links takes time that grows with the square of the number of flows, and a sheet may
// come from a stranger's file.
pub const max_flows = 500

pub type Sheet {
  pub title: Name,
  pub cluster: Cluster,
  pub readonly teams: List<Name>,
  pub readonly flows: List<Flow>,
} where flows.size <= max_flows, "has too many flows"
  claim @teams.size > 0, "needs a team"
  claim every flow in @flows { flow.team < @teams.size }, "has a flow whose team is missing"
  // Since a source comes first, nothing can feed itself.
  claim every at, flow in @flows { can_follow(@flows[..at], flow) },
    "has a flow whose id is taken, or whose source isn't an earlier stream"

pub Sheet is Json

pub type Refusal = full | no_such_source | no_such_team | name_taken | team_in_use | last_team

fn can_follow(earlier: [Flow], flow: Flow) -> Bool {
  earlier.all(other => other.id != flow.id) and has_source_among(earlier, flow)
}

fn has_source_among(flows: [Flow], flow: Flow) -> Bool {
  source = flow.source() else return true
  flows.any(other => other.id == source and other.is_stream())
}

pub fn Sheet.new(title: Name, first_team: Name) -> Sheet {
  Sheet { title, cluster: Cluster {}, teams: [first_team], flows: [] }
}

pub fn Sheet.flow(self, id: Int) -> Flow? { @flows.first_where(flow => flow.id == id) }

pub fn Sheet.unused_id(self) -> Int {
  var id = 1
  while @flows.any(flow => flow.id == id) { id += 1 }

  id
}

// Leaves out the flows that have these ids, and all that depend on them.
pub fn Sheet.without(self, ids: [Int]) -> Sheet {
  claim result.teams == @teams and result.cluster == @cluster
  claim every flow in result.flows { @flows.has(flow) and not ids.has(flow.id) }

  var kept = List<Flow>()
  for flow in @flows {
    if not ids.has(flow.id) and can_follow(kept, flow) { kept.push(flow) }
  }

  Sheet { title: @title, cluster: @cluster, teams: copy @teams, flows: kept }
}

// The flows that read this one, directly or through filters.
pub fn Sheet.dependents(self, id: Int) -> List<Flow> {
  others = @without([id])
  @flows.filter(flow => flow.id != id and others.flow(flow.id) is none)
}

// Adds a flow, or replaces the one that has its id.
pub fn Sheet.put(edit self, flow: Flow) {
  claim if fails { identical(self, old self) }

  var flows = @flows
  if flows.find_where(other => other.id == flow.id and other.source() == flow.source())
      is some(at) {
    flows[at] = flow
  } else {
    // Its new source may be anywhere in the list, so it goes last, with whatever depends on it.
    flows = @without([flow.id]).flows + [flow] + @dependents(flow.id)
  }

  if flows.size > max_flows { fail Refusal.full }
  for at, placed in flows {
    if placed.team >= @teams.size { fail Refusal.no_such_team }
    if not can_follow(flows[..at], placed) { fail Refusal.no_such_source }
  }

  @flows = flows
}

pub fn Sheet.approve_proposal(edit self) {
  @flows = @flows.map(flow => Flow { ..flow, is_proposed: false })
}

fn Sheet.team_named(self, name: Str) -> Size? {
  @teams.find_where(team => unicode.name_key(team) == unicode.name_key(name))
}

pub fn Sheet.add_team(edit self, name: Name) {
  if @team_named(name) is not none { fail Refusal.name_taken }
  @teams.push(name)
}

pub fn Sheet.rename_team(edit self, team: Size, name: Name) {
  if team >= @teams.size { fail Refusal.no_such_team }
  if @team_named(name) is some(other) and other != team { fail Refusal.name_taken }
  @teams[team] = name
}

pub fn Sheet.remove_team(edit self, team: Size) {
  // The later teams move up, and no flow changes hands.
  claim @flows.size == old @flows.size
  claim every at, flow in old @flows { @teams[@flows[at].team] == (old @teams)[flow.team] }

  if team >= @teams.size { fail Refusal.no_such_team }
  if @flows.any(flow => flow.team == team) { fail Refusal.team_in_use }
  if @teams.size == 1 { fail Refusal.last_team }
  _ = @teams.remove(team)
  @flows = @flows.map(flow => Flow {
    ..flow,
    team: if flow.team > team { flow.team - 1 } else { flow.team },
  })
}

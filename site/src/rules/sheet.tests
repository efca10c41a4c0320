import ./example
import ./flow { Feed, Filter, Reader, no_season }
import ./profile { Profile, shape_of }
import ./samples { save_before_plans, save_before_sharing }

fn feed(id: Int, team: Size = 0) -> Flow {
  profile = Profile { peak: 10, shape: shape_of(:steady) }
  Flow { id, name: "Feed", team, kind: :feed(Feed { message_bytes: 1, profile }) }
}

fn filter(id: Int, source: Int) -> Flow {
  Flow { id, name: "Filter", team: 0, kind: :filter(Filter { source, percent_kept: 50 }) }
}

fn reader(id: Int, source: Int) -> Flow {
  Flow { id, name: "Reader", team: 0, kind: :reader(Reader { source }) }
}

// Feed 1 has filter 2, which has reader 3. Feed 4 has reader 5.
fn two_feeds() -> Sheet {
  var sheet = Sheet("Test", "Depots")
  for flow in [feed(1), filter(2, 1), reader(3, 2), feed(4), reader(5, 4)] { sheet.put(flow) }

  sheet
}

fn ids(flows: [Flow]) -> List<Int> { flows.map(flow => flow.id) }

test "removing a stream takes its dependents, and nothing else" {
  expect ids(two_feeds().without([1]).flows) == [4, 5]
  expect ids(two_feeds().without([2]).flows) == [1, 4, 5]
  expect ids(two_feeds().dependents(1)) == [2, 3]
}

test "a filter can move to a later feed, and its reader goes with it" {
  var sheet = two_feeds()
  sheet.put(filter(2, 4))
  expect ids(sheet.flows) == [1, 4, 5, 2, 3]
  expect ids(sheet.dependents(4)) == [5, 2, 3]
}

test "a source has to be a stream that doesn't depend on the flow" {
  var sheet = two_feeds()
  sheet.put(filter(6, 2))
  expect sheet.put(filter(2, each(2, 5, 6, 99))) fails Refusal.no_such_source
}

type FewIds = Int where 1 <= it <= 6

test "no change of source loses a flow" (moves: List<(FewIds, FewIds)>) {
  var sheet = two_feeds()
  for (id, source) in moves {
    others = sheet.flows.filter(flow => flow.id != id)
    sheet.put(filter(id, source)) catch _ { continue }
    expect sheet.flow(id) == filter(id, source)
    expect others.all(flow => sheet.flows.has(flow))
  }
}

test "approval clears the mark on feeds, filters and readers, and changes nothing else" {
  var sheet = two_feeds()
  for flow in two_feeds().flows { sheet.put(Flow { ..flow, is_proposed: true }) }
  sheet.approve_proposal()
  expect sheet == two_feeds()
}

test "two teams can't share a name, however it's spelled" {
  var sheet = two_feeds()
  sheet.add_team("Fleet")
  expect sheet.add_team("FLEET") fails Refusal.name_taken
  expect sheet.rename_team(0, "fleet") fails Refusal.name_taken
  sheet.rename_team(1, "FLEET")
  expect sheet.teams == ["Depots", "FLEET"]
}

test "only a team that owns nothing can be removed, and never the last" {
  var sheet = Sheet("Test", "Depots")
  expect sheet.remove_team(0) fails Refusal.last_team
  sheet.add_team("Fleet")
  sheet.put(feed(1, team: 1))
  expect sheet.remove_team(1) fails Refusal.team_in_use
  sheet.remove_team(0)
  expect sheet.teams[sheet.flows[0].team] == "Fleet"
}

// Depots' feed is shared with Fleet.
fn shared_feed() -> Sheet {
  var sheet = Sheet("Test", "Depots")
  for team in ["Legal", "Fleet", "Web"] { sheet.add_team(team) }
  sheet.put(Flow { ..feed(1), sharing: Sharing { team: 2, percent: 25 } })
  sheet
}

test "sharing starts at half, keeps its percentage as the teams change, and can end" {
  expect feed(1).shared_with(2).sharing == Sharing { team: 2, percent: 50 }
  shared = shared_feed().flows[0]
  expect shared.shared_with(3) == Flow { ..shared, sharing: Sharing { team: 3, percent: 25 } }
  expect shared.billed_to(3) == Flow { ..shared, team: 3 }
  expect shared.shared_with(none) == feed(1) and shared.billed_to(2) == feed(1, team: 2)
}

test "a flow can't be shared with a team that isn't on the sheet" {
  var sheet = shared_feed()
  expect sheet.put(feed(each(1, 2)).shared_with(4)) fails Refusal.no_such_team
}

test "a team that shares a cost stays, and keeps its part when another team goes" {
  var sheet = shared_feed()
  expect sheet.remove_team(2) fails Refusal.team_shares
  sheet.remove_team(3)
  expect sheet.flows == shared_feed().flows
  sheet.remove_team(1)
  expect sheet.teams == ["Depots", "Fleet"]
  expect sheet.flows[0].sharing == Sharing { team: 1, percent: 25 }
}

test "sharing reads back, unless its team or its percentage is impossible" {
  text = json.encode(shared_feed())
  expect json.try_decode<Sheet>(text) == shared_feed()
  (was, now) = each(
    (`"team":2`, `"team":0`),
    (`"team":2`, `"team":4`),
    (`"team":2`, `"team":-1`),
    (`"percent":25`, `"percent":0`),
    (`"percent":25`, `"percent":100`),
    (`"percent":25`, `"percent":12.5`),
  )
  expect json.try_decode<Sheet>(text.replace(was, now)) is none
}

test "the example has nothing shared, and nor has an older save" {
  expect json.decode<Sheet>(save_before_sharing) == example.parcel_network()
  expect json.decode<Sheet>(each(save_before_plans, save_before_sharing)).flows
    .all(flow => flow.sharing is none)
}

test "a saved sheet reads back, unless its links are broken" {
  text = json.encode(two_feeds())
  expect json.try_decode<Sheet>(text) == two_feeds()
  expect json.try_decode<Sheet>(text.replace(`"source":4`, `"source":3`)) is none
  expect json.try_decode<Sheet>(text.replace(`"id":5`, `"id":1`)) is none
  expect json.try_decode<Sheet>(text.replace(`"team":0`, `"team":1`)) is none
}

test "a sheet that was saved before there were plans opens with the defaults" {
  sheet = json.decode<Sheet>(save_before_plans)
  expect sheet.first_month == :january and not sheet.keeps_servers and sheet.flows.size == 11
  for flow in sheet.flows {
    expect flow.start is none
    if flow.kind is :feed(feed) { expect feed.growth == 0 and feed.season == no_season }
  }
}

test "the plan's settings read back, unless one is out of range" {
  sheet = Sheet { ..example.parcel_network(), first_month: :october, keeps_servers: true }
  text = json.encode(sheet)
  expect json.try_decode<Sheet>(text) == sheet
  (was, now) = each(
    (`"growth":3.00`, `"growth":-50.01`),
    (`"growth":3.00`, `"growth":100.01`),
    ("150,200]", "150,1001]"),
    ("150,200]", "150]"),
    ("april", "spring"),
  )
  expect json.try_decode<Sheet>(text.replace(was, now)) is none
}

test "a removal and an approval keep the plan's settings" {
  var sheet = Sheet { ..example.parcel_network(), first_month: :october, keeps_servers: true }
  sheet = sheet.without([1])
  sheet.approve_proposal()
  expect sheet.first_month == :october and sheet.keeps_servers and sheet.flow(10)?.start == :april
}

test "a full sheet takes no more flows, but can still be edited" {
  var sheet = Sheet { ..Sheet("Test", "Depots"), flows: List.filled_by(500, id => feed(id)) }
  expect sheet.put(feed(500)) fails Refusal.full
  sheet.put(feed(7))
}

test "a sheet takes its 500th team, and no more" {
  var sheet = Sheet { ..Sheet("Test", "Depots"), teams: List.filled_by(499, team => "{team}") }
  sheet.add_team("Fleet")
  expect sheet.add_team("Legal") fails Refusal.too_many_teams
}

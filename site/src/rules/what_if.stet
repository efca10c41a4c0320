// Questions that are answered by trying a change on a copy of the sheet.
import ./capacity { Demand, add_up, size }
import ./flow { Batch, Feed, Flow, Kind, Reader }
import ./loads { follow }
import ./profile { Profile, Rate }
import ./sheet { Sheet }
import ./units { Hour, Servers }

fn demand_with(take sheet: Sheet, flow: Flow, kind: Kind) -> Demand {
  sheet.put(Flow { ..flow, kind }) catch _ { panic("the flow keeps its team and its source") }
  add_up(follow(sheet))
}

// The servers that it would take if a feed sent this percentage of its messages. Returns none if
// that's more than a feed can send.
pub fn servers_at(sheet: Sheet, flow: Flow, feed: Feed, percent: Size) -> Servers? {
  peak = try Rate.of(feed.profile.peak * percent / 100)
  scaled = Feed { ..feed, profile: Profile { ..feed.profile, peak } }
  size(demand_with(sheet, flow, :feed(scaled)), sheet.cluster).total
}

// The start that gives the cluster its lowest peak. The batch stays put unless another is better.
pub fn best_start(sheet: Sheet, flow: Flow, reader: Reader, batch: Batch) -> Hour {
  peaks = List.filled_by(24, start => {
    moved = Reader { ..reader, batch: Batch { ..batch, start } }
    demand_with(copy sheet, flow, :reader(moved)).peak()
  })

  var best = batch.start
  for start in 0..24 {
    if peaks[start] < peaks[best] { best = start }
  }

  best
}

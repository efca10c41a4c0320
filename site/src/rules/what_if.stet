// Questions that are answered by trying a change on a copy of the sheet.
import ./capacity { Demand, add_up, size }
import ./flow { Batch, Feed, Flow, Kind, Reader }
import ./loads { follow }
import ./profile { Profile, Rate, max_rate }
import ./sheet { Sheet, has_same_links }
import ./units { Hour, Servers }

fn with_kind(take sheet: Sheet, flow: Flow, kind: Kind) -> Sheet {
  spec changed = Flow { ..flow, kind }
  claim every at, other in old sheet.flows {
    if has_same_links(other, changed) {
      result.flows == (old sheet.flows).with_item_at(at, changed)
    }
  }

  sheet.put(Flow { ..flow, kind }) catch _ { panic("the flow keeps its team and its source") }
  sheet
}

fn demand_with(take sheet: Sheet, flow: Flow, kind: Kind) -> Demand {
  add_up(follow(with_kind(sheet, flow, kind)))
}

spec fn servers_if_peak_is(peak: Rate, sheet: Sheet, flow: Flow, feed: Feed) -> Int {
  scaled = with_kind(sheet, flow, :feed(Feed { ..feed, profile: Profile { ..feed.profile, peak } }))
  size(add_up(follow(scaled)), sheet.cluster).total
}

// The servers that it would take if a feed sent this percentage of its messages. Returns none if
// that's more than a feed can send.
pub fn servers_at(sheet: Sheet, flow: Flow, feed: Feed, percent: Size) -> Servers? {
  // The answer is for no fewer messages than were asked about.
  spec new_peak = (feed.profile.peak * percent).ceil_div(100)
  claim (result is none) == (new_peak > max_rate)
  claim if result is some(servers) { servers == servers_if_peak_is(new_peak, sheet, flow, feed) }

  peak = try Rate.of((feed.profile.peak * percent).ceil_div(100))
  scaled = Feed { ..feed, profile: Profile { ..feed.profile, peak } }
  size(demand_with(sheet, flow, :feed(scaled)), sheet.cluster).total
}

spec fn peak_if_start_is(
  start: Hour,
  sheet: Sheet,
  flow: Flow,
  reader: Reader,
  batch: Batch,
) -> Int {
  moved = with_kind(sheet, flow, :reader(Reader { ..reader, batch: Batch { ..batch, start } }))
  add_up(follow(moved)).peak()
}

// The start that gives the cluster its lowest peak. The batch stays put unless another is better.
pub fn best_start(sheet: Sheet, flow: Flow, reader: Reader, batch: Batch) -> Hour {
  spec lowest = peak_if_start_is(result, sheet, flow, reader, batch)
  claim every start in 0..24 {
    lowest <= peak_if_start_is(start, sheet, flow, reader, batch)
  }

  // A move is to a start that's better than the present one, and than any earlier in the day.
  claim every start in 0..24 {
    if result != batch.start and (start == batch.start or start < result) {
      lowest < peak_if_start_is(start, sheet, flow, reader, batch)
    }
  }

  peaks = List.filled_by(24, start => {
    moved = Reader { ..reader, batch: Batch { ..batch, start } }
    demand_with(copy sheet, flow, :reader(moved)).peak()
  })

  prove every start in 0..24 {
    peaks[start] == peak_if_start_is(start, sheet, flow, reader, batch)
  }

  var best = batch.start
  for start in 0..24 {
    if peaks[start] < peaks[best] { best = start }
  }

  best
}

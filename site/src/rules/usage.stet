// What each flow uses, in terms of the sizes, rates and days that were typed. Only claims read
// this, so it's written to be checked against README.md. It shares no formula with loads.stet,
// which is proved to agree with it.
import ./capacity { Load }
import ./flow { Feed, Flow }
import ./profile { Profile, sent_at }
import ./units { Hour }

// A count of messages for each hour of a day, and the size of one.
pub spec data Messages { counts: List<Int>, bytes_each: Int }

spec fn no_messages() -> Messages {
  Messages { counts: range_list(0, 24).map(_ => 0), bytes_each: 1 }
}

// What a flow writes, when `input` is in its source. A filter's messages are rounded up.
pub spec fn output_of(flow: Flow, input: Messages) -> Messages {
  match flow.kind {
    :feed(feed) => Messages {
      counts: range_list(0, 24).map(hour => sent_at(feed.profile, hour)),
      bytes_each: feed.message_bytes,
    }
    :filter(filter) => Messages {
      counts: input.counts.map(count => (count * filter.percent_kept.units).ceil_div(100_00)),
      bytes_each: filter.message_bytes else input.bytes_each,
    }
    :reader(_) => no_messages()
  }
}

// What's in the stream that has this id, however many filters lie between it and its feed.
pub spec fn messages_in(flows: [Flow], id: Int?) -> Messages {
  claim result.counts.size == 24
  claim if id is none { result == no_messages() }

  flow = flows.last() else return no_messages()
  earlier = flows[..flows.size - 1]
  if flow.id != id { return messages_in(earlier, id) }
  output_of(flow, messages_in(earlier, flow.source()))
}

spec fn bytes_at(messages: Messages, hour: Hour) -> Int {
  (messages.counts.get(hour) else 0) * messages.bytes_each
}

spec fn bytes_a_day(messages: Messages) -> Int { messages.counts.sum() * messages.bytes_each }

// The days and the copies that a flow keeps.
spec fn kept_by(flow: Flow) -> (Int, Int) {
  match flow.kind {
    :feed(feed) => (feed.keeping.days, feed.keeping.copies)
    :filter(filter) => (filter.keeping.days, filter.keeping.copies)
    :reader(_) => (0, 0)
  }
}

// A batch's hour is rounded up to a whole byte.
pub spec fn read_by(flow: Flow, input: Messages, hour: Hour) -> Int {
  :reader(reader) = flow.kind else return bytes_at(input, hour)
  batch = reader.batch else return bytes_at(input, hour) * reader.reads
  end = batch.start + batch.hours
  if not (batch.start <= hour < end or hour + 24 < end) { return 0 }
  (bytes_a_day(input) * reader.reads).ceil_div(batch.hours)
}

pub spec fn is_load_of(load: Load, flow: Flow, input: Messages) -> Bool {
  opaque

  output = output_of(flow, input)
  (days, copies) = kept_by(flow)
  load.team == flow.team
    and load.sharing == flow.sharing
    and load.copies == copies
    and load.daily_bytes == bytes_a_day(output)
    and load.stored == bytes_a_day(output) * days * copies
    and every hour in 0..24 {
      load.traffic[hour] == read_by(flow, input, hour) + bytes_at(output, hour) * copies
    }
}

pub spec fn are_loads_of(loads: [Load], flows: [Flow]) -> Bool {
  loads.size == flows.size and every at, flow in flows {
    is_load_of(loads[at], flow, messages_in(flows[..at], flow.source()))
  }
}

// The load is no less than the feed's peak and pattern give when nothing is rounded. That has
// fractions of a message, so both sides are multiplied by the pattern's highest hour.
pub spec fn covers_feed(load: Load, feed: Feed) -> Bool {
  shape = feed.profile.shape
  top = shape.max() else 0
  at_peak = feed.profile.peak * feed.message_bytes * feed.keeping.copies
  load.stored * top >= at_peak * shape.sum() * feed.keeping.days
    and every hour in 0..24 { load.traffic[hour] * top >= at_peak * shape[hour] }
}

pub proof fn feeds_are_covered(loads: [Load], flows: [Flow]) {
  require are_loads_of(loads, flows)
  claim every at, flow in flows {
    if flow.kind is :feed(feed) { covers_feed(loads[at], feed) }
  } by {
    if flow.kind is :feed(feed) { feed_is_covered(loads[at], flow, feed) }
  }
}

proof fn feed_is_covered(load: Load, flow: Flow, feed: Feed) {
  require flow.kind == :feed(feed) and is_load_of(load, flow, no_messages())
  claim covers_feed(load, feed)

  counts = output_of(flow, no_messages()).counts
  each_copied = feed.message_bytes * feed.keeping.copies
  prove load.stored == counts.sum() * each_copied * feed.keeping.days
    and every hour in 0..24 { load.traffic[hour] == counts[hour] * each_copied }

  day_is_covered(feed.profile, counts, 24)
  prove counts.sum() * (feed.profile.shape.max() else 0)
    >= feed.profile.peak * feed.profile.shape.sum()
}

proof fn day_is_covered(profile: Profile, counts: [Int], hours: Int) {
  spec top = profile.shape.max() else 0

  require 0 <= hours <= 24 and counts.size == 24
  require every hour in 0..24 { counts[hour] == sent_at(profile, hour) }

  claim every hour in 0..24 { counts[hour] * top >= profile.peak * profile.shape[hour] }
  claim counts[..hours].sum() * top >= profile.peak * profile.shape[..hours].sum()

  if hours > 0 { day_is_covered(profile, counts, hours - 1) }
}

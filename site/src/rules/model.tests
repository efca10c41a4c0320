// Generated sheets, and a plain model of their loads that takes no arithmetic from the rules.
import ./cluster { Cluster }
import ./flow { Batch, Feed, Filter, Flow, Keeping, Kind, Portion, Reader }
import ./profile { Pattern, Profile, Rate, Rates, shape_of }
import ./sheet { Sheet }

pub type Few = Int where 1 <= it <= 5
pub type Peak = Int where 0 <= it <= 2_000_000

// A pasted day repeats its rates until it has 24, and is then given a new peak.
pub type Day = usual(Pattern) | pasted(List<Rate>, Peak)

// The first number of a filter or a reader picks its source.
pub type Step =
  | add_feed(Few, Day, Few, Few)
  | add_filter(Few, Portion, Few?, Few, Few)
  | add_reader(Few, Few, Batch?)

pub fn build(steps: [Step]) -> Sheet {
  var sheet = Sheet("Generated", "Depots")
  sheet.cluster = Cluster { disk_gb: 1, disk_ceiling: 80, mb_per_second: 1, traffic_ceiling: 1 }
  for id, step in steps {
    streams = sheet.flows.filter(flow => flow.is_stream()).map(flow => flow.id)
    if streams.is_empty() and step is not :add_feed(_, _, _, _) { continue }
    kind: Kind = match step {
      :add_feed(bytes, day, days, copies) => {
        profile = match day {
          :usual(pattern) => Profile { peak: 1_234_567, shape: shape_of(pattern) }
          :pasted(rates, peak) => {
            shape: Rates = List.filled_by(24, hour => if rates.is_empty() {
              0
            } else {
              rates[hour % rates.size]
            })

            Profile { peak, shape }
          }
        }

        :feed(Feed { message_bytes: bytes, profile, keeping: Keeping { days, copies } })
      }
      :add_filter(pick, percent_kept, bytes, days, copies) => {
        source = streams[pick % streams.size]
        :filter(Filter {
          source,
          percent_kept,
          message_bytes: bytes,
          keeping: Keeping { days, copies },
        })
      }
      :add_reader(pick, reads, batch) =>
        :reader(Reader { source: streams[pick % streams.size], reads, batch })
    }

    sheet.put(Flow { id, name: "Flow", team: 0, kind })
  }

  sheet
}

fn model_rate(profile: Profile, hour: Int) -> Int {
  top = profile.shape.sorted()[23]
  if top == 0 { return profile.peak }
  profile.peak - Int(i128(top - profile.shape[hour]) * profile.peak / top)
}

// The plain model asks a stream's source again each time, for the count and size of its messages.
fn model_messages(sheet: Sheet, id: Int, hour: Int) -> (Int, Int) {
  flow = sheet.flow(id) else panic("the flow is on the sheet")
  match flow.kind {
    :feed(feed) => (model_rate(feed.profile, hour), feed.message_bytes)
    :filter(filter) => {
      (count, bytes) = model_messages(sheet, filter.source, hour)
      dropped = count * (10_000 - filter.percent_kept.units) / 10_000
      (count - dropped, filter.message_bytes else bytes)
    }
    :reader(_) => (0, 0)
  }
}

pub fn model_bytes(sheet: Sheet, id: Int, hour: Int) -> Int {
  (count, bytes) = model_messages(sheet, id, hour)
  count * bytes
}

pub fn model_demand(sheet: Sheet) -> (Int, List<Int>) {
  var stored = 0, traffic = List.filled(24, 0)
  for flow in sheet.flows {
    (days, copies, reads, batch): (Int, Int, Int, Batch?) = match flow.kind {
      :feed(feed) => (feed.keeping.days, feed.keeping.copies, 0, none)
      :filter(filter) => (filter.keeping.days, filter.keeping.copies, 1, none)
      :reader(reader) => (0, 0, reader.reads, reader.batch)
    }

    var backlog = 0
    for hour in 0..24 {
      written = model_bytes(sheet, flow.id, hour) * copies
      stored += written * days
      traffic[hour] += written
      wanted = model_bytes(sheet, flow.source() else continue, hour) * reads
      if batch is none { traffic[hour] += wanted } else { backlog += wanted }
    }

    run = batch else continue
    for step in 0..run.hours {
      traffic[(run.start + step) % 24] += backlog.ceil_div(run.hours)
    }
  }

  (stored, traffic)
}

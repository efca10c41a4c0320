// The sheet that a first visit shows.
import ./flow {
  Batch, Days, Feed, Filter, Flow, Growth, Keeping, Kind, MessageSize, Portion, Reader, Reads,
  Season, no_season,
}
import ./profile { Pattern, Profile, Rate, shape_of }
import ./sheet { Sheet }

const depots = 0
const fleet = 1
const support = 2
const analytics = 3

fn feed(
  message_bytes: MessageSize,
  peak: Rate,
  pattern: Pattern,
  days: Days = 7,
  growth: Growth = 0,
  season: Season = no_season,
) -> Kind {
  profile = Profile { peak, shape: shape_of(pattern) }
  :feed(Feed { message_bytes, profile, keeping: Keeping { days }, growth, season })
}

fn filter(source: Int, percent_kept: Portion, days: Days = 7) -> Kind {
  :filter(Filter { source, percent_kept, keeping: Keeping { days } })
}

fn reader(source: Int, reads: Reads = 1, batch: Batch? = none) -> Kind {
  :reader(Reader { source, reads, batch })
}

const nightly = Batch { start: 1, hours: 3 }
const holidays: Season = [100, 100, 100, 100, 100, 100, 100, 100, 100, 100, 150, 200]

const flows: List<Flow> = [
  Flow {
    id: 1,
    name: "Parcel scans",
    team: depots,
    kind: feed(900, 60_000_000, :two_waves, days: 4, growth: 3, season: holidays),
  },
  Flow { id: 2, name: "Tracking page", team: support, kind: reader(1, reads: 3) },
  Flow { id: 3, name: "Late parcels", team: support, kind: filter(1, 4, days: 30) },
  Flow { id: 4, name: "Customer texts", team: support, kind: reader(3) },
  Flow { id: 5, name: "Warehouse load", team: analytics, kind: reader(1, batch: nightly) },
  Flow {
    id: 6,
    name: "Truck pings",
    team: fleet,
    kind: feed(400, 72_000_000, :working_day, days: 3),
  },
  Flow { id: 7, name: "Dispatch map", team: fleet, kind: reader(6, reads: 2) },
  Flow { id: 8, name: "Depot arrivals", team: analytics, kind: filter(6, 10, days: 14) },
  Flow { id: 9, name: "Dock planner", team: depots, kind: reader(8) },
  Flow {
    id: 10,
    name: "Partner truck pings",
    team: fleet,
    kind: feed(500, 180_000_000, :working_day, days: 1),
    is_proposed: true,
    start: :april,
  },
  Flow { id: 11, name: "Arrival forecasts", team: analytics, kind: reader(10, reads: 4) },
]

pub fn parcel_network() -> Sheet {
  var sheet = Sheet("Parcel network", "Depots")
  {
    for team in ["Fleet", "Customer care", "Analytics"] { sheet.add_team(team) }
    for flow in flows { sheet.put(flow) }
  } catch _ {
    panic("the example is a valid sheet")
  }

  sheet
}

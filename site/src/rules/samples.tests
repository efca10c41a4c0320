// Small sheets that several tests share. They have the example's servers.
import ./calendar { Month }
import ./flow { Days, Feed, Filter, Flow, Growth, Keeping, Season, no_season }
import ./profile { Pattern, Profile, Rate, shape_of }
import ./sheet { Sheet }
import ./units { Hour }

// The example, as the page saved it before it could plan a year.
pub const save_before_plans: Str = embed "fixtures/example_before_plans.json"

// The example, as the page saved it before costs could be shared.
pub const save_before_sharing: Str = embed "fixtures/example_before_sharing.json"

fn burst(messages: Rate, at: Hour) -> Feed {
  profile = Profile.of(List.filled_by(24, hour => if hour == at { messages } else { 0 }))
  Feed { message_bytes: 1000, profile, keeping: Keeping { days: 1, copies: 3 } }
}

// Night sends 504,000,000 messages at 02:00, which fills 10 servers. Day sends only at 14:00.
pub fn night_and_day(day_messages: Rate) -> Sheet {
  var sheet = Sheet("Night and day", "Night")
  sheet.add_team("Day")
  sheet.put(Flow { id: 1, name: "Night feed", team: 0, kind: :feed(burst(504_000_000, 2)) })
  sheet.put(Flow { id: 2, name: "Day feed", team: 1, kind: :feed(burst(day_messages, 14)) })
  sheet
}

// One feed of 10 MB messages, which are kept for ten years.
pub fn archive(peak: Rate, pattern: Pattern) -> Sheet {
  profile = Profile { peak, shape: shape_of(pattern) }
  feed = Feed { message_bytes: 10_000_000, profile, keeping: Keeping { days: 3650, copies: 3 } }
  var sheet = Sheet("Archive", "Depots")
  sheet.put(Flow { id: 1, name: "Depot videos", team: 0, kind: :feed(feed) })
  sheet
}

// One steady feed of Fleet's, which adds 0.36 TB a day in its three copies.
pub fn steady_feed(
  days: Days,
  growth: Growth = 0,
  season: Season = no_season,
  start: Month? = none,
  peak: Rate = 5_000_000,
) -> Sheet {
  profile = Profile { peak, shape: shape_of(:steady) }
  feed = Feed { message_bytes: 1000, profile, keeping: Keeping { days, copies: 3 }, growth, season }
  var sheet = Sheet("Steady", "Fleet")
  sheet.put(Flow { id: 1, name: "Van pings", team: 0, kind: :feed(feed), start })
  sheet
}

// The steady feed starts in April, and Analytics keeps half of it for 60 days.
pub fn late_feed_and_filter(filter_start: Month?) -> Sheet {
  var sheet = steady_feed(90, start: :april)
  sheet.add_team("Analytics")
  filter = Filter { source: 1, percent_kept: 50, keeping: Keeping { days: 60, copies: 3 } }
  sheet.put(Flow { id: 2, name: "Half", team: 1, kind: :filter(filter), start: filter_start })
  sheet
}

// The example's teams, and one steady feed of Fleet's that costs $999.68 a month from April.
pub fn vans_from_april() -> Sheet {
  var sheet = Sheet("Vans", "Depots")
  for team in ["Fleet", "Customer care", "Analytics"] { sheet.add_team(team) }
  sheet.put(steady_feed(25, start: :april, peak: 5_040_000).flows[0].billed_to(1))
  sheet
}

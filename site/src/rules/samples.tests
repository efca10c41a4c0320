// Small sheets that several tests share. They have the example's servers.
import ./flow { Feed, Flow, Keeping }
import ./profile { Pattern, Profile, Rate, shape_of }
import ./sheet { Sheet }
import ./units { Hour }

// The example, as the page saved it before it could plan a year.
pub const old_save: Str = embed "fixtures/example_before_plans.json"

fn burst(messages: Rate, at: Hour) -> Feed {
  profile = Profile.of(List.filled_by(24, hour => if hour == at { messages } else { 0 }))
  Feed { message_bytes: 1000, profile, keeping: Keeping { days: 1, copies: 3 } }
}

// Night sends 504,000,000 messages at 02:00, which fills 10 servers. Day sends only at 14:00.
pub fn night_and_day(day_messages: Rate) -> Sheet {
  var sheet = Sheet("Night and day", "Night")
  sheet.add_team("Day")
  sheet.put(Flow { id: 1, name: "Night feed", team: 0, kind: :feed(burst(504_000_000, 2)) })
  sheet.put(Flow { id: 2, name: "Day feed", team: 1, kind: :feed(burst(day_messages, 14)) })
  sheet
}

// One feed of 10 MB messages, which are kept for ten years.
pub fn archive(peak: Rate, pattern: Pattern) -> Sheet {
  profile = Profile { peak, shape: shape_of(pattern) }
  feed = Feed { message_bytes: 10_000_000, profile, keeping: Keeping { days: 3650, copies: 3 } }
  var sheet = Sheet("Archive", "Depots")
  sheet.put(Flow { id: 1, name: "Depot videos", team: 0, kind: :feed(feed) })
  sheet
}

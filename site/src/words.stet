// How figures are written on the page.
import ./rules/busy_hours { Weight }
import ./rules/flow { Keeping, Kind }
import ./rules/sheet { Refusal, max_flows, max_teams }
import ./rules/units { Bytes, Hour, Servers, seconds_per_hour }

pub fn count(number: i128) -> Text {
  if number < 0 { return "−{count(-number)}" }
  if number < 1000 { "{number}" } else { "{count(number / 1000)},{Int(number % 1000).zero_pad(3)}" }
}

fn hundredths(number: i128) -> Text { "{count(number / 100)}.{Int(number % 100).zero_pad(2)}" }

pub fn dollars(cents: i128) -> Text {
  if cents < 0 { "−${hundredths(-cents)}" } else { "${hundredths(cents)}" }
}

pub fn signed_dollars(cents: i128) -> Text {
  if cents > 0 { "+{dollars(cents)}" } else { dollars(cents) }
}

pub fn servers(number: Servers) -> Text {
  if number == 1 { "1 server" } else { "{count(number)} servers" }
}

// This rounds up, so that a load that needs a sixth server never reads as 5.00.
pub fn servers_worth(needed: Bytes, each_offers: Bytes) -> Text {
  hundredths((needed * 100 + each_offers - 1) / each_offers)
}

const byte_units: List<Text> = ["B", "kB", "MB", "GB", "TB", "PB", "EB", "ZB", "YB"]

// Gives three significant digits, without any zeros at the end of the fraction.
fn in_best_unit(byte_count: F64) -> Text {
  var amount = byte_count, unit = 0
  while amount >= 999.5 and unit + 1 < byte_units.size {
    amount /= 1000.0
    unit += 1
  }

  scale = if amount >= 100.0 { 1.0 } else if amount >= 10.0 { 10.0 } else { 100.0 }
  "{(amount * scale).round() / scale} {byte_units[unit]}"
}

pub fn bytes(byte_count: Bytes) -> Text { in_best_unit(F64(byte_count)) }

pub fn speed(bytes_per_hour: Bytes) -> Text {
  "{in_best_unit(F64(bytes_per_hour) / F64(seconds_per_hour))}/s"
}

pub fn clock(hour: Hour) -> Text { "{hour.zero_pad(2)}:00" }

pub fn weighted_hour(hour: Hour, weight: Weight) -> Text { "{clock(hour)} ({F64(weight) / 100.0})" }

// Joins one or more items, as in "a, b and c".
pub fn list(items: [Text]) -> Text {
  last = items.size - 1
  if last == 0 { items[0] } else { "{items[..last].join(", ")} and {items[last]}" }
}

fn kept(keeping: Keeping) -> Text {
  "{keeping.days.with_noun("day", "days")} × {keeping.copies.with_noun("copy", "copies")}"
}

pub fn kind_name(kind: Kind) -> Text {
  match kind {
    :feed(_) => "Feed"
    :filter(_) => "Filtered stream"
    :reader(_) => "Reader"
  }
}

// A flow's main settings, in a few words.
pub fn summary(kind: Kind) -> Text {
  match kind {
    :feed(feed) => "{bytes(feed.message_bytes)} each · {kept(feed.keeping)}"
    :filter(filter) => "Keeps {F64(filter.percent_kept.units) / 100.0}% · {kept(filter.keeping)}"
    :reader(reader) => {
      reads = reader.reads.with_noun("read", "reads")
      batch = reader.batch else return "{reads} · live"
      "{reads} · {clock(batch.start)} to {clock((batch.start + batch.hours) % 24)}"
    }
  }
}

pub fn refusal(reason: Refusal) -> Text {
  match reason {
    :full => "A sheet holds up to {max_flows} streams and readers."
    :no_such_source => "That stream can't be read from here."
    :no_such_team => "That team is no longer on the sheet."
    :name_taken => "There's already a team with that name."
    :too_many_teams => "A sheet holds up to {max_teams} teams."
    :team_in_use => "Give this team's streams and readers to another team first."
    :team_shares => "This team shares the cost of a stream or reader. End that sharing first."
    :last_team => "A sheet needs at least one team."
  }
}

expect dollars(1_234_005_07) == "$1,234,005.07" and dollars(-5) == "−$0.05"
expect servers_worth(5_000_001, 1_000_000) == "5.01"
expect bytes(0) == "0 B" and bytes(17_523_432) == "17.5 MB" and bytes(999_600) == "1 MB"
expect speed(4_500_000_000) == "1.25 MB/s"

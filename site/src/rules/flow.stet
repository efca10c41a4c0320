// A flow is one line of the sheet: a feed, a filtered stream or a reader. The first two are
// streams, which keep their messages and can be read.
import json { Json }
import ./calendar { Month }
import ./profile { Profile, Rate }
import ./units { Hour }

pub const max_name_length = 60
pub const max_message_bytes = 10_000_000
pub const max_days = 3650
pub const max_copies = 9
pub const max_reads = 1000
pub const min_growth = -50
pub const max_growth = 100
pub const max_season = 1000
pub const max_part = 99

const first_part = 50

pub type Name = Text where 1 <= it.char_count() <= max_name_length
pub type MessageSize = Int where 1 <= it <= max_message_bytes
pub type Days = Int where 1 <= it <= max_days
pub type Copies = Int where 1 <= it <= max_copies
pub type Hundredths = Decimal(2)
pub type Portion = Hundredths where 0 <= it <= 100
pub type Reads = Int where 1 <= it <= max_reads
pub type BatchHours = Int where 1 <= it <= 24
pub type Growth = Hundredths where min_growth * 100 <= it.units <= max_growth * 100
pub type SeasonPercent = Int where 0 <= it <= max_season
pub type PartPercent = Int where 1 <= it <= max_part

// A percentage for each calendar month, from January on.
pub type Season = List<SeasonPercent> where it.size == 12, "must have each of the 12 months"

pub const no_season: Season = List.filled(12, 100)

pub data Keeping { days: Days = 7, copies: Copies = 3 }

// `growth` is a percentage a month. Only the year's plan reads it and the season.
pub data Feed {
  message_bytes: MessageSize,
  profile: Profile,
  keeping: Keeping = Keeping {},
  growth: Growth = 0,
  season: Season = no_season,
}

// A filter reads all of its source, and keeps some of it. Without a `message_bytes` of its own, its
// messages are as large as the source's.
pub data Filter {
  source: Int,
  percent_kept: Portion,
  message_bytes: MessageSize? = none,
  keeping: Keeping = Keeping {},
}

// A batch reads a whole day's messages, evenly over some hours that may run past midnight.
pub data Batch { start: Hour, hours: BatchHours }

pub fn Batch.runs_at(self, hour: Hour) -> Bool {
  claim result == (@start <= hour < @start + @hours or hour + 24 < @start + @hours)

  (hour - @start).floor_mod(24) < @hours
}

// Without a batch, a reader reads each message as it arrives.
pub data Reader { source: Int, reads: Reads = 1, batch: Batch? = none }

pub type Kind = feed(Feed) | filter(Filter) | reader(Reader)

pub Kind is Json { tag = :member("type") }

// A second team, and the percentage of a flow's charge that it pays.
pub data Sharing { team: Size, percent: PartPercent }

// The rest is paid by the team that the flow is billed to.
pub fn Sharing.owner_percent(self) -> Int { 100 - @percent }

// The owner, and the second team if there is one, are among a sheet's teams.
pub fn teams_exist(owner: Size, sharing: Sharing?, team_count: Size) -> Bool {
  claim result == (owner < team_count and if sharing is some(second) { second.team < team_count })

  second = sharing else return owner < team_count
  owner < team_count and second.team < team_count
}

// `team` is the owner's position among the sheet's teams. Without a `start`, it's already running.
pub data Flow {
  key id: Int,
  name: Name,
  team: Size,
  kind: Kind,
  // Its own "Only proposed" mark. A proposal also has whatever depends on a marked flow.
  is_proposed: Bool = false,
  start: Month? = none,
  sharing: Sharing? = none,
} where sharing?.team != team

pub Flow is Json

// If the second team becomes the owner, it pays it all.
pub fn Flow.billed_to(self, team: Size) -> Flow {
  claim result == Flow { ..self, team, sharing: result.sharing }
  claim if @sharing is some(sharing) and sharing.team == team {
    result.sharing is none
  } else {
    result.sharing == @sharing
  }

  Flow { ..self, team, sharing: if @sharing?.team == team { none } else { @sharing } }
}

// With no team, it's shared with nobody.
pub fn Flow.shared_with(self, team: Size?) -> Flow {
  require team != @team
  claim result == Flow { ..self, sharing: result.sharing } and result.sharing?.team == team
  claim if result.sharing is some(now) {
    now.percent == if @sharing is some(was) { was.percent } else { 50 }
  }

  percent = @sharing?.percent else first_part
  Flow { ..self, sharing: team.map(second => Sharing { team: second, percent }) }
}

pub fn Flow.is_stream(self) -> Bool { @kind is not :reader(_) }

// The id of the stream that it reads.
pub fn Flow.source(self) -> Int? {
  match @kind {
    :feed(_) => none
    :filter(filter) => filter.source
    :reader(reader) => reader.source
  }
}

pub fn Flow.keeping(self) -> Keeping? {
  match @kind {
    :feed(feed) => feed.keeping
    :filter(filter) => filter.keeping
    :reader(_) => none
  }
}

// Only a feed has a peak, so any other flow stays as it is.
pub fn Flow.with_peak(self, peak: Rate) -> Flow {
  claim result == Flow { ..self, kind: result.kind }
  claim if @kind is :feed(feed) {
    result.kind == :feed(Feed { ..feed, profile: Profile { peak, shape: feed.profile.shape } })
  } else {
    result.kind == @kind
  }

  :feed(feed) = @kind else return self
  Flow { ..self, kind: :feed(Feed { ..feed, profile: Profile { ..feed.profile, peak } }) }
}

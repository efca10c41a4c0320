// The fields that differ between a feed, a filter and a reader.
import ../rules/flow {
  Batch, Feed, Filter, Flow, Keeping, Kind, Reader, max_copies, max_days, max_message_bytes,
  max_reads,
}
import ../rules/profile { Profile, max_rate }
import ../selection
import ../state
import ../words
import ./inputs { CountField, DecimalField, Switch }
import ./profile_editor { ProfileEditor }

const first_batch = Batch { start: 1, hours: 4 }
const first_message_bytes = 200

pub view KindFields(flow: Flow) {
  fn set(kind: Kind) { selection.update(Flow { ..flow, kind }) }

  match flow.kind {
    :feed(feed) => <FeedFields feed={feed} on.edit={set(:feed(value))}/>
    :filter(filter) => {
      <SourceField
        id={flow.id}
        source={filter.source}
        on.pick={set(:filter(Filter { ..filter, source: value }))}
      />
      <FilterFields filter={filter} on.edit={set(:filter(value))}/>
    }
    :reader(reader) => {
      <SourceField
        id={flow.id}
        source={reader.source}
        on.pick={set(:reader(Reader { ..reader, source: value }))}
      />
      <ReaderFields reader={reader} on.edit={set(:reader(value))}/>
    }
  }
}

// It offers only the streams that wouldn't make a loop.
view SourceField(id: Int, source: Int, on.pick: Int) {
  <label>
    "Reads from"
    <select value={source} on.change={on.pick(value)}>
      for stream in state.sheet.without([id]).flows.filter(other => other.is_stream()) {
        <option value={stream.id}>{stream.name}</option>
      }
    </select>
  </label>
}

view FeedFields(feed: Feed, on.edit: Feed) {
  <CountField
    label="Message size"
    count={feed.message_bytes}
    most={max_message_bytes}
    unit="bytes"
    on.enter={on.edit(Feed { ..feed, message_bytes: value })}
  />
  <CountField
    label="Messages at its peak"
    count={feed.profile.peak}
    least={0}
    most={max_rate}
    unit="/h"
    on.enter={on.edit(Feed { ..feed, profile: Profile { ..feed.profile, peak: value } })}
  />
  <KeepingFields keeping={feed.keeping} on.edit={on.edit(Feed { ..feed, keeping: value })}/>
  <ProfileEditor profile={feed.profile} on.edit={on.edit(Feed { ..feed, profile: value })}/>
}

view FilterFields(filter: Filter, on.edit: Filter) {
  <DecimalField
    label="Messages kept"
    amount={filter.percent_kept}
    most={100}
    unit="%"
    on.enter={on.edit(Filter { ..filter, percent_kept: value })}
  />
  <KeepingFields keeping={filter.keeping} on.edit={on.edit(Filter { ..filter, keeping: value })}/>
  <Switch
    label="Trims or adds to each message"
    is_on={filter.message_bytes is not none}
    on.flip={on.edit(Filter {
      ..filter,
      message_bytes: if value { first_message_bytes } else { none },
    })}
  />
  if filter.message_bytes is some(bytes) {
    <CountField
      label="New size"
      count={bytes}
      most={max_message_bytes}
      unit="bytes"
      on.enter={on.edit(Filter { ..filter, message_bytes: value })}
    />
  }
}

view KeepingFields(keeping: Keeping, on.edit: Keeping) {
  <CountField
    label="Days kept"
    count={keeping.days}
    most={max_days}
    on.enter={on.edit(Keeping { ..keeping, days: value })}
  />
  <CountField
    label="Copies"
    count={keeping.copies}
    most={max_copies}
    on.enter={on.edit(Keeping { ..keeping, copies: value })}
  />
}

view ReaderFields(reader: Reader, on.edit: Reader) {
  <CountField
    label="Reads per message"
    count={reader.reads}
    most={max_reads}
    on.enter={on.edit(Reader { ..reader, reads: value })}
  />
  <Switch
    label="Reads the whole day in one batch"
    is_on={reader.batch is not none}
    on.flip={on.edit(Reader { ..reader, batch: if value { first_batch } else { none } })}
  />
  if reader.batch is some(batch) {
    <BatchFields batch={batch} on.edit={on.edit(Reader { ..reader, batch: value })}/>
  }
}

view BatchFields(batch: Batch, on.edit: Batch) {
  <label>
    "Starts at"
    <select value={batch.start} on.change={on.edit(Batch { ..batch, start: value })}>
      for hour in 0..24 { <option value={hour}>{words.clock(hour)}</option> }
    </select>
  </label>
  <CountField
    label="Takes"
    count={batch.hours}
    most={24}
    unit="hours"
    on.enter={on.edit(Batch { ..batch, hours: value })}
  />
}

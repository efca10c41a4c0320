// Follows each feed's messages through its copies, filters and readers.
import ./capacity { Load, max_daily_bytes }
import ./flow { Filter, Flow, Keeping, MessageSize, Portion, Reader }
import ./profile { Rate, Rates }
import ./sheet { Sheet }
import ./units { Bytes, Hour }
import ./usage { Messages, are_loads_of, is_load_of, messages_in, output_of, read_by }

// The messages that a stream gets in a day.
data Volume { messages: Rates, message_bytes: MessageSize }

const silence = Volume { messages: List.filled(24, 0), message_bytes: 1 }

spec fn Volume.exact(self) -> Messages {
  Messages { counts: @messages.map(count => Int(count)), bytes_each: @message_bytes }
}

fn Volume.bytes_at(self, hour: Hour) -> Bytes { i128(@messages[hour]) * @message_bytes }

fn Volume.daily_bytes(self) -> Bytes { i128(@messages.sum()) * @message_bytes }

// This rounds up to a whole message, so that a filter is never sized too small.
fn messages_kept(messages: Rate, percent: Portion) -> Rate {
  claim result <= messages
  claim (result - 1) * 100_00 < messages * percent.units <= result * 100_00

  (messages * percent.units).ceil_div(100_00)
}

fn Volume.filtered(self, filter: Filter) -> Volume {
  Volume {
    messages: @messages.map(count => messages_kept(count, filter.percent_kept)),
    message_bytes: filter.message_bytes else @message_bytes,
  }
}

// A stream writes and keeps every copy. `input` is what it has to read in order to do so.
fn stream_load(flow: Flow, input: Volume, output: Volume, keeping: Keeping) -> Load {
  claim result.stored
    == output.messages.sum() * output.message_bytes * keeping.days * keeping.copies
  claim every hour in 0..24 {
    result.traffic[hour]
      == input.messages[hour] * input.message_bytes
        + output.messages[hour] * output.message_bytes * keeping.copies
  }

  Load {
    team: flow.team,
    sharing: flow.sharing,
    stored: output.daily_bytes() * keeping.days * keeping.copies,
    traffic: List.filled_by(
      24,
      hour => input.bytes_at(hour) + output.bytes_at(hour) * keeping.copies,
    ),
    copies: keeping.copies,
    daily_bytes: output.daily_bytes(),
  }
}

fn bytes_read(input: Volume, reader: Reader, hour: Hour) -> Bytes {
  // A batch never falls behind, and reads nothing outside its hours.
  claim if reader.batch is some(batch) {
    if batch.runs_at(hour) {
      result * batch.hours >= input.daily_bytes() * reader.reads
    } else {
      result == 0
    }
  }

  batch = reader.batch else return input.bytes_at(hour) * reader.reads
  if not batch.runs_at(hour) { return 0 }
  (input.daily_bytes() * reader.reads + batch.hours - 1) / batch.hours
}

proof fn reading_agrees(flow: Flow, reader: Reader, input: Volume, hour: Hour) {
  require flow.kind == :reader(reader)
  claim bytes_read(input, reader, hour) == read_by(flow, input.exact(), hour)
}

fn reader_load(flow: Flow, input: Volume, reader: Reader) -> Load {
  traffic = List.filled_by(24, hour => bytes_read(input, reader, hour))
  Load { team: flow.team, sharing: flow.sharing, stored: 0, traffic, copies: 0 }
}

// Returns a flow's load, and the messages that it offers to others.
fn pass_through(flow: Flow, input: Volume) -> (Load, Volume) {
  claim is_load_of(result.0, flow, input.exact())
  claim result.0.is_in_range() and result.0.daily_bytes <= max_daily_bytes
  claim result.1.exact() == output_of(flow, input.exact())

  match flow.kind {
    :feed(feed) => {
      output = Volume { messages: feed.profile.rates(), message_bytes: feed.message_bytes }
      prove output.exact() == output_of(flow, input.exact())
      prove output.messages.sum() == output.exact().counts.sum()
      (stream_load(flow, input, output, feed.keeping), output)
    }
    :filter(filter) => {
      output = input.filtered(filter)
      (stream_load(flow, input, output, filter.keeping), output)
    }
    :reader(reader) => {
      load = reader_load(flow, input, reader)

      // Without this step, the proof needs a long search.
      prove every hour in 0..24 { load.traffic[hour] == read_by(flow, input.exact(), hour) } by {
        reading_agrees(flow, reader, input, hour)
      }

      (load, silence)
    }
  }
}

// Returns a load for each of the sheet's flows, in the same order.
pub fn follow(sheet: Sheet) -> List<Load> {
  claim result.size == sheet.flows.size
  claim every at, load in result { load.team == sheet.flows[at].team }
  claim every at, load in result { load.sharing == sheet.flows[at].sharing }
  claim are_loads_of(result, sheet.flows)
  claim every load in result { load.is_in_range() and load.daily_bytes <= max_daily_bytes }

  var loads = List<Load>(), outputs = Map<Int, Volume>()
  for at, flow in sheet.flows {
    invariant every id, volume in outputs { volume.exact() == messages_in(sheet.flows[..at], id) }

    // The loads so far are right, which by the end is the claim above.
    invariant are_loads_of(loads, sheet.flows[..at])

    input = if flow.source() is some(source) {
      outputs.get(source) else panic("a source comes before whatever reads it")
    } else {
      silence
    }

    // The lookup finds what usage.stet finds by searching back through the earlier flows.
    prove input.exact() == messages_in(sheet.flows[..at], flow.source())

    (load, output) = pass_through(flow, input)
    loads.push(load)
    outputs[flow.id] = output
  }

  loads
}

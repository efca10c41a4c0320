// A sheet as a file or a link, and its bill and its plan as spreadsheets.
import codec
import csv
import json
import ./plan_statement { Period }
import ./rules/flow { Name }
import ./rules/sheet { Sheet, max_teams }
import ./rules/units { Bytes, gigabyte }
import ./statement { Row }

const link_prefix = "sheet="

// Excel needs this to read a file as UTF-8.
const utf8_mark = "\u{feff}"

// Reads a sheet that may have come from a stranger.
pub fn from_json(text: Str) -> Sheet? {
  claim if result is some(sheet) { sheet.teams.size <= max_teams }

  sheet = try json.try_decode<Sheet>(text)
  if sheet.teams.size > max_teams { none } else { sheet }
}

// This goes after the address's #, which a browser doesn't send to the site.
pub fn to_fragment(sheet: Sheet) -> Text { "{link_prefix}{codec.base64_url(json.encode(sheet))}" }

pub fn is_sheet_fragment(fragment: Str) -> Bool { fragment.starts_with(link_prefix) }

pub fn from_fragment(fragment: Str) -> Sheet? {
  claim if result is some(sheet) { sheet.teams.size <= max_teams }

  bytes = try codec.from_base64_exact(try fragment.strip_prefix(link_prefix), codec.base64_url_safe)
  from_json(try bytes.utf8())
}

fn plain_dollars(cents: i128) -> Text {
  if cents < 0 { return "-{plain_dollars(-cents)}" }
  "{cents / 100}.{Int(cents % 100).zero_pad(2)}"
}

// The subtotals are left out, so that the rows above the last one add up to it.
pub fn bill_csv(rows: [Row]) -> Text {
  var writer = csv.Writer.for_people(',')
  var headings: List<Text> = ["Charged to", "Storage", "Traffic", "A month"]
  if statement.shows_proposal(rows) { headings.push("Proposal adds") }
  writer.write_row(headings)
  for row in rows {
    if row.role is :subtotal { continue }
    writer.write_cell(row.name)
    for cents in [row.charge.storage, row.charge.traffic, row.charge.total()] {
      writer.write_cell(plain_dollars(cents))
    }

    if row.proposal_adds is some(cents) { writer.write_cell(plain_dollars(cents)) }
    writer.end_row()
  }

  "{utf8_mark}{writer.take_text()}"
}

// This is exact, with as many decimals as that takes.
fn plain_gigabytes(bytes: Bytes) -> Text {
  var fraction = Int(bytes % gigabyte).zero_pad(9)
  while fraction.ends_with("0") { fraction.truncate(fraction.size - 1) }

  if fraction.is_empty() { "{bytes / gigabyte}" } else { "{bytes / gigabyte}.{fraction}" }
}

expect plain_gigabytes(0) == "0" and plain_gigabytes(10_000_000_000) == "10"
expect plain_gigabytes(1) == "0.000000001" and plain_gigabytes(20_050_000_000) == "20.05"

pub fn plan_csv(periods: [Period], teams: [Name]) -> Text {
  var writer = csv.Writer.for_people(',')
  for heading in ["Month", "Servers", "What sets the count", "Storage (GB)"] {
    writer.write_cell(heading)
  }

  for team in teams { writer.write_cell(team) }
  for heading in ["Idle capacity", "Bill"] { writer.write_cell(heading) }
  if plan_statement.shows_proposal(periods) { writer.write_cell("Proposal adds") }
  writer.end_row()

  for period in periods {
    var cells: List<Text> = match period.capacity {
      some(size) => [period.name, "{size.servers}", size.cause, plain_gigabytes(size.stored)]
      none => [period.name, "", "", ""]
    }

    for cents in period.teams + [period.idle, period.bill] { cells.push(plain_dollars(cents)) }
    if period.proposal_adds is some(cents) { cells.push(plain_dollars(cents)) }
    writer.write_row(cells)
  }

  "{utf8_mark}{writer.take_text()}"
}

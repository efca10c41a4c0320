// A sheet as a file or a link, and its bill as a spreadsheet.
import codec
import csv
import json
import ./rules/sheet { Sheet, max_teams }
import ./statement { Entry }

const link_prefix = "sheet="

// Reads a sheet that may have come from a stranger.
pub fn from_json(text: Str) -> Sheet? {
  claim if result is some(sheet) { sheet.teams.size <= max_teams }

  sheet = try json.try_decode<Sheet>(text)
  if sheet.teams.size > max_teams { none } else { sheet }
}

// This goes after the address's #, which a browser doesn't send to the site.
pub fn to_fragment(sheet: Sheet) -> Text { "{link_prefix}{codec.base64_url(json.encode(sheet))}" }

pub fn is_sheet_fragment(fragment: Str) -> Bool { fragment.starts_with(link_prefix) }

pub fn from_fragment(fragment: Str) -> Sheet? {
  claim if result is some(sheet) { sheet.teams.size <= max_teams }

  bytes = try codec.from_base64_exact(try fragment.strip_prefix(link_prefix), codec.base64_url_safe)
  from_json(try bytes.utf8())
}

fn plain_dollars(cents: i128) -> Text {
  if cents < 0 { return "-{plain_dollars(-cents)}" }
  "{cents / 100}.{Int(cents % 100).zero_pad(2)}"
}

// The subtotals are left out, so that the rows above the last one add up to it.
pub fn bill_csv(entries: [Entry], has_proposal: Bool) -> Text {
  var writer = csv.Writer.for_people(',')
  var headings: List<Text> = ["Charged to", "Storage", "Traffic", "A month"]
  if has_proposal { headings.push("Proposal adds") }
  writer.write_row(headings)
  for entry in entries {
    if entry.role is :subtotal { continue }
    writer.write_cell(entry.name)
    for cents in [entry.charge.storage, entry.charge.traffic, entry.charge.total()] {
      writer.write_cell(plain_dollars(cents))
    }

    if has_proposal { writer.write_cell(plain_dollars(entry.change)) }
    writer.end_row()
  }

  // Excel needs this mark to read the file as UTF-8.
  "\u{feff}{writer.take_text()}"
}

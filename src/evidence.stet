// The allocation as a CSV file for a spreadsheet. It has the terms and the counts too, so that a
// reader can check it with nothing else in hand.
import csv
import unicode
import ./coverage { Coverage, group_label }
import ./sheets { Heading, Kind, Sheet }

// Without this mark, Excel reads Korean text in another encoding.
const byte_order_mark = "\u{feff}"

pub fn file_stem(coverage: Coverage) -> Text { "evidence-{coverage.audit.date}" }

pub fn to_csv(coverage: Coverage) -> Text {
  sections = [
    summary(coverage),
    sheet_section(coverage, :allocation),
    groups_section(coverage),
    sheet_section(coverage, :installations),
    sheet_section(coverage, :purchases),
  ]

  byte_order_mark + sections.join("\r\n")
}

fn summary(coverage: Coverage) -> Text {
  var out = csv.Writer.for_people(',')
  out.write_row(["Software license coverage"])
  out.write_row(["Audit date", "{coverage.audit.date}"])
  out.write_row(["Installed", "{coverage.installed()}"])
  out.write_row(["Covered", "{coverage.allocation.tally.total}"])
  out.write_row(["Short", "{coverage.allocation.shortfall}"])
  out.write_row(["Short because of pins", "{coverage.cost_of_pins}"])
  out.write_row(["Suspended pins", "{coverage.suspended.size}"])
  unclear = coverage.unclear_purchases.map(id => id.label())
    + coverage.unclear_installations.map(id => id.label())
  if not unclear.is_empty() { out.write_row(["Unclear rows", unclear.join(" ")]) }
  unmatched = coverage.unmatched.map((id, _) => id.label())
  if not unmatched.is_empty() { out.write_row(["Unmatched purchases", unmatched.join(" ")]) }
  out.take_text()
}

fn groups_section(coverage: Coverage) -> Text {
  var out = csv.Writer.for_people(',')
  out.write_row(["Shortage groups (not counting what's pinned)"])
  out.write_row(["Group", "Needed", "Available", "Short", "Installations", "Purchases"])
  for position, group in coverage.groups {
    out.write_row([
      group_label(position),
      "{group.needed}",
      "{group.available}",
      "{group.shortfall()}",
      group.installations.map(id => id.label()).join(" "),
      group.purchases.map(id => id.label()).join(" "),
    ])
  }

  out.take_text()
}

fn sheet_section(coverage: Coverage, sheet: Sheet) -> Text {
  table = sheet.tabulate(coverage)
  var out = csv.Writer.for_people(',')
  out.write_row([sheet.title])
  out.write_row(table.headings.map(heading => heading.title))
  out.take_text() + table.rows.map(row => sheet_row(table.headings, row.cells)).join("")
}

// A writer has one format for each column, so each row gets its own.
fn sheet_row(headings: [Heading], cells: [Text]) -> Text {
  formats = List.filled_by(cells.size, at => cell_format(headings[at].kind, cells[at]))
  var out = csv.Writer.for_people(',', formats)
  out.write_row(cells)
  out.take_text()
}

// Words are marked where a spreadsheet would change them, as it would release 8.10 to 8.1. :words
// misses a date such as DEC-21, and :codes marks any cell that has a digit.
fn cell_format(kind: Kind, cell: Str) -> csv.ColumnFormat {
  if kind is not :words { return :general }
  words = unicode.split_where(cell, c => not unicode.is_letter(c)).filter(word => word.size > 0)
  if words.size > 0 and words.all(word => is_date_word(word.lower_ascii())) {
    :codes
  } else {
    :words
  }
}

const months: List<Text> = [
  "january", "february", "march", "april", "may", "june", "july", "august", "september", "october",
  "november", "december",
]

const units: List<Text> = ["am", "pm", "년", "월", "일", "시", "분"]

fn is_date_word(word: Text) -> Bool {
  units.has(word) or (word.size >= 3 and months.any(month => month.starts_with(word)))
}

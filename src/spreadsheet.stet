// Reads a scan or a list of purchases from a spreadsheet's CSV file.
import csv
import ./audit { Count, Installation, Purchase, max_count }
import ./cells
import ./merge { InstallationKey, PurchaseKey, installation_key, purchase_key }
import ./names { Name }
import ./sheets { InstallationColumn, PurchaseColumn }

// All that's wrong with a file, in words for the auditor.
pub data BadFile { problems: List<Text> }

// Matching lines are added up into one row, which is spelled as the first of them.
pub data Scan { rows: List<Installation>, has_counts: Bool }

pub fn read_scan(bytes: [u8]) -> Scan {
  var reader = Reader(decode(bytes)), columns = List<(InstallationColumn, Size)>()
  for column in InstallationColumn.all {
    if not column.is_editable { continue }
    if reader.find_column(column.title, is_optional: column is :count) is some(at) {
      columns.push((column, at))
    }
  }

  reader.refuse_if_bad()
  var totals = Map<InstallationKey, Total>()
  while reader.next_line() {
    var line = Installation { ..Installation.blank(), count: 1 }, is_good = true
    for (column, at) in columns {
      cells.import_installation(edit line, column, reader.cell(at)) catch refusal {
        reader.report_cell(column.title, refusal.message)
        is_good = false
      }
    }

    if not is_good { continue }
    add_up(edit totals, line, reader.row_number) catch refusal {
      reader.report_cell(InstallationColumn.count.title, refusal.message)
    }
  }

  reader.refuse_if_bad()
  Scan {
    rows: totals.map((_, total) => total.row),
    has_counts: columns.any(((column, _)) => column is :count),
  }
}

data Total { row: Installation, first_row_number: Int }

fn add_up(edit totals: Map<InstallationKey, Total>, line: Installation, row_number: Int) {
  // A line that's accepted adds its count to one total, and leaves the others alone.
  claim if succeeds {
    every other: InstallationKey {
      (totals.get(other)?.row.count else 0)
        == ((old totals).get(other)?.row.count else 0)
          + (if other == installation_key(line) { line.count } else { 0 })
    }
  }

  key = installation_key(line)
  if edit totals.get(key) is some(total) {
    total.row.count = Count.of(total.row.count + line.count) else cells.refuse(
      "The lines that match row {total.first_row_number} add up to more than {max_count.with_commas()}."
    )
  } else {
    totals[key] = Total { row: line, first_row_number: row_number }
  }
}

pub fn read_purchases(bytes: [u8]) -> List<Purchase> {
  var reader = Reader(decode(bytes)), columns = List<(PurchaseColumn, Size)>()
  for column in PurchaseColumn.all {
    if not column.is_editable { continue }
    if reader.find_column(column.title) is some(at) { columns.push((column, at)) }
  }

  reader.refuse_if_bad()
  var lines = List<Purchase>(), first_row_numbers = Map<PurchaseKey, Int>()
  while reader.next_line() {
    var line = Purchase.blank(), can_match = true
    for (column, at) in columns {
      cells.import_purchase(edit line, column, reader.cell(at)) catch refusal {
        reader.report_cell(column.title, refusal.message)
        if column is :reference | :product | :editions { can_match = false }
      }
    }

    if not can_match { continue }
    first = first_row_numbers.get_or_insert(purchase_key(line), reader.row_number)
    if first != reader.row_number {
      reader.report("It repeats the Reference, Product and Editions of row {first}.")
    }

    lines.push(line)
  }

  reader.refuse_if_bad()
  lines
}

// Without a byte-order mark, UTF-16 can pass for UTF-8 that has NULs.
fn decode(bytes: [u8]) -> Str {
  if bytes.utf8() is some(text) and not bytes.has(0) { return text.trim_prefix("\u{feff}") }
  fail BadFile { problems: [`The file isn't UTF-8. In the spreadsheet, save it as "CSV UTF-8".`] }
}

// Goes through a file's lines, and collects their problems.
type Reader {
  source: csv.Reader,
  headings: List<Name> = [],
  // What a spreadsheet shows beside the current line, even if that has broken quoting.
  row_number: Int = 0,
  problems: List<Text> = [],
}

// Reads as far as the headings.
fn Reader.new(text: Str) -> Reader {
  var reader = Reader { source: csv.reader_with_blank_lines(text, ',') }
  if not reader.next_filled_row() {
    reader.refuse_if_bad()
    fail BadFile { problems: ["The file is empty. Its first line has to name the columns."] }
  }

  reader.headings = reader.source.row.map(cell => Name(unmarked(cell)))
  reader
}

fn Reader.find_column(edit self, title: Str, is_optional: Bool = false) -> Size? {
  name = Name(title)
  count = @headings.count(heading => heading.matches(name))
  if count == 0 and not is_optional { @report_cell(title, "No column has this heading.") }
  if count > 1 { @report_cell(title, "{count} columns have this heading.") }
  @headings.find_where(heading => heading.matches(name))
}

// Moves to the next line that has a cell for each heading, or returns false if there's none.
fn Reader.next_line(edit self) -> Bool {
  while @next_filled_row() {
    count = @source.row.size
    if count == @headings.size { return true }
    advice = if count > @headings.size { " A cell with a comma needs quotes." } else { "" }
    @report("It has {count.with_noun("cell", "cells")} for {@headings.size} headings.{advice}")
  }

  false
}

// Nothing can be read after broken quoting, so that ends the file.
fn Reader.next_filled_row(edit self) -> Bool {
  loop {
    @row_number += 1
    has_row = @source.next() catch e {
      @report("It can't be read, since {e.kind.message()}. No later row was checked.")
      false
    }

    if not has_row { return false }
    if not @source.row.all(cell => Name(unmarked(cell)).is_blank()) { return true }
  }
}

fn Reader.cell(self, at: Size) -> Str { unmarked(@source.row[at]) }

// The evidence puts a ' before text that a spreadsheet would run or convert.
fn unmarked(cell: Str) -> Str { cell.trim_prefix("'") }

fn Reader.report(edit self, reason: Str) { @problems.push("Row {@row_number}: {reason}") }

fn Reader.report_cell(edit self, title: Str, reason: Str) {
  @problems.push("Row {@row_number} ({title}): {reason}")
}

fn Reader.refuse_if_bad(self) {
  if not @problems.is_empty() { fail BadFile { problems: @problems } }
}

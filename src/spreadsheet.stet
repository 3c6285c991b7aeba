// Reads a scan or a list of purchases from a spreadsheet's CSV file.
import csv
import ./audit { Count, Installation, Purchase, max_count }
import ./cells { Refusal }
import ./merge { InstallationKey, PurchaseKey, installation_key, purchase_key }
import ./names { Name }
import ./sheets { InstallationColumn, PurchaseColumn }

// All that's wrong with a file, in words for the auditor.
pub data BadFile { problems: List<Text> }

// Matching lines are added up into one row, which is spelled as the first of them.
pub data Scan { rows: List<Installation>, has_counts: Bool }

pub fn read_scan(bytes: [u8]) -> Scan {
  var reader = Reader(decode(bytes))
  columns = reader.find_columns(
    InstallationColumn.all.filter(column => column.is_editable),
    column => column.title,
    optional: InstallationColumn.count,
  )
  var totals = Map<InstallationKey, Total>()
  while reader.next_line() {
    var line = Installation { ..Installation.blank(), count: 1 }
    refused = reader.read_cells(
      columns,
      (column, cell) => cells.import_installation(edit line, column, cell),
    )
    if not refused.is_empty() { continue }
    add_up(edit totals, line, reader.row_number) catch refusal {
      reader.report_cell(InstallationColumn.count.title, refusal.message)
    }
  }

  reader.refuse_if_bad()
  Scan {
    rows: totals.map((_, total) => total.row),
    has_counts: columns.any(found => found.column is :count),
  }
}

data Total { row: Installation, first_row_number: Int }

fn add_up(edit totals: Map<InstallationKey, Total>, line: Installation, row_number: Int) {
  // A line that's accepted adds its count to one total, and leaves the others alone.
  claim if succeeds {
    every other: InstallationKey {
      (totals.get(other)?.row.count else 0)
        == ((old totals).get(other)?.row.count else 0)
          + (if other == installation_key(line) { line.count } else { 0 })
    }
  }

  key = installation_key(line)
  if edit totals.get(key) is some(total) {
    total.row.count = Count.of(total.row.count + line.count) else cells.refuse(
      "The lines that match row {total.first_row_number} add up to more than {max_count.with_commas()}."
    )
  } else {
    totals[key] = Total { row: line, first_row_number: row_number }
  }
}

pub fn read_purchases(bytes: [u8]) -> List<Purchase> {
  var reader = Reader(decode(bytes))
  columns = reader.find_columns(
    PurchaseColumn.all.filter(column => column.is_editable),
    column => column.title,
  )
  var lines = List<Purchase>(), first_row_numbers = Map<PurchaseKey, Int>()
  while reader.next_line() {
    var line = Purchase.blank()
    refused =
      reader.read_cells(columns, (column, cell) => cells.import_purchase(edit line, column, cell))

    // A repeat is reported even if the line has a bad cell, unless that's one that it's matched by.
    if refused.any(column => column is :reference | :product | :editions) { continue }
    first = first_row_numbers.get_or_insert(purchase_key(line), reader.row_number)
    if first != reader.row_number {
      reader.report("It repeats the Reference, Product and Editions of row {first}.")
    }

    lines.push(line)
  }

  reader.refuse_if_bad()
  lines
}

// Without a byte-order mark, UTF-16 can pass for UTF-8 that has NULs.
fn decode(bytes: [u8]) -> Str {
  if bytes.utf8() is some(text) and not bytes.has(0) { return text.trim_prefix("\u{feff}") }
  fail BadFile { problems: [`The file isn't UTF-8. In the spreadsheet, save it as "CSV UTF-8".`] }
}

// Goes through a file's lines, and collects their problems.
type Reader {
  source: csv.Reader,
  headings: List<Name> = [],
  // What a spreadsheet shows beside the current line, even if that has broken quoting.
  row_number: Int = 0,
  problems: List<Text> = [],
}

// Reads as far as the headings.
fn Reader.new(text: Str) -> Reader {
  var reader = Reader { source: csv.reader_with_blank_lines(text, ',') }
  if not reader.next_filled_row() {
    reader.refuse_if_bad()
    fail BadFile { problems: ["The file is empty. Its first line has to name the columns."] }
  }

  reader.headings = reader.source.row.map(cell => Name(unmarked(cell)))
  reader
}

// One of a sheet's columns, and its position in the file.
data Found<C> { column: C, title: Text, at: Size }

// Refuses the file unless each column has just one heading. The `optional` one may have none.
fn Reader.find_columns<C: Equal + Copy + Owned>(
  edit self,
  columns: [C],
  title_of: fn(C) -> Text,
  optional: C? = none,
) -> List<Found<C>> {
  var found = List<Found<C>>()
  for column in columns {
    title = title_of(column)
    name = Name(title)
    count = @headings.count(heading => heading.matches(name))
    if count == 0 and column != optional { @report_cell(title, "No column has this heading.") }
    if count > 1 { @report_cell(title, "{count} columns have this heading.") }
    if @headings.find_where(heading => heading.matches(name)) is some(at) {
      found.push(Found { column, title, at })
    }
  }

  @refuse_if_bad()
  found
}

// Passes each of the line's cells to `take_cell`. Reports those that it refuses, and returns their
// columns.
fn Reader.read_cells<C: Copy + Owned>(
  edit self,
  columns: [Found<C>],
  take_cell: fn(C, Str) fails Refusal,
) -> List<C> {
  var refused = List<C>()
  for found in columns {
    take_cell(found.column, unmarked(@source.row[found.at])) catch refusal {
      @report_cell(found.title, refusal.message)
      refused.push(found.column)
    }
  }

  refused
}

// Moves to the next line that has a cell for each heading, or returns false if there's none.
fn Reader.next_line(edit self) -> Bool {
  while @next_filled_row() {
    count = @source.row.size
    if count == @headings.size { return true }
    advice = if count > @headings.size { " A cell with a comma needs quotes." } else { "" }
    @report("It has {count.with_noun("cell", "cells")} for {@headings.size} headings.{advice}")
  }

  false
}

// Nothing can be read after broken quoting, so that ends the file.
fn Reader.next_filled_row(edit self) -> Bool {
  loop {
    @row_number += 1
    has_row = @source.next() catch e {
      @report("It can't be read, since {e.kind.message()}. No later row was checked.")
      false
    }

    if not has_row { return false }
    if not @source.row.all(cell => Name(unmarked(cell)).is_blank()) { return true }
  }
}

// The evidence puts a ' before text that a spreadsheet would run or convert.
fn unmarked(cell: Str) -> Str { cell.trim_prefix("'") }

fn Reader.report(edit self, reason: Str) { @problems.push("Row {@row_number}: {reason}") }

fn Reader.report_cell(edit self, title: Str, reason: Str) {
  @problems.push("Row {@row_number} ({title}): {reason}")
}

fn Reader.refuse_if_bad(self) {
  if not @problems.is_empty() { fail BadFile { problems: @problems } }
}

// The state of the interface, and what the auditor can do to it. It knows nothing of the screen or
// of files.
import ./audit { Audit }
import ./coverage { Coverage }
import ./sheets { Sheet, Table }

pub data Cursor { row: Size = 0, column: Size = 1 }

// The state is copied at every key, so its large parts are Frozen.
pub type App {
  pub readonly coverage: Frozen<Coverage>,
  pub readonly sheet: Sheet = :installations,
  // The sheet that's showing.
  pub readonly table: Frozen<Table>,
  // One for each sheet. Its row is 0 if the sheet is empty.
  cursors: [Cursor; 3] = [Cursor {}; 3],
}

pub fn App.new(take audit: Audit) -> App {
  coverage = Frozen.of(Coverage(audit))
  App { coverage, table: Frozen.of(Sheet.installations.tabulate(coverage.value)) }
}

pub fn App.cursor(self) -> Cursor { @cursors[Int(@sheet)] }

pub fn App.has_rows(self) -> Bool { not @table.rows.is_empty() }

pub fn App.open_sheet(edit self, sheet: Sheet) {
  @sheet = sheet
  @table = Frozen.of(sheet.tabulate(@coverage.value))
  @select_row(@cursor().row)
}

// The cursor stops at the edges of the table.
pub fn App.select_row(edit self, row: Int) {
  @cursors[Int(@sheet)].row = row.clamp(0, max(@table.rows.size - 1, 0))
}

pub fn App.select_column(edit self, column: Int) {
  @cursors[Int(@sheet)].column = column.clamp(0, @table.headings.size - 1)
}

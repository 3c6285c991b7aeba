// The state of the interface, and what the auditor can do to it. It knows nothing of the screen or
// of files.
part editing, importing, pinning, rows

import ./audit { Assignment, Audit, Count, Installation, InstallationId, Purchase, PurchaseId }
import ./cells { Refusal, refuse }
import ./coverage { Coverage }
import ./explain { Explanation }
import ./links { Link }
import ./pins
import ./preview { Preview }
import ./sheets { InstallationColumn, LinkColumn, PurchaseColumn, Sheet, Table }

// Each step of undo holds a copy of the audit.
const max_undo_steps = 200

pub data Cursor { row: Size = 0, column: Size = 1 }

// An audit to go back to, and the place where it was changed.
type Version { audit: Frozen<Audit>, sheet: Sheet, cursor: Cursor }

pub data Notice { text: Text, is_problem: Bool = false }

// What's open, and so takes the keys.
pub type Mode =
  | browsing
  // The cursor stays where it is until this is entered or dropped.
  | typing(Entry)
  | choosing_pin(PinChoice)
  | naming_import(sheet: InputSheet, file_name: Text)
  | previewing_import(Import)
  | confirming_deletion(Deletion)
  | showing_help

// The state is copied at every key, so its large parts are Frozen.
pub type App {
  pub readonly coverage: Frozen<Coverage>,
  pub readonly sheet: Sheet = :installations,
  // The sheet that's showing.
  pub readonly table: Frozen<Table>,
  // Of the cursor's row. It's kept because it can be long, and the view runs many times for a key.
  pub readonly explanation: Frozen<Explanation>? = none,
  // One for each sheet. Its row is 0 if the sheet is empty.
  cursors: [Cursor; 3] = [Cursor {}; 3],
  pub mode: Mode = :browsing,
  // Shown until the next key.
  pub notice: Notice? = none,
  // Goes up whenever the audit changes.
  pub readonly revision: Int = 0,
  // Why the latest changes aren't in the file, if a save has failed.
  pub save_failure: Text? = none,
  earlier: List<Version> = [],
  undone: List<Version> = [],
}
  // A new revision is what starts a save, so no change to the audit may go without one.
  claim every method {
    @revision > old @revision or @coverage.audit == old @coverage.audit
  }
  claim every method { @revision >= old @revision }
  // Any other method either leaves the audit and its history alone, or can be undone.
  claim every method except [recalculate, go_to, undo, redo] {
    if @coverage.audit == old @coverage.audit {
      @earlier == old @earlier and @undone == old @undone
    } else {
      @earlier.last() is some(step)
        and step.audit.value == old @coverage.audit
        and @undone.is_empty()
    }
  }

pub fn App.new(take audit: Audit) -> App {
  coverage = Frozen.of(Coverage(audit))
  var app = App { coverage, table: Frozen.of(Sheet.installations.tabulate(coverage.value)) }
  app.go_to_row(0)
  app
}

pub fn App.cursor(self) -> Cursor { @cursors[Int(@sheet)] }

pub fn App.has_rows(self) -> Bool { not @table.rows.is_empty() }

pub fn App.is_typing(self) -> Bool { @mode is :typing(_) }

// Cancels whatever is open.
pub fn App.close(edit self) {
  claim @coverage.audit == old @coverage.audit

  @mode = :browsing
}

pub fn App.open_sheet(edit self, sheet: Sheet) {
  if @is_typing() { return }
  @sheet = sheet
  @table = Frozen.of(sheet.tabulate(@coverage.value))
  @go_to_row(@cursor().row)
}

pub fn App.select_row(edit self, row: Int) {
  if not @is_typing() and row != @cursor().row { @go_to_row(row) }
}

// The cursor stops at the edges of the table.
fn App.go_to_row(edit self, row: Int) {
  @cursors[Int(@sheet)].row = row.clamp(0, max(@table.rows.size - 1, 0))
  @explanation = if @has_rows() { Frozen.of(@explain_row()) } else { none }
}

pub fn App.select_column(edit self, column: Int) {
  if @is_typing() { return }
  @cursors[Int(@sheet)].column = column.clamp(0, @table.headings.size - 1)
}

fn App.explain_row(self) -> Explanation {
  coverage = @coverage.value
  at = @cursor().row
  match @sheet {
    :installations => explain.installation(coverage, coverage.audit.installations[at])
    :purchases => explain.purchase(coverage, coverage.audit.purchases[at])
    :allocation =>
      explain.installation(coverage, coverage.installation(coverage.links[at].installation))
  }
}

// Moves to the next installation that's short, and from the last round to the first.
pub fn App.next_shortage(edit self) {
  start = if @sheet is :installations { @cursor().row + 1 } else { 0 }
  var shortages = List<Int>()
  for at, row in @coverage.audit.installations {
    if @coverage.short(row) > 0 { shortages.push(at) }
  }

  first = shortages.first() else return @tell("Every installation is covered.")
  @open_sheet(:installations)
  @select_row(shortages.first_where(at => at >= start) else first)
}

pub fn App.tell(edit self, text: Str) { @notice = Notice { text } }

pub fn App.warn(edit self, text: Str) { @notice = Notice { text, is_problem: true } }

fn App.version(self) -> Version {
  Version { audit: Frozen.of(copy @coverage.audit), sheet: @sheet, cursor: @cursor() }
}

fn App.recalculate(edit self, take audit: Audit) {
  @coverage = Frozen.of(Coverage(audit))
  @revision += 1
}

// Every edit comes through here, so each can be undone and is followed by a new allocation.
fn App.change_to(edit self, take audit: Audit) {
  claim @coverage.audit == audit

  // Undo goes back to the audit as it was, and redo can't replace the change with an older one.
  claim if audit != old @coverage.audit {
    @earlier.last() is some(step) and step.audit.value == old @coverage.audit and @undone.is_empty()
  }

  if audit == @coverage.audit { return }
  @earlier.push(@version())
  if @earlier.size > max_undo_steps { _ = @earlier.remove(0) }
  @undone.clear()
  @recalculate(audit)
  @open_sheet(@sheet)
}

// Returns the version that it leaves.
fn App.go_to(edit self, version: Version) -> Version {
  left = Version { ..version, audit: Frozen.of(copy @coverage.audit) }
  @recalculate(version.audit.value)
  @cursors[Int(version.sheet)] = version.cursor
  @open_sheet(version.sheet)
  left
}

pub fn App.undo(edit self) {
  claim if (old @earlier).last() is some(step) {
    @coverage.audit == step.audit.value
      and @undone.last() is some(left)
      and left.audit.value == old @coverage.audit
  }

  version = @earlier.pop() else return @warn("There's nothing to undo.")
  left = @go_to(version)
  @undone.push(left)
}

pub fn App.redo(edit self) {
  claim if (old @undone).last() is some(step) {
    @coverage.audit == step.audit.value
      and @earlier.last() is some(left)
      and left.audit.value == old @coverage.audit
  }

  version = @undone.pop() else return @warn("There's nothing to redo.")
  left = @go_to(version)
  @earlier.push(left)
}

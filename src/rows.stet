// Adding, removing and reordering rows.
part of app

// A sheet whose rows the auditor enters.
pub type InputSheet = installations | purchases

// Returns the sheet whose rows a key is to change. Sheet 3 is turned away, with a warning.
fn App.sheet_to_change(edit self) -> InputSheet? {
  match @sheet {
    :installations => :installations
    :purchases => :purchases
    :allocation => {
      @warn("This sheet is calculated. Change the rows of sheets 1 and 2.")
      none
    }
  }
}

// Adds a row below the cursor, and starts on its first cell. It has a count of 0, so it changes no
// result until it's been filled in.
pub fn App.add_row(edit self) {
  sheet = @sheet_to_change() else return
  at = if @has_rows() { @cursor().row + 1 } else { 0 }
  var audit = copy @coverage.audit
  match sheet {
    :installations => audit.insert_installation(at, Installation.blank())
    :purchases => audit.insert_purchase(at, Purchase.blank())
  }

  @change_to(audit)
  @select_row(at)
  @select_column(1)
  @edit_cell()
}

// The copy has a count of 0, so that a stray key can't double a purchase.
pub fn App.copy_row(edit self) {
  if not @has_rows() { return }
  sheet = @sheet_to_change() else return
  at = @cursor().row
  var audit = copy @coverage.audit
  match sheet {
    :installations =>
      audit.insert_installation(at + 1, Installation { ..audit.installations[at], count: 0 })
    :purchases => audit.insert_purchase(at + 1, Purchase { ..audit.purchases[at], count: 0 })
  }

  @change_to(audit)
  @select_row(at + 1)
  @tell("Copied, with a count of 0.")
}

// A deletion that the auditor is being asked about. `audit` and `notice` are what follow a yes.
pub data Deletion { question: Text, audit: Frozen<Audit>, notice: Text }

pub fn App.ask_to_delete(edit self) {
  claim @coverage.audit == old @coverage.audit

  if not @has_rows() { return }
  at = @cursor().row
  var audit = copy @coverage.audit
  match @sheet {
    :installations => audit.remove_installation(at)
    :purchases => audit.remove_purchase(at)
    :allocation => return @ask_to_remove_pin()
  }

  lost = @coverage.audit.pins.size - audit.pins.size
  with_pins = if lost > 0 { " and its {lost.with_noun("pin", "pins")}" } else { "" }
  subject = "{@table.rows[at].cells[0]}{with_pins}"
  @mode = :confirming_deletion(Deletion {
    question: if lost > 0 { "Delete {subject}?" } else { "Delete {subject}? It has no pins." },
    audit: Frozen.of(audit),
    notice: "Deleted {subject}.",
  })
}

pub fn App.answer_deletion(edit self, is_confirmed: Bool) {
  claim is_confirmed or @coverage.audit == old @coverage.audit

  :confirming_deletion(deletion) = copy @mode else return
  @close()
  if not is_confirmed { return }
  @change_to(deletion.audit.value)
  @tell("{deletion.notice} Press u to undo.")
}

pub fn App.move_row(edit self, step: Int) {
  (from, to) = (@cursor().row, @cursor().row + step)
  if not 0 <= to < @table.rows.size { return }
  sheet = @sheet_to_change() else return
  var audit = copy @coverage.audit
  match sheet {
    :installations => audit.swap_installations(from, to)
    :purchases => audit.swap_purchases(from, to)
  }

  @change_to(audit)
  @select_row(to)
}

// Sorts by the cursor's column, which stays on its row.
pub fn App.sort_rows(edit self, is_descending: Bool) {
  if not @has_rows() { return }
  sheet = @sheet_to_change() else return
  cursor = @cursor()
  ranks = @table.ranks(cursor.column, is_descending)
  var audit = copy @coverage.audit
  match sheet {
    :installations => audit.sort_installations(ranks)
    :purchases => audit.sort_purchases(ranks)
  }

  @change_to(audit)
  @select_row(ranks[cursor.row])
}

// Typing a new value for a cell, the audit date or a pin.
part of app

pub type Target = cell | audit_date | pin(Link)

// `draft` starts as the old value.
pub data Entry { target: Target, title: Text, hint: Text, draft: Text, is_untouched: Bool = true }

// Returns a name such as "P3 Editions" for the cursor's cell.
pub fn App.cell_name(self) -> Text {
  "{@table.rows[@cursor().row].cells[0]} {@table.headings[@cursor().column].title}"
}

pub fn App.cell_text(self) -> Str { @table.rows[@cursor().row].cells[@cursor().column] }

fn App.is_editable(self, column: Size) -> Bool {
  match @sheet {
    :installations => InstallationColumn.all[column].is_editable
    :purchases => PurchaseColumn.all[column].is_editable
    :allocation => false
  }
}

fn App.hint(self, column: Size) -> Text {
  match @sheet {
    :installations => cells.installation_hint(InstallationColumn.all[column])
    :purchases => cells.purchase_hint(PurchaseColumn.all[column])
    :allocation => cells.calculated
  }
}

pub fn App.edit_cell(edit self) {
  if not @has_rows() { return }
  if @sheet is :allocation and LinkColumn.all[@cursor().column] is :pinned { return @start_pin() }
  hint = @hint(@cursor().column)
  if not @is_editable(@cursor().column) { return @warn(hint) }
  @mode = :typing(Entry { target: :cell, title: @cell_name(), hint, draft: @cell_text() })
}

pub fn App.edit_date(edit self) {
  @mode = :typing(Entry {
    target: :audit_date,
    title: "Audit date",
    hint: "The day on which licenses have to be valid, as 2027-01-07",
    draft: "{@coverage.audit.date}",
  })
}

// Applies the entry. If it's refused, it stays open to be corrected.
pub fn App.enter(edit self) {
  :typing(entry) = @mode else return
  audit = @with_entry(entry) catch refusal { return @warn(refusal.message) }
  @close()
  @change_to(audit)
}

// Applies the entry, and starts on the cell to its right if that can be edited.
pub fn App.enter_and_go_on(edit self) {
  is_cell = @mode is :typing(entry) and entry.target is :cell
  @enter()
  next = @cursor().column + 1
  if is_cell and not @is_typing() and next < @table.headings.size and @is_editable(next) {
    @select_column(next)
    @edit_cell()
  }
}

fn App.with_entry(self, entry: Entry) -> Audit {
  var audit = copy @coverage.audit
  match entry.target {
    :cell => @set_cell(edit audit, entry.draft)
    :audit_date => audit.date = cells.read_date(entry.draft)
    :pin(link) => set_pin(edit audit, link, cells.read_count(entry.draft))
  }

  audit
}

fn App.set_cell(self, edit audit: Audit, typed: Str) {
  cursor = @cursor()
  match @sheet {
    :installations => {
      var row = copy audit.installations[cursor.row]
      cells.set_installation(edit row, InstallationColumn.all[cursor.column], typed)
      audit.replace_installation(cursor.row, row)
    }
    :purchases => {
      var row = copy audit.purchases[cursor.row]
      cells.set_purchase(edit row, PurchaseColumn.all[cursor.column], typed)
      audit.replace_purchase(cursor.row, row)
    }
    :allocation => refuse(cells.calculated)
  }
}

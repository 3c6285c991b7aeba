import ./samples { audit_of, bought, installed, pin }

fn sample() -> App {
  var app = App(audit_of([bought(5)], [installed(0)]))
  app.select_column(Int(InstallationColumn.count))
  app
}

fn App.type_count(edit self, count: Int) {
  @edit_cell()
  if edit @mode is :typing(entry) { entry.draft = "{count}" }
  @enter()
}

fn App.count(self) -> Int { @coverage.audit.installations[0].count }

type Few = Int where 0 <= it <= 3
type Step = set(Few) | undo | redo

test "undo and redo agree with a plain list of versions" (steps: List<Step>) {
  var app = sample(), versions: List<Int> = [0], at = 0
  for step in steps.first_items(max_undo_steps) {
    (count, revision) = (app.count(), app.revision)
    match step {
      :set(typed) => {
        app.type_count(typed)
        if typed != versions[at] {
          versions.truncate(at + 1)
          versions.push(typed)
          at += 1
        }
      }
      :undo => {
        app.undo()
        at = max(at - 1, 0)
      }
      :redo => {
        app.redo()
        at = min(at + 1, versions.size - 1)
      }
    }

    expect app.count() == versions[at]
    expect (app.revision > revision) == (app.count() != count)
  }
}

test "a new change can't be replaced by redoing an older one" {
  var app = sample()
  app.type_count(1)
  app.undo()
  app.type_count(2)
  app.redo()
  expect app.count() == 2 and app.notice?.text == "There's nothing to redo."
}

test "undo keeps the latest 200 changes, and redo brings them all back" {
  var app = sample()
  for count in 1..=203 { app.type_count(count) }
  for count in reverse 3..203 {
    app.undo()
    expect app.count() == count
  }

  app.undo()
  expect app.count() == 3 and app.notice?.text == "There's nothing to undo."
  for count in 4..=203 {
    app.redo()
    expect app.count() == count
  }
}

type Action = set(Few) | add | duplicate | delete | up | down | sort(Bool)
type Actions = List<(Few, Action)> where it.size <= 20

fn App.ids_and_counts(self, is_purchases: Bool) -> List<(Int, Int)> {
  audit = @coverage.audit
  if is_purchases {
    audit.purchases.map(row => (Int(row.id), Int(row.count)))
  } else {
    audit.installations.map(row => (Int(row.id), Int(row.count)))
  }
}

test "each action changes the selected row and no other" (is_purchases: Bool, actions: Actions) {
  var app =
    App(audit_of([bought(2), bought(3), bought(1)], [installed(2), installed(3), installed(1)]))
  start: List<(Int, Int)> = [(1, 2), (2, 3), (3, 1)]
  var model = copy start
  app.open_sheet(if is_purchases { :purchases } else { :installations })
  for (row, action) in actions {
    if model.is_empty() { break }
    at = row % model.size
    next_id = (model.map(one => one.0).max() else 0) + 1
    app.select_row(at)
    app.select_column(
      if is_purchases { Int(PurchaseColumn.count) } else { Int(InstallationColumn.count) }
    )
    match action {
      :set(count) => {
        app.type_count(count)
        model[at].1 = count
      }
      :add | :duplicate => {
        if action is :add { app.add_row() } else { app.copy_row() }
        app.close()
        model.insert(at + 1, (next_id, 0))
      }
      :delete => {
        app.ask_to_delete()
        app.answer_deletion(is_confirmed: true)
        _ = model.remove(at)
      }
      :up | :down => {
        step = if action is :up { -1 } else { 1 }
        app.move_row(step)
        if 0 <= at + step < model.size { model.swap(at, at + step) }
      }
      :sort(is_descending) => {
        app.sort_rows(is_descending)
        model.sort_by(one => if is_descending { -one.1 } else { one.1 })
      }
    }

    expect app.ids_and_counts(is_purchases) == model
    expect app.ids_and_counts(not is_purchases) == start
  }
}

test "an edit or a copy starts from the selected row, and keeps its other cells" {
  var app =
    App(audit_of([bought(1), bought(2, "Ent", "..7")], [installed(1), installed(2, "Ent", "7")]))
  for (sheet, column) in [
    (Sheet.purchases, Int(PurchaseColumn.count)),
    (Sheet.installations, Int(InstallationColumn.count)),
  ] {
    app.open_sheet(sheet)
    app.select_row(1)
    app.select_column(column)
    app.type_count(9)
    app.copy_row()
  }

  expect app.coverage.audit == audit_of(
    [bought(1), bought(9, "Ent", "..7"), bought(0, "Ent", "..7")],
    [installed(1), installed(9, "Ent", "7"), installed(0, "Ent", "7")],
  )
}

test "a pin is for the selected row, and starts from what's pinned there" {
  var app = App(audit_of([bought(9)], [installed(2), installed(5)], [pin(1, 2, 3)]))
  app.select_row(1)
  app.start_pin()
  app.choose_pin()
  expect app.mode is :typing(entry) and entry.title == "Pin from P1 to I2" and entry.draft == "3"
}

test "the next shortage is each short row in turn" {
  var app =
    App(audit_of([], [installed(0), installed(1), installed(1), installed(0), installed(1)]))
  for expected in [1, 2, 4, 1] {
    app.next_shortage()
    expect app.cursor().row == expected
  }
}

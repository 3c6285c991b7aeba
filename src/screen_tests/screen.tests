// Runs the view with no terminal and no disk, for the tests in this folder.
import extra/term_ui as ui
import ../app { App }
import ../audit { Audit }
import ../cells { refuse }
import ../evidence
import ../keys { down, left, right, up }
import ../sheets { PurchaseColumn, Sheet }
import ../view

pub data Screen {
  app: App,
  session: ui.Session,
  text: Text = "",
  highlighted: Text = "",
  // What an import can read, by name.
  files: Map<Text, Text> = Map(),
}

pub fn Screen.new(audit: Audit, size: (Int, Int) = (80, 24)) -> Screen {
  var screen = Screen { app: App(audit), session: ui.Session.new(size, view.theme) }
  screen.press("")
  screen
}

pub fn Screen.press(edit self, keys: Str) {
  @session.send_keys(keys, uses_alt: false)
  var app = copy @app
  frame = @session.render((edit provider) => with ui.View = edit provider {
    view.show(
      edit app,
      (edit shown) => shown.tell("Exported"),
      name => {
        copy (@files.get(name) else refuse("There's no such file.")).bytes
      },
    )
  })

  (@app, @text, @highlighted) = (app, frame.text(), ui.highlighted_text(frame))
}

// Goes to a cell such as "P1 Editions", and types over it.
pub fn Screen.set(edit self, cell: Str, typed: Str) {
  (id, title) = cell.cut(' ')
  @press(if id.starts_with("I") { "1" } else { "2" })
  table = @app.table
  row = table.rows.find_where(one => one.cells[0] == id) else panic("there's no {id}")
  column = table.headings.find_where(one => title == one.title) else panic("there's no {cell}")
  @press(up.repeat(table.rows.size) + left.repeat(table.headings.size))
  @press("{down.repeat(row)}{right.repeat(column)}\r{typed}\r")
}

// Imports a file with these contents, as far as its preview.
pub fn Screen.preview(edit self, file: Str) {
  @files["in.csv"] = file
  @press("iin.csv\r")
}

// Opens sheet 2, and returns each purchase's Used figure, in order of id.
pub fn Screen.used(edit self) -> Text {
  @press("2")
  rows = @app.table.rows.sorted_by(row => row.cells[0][..])
  rows.map(row => row.cells[Int(PurchaseColumn.used)]).join(" ")
}

// Runs of spaces count as one.
pub fn Screen.shows(self, wanted: Str) -> Bool { @text.words().list().join(" ").contains(wanted) }

pub fn Screen.draft(self) -> Text {
  :typing(entry) = @app.mode else panic("no entry is open")
  entry.draft
}

// Returns the ids on the sheet that's showing, in order.
pub fn Screen.ids(self) -> Text { @app.table.rows.map(row => row.cells[0]).join(" ") }

// Returns the ids of the purchases that have this status.
pub fn Screen.with_status(self, status: Str) -> Text {
  rows = Sheet.purchases.tabulate(@app.coverage.value).rows
  rows.filter(row => row.cells.last() == status).map(row => row.cells[0]).join(" ")
}

pub fn Screen.explained_warnings(self) -> List<Text> {
  explanation = @app.explanation else return []
  explanation.lines.filter(line => line.tone is :warning).map(line => "{line.text.trim()}")
}

pub fn Screen.exported(self) -> Text { evidence.to_csv(@app.coverage.value) }

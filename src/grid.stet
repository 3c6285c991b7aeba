// Draws a sheet as a grid with a cursor on one cell.
import extra/term_ui as ui
import extra/tui { Style }
import ./app { App }
import ./sheets { Kind, Table, Tone }

// A column of words is cut to fit the screen, but no further than this.
const narrowest_words = 12

// If the table has to scroll anyway, its words get more room.
const words_when_scrolling = 20

pub fn tone_style(tone: Tone) -> Style {
  match tone {
    :plain => Style {}
    :short => Style { color: :red }
    :warning => Style { color: :yellow }
    :inactive => Style { dim: true }
  }
}

pub fn show(edit app: App) {
  ui.with_size((columns, _) => {
    // One column is left for the scrollbar.
    widths = fit_widths(app.table.value, columns - 1)
    shown = visible_columns(widths, app.cursor().column, columns - 1)
    rows(edit app, widths, shown)
    if shown.size < widths.size {
      ui.label(
        "{widths.size - shown.size} more columns: ← →",
        style: Style { dim: true },
        align: :right,
      )
    }
  })
}

fn rows(edit app: App, widths: [Size], shown: [Int]) {
  table = app.table
  cursor = app.cursor()
  headings = shown.map(column => ui.TableColumn {
    title: table.headings[column].title,
    width: :fixed(widths[column]),
    align: alignment(table.headings[column].kind),
  })

  var clicked: (Int, Int)? = none
  selected = ui.table_list(
    "{app.sheet.name}",
    headings,
    table.rows.size,
    cursor.row,
    (row, position) => {
      column = shown[position]
      kind = table.headings[column].kind
      is_current = row == cursor.row and column == cursor.column
      ui.row(style: Style { ..tone_style(table.rows[row].tone), reverse: is_current }, () => {
        ui.label(kind.display(table.rows[row].cells[column]), align: alignment(kind), width: :fill)
        if ui.is_clicked() { clicked = (row, column) }
      })
    },
  )

  app.select_row(selected)
  if clicked is some((row, column)) {
    app.select_row(row)
    app.select_column(column)
    ui.focus(app.sheet.name)
  }

  if ui.is_pressed(:left) { app.select_column(cursor.column - 1) }
  if ui.is_pressed(:right) { app.select_column(cursor.column + 1) }
}

fn alignment(kind: Kind) -> ui.Align {
  if kind is :number { :right } else { :left }
}

fn total_width(widths: [Size]) -> Int { widths.sum() + widths.size - 1 }

// Narrows the widest columns of words until the table fits, if it can.
fn fit_widths(table: Table, room: Int) -> List<Size> {
  for widest in reverse narrowest_words..=room {
    widths = cut_words(table, widest)
    if total_width(widths) <= room { return widths }
  }

  cut_words(table, words_when_scrolling)
}

fn cut_words(table: Table, widest: Int) -> List<Size> {
  List.filled_by(table.widths.size, column => {
    width = table.widths[column]
    if table.headings[column].kind is :words { min(width, widest) } else { width }
  })
}

// The ids always show. The other columns scroll just far enough to show the cursor's.
fn visible_columns(widths: [Size], cursor: Size, room: Int) -> List<Int> {
  beside_ids = room - widths[0] - 1
  var first = 1
  while first < cursor and total_width(widths[first..cursor + 1]) > beside_ids { first += 1 }

  var shown: List<Int> = [0, first]
  for column in first + 1..widths.size {
    if total_width(widths[first..column + 1]) <= beside_ids { shown.push(column) }
  }

  shown
}

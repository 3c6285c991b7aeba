// What the screen shows, and what each key does.
import extra/term_ui as ui
import extra/tui { Style }
import ./app { App }
import ./coverage { Coverage }
import ./grid { tone_style }
import ./sheets { Sheet }

// The grid reverses just the cursor's cell, so its row is only made bold.
pub const theme = ui.Theme {
  selection: Style { bold: true },
  inactive_selection: Style { bold: true },
}

// This runs again after every key, so the state only changes inside a handler.
pub fn show(edit app: App) {
  totals(app.coverage.value)
  sheet_tabs(edit app)
  ui.separator()
  grid.show(edit app)
  cell_bar(app)
  if ui.is_pressed(:char('q'), help: "quit") { ui.quit() }
  ui.key_help()
}

fn totals(coverage: Coverage) {
  shortfall = coverage.allocation.shortfall
  ui.row(gap: 3, () => {
    ui.label("Audit date {coverage.audit.date}", style: Style { bold: true })
    ui.label("Installed {coverage.installed().with_commas()}")
    ui.label("Covered {coverage.allocation.tally.total.with_commas()}")
    color: tui.Color = if shortfall > 0 { :red } else { :green }
    ui.label("Short {shortfall.with_commas()}", style: Style { color, bold: true })
  })
}

fn sheet_tabs(edit app: App) {
  ui.row(() => {
    for position, sheet in Sheet.all {
      key = Char(u8('1' + position))
      ui.row(width: :fit, () => {
        ui.label(" {key} {sheet.title} ", style: Style { reverse: sheet == app.sheet })
        if ui.is_clicked() or ui.is_pressed(:char(key)) { app.open_sheet(sheet) }
      })
    }

    ui.spacer()
    ui.label(pin_warning(app.coverage.value), style: tone_style(:warning))
  })
}

fn pin_warning(coverage: Coverage) -> Text {
  var warnings = List<Text>()
  if not coverage.suspended.is_empty() {
    warnings.push("{coverage.suspended.size.with_noun("pin", "pins")} suspended")
  }

  if coverage.cost_of_pins > 0 {
    warnings.push("pins cost {coverage.cost_of_pins.with_commas()}")
  }

  warnings.join(", ")
}

// Shows the cursor's cell in full, since the grid may have cut it.
fn cell_bar(app: App) {
  row = app.table.rows.get(app.cursor().row) else return ui.label("")
  column = app.cursor().column
  ui.row(gap: 1, () => {
    ui.label("{row.cells[0]} {app.table.headings[column].title}:", style: Style { color: :cyan })
    ui.label(row.cells[column], width: :fill)
  })
}

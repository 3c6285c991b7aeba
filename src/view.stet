// What the main screen shows, and what each key does there.
part dialogs

import extra/term_ui as ui
import extra/tui { Style }
import ./app { App, Import, PinChoice }
import ./cells { Refusal }
import ./coverage { Coverage }
import ./explain { Line }
import ./grid { tone_style }
import ./sheets { Sheet }

// The grid reverses just the cursor's cell, so its row is only made bold.
pub const theme = ui.Theme {
  selection: Style { bold: true },
  inactive_selection: Style { bold: true },
}

// This runs again after every key, so the state only changes inside a handler. `export` writes
// the evidence and `read_csv` reads a file to import, since the view has no files.
pub fn show(edit app: App, export: fn(edit App), read_csv: fn(Str) -> List<u8> fails Refusal) {
  ui.intercept_keys(_ => {
    app.notice = none
    false
  })

  totals(app.coverage.value)
  warning_line(app.coverage.value)
  if app.save_failure is some(reason) {
    ui.text("NOT SAVED: {reason}", style: Style { color: :red, bold: true })
  }

  sheet_tabs(edit app)
  ui.separator()
  grid.show(edit app)
  if app.is_typing() { entry_bar(edit app) } else { cell_bar(app) }
  explanation_panel(app)
  if not app.is_typing() { shortcuts(edit app, export) }
  status_line(app)
  open_dialog(edit app, read_csv)
}

fn shortcuts(edit app: App, export: fn(edit App)) {
  if ui.is_pressed(:enter) { app.edit_cell() }
  if ui.is_pressed(:char('a')) { app.add_row() }
  if ui.is_pressed(:char('c')) { app.copy_row() }
  if ui.is_pressed(:char('d')) { app.ask_to_delete() }
  if ui.is_pressed(:char('[')) { app.move_row(-1) }
  if ui.is_pressed(:char(']')) { app.move_row(1) }
  if ui.is_pressed(:char('s')) { app.sort_rows(is_descending: false) }
  if ui.is_pressed(:char('S')) { app.sort_rows(is_descending: true) }
  if ui.is_pressed(:char('n')) { app.next_shortage() }
  if ui.is_pressed(:char('p')) { app.start_pin() }
  if ui.is_pressed(:char('t')) { app.edit_date() }
  if ui.is_pressed(:char('u')) { app.undo() }
  if ui.is_pressed(:char('r')) { app.redo() }
  if ui.is_pressed(:char('i')) { app.start_import() }
  if ui.is_pressed(:char('x')) { export(edit app) }
  if ui.is_pressed(:char('?')) { app.mode = :showing_help }
  if ui.is_pressed(:char('q')) { ui.quit() }
}

// Tab moves the focus here, to give a long explanation more room and to scroll it.
fn explanation_panel(app: App) {
  explanation = app.explanation else return ui.panel("", () => ui.text(empty_sheet(app.sheet)))
  lines = explanation.lines
  height: ui.Length = :percent(if ui.has_focus("explanation") { 70 } else { 45 })
  ui.panel(explanation.title, height: height, () => ui.component(explanation.title, () => {
    ui.scroll_list("explanation", lines.size, at => show_line(lines[at]))
  }))
}

fn show_line(line: Line) {
  ui.text(line.text, style: Style { ..tone_style(line.tone), bold: line.is_heading })
}

table empty_sheet(sheet: Sheet) -> Str {
  :installations => "No installations yet. Press a to add a row, or 2 for the purchases."
  :purchases     => "No purchases yet. Press a to add a row, or 1 for the installations."
  :allocation    => "No license covers an installation yet."
}

fn status_line(app: App) {
  if app.notice is some(notice) {
    ui.text(notice.text, style: Style { color: if notice.is_problem { :red } else { :green } })
  } else if app.mode is :typing(entry) {
    ui.label(entry.hint, style: Style { dim: true })
  } else {
    ui.label(
      "Enter edit  a add  n next shortage  p pin  x export  u undo  ? keys  q quit",
      style: Style { dim: true },
    )
  }
}

fn totals(coverage: Coverage) {
  shortfall = coverage.allocation.shortfall
  (installed, covered) = (coverage.installed(), coverage.allocation.tally.total)
  color: tui.Color = if shortfall > 0 { :red } else { :green }
  ui.styled_text([
    tui.Run { text: "Audit date {coverage.audit.date}", style: Style { bold: true } },
    tui.Run { text: "   Installed {installed.with_commas()}   Covered {covered.with_commas()}   " },
    tui.Run { text: "Short {shortfall.with_commas()}", style: Style { color, bold: true } },
  ])
}

fn sheet_tabs(edit app: App) {
  ui.row(() => {
    for position, sheet in Sheet.all {
      key = Char(u8('1' + position))
      ui.row(width: :fit, () => {
        ui.label(" {key} {sheet.title} ", style: Style { reverse: sheet == app.sheet })
        if ui.is_clicked() or ui.is_pressed(:char(key)) { app.open_sheet(sheet) }
      })
    }
  })
}

fn warning_line(coverage: Coverage) {
  var warnings = List<Text>()
  if not coverage.unclear_purchases.is_empty() {
    warnings.push("{coverage.unclear_purchases.size.with_noun("purchase", "purchases")} unclear")
  }

  // An installation has no status to find it by.
  if coverage.unclear_installations.first() is some(first) {
    count = coverage.unclear_installations.size.with_noun("installation", "installations")
    warnings.push("{count} unclear (see {first.label()})")
  }

  if coverage.unmatched.keys().first() is some(first) {
    count = coverage.unmatched.size.with_noun("purchase", "purchases")
    warnings.push("{count} unmatched (see {first.label()})")
  }

  if not coverage.suspended.is_empty() {
    warnings.push("{coverage.suspended.size.with_noun("pin", "pins")} suspended")
  }

  if coverage.cost_of_pins > 0 {
    warnings.push("pins cost {coverage.cost_of_pins.with_commas()}")
  }

  if not warnings.is_empty() { ui.text(warnings.join(", "), style: tone_style(:warning)) }
}

// Shows the cursor's cell in full, since the grid may have cut it.
fn cell_bar(app: App) {
  if not app.has_rows() { return ui.label("") }
  ui.row(gap: 1, () => {
    ui.label("{app.cell_name()}:", style: Style { color: :cyan })
    ui.label(app.cell_text(), width: :fill)
  })
}

fn moves_along_text(event: tui.Event) -> Bool {
  event is :key(:left | :right | :home | :end, _) | :key(:char('a' | 'b' | 'e' | 'f'), :ctrl)
}

fn entry_bar(edit app: App) {
  :typing(entry) = edit app.mode else return
  var is_entered = false, is_tabbed = false
  ui.intercept_keys(event => {
    // As in a spreadsheet, typing replaces the old value, until the auditor starts to amend it.
    is_typed = event is :key(:char(_), :plain) | :paste(_)
    if entry.is_untouched and is_typed { entry.draft.clear() }
    if is_typed or moves_along_text(event) { entry.is_untouched = false }
    is_tabbed = event is :key(:tab, :plain)
    is_tabbed
  })

  ui.row(gap: 1, () => {
    ui.label("{entry.title}:", style: Style { color: :cyan, bold: true, reverse: true })
    ui.row(width: :fill, style: Style { underline: entry.is_untouched }, () => {
      before = entry.draft
      is_entered = ui.text_input("entry", edit entry.draft)
      if entry.draft != before { entry.is_untouched = false }
    })

    ui.label("Enter ok  Tab next  Esc cancel", style: Style { dim: true })
  })

  // Nothing else may take the focus while there's an entry.
  if not ui.has_focus("entry") { ui.focus("entry") }
  if ui.is_pressed(:escape) { app.close() }
  if is_entered { app.enter() }
  if is_tabbed { app.enter_and_go_on() }
}

// The dialogs that cover the main screen. Each only draws itself and returns the auditor's reply,
// and `open_dialog` says what that does.
part of view

type Reply = waiting | confirmed | canceled

table reply_to(is_confirmed: Bool, is_canceled: Bool) -> Reply {
  true  | _     => :confirmed
  false | true  => :canceled
  false | false => :waiting
}

fn open_dialog(edit app: App, read_csv: fn(Str) -> List<u8> fails Refusal) {
  match edit app.mode {
    :browsing | :typing(_) => {}
    :choosing_pin(choice) => match pin_dialog(edit choice) {
      :confirmed => app.choose_pin()
      :canceled => app.close()
      :waiting => {}
    }
    :naming_import(_, typed) => match file_dialog(app.sheet, edit typed) {
      :confirmed => {
        name: Text = typed.trim()
        bytes = read_csv(name) catch refusal { return app.warn(refusal.message) }
        app.preview_import(name, bytes)
      }
      :canceled => app.close()
      :waiting => {}
    }
    :previewing_import(pending) => match preview_dialog(pending) {
      :confirmed => app.apply_import()
      :canceled => app.close()
      :waiting => {}
    }
    :confirming_deletion(deletion) => match deletion_question(copy deletion.question, app) {
      :confirmed => app.answer_deletion(is_confirmed: true)
      :canceled => app.answer_deletion(is_confirmed: false)
      :waiting => {}
    }
    :showing_help => if help_dialog() is :canceled { app.close() }
  }
}

fn pin_dialog(edit choice: PinChoice) -> Reply {
  var reply = Reply.waiting
  title = "Pin licenses to {choice.installation.label()} from"
  ui.dialog("pin", title, width: :percent(90), () => {
    (options, selected) = (choice.options, choice.selected)
    choice.selected = ui.list(
      "purchases",
      options.size,
      selected,
      height: :fixed(min(options.size, 10)),
      at => {
        ui.label(options[at].description, style: Style { reverse: at == selected })
      },
    )

    reply = reply_to(ui.is_pressed(:enter, help: "choose"), ui.is_pressed(:escape, help: "cancel"))
    ui.key_help()
  })

  reply
}

fn file_dialog(sheet: Sheet, edit file_name: Text) -> Reply {
  var reply = Reply.waiting
  ui.dialog("import", "Import into {sheet.title}", width: :percent(90), () => {
    ui.text("The name of a .csv file in the working folder:")
    reply = reply_to(ui.text_input("file", edit file_name), ui.is_pressed(:escape))
    ui.label("Enter ok  Esc cancel", style: Style { dim: true })
  })

  reply
}

fn preview_dialog(pending: Import) -> Reply {
  shown = pending.preview
  var reply = Reply.waiting
  ui.dialog("preview", "Import {pending.file_name}", width: :fill, height: :fill, () => {
    for line in shown.summary { show_line(line) }
    ui.separator()
    ui.scroll_list("details", shown.details.size, at => show_line(shown.details[at]))
    reply = reply_to(ui.is_pressed(:enter), ui.is_pressed(:escape))
    keys = if shown.audit is none { "Esc close" } else { "Enter apply  Esc cancel" }
    ui.label("{keys}  ↑ ↓ scroll", style: Style { dim: true })
  })

  reply
}

// The next key or click is the answer, and only Ctrl-C goes any further. This fills the screen,
// since a dialog isn't told of a click outside it.
fn deletion_question(question: Str, app: App) -> Reply {
  var reply = Reply.waiting
  ui.intercept_keys(event => {
    reply = if event is :key(:char('y'), :plain) { :confirmed } else { :canceled }
    event is not :key(:char('c'), :ctrl)
  })

  ui.overlay(:top_left, width: :fill, height: :fill, () => {
    ui.on_event(event => {
      if event is :mouse(mouse) and mouse.act is :press(_) { reply = :canceled }
      true
    })

    totals(app.coverage.value)
    ui.separator()
    ui.text(question, style: Style { color: :yellow, bold: true })
    ui.text("Press y to delete, or any other key to cancel.")
    ui.label("")
    for column, cell in app.table.rows[app.cursor().row].cells {
      heading = app.table.headings[column]
      ui.row(() => {
        ui.label(heading.title, style: Style { dim: true }, width: :fixed(14))
        ui.label(heading.kind.display(cell), width: :fill)
      })
    }
  })

  reply
}

const key_guide: List<(Text, Text)> = [
  ("1 2 3", "installations, purchases, allocation"),
  ("arrows", "move, as do Page Up, Page Down, Home and End"),
  ("Enter", "edit the cell: type to replace it, or press ← to amend it"),
  ("a  c  d", "add, copy or delete a row (on sheet 3, d removes a pin)"),
  ("y", "confirm the deletion after d (any other key cancels)"),
  ("[  ]", "move the row up or down"),
  ("s  S", "sort by this column, up or down"),
  ("t", "set the audit date"),
  ("n", "go to the next shortage"),
  ("Tab", "enlarge and scroll the explanation, or go back"),
  ("p", "pin licenses to this installation"),
  ("i", "import a .csv file into sheet 1 or 2"),
  ("x", "export the evidence to the working folder"),
  ("u  r", "undo or redo"),
  ("q", "quit (every change is saved as it's made)"),
]

fn help_dialog() -> Reply {
  var reply = Reply.waiting
  ui.dialog("help", "Keys", width: :fixed(74), () => {
    for (keys, meaning) in key_guide {
      ui.row(() => {
        ui.label(keys, style: Style { bold: true }, width: :fixed(10))
        ui.label(meaning)
      })
    }

    ui.label("")
    ui.label("Red rows are short. Yellow ones are covered, but compete with those.")
    if ui.is_pressed(:escape, help: "close") or ui.is_pressed(:char('?')) { reply = :canceled }
    ui.key_help()
  })

  reply
}

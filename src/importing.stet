// Importing a spreadsheet's file into the sheet that's showing.
part of app

// The auditor types the file's name, and then sees its preview. Both are dialogs, so the audit
// can't change in between.
pub data Import { file_name: Text, preview: Frozen<Preview> }

pub fn App.start_import(edit self) {
  sheet = @sheet_to_change() else return
  @mode = :naming_import(sheet, "")
}

pub fn App.preview_import(edit self, file_name: Str, bytes: [u8]) {
  claim @coverage.audit == old @coverage.audit

  :naming_import(sheet, _) = @mode else return
  @close()
  shown = match sheet {
    :installations => preview.of_scan(@coverage.value, bytes)
    :purchases => preview.of_purchases(@coverage.value, bytes)
  }

  if shown.audit == @coverage.audit {
    return @tell("Nothing would change: the sheet already agrees with {file_name}.")
  }

  @mode = :previewing_import(Import { file_name, preview: Frozen.of(shown) })
}

// If the file was refused, this just closes its list of problems.
pub fn App.apply_import(edit self) {
  claim @coverage.audit
    == if old @mode is :previewing_import(shown) {
      shown.preview.audit else old @coverage.audit
    } else {
      old @coverage.audit
    }

  :previewing_import(pending) = copy @mode else return
  @close()
  audit = pending.preview.audit else return
  @change_to(audit)
  @tell("Imported {pending.file_name}. Press u to undo.")
}

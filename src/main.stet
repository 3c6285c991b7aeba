// license-table FILE
//
// Shows which installations an audit's licenses cover, on a full screen. Every change is saved in
// FILE at once.
import cli
import io
import screen_io { ScreenIo }
import system
import terminal
import time { Date }
import zone
import extra/term_ui as ui
import ./app { App }
import ./audit { Audit }
import ./coverage { Coverage }
import ./evidence
import ./files { AuditFile }
import ./view

// The audit's file is only replaced if it's as this program left it, and no other file ever is.
claim never uses files except [files.read, AuditFile.save, io.save_new]

// Matches purchased licenses to installations, and explains the shortfall.
data Options {
  file: cli.File,  // the audit, which is made at the first change if it isn't there
}

Options is cli.Cli { file as "FILE" }

// How long the program has to finish after a signal such as SIGTERM.
const time_to_stop = 5s

const retry_interval = 5s

type State {
  app: App,
  file: AuditFile,
  // The version that was opened or last saved. It's none after a save has failed, since the file
  // may then hold either version.
  saved: Frozen<Coverage>?,
}
  claim every method {
    if @saved is some(version) {
      (old @saved)?.audit == version.audit
        or any AuditFile.save(_, written) returned _ { written == version.audit }
    }
  }

fn State.is_saved(self) -> Bool {
  @saved is some(version) and version.audit == @app.coverage.audit
}

fn today() -> Date { zone.local(system.time_zone()).to_local(Clock.now()).date }

fn State.open(path: Path) -> State {
  (file, saved) = files.open(path)
  app = App(saved else Audit(today()))
  State { app, file, saved: app.coverage }
}

fn State.save_changes(edit self) {
  claim @app.coverage.audit == old @app.coverage.audit

  // Either the audit is saved, or there's a failure to show.
  claim @is_saved() or @app.save_failure is not none
  claim if AuditFile.save failed _ { @saved is none }

  if @is_saved() { return }
  @file.save(@app.coverage.audit) catch e {
    @saved = none
    @app.save_failure = if e.reason is :changed {
      "something else has changed the file. Quit, and your version will be kept in a new one."
    } else {
      "{e}"
    }

    return
  }

  @saved = @app.coverage
  @app.save_failure = none
}

fn export(edit app: App) {
  claim before files.save_numbered(_, _, text) { text == evidence.to_csv(old app.coverage.value) }

  coverage = app.coverage
  name = files.save_numbered(
    evidence.file_stem(coverage.value),
    "csv",
    evidence.to_csv(coverage.value),
  ) catch e {
    return app.warn("Not exported: {e}")
  }

  app.tell("Exported the evidence to {name}")
}

fn show(edit state: State) {
  view.show(edit state.app, export, files.read_csv)
  if ui.has_changed("revision", "{state.app.revision}") { state.save_changes() }
  if state.app.save_failure is not none and ui.every("retry", retry_interval) {
    state.save_changes()
  }
}

// Takes over the terminal, runs the view until it ends, and then puts the terminal back.
fn run_on_screen(edit state: State) -> ui.Ending {
  options = ui.Options { theme: view.theme, uses_alt: false }
  (ending, received) = terminal.full_screen(time_to_stop, screen => with ScreenIo = screen.io() {
    ui.run(edit state, options, (edit draft, edit provider) => with ui.View = edit provider {
      show(edit draft)
    })
  })

  // If a signal stopped the program, it exits by that signal once main has returned.
  if received is some(signal) { Signals.exit_with_signal(signal) }
  ending
}

// Keeps an audit that couldn't be saved in its own file.
fn rescue(audit: Audit) -> u8 {
  claim result == 1
  claim any files.save_numbered(_, _, text) returned _ { text == audit.to_saved() }
    or any Console.print(text) returned _ { text == audit.to_saved() }

  name = files.save_numbered("unsaved-audit", "json", audit.to_saved()) catch e {
    Console.print(audit.to_saved())
    return io.report(1, "license-table: can't save the audit, so it's printed above: {e}")
  }

  io.report(1, "license-table: can't save the audit in its own file, so it's in {name}")
}

// This compares the audits themselves, so it doesn't rely on the screen having noticed a change.
fn State.close(edit self, code: u8) -> u8 {
  claim @app.coverage.audit == old @app.coverage.audit
  claim if @is_saved() {
    result == code
  } else {
    result == 1 and any rescue(kept) returned _ { kept == @app.coverage.audit }
  }

  @save_changes()
  if @is_saved() { code } else { rescue(@app.coverage.audit) }
}

fn main() -> u8 {
  // However the screen ends, short of a panic, the audit is saved or rescued.
  claim after run_on_screen(_) returned _ { State.close returned _ }
  claim after run_on_screen(_) failed _ { State.close returned _ }
  claim every State.close(_, _) returned exit_code { result == exit_code }

  options = cli.read<Options>("license-table") catch e { return cli.report(e) }
  var state = State.open(options.file.path()) catch e {
    return io.report(1, "license-table: can't open the audit: {e}")
  }

  code = match run_on_screen(edit state) {
    :quit => u8(0)
    :interrupted => 130  // as a shell reports Ctrl-C
  } catch e {
    io.report(1, "license-table: can't use the terminal: {e}")
  }

  state.close(code)
}

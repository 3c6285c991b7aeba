// license-table FILE
//
// Shows which installations an audit's licenses cover, on a full screen. Every change is saved in
// FILE at once.
import cli
import io
import screen_io { ScreenIo }
import system
import terminal
import time { Date }
import zone
import extra/term_ui as ui
import ./app { App }
import ./audit { Audit }
import ./evidence
import ./files { AuditFile }
import ./view

// Matches purchased licenses to installations, and explains the shortfall.
data Options {
  file: cli.File,  // the audit, which is made at the first change if it isn't there
}

Options is cli.Cli { file as "FILE" }

// How long the program has to finish after a signal such as SIGTERM.
const time_to_stop = 5s

const retry_interval = 5s

type State { app: App, file: AuditFile, saved_revision: Int }

fn today() -> Date { zone.local(system.time_zone()).to_local(Clock.now()).date }

fn State.open(path: Path) -> State {
  (file, saved) = files.open(path)
  app = App(saved else Audit(today()))
  State { app, file, saved_revision: app.revision }
}

fn State.save_changes(edit self) {
  if @saved_revision == @app.revision { return }
  @file.save(@app.coverage.audit) catch e {
    @app.save_failure = if e.reason is :changed {
      "something else has changed the file. Quit, and your version will be kept in a new one."
    } else {
      "{e}"
    }

    return
  }

  @saved_revision = @app.revision
  @app.save_failure = none
}

fn export(edit app: App) {
  coverage = app.coverage
  name = files.save_numbered(
    evidence.file_stem(coverage.value),
    "csv",
    evidence.to_csv(coverage.value),
  ) catch e {
    return app.warn("Not exported: {e}")
  }

  app.tell("Exported the evidence to {name}")
}

fn show(edit state: State) {
  view.show(edit state.app, export)
  if ui.has_changed("revision", "{state.app.revision}") { state.save_changes() }
  if state.app.save_failure is not none and ui.every("retry", retry_interval) {
    state.save_changes()
  }
}

// Takes over the terminal, runs the view until it ends, and then puts the terminal back.
fn run_on_screen(edit state: State) -> ui.Ending {
  options = ui.Options { theme: view.theme, uses_alt: false }
  (ending, received) = terminal.full_screen(time_to_stop, screen => with ScreenIo = screen.io() {
    ui.run(edit state, options, (edit draft, edit provider) => with ui.View = edit provider {
      show(edit draft)
    })
  })

  // If a signal stopped the program, it exits by that signal once main has returned.
  if received is some(signal) { Signals.exit_with_signal(signal) }
  ending
}

// Keeps an audit that couldn't be saved in its own file.
fn rescue(audit: Audit) -> u8 {
  name = files.save_numbered("unsaved-audit", "json", audit.to_saved()) catch e {
    Console.print(audit.to_saved())
    return io.report(1, "license-table: can't save the audit, so it's printed above: {e}")
  }

  io.report(1, "license-table: can't save the audit in its own file, so it's in {name}")
}

fn main() -> u8 {
  options = cli.read<Options>("license-table") catch e { return cli.report(e) }
  var state = State.open(options.file.path()) catch e {
    return io.report(1, "license-table: can't open the audit: {e}")
  }

  code = match run_on_screen(edit state) {
    :quit => u8(0)
    :interrupted => 130  // as a shell reports Ctrl-C
  } catch e {
    io.report(1, "license-table: can't use the terminal: {e}")
  }

  state.save_changes()
  if state.app.save_failure is none { code } else { rescue(state.app.coverage.audit) }
}

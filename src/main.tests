// These tests run the real main on a simulated machine, with a terminal and a disk.
import extra/tui
import server/scenarios {
  HostProcess, becomes_true, power_loss, read_file, run_command, set_disk_fault, start_command,
  wait, write_file,
}
import ./samples { audit_of, bought, installed }

// Keys that start an entry in the first installation's count.
const edit_count = "\x1b[C\x1b[C\x1b[C\x1b[C\r"

fn with_audit(scene: fn()) {
  saved = audit_of([bought(5)], [installed(7)]).to_saved()
  scenarios.run(main, autostart: false, files: [("audit.json", saved)], scene)
}

fn screen(program: HostProcess) -> Text {
  var pane = tui.Pane.new(80, 24, 0)
  _ = pane.push(program.terminal_output().bytes)
  pane.frame(0).text()
}

// Types the keys, and waits for the screen to show the text.
fn press(program: HostProcess, keys: Str, expected: Str) {
  program.type_text(keys)
  expect becomes_true(2s, () => screen(program).contains(expected))
}

fn launch(file: Str = "audit.json") -> HostProcess {
  program = start_command(file, has_terminal: true)
  press(program, "", "Audit date")
  program
}

fn quit(program: HostProcess) -> Int? {
  program.type_text("q")
  program.wait_for_exit(10s)
}

fn count_in(file: Str) -> Int {
  Audit.from_saved(read_file(file) else panic("there's no {file}")).installations[0].count
}

test "a change that's on the screen survives a power cut" with scenarios {
  with_audit(() => {
    press(launch(), "{edit_count}9\r", "Short 4")
    power_loss()
    expect count_in("audit.json") == 9
    press(launch(), "", "Short 4")
  })
}

test "a new audit is saved at its first change, and not before" with scenarios {
  with_audit(() => {
    expect quit(launch("new.json")) == 0 and read_file("new.json") is none
    expect run_command("new.json", input: "t2027-03-31\rq", has_terminal: true).exit_code == 0
    press(launch("new.json"), "", "Audit date 2027-03-31")
  })
}

test "two auditors on one file both keep their work" with scenarios {
  with_audit(() => {
    (first, second) = (launch(), launch())
    first.type_text("{edit_count}8\r")
    second.type_text("{edit_count}9\r")
    wait(2s)
    expect [first, second].count(program => screen(program).contains("NOT SAVED")) == 1
    expect [quit(first), quit(second)].count(code => code == 1) == 1
    expect [count_in("audit.json"), count_in("unsaved-audit.json")].sorted() == [8, 9]
  })
}

test "a save that fails is reported, and tried again" with scenarios {
  with_audit(() => {
    program = launch()
    set_disk_fault(each(:full, :error, :error_after(each(1..5))), optional: true)
    press(program, "{edit_count}9\r", "Short 4")
    expect count_in("audit.json") == 9 or screen(program).contains("NOT SAVED")
    set_disk_fault(:ok)
    wait(6s)
    expect count_in("audit.json") == 9 and not screen(program).contains("NOT SAVED")
    expect quit(program) == 0
  })
}

test "an audit that can't be saved anywhere is printed" with scenarios {
  with_audit(() => {
    program = launch()
    set_disk_fault(:full)
    press(program, "{edit_count}9\r", "NOT SAVED")
    expect quit(program) == 1 and program.terminal_output().contains(`"count": 9`)
  })
}

test "a file that isn't an audit is left alone" with scenarios {
  with_audit(() => {
    write_file("list.txt", "milk")
    result = run_command("list.txt")
    expect result.exit_code == 1 and result.stderr.contains("can't open the audit")
    expect read_file("list.txt") == "milk"
  })
}

test "Ctrl-C isn't a success, but loses nothing" with scenarios {
  with_audit(() => {
    program = launch()
    program.type_text("{edit_count}9\r\x03")
    expect program.wait_for_exit(10s) == 130 and count_in("audit.json") == 9
  })
}

test "SIGTERM loses nothing, and the terminal is put back" with scenarios {
  with_audit(() => {
    program = launch()
    press(program, "{edit_count}9\r", "Short 4")
    program.signal(:term)
    expect program.wait_for_exit(10s) == 143 and count_in("audit.json") == 9
    expect not screen(program).contains("Audit date")
  })
}

test "it says so if there's no terminal" with scenarios {
  with_audit(() => {
    result = run_command("audit.json")
    expect result.exit_code == 1 and result.stderr.contains("can't use the terminal")
  })
}

fn evidence_has(file: Str, line: Str) -> Bool { (read_file(file) else "").lines().has(line) }

test "each export has what's on the screen, and leaves earlier ones alone" with scenarios {
  with_audit(() => {
    program = launch()
    press(program, "x", "evidence-2027-01-07.csv")
    press(program, "{edit_count}9\rx", "evidence-2027-01-07-2.csv")
    expect evidence_has("evidence-2027-01-07.csv", "Short,2")
    expect evidence_has("evidence-2027-01-07-2.csv", "Short,4")
  })
}

test "two exports at once get a file each" with scenarios {
  with_audit(() => {
    for program in [launch(), launch()] { program.type_text("x") }
    wait(2s)
    expect evidence_has("evidence-2027-01-07.csv", "Short,2")
    expect evidence_has("evidence-2027-01-07-2.csv", "Short,2")
  })
}

test "an export that fails says so, and leaves no part of a file" with scenarios {
  with_audit(() => {
    program = launch()
    set_disk_fault(:full)
    press(program, "x", "Not exported")
    expect read_file("evidence-2027-01-07.csv") is none
  })
}

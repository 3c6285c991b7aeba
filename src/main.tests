// These tests run the real main on a simulated machine, with a terminal and a disk.
import extra/tui
import server/scenarios {
  HostProcess, becomes_true, power_loss, read_file, run_command, set_disk_fault, start_command,
  wait, write_file,
}
import ./samples { audit_of, bought, installed, pin }

// Keys that start an entry in the first installation's count.
const edit_count = "\x1b[C\x1b[C\x1b[C\x1b[C\r"

fn with_audit(scene: fn()) {
  saved = audit_of([bought(5)], [installed(7)]).to_saved()
  scenarios.run(main, autostart: false, files: [("audit.json", saved)], scene)
}

fn screen(program: HostProcess) -> Text {
  var pane = tui.Pane.new(80, 24, 0)
  _ = pane.push(program.terminal_output().bytes)
  pane.frame(0).text()
}

// Types the keys, and waits for the screen to show the text.
fn press(program: HostProcess, keys: Str, expected: Str) {
  program.type_text(keys)
  expect becomes_true(2s, () => screen(program).contains(expected))
}

fn launch(file: Str = "audit.json") -> HostProcess {
  program = start_command(file, has_terminal: true)
  press(program, "", "Audit date")
  program
}

fn quit(program: HostProcess) -> Int? {
  program.type_text("q")
  program.wait_for_exit(10s)
}

fn count_in(file: Str) -> Int {
  Audit.from_saved(read_file(file) else panic("there's no {file}")).installations[0].count
}

test "a change that's on the screen survives a power cut" with scenarios {
  with_audit(() => {
    press(launch(), "{edit_count}9\r", "Short 4")
    power_loss()
    expect count_in("audit.json") == 9
    press(launch(), "", "Short 4")
  })
}

fn saved_audit() -> Audit {
  Audit.from_saved(read_file("audit.json") else panic("it's gone"))
}

test "each kind of change is saved at once, and so are its undo and redo" with scenarios {
  keys = each(
    "{edit_count}9\r",
    "t20270108\r",
    "a\x1b",
    "c",
    "d",
    "]",
    "S",
    "p\r2\r",
    "2d",
    "2]",
    "2c",
    "3d",
  )
  original =
    audit_of([bought(5), bought(1)], [installed(7), installed(1, product: "OS")], [pin(1, 1, 1)])
  with_audit(() => {
    write_file("audit.json", original.to_saved())
    program = launch()
    program.type_text(keys)
    wait(1s)
    changed = saved_audit()
    expect changed != original
    for (key, expected) in [("u", original), ("r", changed), ("u", original)] {
      program.type_text(key)
      expect becomes_true(1s, () => saved_audit() == expected)
    }

    expect quit(program) == 0 and saved_audit() == original
  })
}

test "a row that's deleted and brought back is in the file" with scenarios {
  with_audit(() => {
    program = launch()
    press(program, "d", "Installed 0")
    program.type_text("uq")
    expect program.wait_for_exit(10s) == 0 and count_in("audit.json") == 7
  })
}

test "undoing a change whose save failed halfway puts the file back too" with scenarios {
  with_audit(() => {
    program = launch()
    set_disk_fault(:error_after(each(1..12)), optional: true)
    press(program, "{edit_count}9\r", "Short 4")
    set_disk_fault(:ok)
    press(program, "u", "Short 2")
    expect quit(program) == 0 and count_in("audit.json") == 7
  })
}

test "a stranger's version is never overwritten, however often the save is tried" with scenarios {
  with_audit(() => {
    program = launch()
    write_file("audit.json", audit_of([], [installed(3)]).to_saved())
    write_file("unsaved-audit.json", "an earlier rescue")
    press(program, "{edit_count}9\r", "NOT SAVED")
    wait(11s)
    press(program, "\r8\r", "Short 3")
    expect quit(program) == 1 and count_in("audit.json") == 3
    expect read_file("unsaved-audit.json") == "an earlier rescue"
    expect count_in("unsaved-audit-2.json") == 8
  })
}

test "a new audit is saved at its first change, and not before" with scenarios {
  with_audit(() => {
    program = launch("new.json")

    // That's the day on which the simulated clock starts.
    expect screen(program).contains("Audit date 2027-03-01")
    expect quit(program) == 0 and read_file("new.json") is none
    expect run_command("new.json", input: "t2027-03-31\rq", has_terminal: true).exit_code == 0
    press(launch("new.json"), "", "Audit date 2027-03-31")
  })
}

test "two auditors on one file both keep their work" with scenarios {
  with_audit(() => {
    (first, second) = (launch(), launch())
    first.type_text("{edit_count}8\r")
    second.type_text("{edit_count}9\r")
    wait(2s)
    expect [first, second].count(program => screen(program).contains("NOT SAVED")) == 1
    expect [quit(first), quit(second)].count(code => code == 1) == 1
    expect [count_in("audit.json"), count_in("unsaved-audit.json")].sorted() == [8, 9]
  })
}

test "a save that fails is reported, and tried again" with scenarios {
  with_audit(() => {
    program = launch()
    set_disk_fault(each(:full, :error, :error_after(each(1..5))), optional: true)
    press(program, "{edit_count}9\r", "Short 4")
    expect count_in("audit.json") == 9 or screen(program).contains("NOT SAVED")
    set_disk_fault(:ok)
    wait(6s)
    expect count_in("audit.json") == 9 and not screen(program).contains("NOT SAVED")
    expect quit(program) == 0
  })
}

test "an audit that can't be saved anywhere is printed" with scenarios {
  with_audit(() => {
    program = launch()
    set_disk_fault(:full)
    press(program, "{edit_count}9\r", "NOT SAVED")
    expect quit(program) == 1 and program.terminal_output().contains(`"count": 9`)
  })
}

test "a file that isn't an audit is left alone" with scenarios {
  with_audit(() => {
    write_file("list.txt", "milk")
    result = run_command("list.txt")
    expect result.exit_code == 1 and result.stderr.contains("can't open the audit")
    expect read_file("list.txt") == "milk"
  })
}

test "Ctrl-C isn't a success, but loses nothing" with scenarios {
  with_audit(() => {
    program = launch()
    program.type_text("{edit_count}9\r\x03")
    expect program.wait_for_exit(10s) == 130 and count_in("audit.json") == 9
  })
}

test "SIGTERM loses nothing, and the terminal is put back" with scenarios {
  with_audit(() => {
    program = launch()
    press(program, "{edit_count}9\r", "Short 4")
    program.signal(:term)
    expect program.wait_for_exit(10s) == 143 and count_in("audit.json") == 9
    expect not screen(program).contains("Audit date")
  })
}

test "it says so if there's no terminal" with scenarios {
  with_audit(() => {
    result = run_command("audit.json")
    expect result.exit_code == 1 and result.stderr.contains("can't use the terminal")
  })
}

fn evidence_has(file: Str, line: Str) -> Bool { (read_file(file) else "").lines().has(line) }

test "each export has what's on the screen, and leaves earlier ones alone" with scenarios {
  with_audit(() => {
    program = launch()
    press(program, "x", "evidence-2027-01-07.csv")
    press(program, "{edit_count}9\rx", "evidence-2027-01-07-2.csv")
    expect evidence_has("evidence-2027-01-07.csv", "Short,2")
    expect evidence_has("evidence-2027-01-07-2.csv", "Short,4")
  })
}

test "two exports at once get a file each" with scenarios {
  with_audit(() => {
    for program in [launch(), launch()] { program.type_text("x") }
    wait(2s)
    expect evidence_has("evidence-2027-01-07.csv", "Short,2")
    expect evidence_has("evidence-2027-01-07-2.csv", "Short,2")
  })
}

test "an export that fails says so, and leaves no part of a file" with scenarios {
  with_audit(() => {
    program = launch()
    set_disk_fault(:full)
    press(program, "x", "Not exported")
    expect read_file("evidence-2027-01-07.csv") is none
  })
}

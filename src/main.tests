// These tests run the real main on a simulated machine, with a terminal and a disk.
import extra/tui
import server/scenarios {
  HostProcess, becomes_true, power_loss, read_file, run_command, set_disk_fault, start_command,
  wait, write_file,
}
import ./keys { ctrl, down, end, escape, right }
import ./samples { audit_of, bought, installed, pin, scan_file, telecom }

// Keys that start an entry in the first installation's count.
const edit_count: Text = "{right.repeat(4)}\r"

fn with_audit(scene: fn()) {
  saved = audit_of([bought(5)], [installed(7)]).to_saved()
  scenarios.run(main, autostart: false, files: [("audit.json", saved)], scene)
}

fn screen(program: HostProcess) -> Text {
  var pane = tui.Pane.new(80, 24, 0)
  _ = pane.push(program.terminal_output().bytes)
  pane.frame(0).text()
}

// Types the keys, and waits for the screen to show the text.
fn press(program: HostProcess, keys: Str, expected: Str) {
  program.type_text(keys)
  expect becomes_true(2s, () => screen(program).contains(expected))
}

fn launch(file: Str = "audit.json") -> HostProcess {
  program = start_command(file, has_terminal: true)
  press(program, "", "Audit date")
  program
}

fn quit(program: HostProcess) -> Int? {
  program.type_text("q")
  program.wait_for_exit(10s)
}

fn count_in(file: Str) -> Int {
  Audit.from_saved(read_file(file) else panic("there's no {file}")).installations[0].count
}

test "a change that's on the screen survives a power cut" with scenarios {
  with_audit(() => {
    press(launch(), "{edit_count}9\r", "Short 4")
    power_loss()
    expect count_in("audit.json") == 9
    press(launch(), "", "Short 4")
  })
}

fn saved_audit() -> Audit {
  Audit.from_saved(read_file("audit.json") else panic("it's gone"))
}

test "each kind of change is saved at once, and so are its undo and redo" with scenarios {
  keys = each(
    "{edit_count}9\r",
    "t20270108\r",
    "a{escape}",
    "c",
    "dy",
    "]",
    "S",
    "p\r2\r",
    "2dy",
    "2]",
    "2c",
    "3dy",
    "iscan.csv\r\r",
  )
  original =
    audit_of([bought(5), bought(1)], [installed(7), installed(1, product: "OS")], [pin(1, 1, 1)])
  with_audit(() => {
    write_file("audit.json", original.to_saved())
    write_file("scan.csv", scan_file(["DB,Ent,2019,본사,2"]))
    program = launch()
    program.type_text(keys)
    wait(1s)
    changed = saved_audit()
    expect changed != original
    for (key, expected) in [("u", original), ("r", changed), ("u", original)] {
      program.type_text(key)
      expect becomes_true(1s, () => saved_audit() == expected)
    }

    expect quit(program) == 0 and saved_audit() == original
  })
}

test "a row that's deleted and brought back is in the file" with scenarios {
  with_audit(() => {
    program = launch()
    press(program, "dy", "Installed 0")
    program.type_text("uq")
    expect program.wait_for_exit(10s) == 0 and count_in("audit.json") == 7
  })
}

test "undoing a change whose save failed halfway puts the file back too" with scenarios {
  with_audit(() => {
    program = launch()
    set_disk_fault(:error_after(each(1..12)), optional: true)
    press(program, "{edit_count}9\r", "Short 4")
    set_disk_fault(:ok)
    press(program, "u", "Short 2")
    expect quit(program) == 0 and count_in("audit.json") == 7
  })
}

test "a stranger's version is never overwritten, however often the save is tried" with scenarios {
  with_audit(() => {
    program = launch()
    write_file("audit.json", audit_of([], [installed(3)]).to_saved())
    write_file("unsaved-audit.json", "an earlier rescue")
    press(program, "{edit_count}9\r", "NOT SAVED")
    wait(11s)
    press(program, "\r8\r", "Short 3")
    expect quit(program) == 1 and count_in("audit.json") == 3
    expect read_file("unsaved-audit.json") == "an earlier rescue"
    expect count_in("unsaved-audit-2.json") == 8
  })
}

test "a new audit is saved at its first change, and not before" with scenarios {
  with_audit(() => {
    program = launch("new.json")

    // That's the day on which the simulated clock starts.
    expect screen(program).contains("Audit date 2027-03-01")
    expect quit(program) == 0 and read_file("new.json") is none
    expect run_command("new.json", input: "t2027-03-31\rq", has_terminal: true).exit_code == 0
    press(launch("new.json"), "", "Audit date 2027-03-31")
  })
}

test "two auditors on one file both keep their work" with scenarios {
  with_audit(() => {
    (first, second) = (launch(), launch())
    first.type_text("{edit_count}8\r")
    second.type_text("{edit_count}9\r")
    wait(2s)
    expect [first, second].count(program => screen(program).contains("NOT SAVED")) == 1
    expect [quit(first), quit(second)].count(code => code == 1) == 1
    expect [count_in("audit.json"), count_in("unsaved-audit.json")].sorted() == [8, 9]
  })
}

test "a save that fails is reported, and tried again" with scenarios {
  with_audit(() => {
    program = launch()
    set_disk_fault(each(:full, :error, :error_after(each(1..5))), optional: true)
    press(program, "{edit_count}9\r", "Short 4")
    expect count_in("audit.json") == 9 or screen(program).contains("NOT SAVED")
    set_disk_fault(:ok)
    wait(6s)
    expect count_in("audit.json") == 9 and not screen(program).contains("NOT SAVED")
    expect quit(program) == 0
  })
}

test "an audit that can't be saved anywhere is printed" with scenarios {
  with_audit(() => {
    program = launch()
    set_disk_fault(:full)
    press(program, "{edit_count}9\r", "NOT SAVED")
    expect quit(program) == 1 and program.terminal_output().contains(`"count": 9`)
  })
}

test "a file that isn't an audit is left alone" with scenarios {
  with_audit(() => {
    write_file("list.txt", "milk")
    result = run_command("list.txt")
    expect result.exit_code == 1 and result.stderr.contains("can't open the audit")
    expect read_file("list.txt") == "milk"
  })
}

test "Ctrl-C isn't a success, but loses nothing" with scenarios {
  with_audit(() => {
    program = launch()
    program.type_text("{edit_count}9\r{ctrl('C')}")
    expect program.wait_for_exit(10s) == 130 and count_in("audit.json") == 9
  })
}

test "SIGTERM loses nothing, and the terminal is put back" with scenarios {
  with_audit(() => {
    program = launch()
    press(program, "{edit_count}9\r", "Short 4")
    program.signal(:term)
    expect program.wait_for_exit(10s) == 143 and count_in("audit.json") == 9
    expect not screen(program).contains("Audit date")
  })
}

test "it says so if there's no terminal" with scenarios {
  with_audit(() => {
    result = run_command("audit.json")
    expect result.exit_code == 1 and result.stderr.contains("can't use the terminal")
  })
}

fn evidence_has(file: Str, line: Str) -> Bool { (read_file(file) else "").lines().has(line) }

test "each export has what's on the screen, and leaves earlier ones alone" with scenarios {
  with_audit(() => {
    program = launch()
    press(program, "x", "evidence-2027-01-07.csv")
    press(program, "{edit_count}9\rx", "evidence-2027-01-07-2.csv")
    expect evidence_has("evidence-2027-01-07.csv", "Short,2")
    expect evidence_has("evidence-2027-01-07-2.csv", "Short,4")
  })
}

test "two exports at once get a file each" with scenarios {
  with_audit(() => {
    for program in [launch(), launch()] { program.type_text("x") }
    wait(2s)
    expect evidence_has("evidence-2027-01-07.csv", "Short,2")
    expect evidence_has("evidence-2027-01-07-2.csv", "Short,2")
  })
}

test "an export that fails says so, and leaves no part of a file" with scenarios {
  with_audit(() => {
    program = launch()
    set_disk_fault(:full)
    press(program, "x", "Not exported")
    expect read_file("evidence-2027-01-07.csv") is none
  })
}

fn with_telecom(scan: [u8], scene: fn()) {
  with_audit(() => {
    write_file("audit.json", telecom().to_saved())
    write_file("scan.csv", scan)
    scene()
    expect scenarios.read_file_bytes("scan.csv") == copy scan
  })
}

test "README.md's example runs as it's shown" with scenarios {
  with_telecom([], () => {
    program = launch()
    press(program, "nn", "Group G1 is 12 short at best: it needs 112 licenses and has 100.")
    press(program, "\t{end}", "P3 PO-2023-208 (20 unused): it expired on 2026-12-31")
    renewal = "\t2{down.repeat(2)}{right.repeat(6)}\r2027-12-31\r"
    press(program, renewal, "Audit date 2027-01-07   Installed 2,143   Covered 2,137   Short 6")
    press(program, "x", "Exported")
    expect quit(program) == 0
    exported = read_file("evidence-2027-01-07.csv") else panic("it wasn't exported")
    expect exported.trim_prefix("\u{feff}").lines()[..5].join("|")
      == "Software license coverage|Audit date,2027-01-07|Installed,2143|Covered,2137|Short,6"
  })
}

test "typing a name without Enter, or d and another key, deletes nothing" with scenarios {
  keys = each("Adobe", "d\r", "d{escape}", "dd", "dq", "d{down}y", "d{ctrl('L')}y", "d{ctrl('Z')}y")
  with_telecom([], () => {
    program = launch()
    program.type_text(keys)
    wait(1s)
    expect read_file("audit.json") == telecom().to_saved()
    expect screen(program).contains("Short 18") and screen(program).contains("I1 Product:")
    press(program, "2", "Reference")
  })
}

test "Ctrl-C quits while d is asking, and deletes nothing" with scenarios {
  with_audit(() => {
    program = launch()
    press(program, "d", "Delete I1")
    program.type_text(ctrl('C'))
    expect program.wait_for_exit(10s) == 130 and count_in("audit.json") == 7
  })
}

test "a scan is previewed, canceled, applied, repeated and undone" with scenarios {
  lines = [
    "\u{feff}Host,subsidiary,Product,Edition,Release",
    "db1,한빛모바일,SQL Server,Standard,2016",
    "db2,한빛 모바일,sql server,STANDARD,2016.0",
    ",,,,",
    "db3,한빛모바일,SQL Server,Standard,2016 SP2",
  ]
  with_telecom(lines.join("\r\n") + "\r\n", () => {
    program = launch()
    press(program, "iscan.csv\r", "Shortfall: 18 → 8")
    for wanted in [
      "each line counts as one",
      "I2 SQL Server Standard 2016 at 한빛모바일: 25 → 2",
      "I12 SQL Server Standard 2016 SP2 at 한빛모바일: added with 1",
    ] {
      expect screen(program).contains(wanted)
    }

    press(program, escape, "Short 18")
    expect saved_audit() == telecom()
    press(program, "iscan.csv\r\r", "Short 8")
    expect Coverage(saved_audit()).allocation.shortfall == 8
    press(program, "iscan.csv\r", "Nothing would change")
    press(program, "u", "Short 18")
    expect saved_audit() == telecom()
  })
}

test "an unclear installation is imported, and is the same when it's opened again" with scenarios {
  with_telecom(scan_file([`macOS,,Big Sur,"Hanbit Co., Ltd.",5`]), () => {
    for keys in ["iscan.csv\r\r", ""] {
      program = launch()
      press(program, keys, "Short 23")
      expect screen(program).contains("1 installation unclear (see I12)")
      press(program, "iscan.csv\r", "Nothing would change")
      expect quit(program) == 0
    }
  })
}

test "only a .csv file in the working folder is imported" with scenarios {
  (name, message) = each(
    ("missing.csv", "no such file"),
    ("", "Name a .csv file"),
    ("audit.json", "Name a .csv file"),
    ("../scan.csv", "Name a .csv file"),
    ("scan.csv", "CSV UTF-8"),
    ("한빛 1월.CSV", "Shortfall: 18 → 19"),
  )
  with_telecom([0xba, 0xbb], () => {
    write_file("한빛 1월.CSV", scan_file(["OS,,,,1"]))
    program = launch()
    press(program, "i{name}\r", message)
    program.type_text(escape)
    expect quit(program) == 0 and saved_audit() == telecom()
  })
}

test "Enter applies what was previewed, even if the file has changed since" with scenarios {
  with_audit(() => {
    write_file("scan.csv", scan_file(["DB,Std,2019,본사,9"]))
    program = launch()
    press(program, "iscan.csv\r", "7 → 9")
    write_file("scan.csv", scan_file(["DB,Std,2019,본사,1"]))
    press(program, "\r", "Short 4")
    expect count_in("audit.json") == 9
  })
}

import csv
import ./audit { Assignment, Audit }
import ./keys {
  Modifier, backspace, click, click_purchases_tab, click_second_edition, ctrl, delete, down, end,
  escape, f1, f12, f2, f5, home, insert, left, one_key_each, page_down, page_up, paste,
  release_click, right, right_click, shift_tab, up, wheel_down,
}
import ./model { World }
import ./samples {
  audit_of, bought, installed, pin, purchase_file, sample, scan_file, telecom, windows,
  with_saved_pins,
}
import ./screen_tests/screen { Screen }

test "the first screen has the totals and the installations" {
  screen = Screen(sample())
  expect screen.shows("Audit date 2027-01-07 Installed 1,506 Covered 1,504 Short 2")
  expect screen.shows("I2 DB Ent 2016 모바일 1,502 1,500 2 G1")
}

test "the arrows move the cursor, and each sheet keeps its own" {
  var screen = Screen(sample())
  screen.press("{down}{down}{right}")
  expect screen.shows("I2 Edition: Ent") and screen.highlighted.contains("Ent")
  screen.press("2{up}{right}")
  expect screen.shows("P1 Product: DB")
  screen.press("1")
  expect screen.shows("I2 Edition: Ent")
}

test "a wide sheet scrolls sideways, and keeps its ids" {
  var screen = Screen(sample())
  screen.press("2")
  expect screen.shows("more columns") and not screen.shows("Status")
  screen.press(right.repeat(20))
  expect screen.shows("P3 * * * 2026-12-31 9 0 9 expired")
}

test "a click selects a cell" {
  var screen = Screen(sample())
  screen.press(click_second_edition)
  expect screen.shows("I2 Edition: Ent")
}

test "pins that cost coverage or can't hold are pointed out" {
  audit = sample(pins: [pin(1, 1, 3), pin(3, 2, 1)])
  expect Screen(audit).shows("1 pin suspended, pins cost 3")
  expect Screen(audit).shows("Installed 1,506 Covered 1,501 Short 5")
}

test "three warnings at once don't hide what the pins cost" {
  audit = audit_of(sample().purchases + [bought(0, "Std or Ent")], sample().installations, [
    pin(1, 1, 3),
    pin(3, 2, 1),
  ])
  expect Screen(audit).shows("1 purchase unclear, 1 pin suspended, pins cost 3")
}

type Columns = Int where 45 <= it <= 120
type Licenses = Int where 1 <= it <= 1_000_000_000

test "no total, warning or sheet's name is cut off" (columns: Columns, count: Licenses) {
  audit = audit_of(
    [bought(count), bought(count, "Std"), bought(0, "Std or Ent")],
    [installed(count), installed(count, "Ent")],
    [pin(1, 1, count), pin(3, 2, 1)],
  )
  screen = Screen(audit, (columns, 24))
  (one, both) = (count.with_commas(), (2 * count).with_commas())
  expect screen.shows("Audit date 2027-01-07 Installed {both} Covered {one} Short {one}")
  expect screen.shows("1 purchase unclear, 1 pin suspended, pins cost {one}")
  expect screen.shows("1 Installations 2 Purchases 3 Allocation")
}

test "a file with a term that would be misread opens, and points it out until it's mended" {
  (column, good, misread) =
    each((3, "Std, Ent", "Std，Ent"), (4, "..2019", "2019 and older"), (5, "본사", "＊"))
  audit = audit_of([bought(5, "Std, Ent", "..2019", "본사")], [installed(5)])
  saved = audit.to_saved().replace("s\": \"{good}\"", "s\": \"{misread}\"")
  var screen = Screen(Audit.from_saved(saved), (120, 24))
  expect screen.shows("Short 5") and screen.shows("1 purchase unclear")
  screen.press("2")
  expect screen.shows("unclear terms") and screen.shows("is read as one name")
  screen.press("{right.repeat(column - 1)}\r{good}\r")
  expect screen.shows("Short 0") and not screen.shows("unclear")
}

test "a file's installation that would be misread is pointed out until it's mended" {
  audit =
    audit_of([bought(9, releases: "..2017")], [installed(1), installed(5, release: "2016-2019")])
  var screen = Screen(audit)
  expect screen.shows("Covered 5") and screen.shows("1 installation unclear (see I2)")
  expect screen.exported().lines().has("Unclear rows,I2")
  screen.press(down)
  expect screen.shows("but is read as one. Type it again.")
  screen.press("{right}{right}\r2019\r")
  expect screen.shows("Covered 0") and not screen.shows("unclear")
}

test "selecting a shortage shows its group" {
  var screen = Screen(sample())
  expect not screen.shows("Group G1")
  screen.press(each(down, "n", "nn", "3n"))
  expect screen.shows("Group G1 is 2 short at best: it needs 1,502 licenses and has 1,500.")
}

test "the explanation is of the selected row on each sheet, after rows have moved" {
  var screen = Screen(sample())
  screen.press("]2]{up}")
  expect screen.app.explanation?.title == "P2"
  screen.press("1")
  expect screen.app.explanation?.title == "I1 DB Std 2019 at 본사"
  screen.press("3")
  expect screen.app.explanation?.title == "I2 DB Ent 2016 at 모바일"
}

test "Tab lets a long explanation be scrolled, and Tab goes back" {
  var screen = Screen(audit_of([bought(1), bought(5, "Ent")], List.filled(40, installed(1))))
  expect not screen.shows("can't help")
  screen.press("\t{end}")
  expect screen.shows("P2 (5 unused): it doesn't permit this edition")
  screen.press("\t{down}")
  expect screen.shows("I2 Product") and screen.shows("Group G1 is 39 short")
}

test "a pin is chosen from the purchases that allow the row" {
  var screen = Screen(sample())
  screen.press("p")
  expect screen.shows("P1: has 1,500") and screen.shows("P2: has 4") and not screen.shows("P3: has")
  screen.press("\r3\r")
  expect screen.app.coverage.audit.pins == [pin(1, 1, 3)]
  expect screen.shows("Short 5") and screen.shows("pins cost 3")
  screen.press(down)
  expect screen.shows("I2 Product")
}

test "a pin that would overdraw a row is refused" {
  var screen = Screen(sample())
  screen.press("p{down}\r\r")
  expect screen.app.coverage.audit.pins == [pin(2, 1, 4)]
  screen.press("p\r1\r")
  expect screen.shows("can't hold: more are pinned than are installed")
  expect screen.app.coverage.audit.pins == [pin(2, 1, 4)]
}

test "the allocation sheet sets, lowers and removes pins" {
  var screen =
    Screen(audit_of([bought(4)], [installed(5), installed(5)], [pin(1, 1, 5), pin(1, 2, 5)]))
  screen.press("3p3\r")
  expect screen.shows("2 pins suspended")
  screen.press("{down}{right.repeat(4)}\r1\r")
  expect screen.app.coverage.allocation.pinned == [pin(1, 1, 3), pin(1, 2, 1)]
  screen.press("dy")
  expect screen.app.coverage.audit.pins == [pin(1, 1, 3)]
}

test "a file's pins can be removed, even if they're repeated or for no licenses" {
  pins: List<Assignment> = each([pin(3, 1, 0)], [pin(1, 1, 1), pin(1, 1, 2)])
  var screen = Screen(with_saved_pins(sample(), pins))
  screen.press("3dy")
  screen.press("{down}dy")
  expect screen.app.coverage.audit == sample()
  screen.press("d")
  expect screen.shows("no pin to remove")
}

test "a slip in a purchase is pointed out until it's undone" {
  var screen = Screen(telecom())
  screen.set("P1 Editions", "Standard/Enterprise")
  expect screen.shows("Short 58") and screen.shows("1 purchase unmatched (see P1)")
  expect screen.with_status("unmatched") == "P1"
  expect screen.shows("Editions: no installation of this product has Standard/Enterprise")
  expect screen.exported().lines().has("Unmatched purchases,P1")
  screen.press("u")
  expect screen.shows("Short 18") and not screen.text.lower_ascii().contains("unmatched")
}

test "a slip in a product, a subsidiary or a release is the only name that's given" {
  (cell, typed, short, reason) = each(
    ("P1 Product", "SQL Sever", 58, "has SQL Sever"),
    ("P6 Subsidiaries", "본사, 한빛모바알", 368, "has 한빛모바알"),
    ("P7 Releases", "2202", 298, "of this product has 2202 or its updates"),
  )
  (id, column) = (cell[..2], cell[3..])
  var screen = Screen(telecom())
  screen.set(cell, typed)
  expect screen.shows("Short {short}") and screen.shows("1 purchase unmatched (see {id})")
  expect screen.with_status("unmatched") == id
  expect screen.explained_warnings() == ["{column}: no installation {reason}"]
}

test "an edition that isn't installed is only pointed out once its product is short" {
  var screen = Screen(telecom())
  screen.set("P4 Editions", "Standard, Datacenter, Essentials")
  expect screen.shows("Short 18") and not screen.shows("unmatched")
  screen.set("I6 Count", "80")
  screen.press("2")
  expect screen.shows("Short 23") and screen.with_status("unmatched") == "P4"
  expect screen.explained_warnings() == ["Editions: no installation of this product has Essentials"]
}

test "a purchase that has expired isn't unmatched" {
  var screen = Screen(telecom())
  screen.set("P3 Editions", "Enterprize")
  expect screen.shows("P3 Editions: Enterprize") and screen.with_status("expired") == "P3"
  expect screen.shows("Short 18") and not screen.shows("unmatched")
}

test "the warning counts unclear purchases too, and names the first on the sheet" {
  var screen = Screen(
    audit_of([bought(1), bought(1, "Std or Ent"), bought(1, "Web")], [installed(5)]),
    (each(45, 80), 24),
  )
  expect screen.shows("1 purchase unclear, 2 purchases unmatched (see P2)")
  expect screen.with_status("unclear terms") == "P2" and screen.with_status("unmatched") == "P3"
  screen.press("2{down}]")
  expect screen.shows("2 purchases unmatched (see P3)")
  expect screen.exported().lines().has("Unmatched purchases,P3 P2")
}

test "a scan's two spellings of a half-year release go to one row" {
  var screen = Screen(windows("*", "10 22H2"))
  screen.preview(scan_file(["Windows,Pro,10 22H2,본사,30", "Windows,Pro,10.0 22H2,본사,40"]))
  screen.press("\r")
  expect screen.ids() == "I1" and screen.shows("I1 Windows Pro 10 22H2 본사 70")
}

test "no key or click changes the audit behind an import" {
  var screen = Screen(sample())
  screen.press("idq2")
  expect screen.shows("dq2") and not screen.session.has_quit()
  screen.press(escape)
  screen.preview(scan_file(["DB,Std,2019,본사,9"]))
  screen.press("dyc]Su2\t{down}{click_purchases_tab}")
  expect screen.shows("Shortfall: 2 → 7") and screen.app.revision == 0
  screen.press("\r")
  expect screen.shows("Short 7") and screen.shows("Imported in.csv") and screen.app.revision == 1

  // The grid has the keys again.
  expect screen.shows("I1 Product")
  screen.press(down)
  expect screen.shows("I2 Product")
}

test "an import that's canceled, refused or changes nothing leaves undo and redo alone" {
  (line, message, keys) = each(
    ("DB,Std,2019,본사,9", "Enter apply", escape),
    ("DB,Std,2019,본사,x", "refused", escape),
    ("DB,Std,2019,본사,x", "refused", "\r"),
    ("db,std,2019.0,본사,4", "Nothing would change", ""),
    ("", "Nothing would change", ""),
  )
  var screen = Screen(sample())
  screen.press("t20270108\rt20270109\ru")
  before = screen.app.coverage
  screen.preview(scan_file([line]))
  expect screen.shows(message)
  screen.press(keys)
  expect screen.app.coverage.audit == before.audit
  screen.press("r")
  expect screen.shows("Audit date 2027-01-09")
  screen.press("uu")
  expect screen.app.coverage.audit == sample()
}

test "a scan with a bad line is refused" {
  (lines, problems) = each(
    ("DB,,,,1\n\nDB,,,,-3\n,,,본사,1", "Row 4 (Count)|Row 5 (Product)"),
    ("한컴오피스,,2022,본사,1,200", "Row 2: It has 6 cells"),
    ("DB,,,,600000000\nDB,,,,600000000", "Row 3 (Count)"),
  )
  var screen = Screen(telecom())
  screen.preview(scan_file([lines]))
  expect screen.shows("refused") and problems.split('|').all(problem => screen.shows(problem))
  screen.press("\r")
  expect screen.shows("Short 18") and screen.app.revision == 0
}

test "a purchase list is refused until its slip is mended" {
  last = "PO-2027-001,Oracle Database,Standard,19c,본사,,,10"
  good = purchase_file([
    "PO-2023-208,SQL Server,Enterprise,'..2022,한빛미디어,,2027.12.31,20",
    "PO-2027-001,Oracle Database,Enterprise,19c,본사,,,4",
    last,
  ])
  (bad, problem) = each(
    (good.replace("Expires", "Expiry"), "Row 1 (Expires)"),
    (good + last, "Row 5: It repeats"),
    (good.replace("'..2022", "2019 and older"), "Row 2 (Releases)"),
    (good.replace("한빛미디어", ""), "Row 2 (Subsidiaries)"),
  )
  var screen = Screen(telecom())
  screen.press("2")
  screen.preview(bad)
  expect screen.shows("it has 1 problem") and screen.shows(problem)
  screen.press("\r")
  expect screen.app.revision == 0
  screen.preview(good)
  screen.press("\r")
  expect screen.shows("Short 2") and screen.shows("1 purchase unmatched (see P10)")
}

test "a reference's leading apostrophes don't count in an import" {
  terms = `SQL Server,"Standard, Enterprise",..2019,*,,`
  reference = each("'21년 계약", "21년 계약", "''21년 계약")
  var screen = Screen(telecom())
  screen.set("P1 Reference", "'21년 계약")
  screen.preview(purchase_file(["{reference},{terms},40"]))
  expect screen.shows("Nothing would change")
  screen.preview(purchase_file(["{reference},{terms},45"]))
  screen.press("\r")
  purchases = screen.app.coverage.audit.purchases
  expect purchases.size == 8 and purchases[0].count == 45
  expect screen.shows("P1 Reference: '21년 계약") and screen.shows("Short 13")
  screen.preview(purchase_file(["21년 계약,{terms},40", "''21년 계약,{terms},40"]))
  expect screen.shows("refused") and screen.shows("Row 3: It repeats")
}

test "a file's name can be corrected, and sheet 3 takes no file" {
  var screen = Screen(sample())
  screen.files["in.csv"] = scan_file(["OS,,,,1"])
  screen.press("3i")
  expect screen.shows("This sheet is calculated") and screen.app.pending_import is none
  screen.press("1iin.cs\r")
  expect screen.shows("no such file")
  screen.press("v \r")
  expect screen.shows("I3 OS: added with 1")
}

test "a long preview or list of problems scrolls, and cuts no line short" {
  (count, summary, ending) =
    each(("7", "Shortfall: 2 → 422", "with 7"), ("x", "60 problems", "1,000,000,000."))
  name = "아주 긴 제품 이름 ".repeat(9)
  lines = List.filled_by(60, at => "{name}{at},,,,{count}")
  var screen = Screen(sample())
  screen.preview(scan_file([lines.join("\n")]))
  last = if count == "x" { "Row 61 " } else { "I62 " }
  expect screen.shows(summary) and screen.shows(ending) and not screen.shows(last)
  screen.press(each(end.repeat(1), page_down.repeat(20), down.repeat(200)))
  expect screen.shows(summary) and screen.shows(last)
}

// A subscription for 100, and 80 licenses that never expire, in an audit that's been saved.
fn renewal() -> Screen {
  audit = audit_of([bought(100, expires: "2027-03-31"), bought(80)], [installed(120)])
  Screen(Audit.from_saved(audit.to_saved()))
}

test "a subscription only covers what's left, on the sheets, in the explanations and the evidence" {
  var screen = renewal()
  expect screen.shows("Short 0") and screen.shows("P1: 40") and screen.shows("P2: 80")
  expect screen.used() == "40 80" and screen.shows("40 of 100 licenses used")
  screen.press("3")
  expect screen.shows("본사 P1 40 0") and screen.shows("본사 P2 80 0")
  rows = csv.rows(screen.exported(), ',').map(row => row.join("|"))
  expect rows.has("I1|DB Std 2019 at 본사|P1||40|0|")
  expect rows.has("I1|DB Std 2019 at 본사|P2||80|0|")
  expect rows.has("P1||DB|*|*|*||2027-03-31|100|40|60|valid")
  expect rows.has("P2||DB|*|*|*|||80|80|0|valid")
}

test "a subscription is left unused if it isn't needed, and used in full in a shortage" {
  var screen = renewal()
  screen.set("I1 Count", "60")
  expect screen.used() == "0 60"
  screen.press("3")
  expect screen.shows("본사 P2 60 0") and not screen.shows("P1")
  screen.set("I1 Count", "200")
  expect screen.shows("Group G1 is 20 short at best: it needs 200 licenses and has 180.")
  expect screen.used() == "100 80"
}

test "the order of use follows an edit of an expiry and its undo, but not a sort" {
  purchases =
    ["2027-03-31", "2029-12-31", "2028-06-30"].map(expires => bought(50, expires: expires))
  var screen = Screen(audit_of(purchases, [installed(120)]))
  expect screen.used() == "20 50 50"
  screen.press("{right.repeat(6)}s")
  expect screen.ids() == "P1 P3 P2" and screen.used() == "20 50 50"
  screen.press("S")
  expect screen.ids() == "P2 P3 P1" and screen.used() == "20 50 50"
  screen.set("P1 Expires", "2030-01-01")
  expect screen.used() == "50 50 20"
  screen.press("u")
  expect screen.used() == "20 50 50"
}

test "a purchase only takes its turn between its dates" {
  var screen = renewal()
  screen.set("P2 Starts", "2027-02-01")
  expect screen.used() == "100 0" and screen.shows("Short 20")
  screen.press("t{each("2027-02-01", "2027-03-31")}\r")
  expect screen.used() == "40 80" and screen.shows("Short 0")
  screen.press("t2027-04-01\r")
  expect screen.used() == "0 80" and screen.shows("Short 40")
}

test "? lists the keys" {
  var screen = Screen(sample())
  screen.press("?dy")
  expect screen.shows("i import a .csv file") and screen.shows("y confirm the deletion")
  expect screen.shows("set the audit date") and screen.app.coverage.audit == sample()
  screen.press(escape)
  expect not screen.shows("set the audit date")
}

test "the evidence has the screen's totals and each row of its sheets" (world: World) {
  set_time_limit(120s)
  var screen = Screen(world.each_density().to_audit(), (200, 60))
  rows = csv.rows(screen.exported(), ',')
  lines = rows.map(row => row.map(cell => cell.trim_prefix("'")).join(" ").words().list().join(" "))
  expect screen.shows(lines[1..5].join(" "))
  for position, sheet in Sheet.all {
    screen.press("{position + 1}")
    start = lines.find("{sheet.title}") else panic("there's no {sheet.title}")
    expect screen.shows(lines[start + 1..start + 2 + screen.app.table.rows.size].join(" "))
  }
}

const any_keys: List<Text> = one_key_each("123acd[]sStnpxur?iy\r\t")
  + [escape, backspace, up, down, right, left, end, click_second_edition, click_purchases_tab]
  + [paste("한\n글"), right.repeat(4)]
  + ["\r2\r", "\rDB\r", "p\r1\r", "3p1\r", "t20270108\r", "dy"]
  + ["iI\r", "iP\r", "1iI\r\r", "2iP\r\r"]

type Choices = List<u8> where it.size <= 40

test "any keys on any screen leave an audit that can be saved, and undone to the start" (
  world: World,
  choices: Choices,
  columns: u8,
  rows: u8,
) {
  set_time_limit(120s)
  original = world.each_density().to_audit()
  var screen = Screen(original, (columns % 120 + 1, rows % 40 + 1))
  screen.files["I"] = scan_file(["SQL Server,Std,Big Sur,본사,2"])
  screen.files["P"] = purchase_file(["PO,SQL Server,*,*,*,,,2"])
  for choice in choices {
    screen.press(any_keys[choice % any_keys.size])
    audit = screen.app.coverage.audit
    expect Audit.from_saved(audit.to_saved()) == audit
    expect screen.app.table.rows == screen.app.sheet.tabulate(Coverage(audit)).rows
    var fresh = App(audit)
    fresh.open_sheet(screen.app.sheet)
    fresh.select_row(screen.app.cursor().row)
    expect screen.app.explanation == fresh.explanation
  }

  screen.press(escape)
  screen.press("u".repeat(choices.size))
  expect screen.app.coverage.audit == original
}

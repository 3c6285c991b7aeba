import csv
import ./audit { Assignment, Audit }
import ./keys {
  Modifier, backspace, click, click_purchases_tab, click_second_edition, ctrl, delete, down, end,
  escape, f1, f12, f2, f5, home, insert, left, one_key_each, page_down, page_up, paste,
  release_click, right, right_click, shift_tab, up, wheel_down,
}
import ./model { World }
import ./samples {
  audit_of, bought, installed, pin, purchase_file, sample, scan_file, telecom, windows,
  with_saved_pins,
}
import ./screen_tests/screen { Screen }

test "the first screen has the totals and the installations" {
  screen = Screen(sample())
  expect screen.shows("Audit date 2027-01-07 Installed 1,506 Covered 1,504 Short 2")
  expect screen.shows("I2 DB Ent 2016 모바일 1,502 1,500 2 G1")
}

test "the arrows move the cursor, and each sheet keeps its own" {
  var screen = Screen(sample())
  screen.press("{down}{down}{right}")
  expect screen.shows("I2 Edition: Ent") and screen.highlighted.contains("Ent")
  screen.press("2{up}{right}")
  expect screen.shows("P1 Product: DB")
  screen.press("1")
  expect screen.shows("I2 Edition: Ent")
}

test "a wide sheet scrolls sideways, and keeps its ids" {
  var screen = Screen(sample())
  screen.press("2")
  expect screen.shows("more columns") and not screen.shows("Status")
  screen.press(right.repeat(20))
  expect screen.shows("P3 * * * 2026-12-31 9 0 9 expired")
}

test "a click selects a cell" {
  var screen = Screen(sample())
  screen.press(click_second_edition)
  expect screen.shows("I2 Edition: Ent")
}

test "three warnings at once don't hide what the pins cost" {
  audit = audit_of(sample().purchases + [bought(0, "Std or Ent")], sample().installations, [
    pin(1, 1, 3),
    pin(3, 2, 1),
  ])
  expect Screen(audit).shows("1 purchase unclear, 1 pin suspended, pins cost 3")
}

type Columns = Int where 45 <= it <= 120
type Licenses = Int where 1 <= it <= 1_000_000_000

test "no total, warning or sheet's name is cut off" (columns: Columns, count: Licenses) {
  audit = audit_of(
    [bought(count), bought(count, "Std"), bought(0, "Std or Ent")],
    [installed(count), installed(count, "Ent")],
    [pin(1, 1, count), pin(3, 2, 1)],
  )
  screen = Screen(audit, (columns, 24))
  (one, both) = (count.with_commas(), (2 * count).with_commas())
  expect screen.shows("Audit date 2027-01-07 Installed {both} Covered {one} Short {one}")
  expect screen.shows("1 purchase unclear, 1 pin suspended, pins cost {one}")
  expect screen.shows("1 Installations 2 Purchases 3 Allocation")
}

test "selecting a shortage shows its group" {
  var screen = Screen(sample())
  expect not screen.shows("Group G1")
  screen.press(each(down, "n", "nn", "3n"))
  expect screen.shows("Group G1 is 2 short at best: it needs 1,502 licenses and has 1,500.")
}

test "the explanation is of the selected row on each sheet, after rows have moved" {
  var screen = Screen(sample())
  screen.press("]2]{up}")
  expect screen.app.explanation?.title == "P2"
  screen.press("1")
  expect screen.app.explanation?.title == "I1 DB Std 2019 at 본사"
  screen.press("3")
  expect screen.app.explanation?.title == "I2 DB Ent 2016 at 모바일"
}

test "Tab lets a long explanation be scrolled, and Tab goes back" {
  var screen = Screen(audit_of([bought(1), bought(5, "Ent")], List.filled(40, installed(1))))
  expect not screen.shows("can't help")
  screen.press("\t{end}")
  expect screen.shows("P2 (5 unused): it doesn't permit this edition")
  screen.press("\t{down}")
  expect screen.shows("I2 Product") and screen.shows("Group G1 is 39 short")
}

// A subscription for 100, and 80 licenses that never expire, in an audit that's been saved.
fn renewal() -> Screen {
  audit = audit_of([bought(100, expires: "2027-03-31"), bought(80)], [installed(120)])
  Screen(Audit.from_saved(audit.to_saved()))
}

test "a subscription only covers what's left, on the sheets, in the explanations and the evidence" {
  var screen = renewal()
  expect screen.shows("Short 0") and screen.shows("P1: 40") and screen.shows("P2: 80")
  expect screen.used() == "40 80" and screen.shows("40 of 100 licenses used")
  screen.press("3")
  expect screen.shows("본사 P1 40 0") and screen.shows("본사 P2 80 0")
  rows = csv.rows(screen.exported(), ',').map(row => row.join("|"))
  expect rows.has("I1|DB Std 2019 at 본사|P1||40|0|")
  expect rows.has("I1|DB Std 2019 at 본사|P2||80|0|")
  expect rows.has("P1||DB|*|*|*||2027-03-31|100|40|60|valid")
  expect rows.has("P2||DB|*|*|*|||80|80|0|valid")
}

test "a subscription is left unused if it isn't needed, and used in full in a shortage" {
  var screen = renewal()
  screen.set("I1 Count", "60")
  expect screen.used() == "0 60"
  screen.press("3")
  expect screen.shows("본사 P2 60 0") and not screen.shows("P1")
  screen.set("I1 Count", "200")
  expect screen.shows("Group G1 is 20 short at best: it needs 200 licenses and has 180.")
  expect screen.used() == "100 80"
}

test "the order of use follows an edit of an expiry and its undo, but not a sort" {
  purchases =
    ["2027-03-31", "2029-12-31", "2028-06-30"].map(expires => bought(50, expires: expires))
  var screen = Screen(audit_of(purchases, [installed(120)]))
  expect screen.used() == "20 50 50"
  screen.press("{right.repeat(6)}s")
  expect screen.ids() == "P1 P3 P2" and screen.used() == "20 50 50"
  screen.press("S")
  expect screen.ids() == "P2 P3 P1" and screen.used() == "20 50 50"
  screen.set("P1 Expires", "2030-01-01")
  expect screen.used() == "50 50 20"
  screen.press("u")
  expect screen.used() == "20 50 50"
}

test "a purchase only takes its turn between its dates" {
  var screen = renewal()
  screen.set("P2 Starts", "2027-02-01")
  expect screen.used() == "100 0" and screen.shows("Short 20")
  screen.press("t{each("2027-02-01", "2027-03-31")}\r")
  expect screen.used() == "40 80" and screen.shows("Short 0")
  screen.press("t2027-04-01\r")
  expect screen.used() == "0 80" and screen.shows("Short 40")
}

test "? lists the keys" {
  var screen = Screen(sample())
  screen.press("?dy")
  expect screen.shows("i import a .csv file") and screen.shows("y confirm the deletion")
  expect screen.shows("set the audit date") and screen.app.coverage.audit == sample()
  screen.press(escape)
  expect not screen.shows("set the audit date")
}

test "the evidence has the screen's totals and each row of its sheets" (world: World) {
  set_time_limit(120s)
  var screen = Screen(world.each_density().to_audit(), (200, 60))
  rows = csv.rows(screen.exported(), ',')
  lines = rows.map(row => row.map(cell => cell.trim_prefix("'")).join(" ").words().list().join(" "))
  expect screen.shows(lines[1..5].join(" "))
  for position, sheet in Sheet.all {
    screen.press("{position + 1}")
    start = lines.find("{sheet.title}") else panic("there's no {sheet.title}")
    expect screen.shows(lines[start + 1..start + 2 + screen.app.table.rows.size].join(" "))
  }
}

const any_keys: List<Text> = one_key_each("123acd[]sStnpxur?iy\r\t")
  + [escape, backspace, up, down, right, left, end, click_second_edition, click_purchases_tab]
  + [paste("한\n글"), right.repeat(4)]
  + ["\r2\r", "\rDB\r", "p\r1\r", "3p1\r", "t20270108\r", "dy"]
  + ["iI\r", "iP\r", "1iI\r\r", "2iP\r\r"]

type Choices = List<u8> where it.size <= 40

test "any keys on any screen leave an audit that can be saved, and undone to the start" (
  world: World,
  choices: Choices,
  columns: u8,
  rows: u8,
) {
  set_time_limit(120s)
  original = world.each_density().to_audit()
  var screen = Screen(original, (columns % 120 + 1, rows % 40 + 1))
  screen.files["I"] = scan_file(["SQL Server,Std,Big Sur,본사,2"])
  screen.files["P"] = purchase_file(["PO,SQL Server,*,*,*,,,2"])
  for choice in choices {
    screen.press(any_keys[choice % any_keys.size])
    audit = screen.app.coverage.audit
    expect Audit.from_saved(audit.to_saved()) == audit
    expect screen.app.table.rows == screen.app.sheet.tabulate(Coverage(audit)).rows
    var fresh = App(audit)
    fresh.open_sheet(screen.app.sheet)
    fresh.select_row(screen.app.cursor().row)
    expect screen.app.explanation == fresh.explanation
  }

  screen.press(escape)
  screen.press("u".repeat(choices.size))
  expect screen.app.coverage.audit == original
}

// What has to hold for any audit, and after any keys.
import csv
import ../app { App }
import ../audit { Audit }
import ../coverage { Coverage }
import ../keys {
  backspace, click_purchases_tab, click_second_edition, down, end, escape, left, one_key_each,
  paste, right, up,
}
import ../model { World }
import ../samples { purchase_file, scan_file }
import ../sheets { Sheet }
import ./screen { Screen }

test "the evidence has the screen's totals and each row of its sheets" (world: World) {
  set_time_limit(120s)
  var screen = Screen(world.each_density().to_audit(), (200, 60))
  rows = csv.rows(screen.exported(), ',')
  lines = rows.map(row => row.map(cell => cell.trim_prefix("'")).join(" ").words().list().join(" "))
  expect screen.shows(lines[1..5].join(" "))
  for position, sheet in Sheet.all {
    screen.press("{position + 1}")
    start = lines.find("{sheet.title}") else panic("there's no {sheet.title}")
    expect screen.shows(lines[start + 1..start + 2 + screen.app.table.rows.size].join(" "))
  }
}

const any_keys: List<Text> = one_key_each("123acd[]sStnpxur?iy\r\t")
  + [escape, backspace, up, down, right, left, end, click_second_edition, click_purchases_tab]
  + [paste("한\n글"), right.repeat(4)]
  + ["\r2\r", "\rDB\r", "p\r1\r", "3p1\r", "t20270108\r", "dy"]
  + ["iI\r", "iP\r", "1iI\r\r", "2iP\r\r"]

type Choices = List<u8> where it.size <= 40

test "any keys on any screen leave an audit that can be saved, and undone to the start" (
  world: World,
  choices: Choices,
  columns: u8,
  rows: u8,
) {
  set_time_limit(120s)
  original = world.each_density().to_audit()
  var screen = Screen(original, (columns % 120 + 1, rows % 40 + 1))
  screen.files["I"] = scan_file(["SQL Server,Std,Big Sur,본사,2"])
  screen.files["P"] = purchase_file(["PO,SQL Server,*,*,*,,,2"])
  for choice in choices {
    screen.press(any_keys[choice % any_keys.size])
    audit = screen.app.coverage.audit
    expect Audit.from_saved(audit.to_saved()) == audit
    expect screen.app.table.rows == screen.app.sheet.tabulate(Coverage(audit)).rows
    var fresh = App(audit)
    fresh.open_sheet(screen.app.sheet)
    fresh.select_row(screen.app.cursor().row)
    expect screen.app.explanation == fresh.explanation
  }

  screen.press(escape)
  screen.press("u".repeat(choices.size))
  expect screen.app.coverage.audit == original
}

// Importing a file, from typing its name to applying its preview.
import ../audit { Audit }
import ../keys { click_purchases_tab, down, end, escape, page_down }
import ../samples { pin, purchase_file, sample, scan_file, telecom, windows }
import ./screen { Screen }

test "a file's name can be corrected, and sheet 3 takes no file" {
  var screen = Screen(sample())
  screen.files["in.csv"] = scan_file(["OS,,,,1"])
  screen.press("3i")
  expect screen.shows("This sheet is calculated") and screen.app.mode is :browsing
  screen.press("1iin.cs\r")
  expect screen.shows("no such file")
  screen.press("v \r")
  expect screen.shows("I3 OS: added with 1")
}

test "no key or click changes the audit behind an import" {
  var screen = Screen(sample())
  screen.press("idq2")
  expect screen.shows("dq2") and not screen.session.has_quit()
  screen.press(escape)
  screen.preview(scan_file(["DB,Std,2019,본사,9"]))
  screen.press("dyc]Su2\t{down}{click_purchases_tab}")
  expect screen.shows("Shortfall: 2 → 7") and screen.app.revision == 0
  screen.press("\r")
  expect screen.shows("Short 7") and screen.shows("Imported in.csv") and screen.app.revision == 1

  // The grid has the keys again.
  expect screen.shows("I1 Product")
  screen.press(down)
  expect screen.shows("I2 Product")
}

test "an import that's canceled, refused or changes nothing leaves undo and redo alone" {
  (line, message, keys) = each(
    ("DB,Std,2019,본사,9", "Enter apply", escape),
    ("DB,Std,2019,본사,x", "refused", escape),
    ("DB,Std,2019,본사,x", "refused", "\r"),
    ("db,std,2019.0,본사,4", "Nothing would change", ""),
    ("", "Nothing would change", ""),
  )
  var screen = Screen(sample())
  screen.press("t20270108\rt20270109\ru")
  before = screen.app.coverage
  screen.preview(scan_file([line]))
  expect screen.shows(message)
  screen.press(keys)
  expect screen.app.coverage.audit == before.audit
  screen.press("r")
  expect screen.shows("Audit date 2027-01-09")
  screen.press("uu")
  expect screen.app.coverage.audit == sample()
}

test "a long preview or list of problems scrolls, and cuts no line short" {
  (count, summary, ending) =
    each(("7", "Shortfall: 2 → 422", "with 7"), ("x", "60 problems", "1,000,000,000."))
  name = "아주 긴 제품 이름 ".repeat(9)
  lines = List.filled_by(60, at => "{name}{at},,,,{count}")
  var screen = Screen(sample())
  screen.preview(scan_file([lines.join("\n")]))
  last = if count == "x" { "Row 61 " } else { "I62 " }
  expect screen.shows(summary) and screen.shows(ending) and not screen.shows(last)
  screen.press(each(end.repeat(1), page_down.repeat(20), down.repeat(200)))
  expect screen.shows(summary) and screen.shows(last)
}

test "a scan with a bad line is refused" {
  (lines, problems) = each(
    ("DB,,,,1\n\nDB,,,,-3\n,,,본사,1", "Row 4 (Count)|Row 5 (Product)"),
    ("한컴오피스,,2022,본사,1,200", "Row 2: It has 6 cells"),
    ("DB,,,,600000000\nDB,,,,600000000", "Row 3 (Count)"),
  )
  var screen = Screen(telecom())
  screen.preview(scan_file([lines]))
  expect screen.shows("refused") and problems.split('|').all(problem => screen.shows(problem))
  screen.press("\r")
  expect screen.shows("Short 18") and screen.app.revision == 0
}

test "a scan's two spellings of a half-year release go to one row" {
  var screen = Screen(windows("*", "10 22H2"))
  screen.preview(scan_file(["Windows,Pro,10 22H2,본사,30", "Windows,Pro,10.0 22H2,본사,40"]))
  screen.press("\r")
  expect screen.ids() == "I1" and screen.shows("I1 Windows Pro 10 22H2 본사 70")
}

test "a purchase list is refused until its slip is mended" {
  last = "PO-2027-001,Oracle Database,Standard,19c,본사,,,10"
  good = purchase_file([
    "PO-2023-208,SQL Server,Enterprise,'..2022,한빛미디어,,2027.12.31,20",
    "PO-2027-001,Oracle Database,Enterprise,19c,본사,,,4",
    last,
  ])
  (bad, problem) = each(
    (good.replace("Expires", "Expiry"), "Row 1 (Expires)"),
    (good + last, "Row 5: It repeats"),
    (good.replace("'..2022", "2019 and older"), "Row 2 (Releases)"),
    (good.replace("한빛미디어", ""), "Row 2 (Subsidiaries)"),
  )
  var screen = Screen(telecom())
  screen.press("2")
  screen.preview(bad)
  expect screen.shows("it has 1 problem") and screen.shows(problem)
  screen.press("\r")
  expect screen.app.revision == 0
  screen.preview(good)
  screen.press("\r")
  expect screen.shows("Short 2") and screen.shows("1 purchase unmatched (see P10)")
}

test "a reference's leading apostrophes don't count in an import" {
  terms = `SQL Server,"Standard, Enterprise",..2019,*,,`
  reference = each("'21년 계약", "21년 계약", "''21년 계약")
  var screen = Screen(telecom())
  screen.set("P1 Reference", "'21년 계약")
  screen.preview(purchase_file(["{reference},{terms},40"]))
  expect screen.shows("Nothing would change")
  screen.preview(purchase_file(["{reference},{terms},45"]))
  screen.press("\r")
  purchases = screen.app.coverage.audit.purchases
  expect purchases.size == 8 and purchases[0].count == 45
  expect screen.shows("P1 Reference: '21년 계약") and screen.shows("Short 13")
  screen.preview(purchase_file(["21년 계약,{terms},40", "''21년 계약,{terms},40"]))
  expect screen.shows("refused") and screen.shows("Row 3: It repeats")
}

test "an import that lowers a purchase suspends its pin, until it's undone" {
  var screen = Screen(telecom(), (160, 40))
  screen.press("p{down}\r40\r2")
  screen.preview(purchase_file([
    `PO-2022-031,SQL Server,Standard,2016..2022,"본사, 한빛모바일",,,30`,
  ]))
  expect screen.shows("Shortfall: 18 → 48") and screen.shows("Suspended pins: 0 → 1")
  expect screen.shows("Rows: 1 changed, 0 added")
  screen.press("\r3")
  expect screen.shows("Short 48") and screen.shows("1 pin suspended")
  expect screen.shows("Pin suspended: more are pinned than were purchased")
  screen.press("u")
  expect screen.shows("Short 18") and screen.app.coverage.allocation.pinned == [pin(2, 1, 40)]
}

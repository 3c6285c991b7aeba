// Adding, copying, moving and sorting rows.
import ../audit { Audit }
import ../keys { down, escape, right, up }
import ../samples { audit_of, bought, installed, pin, sample, telecom }
import ./screen { Screen }

test "a copy adds no licenses, and a deleted row comes back with its pins" {
  audit = sample(pins: [pin(1, 1, 3)])
  var screen = Screen(audit)
  screen.press("2c")
  expect screen.shows("P4 DB Std, Ent ..2019 * 0") and screen.shows("Short 5")
  screen.press("{up}dy")
  expect screen.shows("Deleted P1 and its 1 pin") and screen.shows("Short 1,502")
  screen.press("1uu")
  expect screen.app.coverage.audit == audit and screen.app.sheet == :purchases
}

test "rows can be added and copied in a file that has the highest id" {
  saved = audit_of([bought(1)], [installed(1)]).to_saved()
  var screen = Screen(Audit.from_saved(saved.replace(`"id": 1`, `"id": 4294967295`)))
  screen.press("a{escape}")
  screen.press("c")
  expect screen.ids() == "I4294967295 I1 I2"
  screen.press("2ca")
  expect screen.ids() == "P4294967295 P1 P2"
}

test "rows are moved and sorted, and the cursor follows its row" {
  var screen = Screen(
    audit_of(
      [bought(3)],
      [installed(10, release: "8.10"), installed(9, release: "8.9"), installed(10, release: "7")],
    )
  )
  screen.press("]]]")
  expect screen.ids() == "I2 I3 I1" and screen.shows("I1 Product")
  screen.press("{right}{right}s")
  expect screen.ids() == "I3 I2 I1"
  screen.press("{right}{right}S")
  expect screen.ids() == "I3 I1 I2" and screen.shows("I1 Count") and screen.shows("Short 26")
}

test "a sort by expiry puts blanks first, keeps ties in order, and can be undone" {
  var screen = Screen(telecom())
  screen.press("2{right.repeat(6)}s")
  expect screen.ids() == "P1 P2 P4 P7 P3 P5 P6 P8" and screen.shows("Short 18")
  screen.press("S")
  expect screen.ids() == "P8 P6 P5 P3 P1 P2 P4 P7" and screen.shows("Short 18")
  screen.press("uu")
  expect screen.ids() == "P1 P2 P3 P4 P5 P6 P7 P8"
}

test "sheet 3's rows can't be added, copied, moved or sorted" {
  var screen = Screen(telecom())
  screen.press("3{down}{each("a", "c", "[", "]", "s", "S")}")
  expect screen.shows("This sheet is calculated. Change the rows of sheets 1 and 2.")
  screen.press("u")
  expect screen.shows("There's nothing to undo.")
}

test "sheet 3 says nothing about a move past its edge, but turns away a new row even if it's empty" {
  var screen = Screen(telecom())
  screen.press("3[")
  expect screen.app.notice is none
  screen = Screen(audit_of([], []))
  screen.press("3{each("a", "i")}")
  expect screen.shows("This sheet is calculated.") and screen.app.mode is :browsing
}

test "an empty sheet says so, and the keys that need a row do nothing" {
  (sheet, message) = each(
    ("1", "No installations yet."),
    ("2", "No purchases yet."),
    ("3", "No license covers an installation yet."),
  )
  var screen = Screen(audit_of([], []))
  screen.press(sheet)
  before = screen.text
  expect screen.shows(message)
  screen.press(each("c", "d", "]", "s", "p", "\r"))
  expect screen.text == before and screen.app.revision == 0
  screen.press("n")
  expect screen.shows("Every installation is covered.")
}

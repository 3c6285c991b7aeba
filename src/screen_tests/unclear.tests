// Values in a saved audit that a cell would refuse.
import ../audit { Audit }
import ../keys { down, right }
import ../samples { audit_of, bought, installed }
import ./screen { Screen }

test "a file with a term that would be misread opens, and points it out until it's mended" {
  (column, good, misread) =
    each((3, "Std, Ent", "Std，Ent"), (4, "..2019", "2019 and older"), (5, "본사", "＊"))
  audit = audit_of([bought(5, "Std, Ent", "..2019", "본사")], [installed(5)])
  saved = audit.to_saved().replace("s\": \"{good}\"", "s\": \"{misread}\"")
  var screen = Screen(Audit.from_saved(saved), (120, 24))
  expect screen.shows("Short 5") and screen.shows("1 purchase unclear")
  screen.press("2")
  expect screen.shows("unclear terms") and screen.shows("is read as one name")
  screen.press("{right.repeat(column - 1)}\r{good}\r")
  expect screen.shows("Short 0") and not screen.shows("unclear")
}

test "a file's installation that would be misread is pointed out until it's mended" {
  audit =
    audit_of([bought(9, releases: "..2017")], [installed(1), installed(5, release: "2016-2019")])
  var screen = Screen(audit)
  expect screen.shows("Covered 5") and screen.shows("1 installation unclear (see I2)")
  expect screen.exported().lines().has("Unclear rows,I2")
  screen.press(down)
  expect screen.shows("but is read as one. Type it again.")
  screen.press("{right}{right}\r2019\r")
  expect screen.shows("Covered 0") and not screen.shows("unclear")
}

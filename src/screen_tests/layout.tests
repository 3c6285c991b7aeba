// The totals, the warnings line, the grid and the list of keys.
import ../audit { Audit }
import ../keys { click_second_edition, down, escape, right, up }
import ../samples { audit_of, bought, installed, pin, sample }
import ./screen { Screen }

test "the first screen has the totals and the installations" {
  screen = Screen(sample())
  expect screen.shows("Audit date 2027-01-07 Installed 1,506 Covered 1,504 Short 2")
  expect screen.shows("I2 DB Ent 2016 모바일 1,502 1,500 2 G1")
}

test "the arrows move the cursor, and each sheet keeps its own" {
  var screen = Screen(sample())
  screen.press("{down}{down}{right}")
  expect screen.shows("I2 Edition: Ent") and screen.highlighted.contains("Ent")
  screen.press("2{up}{right}")
  expect screen.shows("P1 Product: DB")
  screen.press("1")
  expect screen.shows("I2 Edition: Ent")
}

test "a wide sheet scrolls sideways, and keeps its ids" {
  var screen = Screen(sample())
  screen.press("2")
  expect screen.shows("more columns") and not screen.shows("Status")
  screen.press(right.repeat(20))
  expect screen.shows("P3 * * * 2026-12-31 9 0 9 expired")
}

test "a click selects a cell" {
  var screen = Screen(sample())
  screen.press(click_second_edition)
  expect screen.shows("I2 Edition: Ent")
}

test "three warnings at once don't hide what the pins cost" {
  audit = audit_of(sample().purchases + [bought(0, "Std or Ent")], sample().installations, [
    pin(1, 1, 3),
    pin(3, 2, 1),
  ])
  expect Screen(audit).shows("1 purchase unclear, 1 pin suspended, pins cost 3")
}

type Columns = Int where 45 <= it <= 120
type Licenses = Int where 1 <= it <= 1_000_000_000

test "no total, warning or sheet's name is cut off" (columns: Columns, count: Licenses) {
  audit = audit_of(
    [bought(count), bought(count, "Std"), bought(0, "Std or Ent")],
    [installed(count), installed(count, "Ent")],
    [pin(1, 1, count), pin(3, 2, 1)],
  )
  screen = Screen(audit, (columns, 24))
  (one, both) = (count.with_commas(), (2 * count).with_commas())
  expect screen.shows("Audit date 2027-01-07 Installed {both} Covered {one} Short {one}")
  expect screen.shows("1 purchase unclear, 1 pin suspended, pins cost {one}")
  expect screen.shows("1 Installations 2 Purchases 3 Allocation")
}

test "? lists the keys" {
  var screen = Screen(sample())
  screen.press("?dy")
  expect screen.shows("i import a .csv file") and screen.shows("y confirm the deletion")
  expect screen.shows("set the audit date") and screen.app.coverage.audit == sample()
  screen.press(escape)
  expect not screen.shows("set the audit date")
}

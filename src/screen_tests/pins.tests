// Setting, changing and removing pins, and the warnings about them.
import ../audit { Assignment }
import ../keys { down, escape, right }
import ../samples { audit_of, bought, installed, pin, sample, telecom, with_saved_pins }
import ./screen { Screen }

test "a pin is chosen from the purchases that allow the row" {
  var screen = Screen(sample())
  screen.press("p")
  expect screen.shows("P1: has 1,500") and screen.shows("P2: has 4") and not screen.shows("P3: has")
  screen.press("\r3\r")
  expect screen.app.coverage.audit.pins == [pin(1, 1, 3)]
  expect screen.shows("Short 5") and screen.shows("pins cost 3")
  screen.press(down)
  expect screen.shows("I2 Product")
}

test "a pin that would overdraw a row is refused" {
  var screen = Screen(sample())
  screen.press("p{down}\r\r")
  expect screen.app.coverage.audit.pins == [pin(2, 1, 4)]
  screen.press("p\r1\r")
  expect screen.shows("can't hold: more are pinned than are installed")
  expect screen.app.coverage.audit.pins == [pin(2, 1, 4)]
}

test "the allocation sheet sets, lowers and removes pins" {
  var screen =
    Screen(audit_of([bought(4)], [installed(5), installed(5)], [pin(1, 1, 5), pin(1, 2, 5)]))
  screen.press("3p3\r")
  expect screen.shows("2 pins suspended")
  screen.press("{down}{right.repeat(4)}\r1\r")
  expect screen.app.coverage.allocation.pinned == [pin(1, 1, 3), pin(1, 2, 1)]
  screen.press("dy")
  expect screen.app.coverage.audit.pins == [pin(1, 1, 3)]
}

test "a file's pins can be removed, even if they're repeated or for no licenses" {
  pins: List<Assignment> = each([pin(3, 1, 0)], [pin(1, 1, 1), pin(1, 1, 2)])
  var screen = Screen(with_saved_pins(sample(), pins))
  screen.press("3dy")
  screen.press("{down}dy")
  expect screen.app.coverage.audit == sample()
  screen.press("d")
  expect screen.shows("no pin to remove")
}

test "pins that cost coverage or can't hold are pointed out" {
  audit = sample(pins: [pin(1, 1, 3), pin(3, 2, 1)])
  expect Screen(audit).shows("1 pin suspended, pins cost 3")
  expect Screen(audit).shows("Installed 1,506 Covered 1,501 Short 5")
}

test "p says why there's nothing to choose from" {
  (keys, reason) = each(
    ("2p", "Pin from an installation's row, on sheet 1 or 3."),
    ("{down.repeat(10)}p", "No purchase allows I11 on the audit date."),
  )
  var screen = Screen(telecom())
  screen.press(keys)
  expect screen.shows(reason) and screen.app.revision == 0
}

test "Esc closes the list of purchases, and the keys work as usual after it" {
  var screen = Screen(telecom())
  before = screen.text
  screen.press("p")
  expect screen.shows("Pin licenses to I1 from")
  screen.press(escape)
  expect screen.text == before
  screen.press("d")
  expect screen.shows("Delete I1?")
  screen.press("Yy")
  expect screen.text == before and screen.app.revision == 0
}

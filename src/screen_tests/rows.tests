// Adding, copying, moving and sorting rows.
import ../audit { Audit }
import ../keys { escape, right, up }
import ../samples { audit_of, bought, installed, pin, sample }
import ./screen { Screen }

test "a copy adds no licenses, and a deleted row comes back with its pins" {
  audit = sample(pins: [pin(1, 1, 3)])
  var screen = Screen(audit)
  screen.press("2c")
  expect screen.shows("P4 DB Std, Ent ..2019 * 0") and screen.shows("Short 5")
  screen.press("{up}dy")
  expect screen.shows("Deleted P1 and its 1 pin") and screen.shows("Short 1,502")
  screen.press("1uu")
  expect screen.app.coverage.audit == audit and screen.app.sheet == :purchases
}

test "rows can be added and copied in a file that has the highest id" {
  saved = audit_of([bought(1)], [installed(1)]).to_saved()
  var screen = Screen(Audit.from_saved(saved.replace(`"id": 1`, `"id": 4294967295`)))
  screen.press("a{escape}")
  screen.press("c")
  expect screen.ids() == "I4294967295 I1 I2"
  screen.press("2ca")
  expect screen.ids() == "P4294967295 P1 P2"
}

test "rows are moved and sorted, and the cursor follows its row" {
  var screen = Screen(
    audit_of(
      [bought(3)],
      [installed(10, release: "8.10"), installed(9, release: "8.9"), installed(10, release: "7")],
    )
  )
  screen.press("]]]")
  expect screen.ids() == "I2 I3 I1" and screen.shows("I1 Product")
  screen.press("{right}{right}s")
  expect screen.ids() == "I3 I2 I1"
  screen.press("{right}{right}S")
  expect screen.ids() == "I3 I1 I2" and screen.shows("I1 Count") and screen.shows("Short 26")
}

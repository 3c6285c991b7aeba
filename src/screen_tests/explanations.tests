// The panel that explains the cursor's row.
import ../keys { down, end, up }
import ../samples { audit_of, bought, installed, sample }
import ./screen { Screen }

test "selecting a shortage shows its group" {
  var screen = Screen(sample())
  expect not screen.shows("Group G1")
  screen.press(each(down, "n", "nn", "3n"))
  expect screen.shows("Group G1 is 2 short at best: it needs 1,502 licenses and has 1,500.")
}

test "the explanation is of the selected row on each sheet, after rows have moved" {
  var screen = Screen(sample())
  screen.press("]2]{up}")
  expect screen.app.explanation?.title == "P2"
  screen.press("1")
  expect screen.app.explanation?.title == "I1 DB Std 2019 at 본사"
  screen.press("3")
  expect screen.app.explanation?.title == "I2 DB Ent 2016 at 모바일"
}

test "Tab lets a long explanation be scrolled, and Tab goes back" {
  var screen = Screen(audit_of([bought(1), bought(5, "Ent")], List.filled(40, installed(1))))
  expect not screen.shows("can't help")
  screen.press("\t{end}")
  expect screen.shows("P2 (5 unused): it doesn't permit this edition")
  screen.press("\t{down}")
  expect screen.shows("I2 Product") and screen.shows("Group G1 is 39 short")
}

// Typing into a cell or the audit date.
import ../keys {
  Modifier, backspace, click_purchases_tab, click_second_edition, ctrl, delete, down, end, escape,
  f1, f12, f2, f5, home, insert, left, page_down, page_up, right, shift_tab, up,
}
import ../samples { audit_of, sample, telecom }
import ./screen { Screen }

test "typing replaces a cell, and the allocation follows" {
  var screen = Screen(sample())
  screen.press("2{right.repeat(7)}\r")
  expect screen.shows("P1 Count: 1500") and screen.shows("How many licenses")
  screen.press("1,502\r")
  expect screen.shows("Short 0") and screen.shows("P1 Count: 1502")

  // The grid has the keys again.
  screen.press(down)
  expect screen.shows("P2 Count: 4")
}

test "End keeps the old value to add to, and Esc drops an entry" {
  var screen = Screen(sample())
  screen.press("\r{end} quad\r")
  expect screen.shows("I1 Product: DB quad") and not screen.session.has_quit()
  screen.press("\rOS{escape}")
  expect screen.shows("I1 Product: DB quad")
}

test "Up, Down and the page keys do nothing in an entry, so typing still replaces it" {
  key = each(down, up, page_up, page_down)
  var screen = Screen(telecom())
  screen.press("2{right.repeat(7)}\r{key}50\r")
  expect screen.shows("P1 Count: 50") and screen.shows("Short 8")
  screen.press("u\r{end}{key}0\r")
  expect screen.app.cell_text() == "400"
  screen.press("{left.repeat(7)}\r{key}PO-1\r")
  expect screen.app.cell_text() == "PO-1"
  screen.press("t{key}2027-02-01\r")
  expect screen.shows("Audit date 2027-02-01")
}

// The keys that don't type, enter or cancel, and whether each is for moving along a line.
fn untyped_keys() -> List<(Text, Bool)> {
  var keys: List<(Text, Bool)> = [(backspace, false), (shift_tab, false), (ctrl('_'), false)]
  for modifier in Modifier.all {
    for key in [left, right, home, end] { keys.push((modifier.held_with(key), true)) }
    for key in [up, down, page_up, page_down, insert, delete, f1, f2, f5, f12] {
      keys.push((modifier.held_with(key), false))
    }
  }

  // With Ctrl, C quits, Z suspends, and I, J and M are Tab and Enter.
  for letter in "ABDEFGHKLNOPQRSTUVWXY".bytes {
    keys.push((ctrl(letter), letter is 'A' | 'B' | 'E' | 'F'))
  }

  keys
}

test "typing replaces an entry's value, unless a key has moved along it or changed it" {
  (key, moves) = each(untyped_keys())
  var screen = Screen(sample())
  screen.press(each("\r", "2{right.repeat(7)}\r", "t", "3p"))
  opened = screen.draft()
  screen.press(key)
  kept = screen.draft()
  screen.press("9")
  expect screen.draft().replace("9", "") == if moves or kept != opened { kept } else { "" }
  expect screen.draft().count("9") == 1
}

test "a value that's refused stays to be corrected, and changes nothing" {
  var screen = Screen(sample())
  screen.press("{right.repeat(4)}\r4x\t")
  expect screen.shows("A count is a whole number") and screen.app.coverage.audit == sample()
  screen.press("{backspace}0\r")
  expect screen.shows("I1 Count: 40") and not screen.shows("A count is")
}

test "a release term in words is refused, and covers nothing less" {
  var screen = Screen(sample())
  screen.press("2{right.repeat(3)}\r{each("2016 to 2019", "2019 and older", "2019 이하")}\r")
  expect screen.shows("..2019 for that and older") and screen.shows("join its words with _")
  expect screen.app.coverage.audit == sample()
}

test "a click or an arrow can't move an entry to another cell" {
  var screen = Screen(sample())
  screen.press("\rOS{click_second_edition}{click_purchases_tab}{down}X\r")
  expect screen.app.coverage.audit.installations.map(row => "{row.product}") == ["OSX", "DB"]
}

test "Tab goes on to the next cell, and stops after the last" {
  var screen = Screen(sample())
  screen.press("\r\tEnt\t2022\t미디어\t7\t")
  expect screen.shows("I1 DB Ent 2022 미디어 7") and screen.app.mode is :browsing
}

test "a calculated cell can't be edited" {
  var screen = Screen(sample())
  screen.press("{right.repeat(6)}\r")
  expect screen.shows("filled in for you") and screen.app.mode is :browsing
}

test "the audit date decides which licenses count, and changes can be undone and redone" {
  var screen = Screen(sample())
  screen.press("t2026-12-31\r")
  expect screen.shows("Audit date 2026-12-31") and screen.shows("Short 0")
  screen.press("u")
  expect screen.shows("Short 2") and screen.app.coverage.audit == sample()
  screen.press("u")
  expect screen.shows("nothing to undo")
  screen.press("r")
  expect screen.shows("Short 0")
}

test "an audit can be typed in from nothing" {
  var screen = Screen(audit_of([], []))
  screen.press("aSQL Server\tStandard\t2016\t본사\t10\t")
  expect screen.shows("Installed 10 Covered 0 Short 10")
  screen.press("2aPO-1\tsql server\tStandard, Enterprise\t..2019\t\t\t2027.12.31\t8\t")
  expect screen.shows("Installed 10 Covered 8 Short 2")
}

// The question that d asks, and what its answer deletes.
import ../audit { Audit }
import ../keys {
  backspace, click, click_purchases_tab, click_second_edition, ctrl, down, end, escape, f5, left,
  one_key_each, page_down, paste, release_click, right, right_click, shift_tab, up, wheel_down,
}
import ../model { World }
import ../samples { pin, telecom }
import ./screen { Screen }

test "d asks about a row and its pins, or a pin, and one u undoes the deletion" {
  var screen = Screen(telecom())
  screen.press("p{down}\r40\r")
  pinned = screen.app.coverage.audit
  expect pinned.pins == [pin(2, 1, 40)]
  screen.press("d")
  expect screen.shows("Delete I1 and its 1 pin? Press y") and screen.shows("Short 18")
  screen.press("y")
  deleted = screen.app.coverage.audit
  expect screen.shows("Short 8") and deleted.pins.is_empty() and deleted.installations.size == 10
  screen.press("u")
  expect screen.app.coverage.audit == pinned
  screen.press("d{escape}")
  screen.press("r")
  expect screen.app.coverage.audit == deleted

  screen.press("u3")
  at = screen.app.coverage.links.find_where(link => link.pinned > 0) else panic("it has no pin")
  screen.press("{down.repeat(at)}d")
  expect screen.shows("Delete the pin from P2 to I1? Press y")
  screen.press("n")
  expect screen.app.coverage.audit == pinned and screen.app.sheet == :allocation
  screen.press("dy")
  expect screen.app.coverage.audit == telecom()
}

test "a click anywhere only cancels a deletion, and the wheel does nothing" {
  var screen = Screen(telecom())
  screen.press(each("", "\t"))
  before = screen.text
  (column, row) = (each(1, 22, 80), each(1..=24))
  screen.press("d{wheel_down(column, row)}")
  expect screen.shows("Delete I1? It has no pins. Press y")
  screen.press(click(column, row) + release_click(column, row))
  expect screen.text == before
}

// Returns a name for each row and pin, such as "I1" or "P2 I1".
fn rows_and_pins(audit: Audit) -> List<Text> {
  audit.installations.map(row => row.id.label())
    + audit.purchases.map(row => row.id.label())
    + audit.pins.map(one => "{one.purchase.label()} {one.installation.label()}")
}

// Each of these is one key, paste or click.
const single_events: List<Text> = one_key_each("123acd[]sStnpixur?qYㅛ \r\t")
  + [escape, backspace, up, down, right, left, end, page_down, shift_tab, f5]
  + [ctrl('Y'), paste("y"), click_second_edition, click_purchases_tab]
  + [click(40, 12), click(40, 20), click(5, 24), right_click(13, 6)]

test "d deletes just what's selected, and only if y is the very next key" (
  world: World,
  row: u8,
  answer: u8,
) {
  set_time_limit(120s)
  audit = world.each_density().to_audit()
  var screen = Screen(audit)
  screen.press("{each(1..=3)}{down.repeat(row % 4)}")
  before = screen.text

  // Anything else cancels and does nothing more, even to a y that follows.
  screen.press("d")
  expect screen.app.coverage.audit == audit
  is_asking = screen.shows("Press y")
  if is_asking {
    screen.press(single_events[answer % single_events.size])
    expect screen.text == before and not screen.session.has_quit()
  }

  screen.press("y")
  expect screen.text == before and screen.app.revision == 0

  // A row goes with its pins. On sheet 3, the ids of both rows name the pin.
  cells = screen.app.table.rows.get(screen.app.cursor().row)?.cells else return
  selected = if screen.app.sheet is :allocation { "{cells[2]} {cells[0]}" } else { cells[0] }
  kept = rows_and_pins(audit).filter(name => name != selected and not name.words().has(selected))
  screen.press("dy")
  expect rows_and_pins(screen.app.coverage.audit) == kept
  expect is_asking == (kept != rows_and_pins(audit))
}

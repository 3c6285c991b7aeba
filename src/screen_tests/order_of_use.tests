// The licenses that last longest are used first.
import csv
import ../audit { Audit }
import ../keys { right }
import ../samples { audit_of, bought, installed }
import ./screen { Screen }

// A subscription for 100, and 80 licenses that never expire, in an audit that's been saved.
fn renewal() -> Screen {
  audit = audit_of([bought(100, expires: "2027-03-31"), bought(80)], [installed(120)])
  Screen(Audit.from_saved(audit.to_saved()))
}

test "a subscription only covers what's left, on the sheets, in the explanations and the evidence" {
  var screen = renewal()
  expect screen.shows("Short 0") and screen.shows("P1: 40") and screen.shows("P2: 80")
  expect screen.used() == "40 80" and screen.shows("40 of 100 licenses used")
  screen.press("3")
  expect screen.shows("본사 P1 40 0") and screen.shows("본사 P2 80 0")
  rows = csv.rows(screen.exported(), ',').map(row => row.join("|"))
  expect rows.has("I1|DB Std 2019 at 본사|P1||40|0|")
  expect rows.has("I1|DB Std 2019 at 본사|P2||80|0|")
  expect rows.has("P1||DB|*|*|*||2027-03-31|100|40|60|valid")
  expect rows.has("P2||DB|*|*|*|||80|80|0|valid")
}

test "a subscription is left unused if it isn't needed, and used in full in a shortage" {
  var screen = renewal()
  screen.set("I1 Count", "60")
  expect screen.used() == "0 60"
  screen.press("3")
  expect screen.shows("본사 P2 60 0") and not screen.shows("P1")
  screen.set("I1 Count", "200")
  expect screen.shows("Group G1 is 20 short at best: it needs 200 licenses and has 180.")
  expect screen.used() == "100 80"
}

test "the order of use follows an edit of an expiry and its undo, but not a sort" {
  purchases =
    ["2027-03-31", "2029-12-31", "2028-06-30"].map(expires => bought(50, expires: expires))
  var screen = Screen(audit_of(purchases, [installed(120)]))
  expect screen.used() == "20 50 50"
  screen.press("{right.repeat(6)}s")
  expect screen.ids() == "P1 P3 P2" and screen.used() == "20 50 50"
  screen.press("S")
  expect screen.ids() == "P2 P3 P1" and screen.used() == "20 50 50"
  screen.set("P1 Expires", "2030-01-01")
  expect screen.used() == "50 50 20"
  screen.press("u")
  expect screen.used() == "20 50 50"
}

test "a purchase only takes its turn between its dates" {
  var screen = renewal()
  screen.set("P2 Starts", "2027-02-01")
  expect screen.used() == "100 0" and screen.shows("Short 20")
  screen.press("t{each("2027-02-01", "2027-03-31")}\r")
  expect screen.used() == "40 80" and screen.shows("Short 0")
  screen.press("t2027-04-01\r")
  expect screen.used() == "0 80" and screen.shows("Short 40")
}

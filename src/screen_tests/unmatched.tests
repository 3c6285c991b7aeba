// Purchases that are pointed out because no installation has one of their names.
import ../keys { down }
import ../samples { audit_of, bought, installed, telecom }
import ./screen { Screen }

test "a slip in a purchase is pointed out until it's undone" {
  var screen = Screen(telecom())
  screen.set("P1 Editions", "Standard/Enterprise")
  expect screen.shows("Short 58") and screen.shows("1 purchase unmatched (see P1)")
  expect screen.with_status("unmatched") == "P1"
  expect screen.shows("Editions: no installation of this product has Standard/Enterprise")
  expect screen.exported().lines().has("Unmatched purchases,P1")
  screen.press("u")
  expect screen.shows("Short 18") and not screen.text.lower_ascii().contains("unmatched")
}

test "a slip in a product, a subsidiary or a release is the only name that's given" {
  (cell, typed, short, reason) = each(
    ("P1 Product", "SQL Sever", 58, "has SQL Sever"),
    ("P6 Subsidiaries", "본사, 한빛모바알", 368, "has 한빛모바알"),
    ("P7 Releases", "2202", 298, "of this product has 2202 or its updates"),
  )
  (id, column) = (cell[..2], cell[3..])
  var screen = Screen(telecom())
  screen.set(cell, typed)
  expect screen.shows("Short {short}") and screen.shows("1 purchase unmatched (see {id})")
  expect screen.with_status("unmatched") == id
  expect screen.explained_warnings() == ["{column}: no installation {reason}"]
}

test "an edition that isn't installed is only pointed out once its product is short" {
  var screen = Screen(telecom())
  screen.set("P4 Editions", "Standard, Datacenter, Essentials")
  expect screen.shows("Short 18") and not screen.shows("unmatched")
  screen.set("I6 Count", "80")
  screen.press("2")
  expect screen.shows("Short 23") and screen.with_status("unmatched") == "P4"
  expect screen.explained_warnings() == ["Editions: no installation of this product has Essentials"]
}

test "a purchase that has expired isn't unmatched" {
  var screen = Screen(telecom())
  screen.set("P3 Editions", "Enterprize")
  expect screen.shows("P3 Editions: Enterprize") and screen.with_status("expired") == "P3"
  expect screen.shows("Short 18") and not screen.shows("unmatched")
}

test "the warning counts unclear purchases too, and names the first on the sheet" {
  var screen = Screen(
    audit_of([bought(1), bought(1, "Std or Ent"), bought(1, "Web")], [installed(5)]),
    (each(45, 80), 24),
  )
  expect screen.shows("1 purchase unclear, 2 purchases unmatched (see P2)")
  expect screen.with_status("unclear terms") == "P2" and screen.with_status("unmatched") == "P3"
  screen.press("2{down}]")
  expect screen.shows("2 purchases unmatched (see P3)")
  expect screen.exported().lines().has("Unmatched purchases,P3 P2")
}

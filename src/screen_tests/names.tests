// Spellings of names and releases, from the cell to the shortfall.
import ../audit { Audit }
import ../samples { pin, telecom, windows }
import ./screen { Screen }

test "a space in a name makes no shortage, and is shown, saved and exported" {
  var screen = Screen(telecom())
  screen.set("I9 Subsidiary", "한빛 모바일")
  expect screen.shows("I9 Subsidiary: 한빛 모바일") and screen.shows("Short 18")
  screen.set("I8 Product", "한컴 오피스")
  expect screen.shows("I8 Product: 한컴 오피스") and screen.shows("Short 18")
  for text in [screen.app.coverage.audit.to_saved(), screen.exported()] {
    expect text.contains("한빛 모바일") and text.contains("한컴 오피스")
  }

  screen.set("P1 Editions", "Standard or Web")
  expect screen.shows("Write names with commas")
  expect screen.app.coverage.audit.purchases == telecom().purchases
}

test "a patched installation keeps its license and its pin" {
  var audit = telecom()
  audit.set_pin(pin(1, 3, 24))
  var screen = Screen(audit)
  screen.set("I3 Release", "2019 CU18")
  expect screen.shows("I3 Release: 2019 CU18") and screen.shows("Short 18")
  expect screen.app.coverage.allocation.pinned == [pin(1, 3, 24)]
  expect not screen.shows("unmatched") and not screen.exported().contains("Unmatched purchases")
}

test "a half-year tag is an update of its release, whether it's typed or opened" {
  (term, release, short) = each(
    ("..10 21H2", "10.0 22H2", 100),
    ("..10 21H2", "10 22H2", 100),
    ("10 21H2..10 22H2", "10.0 22H2", 0),
    ("10 22H2", "10.0 22H2", 0),
    ("10", "10.0 22H2", 0),
    ("10.0 22H2", "10 22H2", 0),
    ("..10.0 22H2", "10 21H2", 0),
    ("10.1..", "10 22H2", 100),
    ("10 R2..", "10 22H2", 100),
    ("..10.1", "10 22H2", 0),
    ("..10 22H2", "10.1", 100),
    ("..10 22H2", "10 R2", 100),
    ("..10 21H2", "10 SP2", 0),
    ("21H2..22H2", "22H2", 0),
    ("..21H2", "22H2", 100),
  )
  var typed = Screen(windows("*", ""))
  typed.set("P1 Releases", term)
  typed.set("I1 Release", release)
  expect typed.app.coverage.audit == windows(term, release)
  for screen in [typed, Screen(Audit.from_saved(windows(term, release).to_saved()))] {
    expect screen.shows("Short {short}") and screen.with_status("valid") == "P1"
    expect not screen.shows("unclear") and not screen.shows("unmatched")
  }
}

test "odd spellings of updates and tags are covered by just the right terms" {
  (term, release, short) = each(
    ("10 22H2", "10.0 22H2 CU3", 0),
    ("..10 21H2", "10 Build 19045", 0),
    ("..10 22H2", "10 R2 21H2", 100),
    ("2016", "2016 RTM SP2 GA", 0),
    ("2016 SP2", "2016.0 SP2 LTS", 0),
    ("15", "15 SP0", 0),
    ("15", "15 SP", 100),
    ("15", "15 SP1 N", 100),
    ("15 SP12..15 SP13", "15 SP12H2", 0),
  )
  expect Screen(windows(term, release)).shows("Short {short}")
}

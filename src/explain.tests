import ./samples { audit_of, bought, installed, pin }

fn sample() -> Coverage {
  Coverage(
    audit_of(
      [
        bought(5, "Std, Ent", "..2019"),
        bought(1, "Std"),
        bought(9, expires: "2026-12-31"),
        bought(2),
        bought(7, product: "OS"),
      ],
      [
        installed(4, "Std"),
        installed(6, "Ent", "2016"),
        installed(1, product: "OS"),
        installed(1, product: "Zip"),
      ],
      [pin(4, 1, 2), pin(3, 2, 1)],
    )
  )
}

fn text_of(explanation: Explanation) -> Text { explanation.lines.map(line => line.text).join("\n") }

fn about_installation(at: Int) -> Text {
  text_of(installation(sample(), sample().audit.installations[at]))
}

test "a shortage shows its rivals, their licenses, and the purchases that can't help" {
  expect about_installation(1) == """
    Group G1 is 2 short at best: it needs 8 licenses and has 6.
    Competing installations
      I1 DB Std 2019 at 본사: needs 2 (besides 2 pinned), short 1
      I2 DB Ent 2016 at 본사: needs 6, short 1
    Licenses that they can use
      P1: has 5, for Std or Ent, 2019 and older, any subsidiary
      P2: has 1, for Std, any release, any subsidiary
    Assigned to I2
      P1: 5
      P3: 0 (a pin of 1 is suspended: it expired on 2026-12-31)
    Purchases that can't help I2
      P2 (0 unused): it doesn't permit this edition
      P3 (9 unused): it expired on 2026-12-31
      P4: all of its licenses are pinned
    """
}

test "a covered row shows what covers it" {
  expect about_installation(2) == "Covered: 1 of 1.\nAssigned to I3\n  P5: 1"
}

test "a product that was never bought says so" {
  expect about_installation(3).ends_with("No purchase names this product.")
}

test "a purchase shows its terms and where it goes" {
  expect text_of(purchase(sample(), sample().audit.purchases[3])) == """
    Permits any edition, any release, any subsidiary. 2 of 2 licenses used.
    Assigned from P4
      I1 DB Std 2019 at 본사: 2 (2 pinned)
    """
  expect text_of(purchase(sample(), sample().audit.purchases[2])).contains("covers nothing")
}

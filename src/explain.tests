import ./audit { InstallationId, PurchaseId }
import ./model { World }
import ./samples { audit_of, bought, installed, pin }

fn sample() -> Coverage {
  Coverage(
    audit_of(
      [
        bought(5, "Std, Ent", "..2019"),
        bought(1, "Std"),
        bought(9, expires: "2026-12-31"),
        bought(2),
        bought(7, product: "OS"),
      ],
      [
        installed(4, "Std"),
        installed(6, "Ent", "2016"),
        installed(1, product: "OS"),
        installed(1, product: "Zip"),
      ],
      [pin(4, 1, 2), pin(3, 2, 1)],
    )
  )
}

fn text_of(explanation: Explanation) -> Text { explanation.lines.map(line => line.text).join("\n") }

fn about_installation(at: Int) -> Text {
  text_of(installation(sample(), sample().audit.installations[at]))
}

test "a shortage shows its rivals, their licenses, and the purchases that can't help" {
  expect about_installation(1) == """
    Group G1 is 2 short at best: it needs 8 licenses and has 6.
    Competing installations
      I1 DB Std 2019 at 본사: needs 2 (besides 2 pinned), short 1
      I2 DB Ent 2016 at 본사: needs 6, short 1
    Licenses that they can use
      P1: has 5, for Std or Ent, 2019 and older (and updates of 2019), any subsidiary
      P2: has 1, for Std, any release, any subsidiary
    Assigned to I2
      P1: 5
      P3: 0 (a pin of 1 is suspended: it expired on 2026-12-31)
    Purchases that can't help I2
      P2 (0 unused): it doesn't permit this edition
      P3 (9 unused): it expired on 2026-12-31
      P4: all of its licenses are pinned
    """
}

test "a covered row shows what covers it" {
  expect about_installation(2) == "Covered: 1 of 1.\nAssigned to I3\n  P5: 1"
}

test "a product that was never bought says so" {
  expect about_installation(3).ends_with("No purchase names this product.")
}

test "a purchase shows its terms and where it goes" {
  expect text_of(purchase(sample(), sample().audit.purchases[3])) == """
    Permits any edition, any release, any subsidiary. 2 of 2 licenses used.
    Assigned from P4
      I1 DB Std 2019 at 본사: 2 (2 pinned)
    """
  expect text_of(purchase(sample(), sample().audit.purchases[2])).contains("covers nothing")
}

test "an unmatched purchase gives each name with its column" {
  purchases = [
    bought(1, "Std, Ent, Web", "2016", "본사, 모바일"),
    bought(1, "Ent", product: "BD"),
    bought(1, product: ""),
  ]

  coverage = Coverage(audit_of(purchases, [installed(1)]))
  texts = coverage.audit.purchases.map(row => text_of(purchase(coverage, row)))
  expect texts[0] == """
    Permits Std or Ent or Web, 2016 and its updates, 본사 or 모바일. 0 of 1 license used.
    Unmatched names
      Editions: no installation of this product has Ent
      Editions: no installation of this product has Web
      Releases: no installation of this product has 2016 or its updates
      Subsidiaries: no installation has 모바일
    """
  expect texts[1].ends_with("Unmatched names\n  Product: no installation has BD")
  expect texts[2].ends_with("Product: it's blank, so it matches no installation")
}

test "a purchase is offered with each of its terms" {
  expect offer(bought(1200, "Std", "2016..2019", "본사, 모바일"))
    == "P0: has 1,200, for Std, 2016 to 2019 (and updates of 2019), 본사 or 모바일"
}

test "a group's purchase has only what isn't pinned, whichever row is selected" {
  coverage = Coverage(
    audit_of(
      [bought(5), bought(1, starts: "2027-01-08"), bought(0)],
      [installed(9), installed(2, "Ent")],
      [pin(1, 2, 2)],
    )
  )
  group = """
    Group G1 is 6 short at best: it needs 9 licenses and has 3.
    Competing installations
      I1 DB Std 2019 at 본사: needs 9, short 6
    Licenses that they can use
      P1: has 3 (besides 2 pinned), for any edition, any release, any subsidiary
    """
  expect text_of(purchase(coverage, coverage.audit.purchases[0])).contains(group)
  expect text_of(installation(coverage, coverage.audit.installations[0])) == """
    {group}
    Assigned to I1
      P1: 3
    Purchases that can't help I1
      P2 (1 unused): it doesn't start until 2027-01-08
      P3: its count is 0
    """
}

// Returns the lines under a heading, each with the place in the model of the row that it names.
fn items(explanation: Explanation, heading: Str) -> List<(Int, Text)> {
  start = explanation.lines.find_where(line => line.text.starts_with(heading)) else return []
  rest = explanation.lines[start + 1..]
  rest[..rest.find_where(line => not line.text.starts_with("  ")) else rest.size].map(
    line => (number_at(line.text[3..]) - 1, line.text)
  )
}

fn number_at(text: Str) -> Int {
  text[..text.bytes.find_where(byte => not byte.is_digit()) else text.size].to_int()
    else panic("{text} doesn't start with a number")
}

fn number_after(text: Str, words: Str) -> Int? { number_at(try text.cut_text(words).1) }

test "an explanation's figures are the model's, and add up to its verdict" (drawn: World) {
  world = drawn.each_density()
  (coverage, rest) = (Coverage(world.to_audit()), world.after_pins())
  for i, model in world.installations {
    row = coverage.installation(InstallationId(u32(i + 1)))
    explanation = installation(coverage, row)
    assigned = items(explanation, "Assigned to").sum(item => number_after(item.1, ": ") else -1)
    verdict = explanation.lines[0].text
    if verdict.starts_with("Covered") {
      expect assigned == model.count
      continue
    }

    rivals = items(explanation, "Competing installations")
    shared = items(explanation, "Licenses that they can use")
    members = rivals.map(item => rest.installations[item.0])
    for (at, text) in rivals {
      expect number_after(text, ": needs ") == rest.installations[at].count
      if at == i {
        expect assigned + (number_after(text, ", short ") else 0) == model.count
      }
    }

    for (at, text) in shared {
      expect number_after(text, ": has ") == rest.purchases[at].count
    }

    shortfall = World { ..rest, installations: members }.least_shortfall()
    expect rivals.any(item => item.0 == i)
    expect number_after(verdict, " is ") == shortfall
    expect rivals.sum(item => number_after(item.1, ", short ") else 0) == shortfall
    expect number_after(verdict, " needs ") == members.sum(member => member.count)
    expect number_after(verdict, " has ") == shared.sum(item => rest.purchases[item.0].count)

    // Each purchase of the product either could cover this row, or has a line that says why not.
    misses = items(explanation, "Purchases that can't help")
    for p, left in rest.purchases {
      could_help = left.count > 0 and left.fits(model)
      is_for_product = left.product is not none and left.product == model.product
      expect not could_help or shared.any(item => item.0 == p)
      expect misses.any(item => item.0 == p) == (is_for_product and not could_help)
    }
  }
}

test "a purchase's explanation accounts for the licenses that it says are used" (drawn: World) {
  world = drawn.each_density()
  coverage = Coverage(world.to_audit())
  for p, model in world.purchases {
    explanation = purchase(coverage, coverage.purchase(PurchaseId(u32(p + 1))))
    used = items(explanation, "Assigned from").sum(item => number_after(item.1, ": ") else -1)
    expect explanation.lines[0].text.contains(". {used} of {model.count} license")
  }
}

import ./model { Bought, Installed }
import ./samples { audit_of, bought, day, installed, pin }

fn objection(purchase: Purchase, installation: Installation) -> Objection? {
  purchase.objection(installation, day("2027-01-07"))
}

test "each term can rule an installation out" {
  purchase = bought(1, "Std, Ent", "..2019", "본사, 모바일")
  expect objection(purchase, installed(1, "ent", "2016", "모바일")) is none
  expect objection(purchase, installed(1, product: "OS")) == :product
  expect objection(purchase, installed(1, edition: "Web")) == :edition
  expect objection(purchase, installed(1, release: "2022")) == :release
  expect objection(purchase, installed(1, subsidiary: "미디어")) == :subsidiary
}

test "a license is valid from its first day through its last" {
  expect objection(bought(1, starts: "2027-01-07", expires: "2027-01-07"), installed(1)) is none
  expect objection(bought(1, expires: "9999-12-31"), installed(1)) is none
  expect objection(bought(1, expires: "2027-01-06"), installed(1)) == :expired(day("2027-01-06"))
  expect objection(bought(1, starts: "2027-01-08"), installed(1)) == :not_started(day("2027-01-08"))
}

test "a purchase allows just what the model's does" (purchase: Bought, row: Installed) {
  // Each term is also tried by itself, where no other can hide its answer.
  open = Bought {
    count: 1,
    product: :db,
    editions: [],
    releases: [],
    companies: [],
    first_day: none,
    last_day: none,
  }

  (terms, found) = each(
    (purchase, row),
    (Bought { ..open, product: purchase.product }, row),
    (Bought { ..open, editions: purchase.editions }, Installed { ..row, product: :db }),
    (Bought { ..open, releases: purchase.releases }, Installed { ..row, product: :db }),
    (Bought { ..open, companies: purchase.companies }, Installed { ..row, product: :db }),
    (
      Bought { ..open, first_day: purchase.first_day, last_day: purchase.last_day },
      Installed { ..row, product: :db },
    ),
  )
  expect (objection(terms.to_row(), found.to_row()) is none) == terms.fits(found)
}

test "rows with no product don't cover each other" {
  expect objection(bought(1, product: ""), installed(1, product: "")) == :product
}

test "a new row gets an id of its own, and an edited one keeps its id" {
  var edited = audit_of([bought(1), bought(2), bought(3)], [])
  edited.remove_purchase(0)
  edited.insert_purchase(0, edited.purchases[1])
  edited.replace_purchase(1, bought(9))
  expect edited.purchases.map(row => "{row.id.label()}={row.count}") == ["P4=3", "P2=9", "P3=3"]
}

test new_id {
  []                    => 1
  [7, 2]                => 8
  [4294967294]          => 4294967295
  [4294967295]          => 1
  [2, 4294967295, 1, 4] => 3
}

test "a pin is replaced by the next one on the same rows, and goes when either row does" {
  var edited = audit_of(
    [bought(5), bought(5)],
    [installed(5), installed(5)],
    [pin(1, 1, 1), pin(1, 2, 1), pin(2, 1, 1), pin(2, 2, 1), pin(2, 2, 3)],
  )
  edited.remove_purchase(0)
  edited.remove_installation(0)
  expect edited.pins == [pin(2, 2, 3)]
  edited.set_pin(pin(2, 2, 0))
  expect edited.pins.is_empty()
}

fn sample() -> Audit {
  audit_of(
    [bought(5, "Std, Ent", "..2019", expires: "2027-06-30"), bought(1)],
    [installed(7)],
    [pin(1, 1, 2)],
  )
}

test "an audit reads back from what's saved" {
  expect Audit.from_saved(sample().to_saved()) == sample()
  expect sample().to_saved().contains(`"releases": "..2019"`)
}

test "a file that breaks the rules is refused" {
  (good, bad) = each(
    (`"id": 2`, `"id": 1`),
    (`"count": 5`, `"count": -5`),
    (`..2019`, `<2019`),
    (`..2019`, `2019-`),
    (`..2019`, `.2019`),
    (`"expires"`, `"expiry"`),
    (`"purchase": 1`, `"purchase": 3`),
    (`06-30`, `06-31`),
  )
  expect Audit.from_saved(sample().to_saved().replace(good, bad)) fails json.Error { .. }
}

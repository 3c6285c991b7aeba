import ./allocation { allocate }
import ./model { World }
import ./samples { audit_of, bought, installed, pin }

fn written(mismatch: Mismatch) -> Text {
  match mismatch {
    :product(name) => "product {name}"
    :edition(name) => "edition {name}"
    :release(release) => "release {release}"
    :subsidiary(name) => "subsidiary {name}"
  }
}

fn names_in(audit: Audit, id: u32 = 1) -> List<Text> {
  found = find(audit, allocate(audit))
  mismatches = found.get(PurchaseId(id)) else return []
  mismatches.map(mismatch => written(mismatch))
}

// DB is short whatever the purchase covers.
fn beside_shortage(purchase: Purchase, others: [Installation] = []) -> List<Text> {
  names_in(audit_of([purchase], [installed(99)] + others))
}

test "each name that isn't installed is found, but no range or *" {
  expect beside_shortage(bought(1, "S td, Ent", "2019, 2202, 1..2, 3..3", "본사, 모바일"))
    == ["edition Ent", "release 2202", "subsidiary 모바일"]
  expect beside_shortage(bought(1)).is_empty()
}

test "only a subsidiary can be matched by another product's installation" {
  other = installed(1, "Ent", "2016", "모바일", product: "OS")
  expect beside_shortage(bought(1, "Ent", "2016", "모바일"), [other])
    == ["edition Ent", "release 2016"]
}

test "a row with a count of 0 has its names, and an update matches its release" {
  other = installed(0, "Ent", "2016 SP2", "모바일")
  expect beside_shortage(bought(1, "Ent", "2016", "모바일"), [other]).is_empty()
  expect beside_shortage(bought(1, product: "OS"), [installed(0, product: "OS")]).is_empty()
}

test "a product that isn't installed is named alone, and only if the audit is short" {
  product = each("OS", "*", "")
  purchase = bought(1, "Ent", product: product)
  expect beside_shortage(purchase, [installed(1, product: "")]) == ["product {product}"]
  expect names_in(audit_of([purchase, bought(1)], [installed(1)])).is_empty()
}

test "a purchase has to have licenses, and be between its dates" {
  idle = each(
    bought(0, "Ent"),
    bought(1, "Ent", starts: "2027-01-08"),
    bought(1, "Ent", expires: "2027-01-06"),
  )
  expect beside_shortage(idle).is_empty()
  expect beside_shortage(bought(1, "Ent", starts: "2027-01-07", expires: "2027-01-07"))
    == ["edition Ent"]
}

test "a shortage that a pin causes counts" {
  purchases = [bought(1, "Std, Ent, Web"), bought(1, "Std")]
  rows = [installed(1), installed(1, "Ent")]
  expect names_in(audit_of(purchases, rows)).is_empty()
  expect names_in(audit_of(purchases, rows, [pin(1, 1, 1)])) == ["edition Web"]
}

test "the unmatched names are the model's" (drawn: World) {
  world = drawn.each_density()
  audit = world.to_audit()
  for p, purchase in world.purchases {
    expect names_in(audit, u32(p + 1)) == world.unmatched_names(purchase)
  }
}

test "the same purchases are unmatched in any order of the rows" (drawn: World, ranks: [u8; 7]) {
  original = drawn.each_density().to_audit()
  var moved = copy original
  moved.sort_purchases(moved.purchases.map(row => Int(ranks[Int(row.id)])))
  moved.sort_installations(moved.installations.map(row => Int(ranks[Int(row.id)])))
  expect find(moved, allocate(moved)) == find(original, allocate(original))
}

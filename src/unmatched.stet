// Finds the names in a purchase that no installation has. Beside a shortage, they may be slips.
import ./allocation { Allocation }
import ./audit { Audit, Installation, Purchase, PurchaseId }
import ./names { Name, is_same_name }
import ./releases { Release, is_in_span }
import ./rules { covered }

pub type Mismatch = product(Name) | edition(Name) | release(Release) | subsidiary(Name)

spec fn is_short(allocation: Allocation, row: Installation) -> Bool {
  covered(allocation.pinned + allocation.assigned, row.id) < row.count
}

spec fn has_stray_edition(purchase: Purchase, rows: [Installation]) -> Bool {
  purchase.editions is :only(editions) and any name in editions {
    not rows.any(
      row => is_same_name(purchase.product, row.product) and is_same_name(name, row.edition)
    )
  }
}

spec fn has_stray_release(purchase: Purchase, rows: [Installation]) -> Bool {
  purchase.releases is :only(spans) and any span in spans {
    span is :exactly(_)
      and not rows.any(
        row => is_same_name(purchase.product, row.product) and is_in_span(row.release, span)
      )
  }
}

spec fn has_stray_subsidiary(purchase: Purchase, rows: [Installation]) -> Bool {
  purchase.subsidiaries is :only(subsidiaries)
    and any name in subsidiaries { not rows.any(row => is_same_name(name, row.subsidiary)) }
}

spec fn may_have_slip(audit: Audit, allocation: Allocation, purchase: Purchase) -> Bool {
  rows = audit.installations
  if rows.any(row => is_same_name(purchase.product, row.product)) {
    rows.any(row => is_same_name(purchase.product, row.product) and is_short(allocation, row))
      and (has_stray_edition(purchase, rows)
        or has_stray_release(purchase, rows)
        or has_stray_subsidiary(purchase, rows))
  } else {
    allocation.shortfall > 0
  }
}

pub spec fn is_unmatched(audit: Audit, allocation: Allocation, purchase: Purchase) -> Bool {
  purchase.count > 0
    and (if purchase.starts is some(first_day) { first_day <= audit.date } else { true })
    and (if purchase.expires is some(last_day) { audit.date <= last_day } else { true })
    and may_have_slip(audit, allocation, purchase)
}

// What's installed, by the keys of its names.
type Inventory {
  by_product: Map<Text, List<Installation>>,
  subsidiaries: Set<Text>,
  short_products: Set<Text>,
  has_shortfall: Bool,
}

spec fn are_rows_of(product: Name, alike: [Installation], rows: [Installation]) -> Bool {
  alike == rows.filter(row => is_same_name(product, row.product))
}

spec fn are_subsidiaries_of(keys: Set<Text>, rows: [Installation]) -> Bool {
  every key: Text { keys.has(key) == rows.any(row => row.subsidiary.key == key) }
}

spec fn describes(inventory: Inventory, audit: Audit, allocation: Allocation) -> Bool {
  rows = audit.installations
  (every row in rows { inventory.by_product.has(row.product.key) })
    and (every key, alike in inventory.by_product {
      alike.size > 0 and alike == rows.filter(row => row.product.key == key)
    })
    and are_subsidiaries_of(inventory.subsidiaries, rows)
    and (every key: Text {
      inventory.short_products.has(key)
        == rows.any(row => row.product.key == key and is_short(allocation, row))
    })
    and inventory.has_shortfall == (allocation.shortfall > 0)
}

fn Inventory.new(audit: Audit, allocation: Allocation) -> Inventory {
  claim describes(result, audit, allocation)

  rows = audit.installations
  short = rows.filter(row => allocation.tally.covered(row.id) < row.count)
  Inventory {
    by_product: rows.group_by(row => row.product.key),
    subsidiaries: Set.of(rows.map(row => row.subsidiary.key)),
    short_products: Set.of(short.map(row => row.product.key)),
    has_shortfall: allocation.shortfall > 0,
  }
}

fn Inventory.mismatches(self, purchase: Purchase) -> List<Mismatch> {
  claim every audit: Audit {
    every allocation: Allocation {
      if describes(self, audit, allocation) {
        result.is_empty() != may_have_slip(audit, allocation, purchase)
      }
    }
  }

  product = purchase.product
  if product.is_blank() or not @by_product.has(product.key) {
    return if @has_shortfall { [:product(product)] } else { [] }
  }

  if not @short_products.has(product.key) { return [] }

  alike = @by_product[product.key]
  stray_editions(purchase, alike)
    + stray_releases(purchase, alike)
    + stray_subsidiaries(purchase, @subsidiaries)
}

fn stray_editions(purchase: Purchase, alike: [Installation]) -> List<Mismatch> {
  claim every rows: List<Installation> {
    if are_rows_of(purchase.product, alike, rows) {
      result.is_empty() != has_stray_edition(purchase, rows)
    }
  }

  purchase.editions.names()
    .filter(name => not alike.any(row => name.matches(row.edition)))
    .map(name => Mismatch.edition(name))
}

fn stray_releases(purchase: Purchase, alike: [Installation]) -> List<Mismatch> {
  claim every rows: List<Installation> {
    if are_rows_of(purchase.product, alike, rows) {
      result.is_empty() != has_stray_release(purchase, rows)
    }
  }

  purchase.releases.singles()
    .filter(release => not alike.any(row => release.permits(row.release)))
    .map(release => Mismatch.release(release))
}

fn stray_subsidiaries(purchase: Purchase, keys: Set<Text>) -> List<Mismatch> {
  claim every rows: List<Installation> {
    if are_subsidiaries_of(keys, rows) { result.is_empty() != has_stray_subsidiary(purchase, rows) }
  }

  purchase.subsidiaries.names()
    .filter(name => name.is_blank() or not keys.has(name.key))
    .map(name => Mismatch.subsidiary(name))
}

// Returns the unmatched purchases in the order of their rows.
pub fn find(audit: Audit, allocation: Allocation) -> Map<PurchaseId, List<Mismatch>> {
  claim every row in audit.purchases { result.has(row.id) == is_unmatched(audit, allocation, row) }

  inventory = Inventory(audit, allocation)
  var found = Map<PurchaseId, List<Mismatch>>()
  for done, row in audit.purchases {
    invariant every at, other in audit.purchases {
      found.has(other.id) == (at < done and is_unmatched(audit, allocation, other))
    }

    if row.count == 0 or row.date_objection(audit.date) is not none { continue }
    mismatches = inventory.mismatches(row)
    if not mismatches.is_empty() { found[row.id] = mismatches }
  }

  found
}

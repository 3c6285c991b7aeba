// Finds the names in a purchase that no installation has. Beside a shortage, they may be slips.
import ./allocation { Allocation }
import ./audit { Audit, Installation, Purchase, PurchaseId }
import ./names { Name, is_same_name }
import ./releases { Release, is_in_span }
import ./rules { covered }

pub type Mismatch = product(Name) | edition(Name) | release(Release) | subsidiary(Name)

spec fn is_product_short(audit: Audit, allocation: Allocation, product: Name) -> Bool {
  any row in audit.installations {
    is_same_name(product, row.product)
      and covered(allocation.pinned + allocation.assigned, row.id) < row.count
  }
}

spec fn lists_missing_name(purchase: Purchase, rows: [Installation]) -> Bool {
  product = purchase.product
  lacks_edition = purchase.editions is :only(editions) and any name in editions {
    not rows.any(row => is_same_name(product, row.product) and is_same_name(name, row.edition))
  }

  lacks_release = purchase.releases is :only(spans) and any span in spans {
    span is :exactly(_)
      and not rows.any(row => is_same_name(product, row.product) and is_in_span(row.release, span))
  }

  lacks_subsidiary = purchase.subsidiaries is :only(subsidiaries)
    and any name in subsidiaries { not rows.any(row => is_same_name(name, row.subsidiary)) }

  lacks_edition or lacks_release or lacks_subsidiary
}

pub spec fn is_unmatched(audit: Audit, allocation: Allocation, purchase: Purchase) -> Bool {
  rows = audit.installations
  purchase.count > 0
    and (if purchase.starts is some(first_day) { first_day <= audit.date } else { true })
    and (if purchase.expires is some(last_day) { audit.date <= last_day } else { true })
    and if rows.any(row => is_same_name(purchase.product, row.product)) {
      is_product_short(audit, allocation, purchase.product) and lists_missing_name(purchase, rows)
    } else {
      allocation.shortfall > 0
    }
}

// What's installed, by the keys of its names.
type Inventory {
  by_product: Map<Text, List<Installation>>,
  short_products: Set<Text>,
  subsidiaries: Set<Text>,
}

fn Inventory.new(audit: Audit, allocation: Allocation) -> Inventory {
  rows = audit.installations
  short = rows.filter(row => allocation.tally.covered(row.id) < row.count)
  Inventory {
    by_product: rows.group_by(row => row.product.key),
    short_products: Set.of(short.map(row => row.product.key)),
    subsidiaries: Set.of(rows.map(row => row.subsidiary.key)),
  }
}

fn Inventory.mismatches(self, purchase: Purchase) -> List<Mismatch> {
  product = purchase.product
  if product.is_blank() or not @by_product.has(product.key) { return [:product(product)] }
  if not @short_products.has(product.key) { return [] }

  rows = @by_product[product.key]
  editions =
    purchase.editions.names().filter(name => not rows.any(row => name.matches(row.edition)))
  singles = purchase.releases.singles().filter(one => not rows.any(row => one.permits(row.release)))
  subsidiaries =
    purchase.subsidiaries.names().filter(name => name.is_blank() or not @subsidiaries.has(name.key))
  editions.map(name => Mismatch.edition(name))
    + singles.map(one => Mismatch.release(one))
    + subsidiaries.map(name => Mismatch.subsidiary(name))
}

// Returns the unmatched purchases in the order of their rows.
pub fn find(audit: Audit, allocation: Allocation) -> Map<PurchaseId, List<Mismatch>> {
  claim every row in audit.purchases { result.has(row.id) == is_unmatched(audit, allocation, row) }

  var found = Map<PurchaseId, List<Mismatch>>()
  if allocation.shortfall <= 0 { return found }
  inventory = Inventory(audit, allocation)
  for row in audit.purchases {
    if row.count == 0 or row.date_objection(audit.date) is not none { continue }
    mismatches = inventory.mismatches(row)
    if not mismatches.is_empty() { found[row.id] = mismatches }
  }

  found
}

// No two rows have the same id, so the flow is given the same lists in any order of the rows.
part of flow

pub proof fn order_is_ignored(a: Audit, b: Audit, pinned_a: Tally, pinned_b: Tally) {
  require audit.is_reordering(a, b)
  require every id: audit.PurchaseId { pinned_a.used(id) == pinned_b.used(id) }
  require every id: audit.InstallationId { pinned_a.covered(id) == pinned_b.covered(id) }
  claim if assign(a, pinned_a) returns first and assign(b, pinned_b) returns second {
    first.0 == second.0
  }

  if assign(a, pinned_a) returns _ and assign(b, pinned_b) returns _ {
    permutation_distinct(purchases_by_id(b), b.purchases, row => row.id)
    permutation_sorted(purchases_by_id(a), purchases_by_id(b), (x, y) => x.id < y.id)
    permutation_distinct(installations_by_id(b), b.installations, row => row.id)
    permutation_sorted(installations_by_id(a), installations_by_id(b), (x, y) => x.id < y.id)
    prove identical(
      unpinned_purchases(purchases_by_id(a), pinned_a),
      unpinned_purchases(purchases_by_id(b), pinned_b),
    )
    prove identical(
      unpinned_installations(installations_by_id(a), pinned_a),
      unpinned_installations(installations_by_id(b), pinned_b),
    )
  }
}

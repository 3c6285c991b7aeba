// Each order's allocation is also lawful for the other order, so neither can cover more.
part of allocation

// Reordering the rows never changes the total shortfall.
pub proof fn order_is_ignored(a: Audit, b: Audit) {
  require audit.is_reordering(a, b)
  claim if allocate(a) returns first and allocate(b) returns second {
    first.shortfall == second.shortfall
  }

  if allocate(a) returns first and allocate(b) returns second {
    lawful_in_both(a, b, first.assigned)
    lawful_in_both(a, b, second.assigned)

    // Each is the best for its own order, so each covers at least as many as the other.
    prove total(first.assigned) == total(second.assigned)
  }

  same_pins_hold(a, b)
}

// Nor does it change any purchase's Used figure.
pub proof fn used_is_the_same(a: Audit, b: Audit) {
  require audit.is_reordering(a, b)
  claim if allocate(a) returns first and allocate(b) returns second {
    every id: PurchaseId { first.tally.used(id) == second.tally.used(id) }
  }

  same_pins_hold(a, b)
  same_totals(holding_pins(a), holding_pins(b))
  if allocate(a) returns first and allocate(b) returns second {
    flow.order_is_ignored(a, b, Tally(first.pinned), Tally(second.pinned))
    prove first.assigned == second.assigned
  }
}

proof fn same_pairs_allowed(a: Audit, b: Audit) {
  require audit.is_reordering(a, b)
  claim every one: Assignment { rules.is_allowed(a, one) == rules.is_allowed(b, one) }
}

proof fn same_totals(a: [Assignment], b: [Assignment]) {
  require is_permutation(a, b)
  claim every id: audit.PurchaseId { rules.used(a, id) == rules.used(b, id) }
  claim every id: audit.InstallationId { rules.covered(a, id) == rules.covered(b, id) }
}

proof fn same_pins_hold(a: Audit, b: Audit) {
  require audit.is_reordering(a, b)
  claim is_permutation(holding_pins(a), holding_pins(b))

  same_totals(rules.allowed_pins(a), rules.allowed_pins(b))
  filter_same(b.pins, pin => rules.pin_holds(a, pin), pin => rules.pin_holds(b, pin))
}

proof fn lawful_in_both(a: Audit, b: Audit, assigned: [Assignment]) {
  require audit.is_reordering(a, b)
  claim is_lawful(a, holding_pins(a) + assigned) == is_lawful(b, holding_pins(b) + assigned)

  same_pairs_allowed(a, b)
  same_pins_hold(a, b)
  same_totals(holding_pins(a), holding_pins(b))
  permutation_has_same_items(a.purchases, b.purchases)
  permutation_has_same_items(a.installations, b.installations)
}

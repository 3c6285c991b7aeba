import ./samples { audit_of, bought, installed, pin }

// P3 could free the subscription P1, but only if P2 moved over.
fn sample() -> Audit {
  audit_of(
    [bought(1, "Ent", expires: "2027-03-31"), bought(1, "Std, Ent"), bought(1, "Std")],
    [installed(1, "Std"), installed(1, "Ent")],
  )
}

// Each level is 0 for no spare, 1 for the subscription and 2 for one that never expires.
fn spares_of(purchases: [Int], installations: [Int]) -> Spares {
  lifetimes = [no_spare, sample().purchases[0].lifetime(), lifetime_of(none)]
  var spares = Spares {}
  for at, level in purchases { spares.purchases[PurchaseId(u32(at + 1))] = lifetimes[level] }
  for at, level in installations {
    spares.installations[InstallationId(u32(at + 1))] = lifetimes[level]
  }

  spares
}

test "the best order has spares that show it, and one that wastes a subscription has none" {
  expect show_best_order(sample(), [], [pin(3, 1, 1), pin(2, 2, 1)], spares_of([1, 1, 1], [1, 1]))

  spares = spares_of([each(0..3), each(0..3), each(0..3)], [each(0..3), each(0..3)])
  expect not show_best_order(sample(), [], [pin(2, 1, 1), pin(1, 2, 1)], spares)
}

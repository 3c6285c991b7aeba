import ./samples { audit_of, bought, installed, pin }

fn sample() -> Audit {
  audit_of([bought(2, "Std, Ent"), bought(2, "Std")], [installed(2, "Std"), installed(3, "Ent")])
}

fn cut_of(installations: [u32], purchases: [u32]) -> Cut {
  Cut {
    installations: Set.of(installations.map(id => InstallationId(id))),
    purchases: Set.of(purchases.map(id => PurchaseId(id))),
  }
}

test "the check refuses a broken term, a license used twice and an installation covered twice" {
  expect obeys_terms(sample(), [pin(1, 2, 2), pin(2, 1, 2)])
  expect not obeys_terms(sample(), [pin(2, 2, 1)])
  expect not obeys_terms(sample(), [pin(1, 1, 1), pin(1, 2, 2)])
  expect not obeys_terms(sample(), [pin(1, 1, 1), pin(2, 1, 2)])
}

test "the best allocation has a cut, and a greedy one has none" {
  expect meets_limit(sample(), [], [pin(1, 2, 2), pin(2, 1, 2)], cut_of([2], [1]))

  subsets: List<List<u32>> = [[], [1], [2], [1, 2]]
  cut = cut_of(subsets[each(0..4)], subsets[each(0..4)])
  expect not meets_limit(sample(), [], [pin(1, 1, 2)], cut)
}

// Why each group is as short as it says.
part of shortages

// Each row is in the group of its root and no other, and a group needs what its rows do.
spec fn has_installations(
  by_root: Map<Size, Group>,
  rows: [Installation],
  roots: [Size],
  pinned: Tally,
) -> Bool {
  rows.size <= roots.size
    and (every i in 0..rows.size { by_root.has(roots[i]) })
    and (every root, group in by_root {
      (every id in group.installations {
        any i in 0..rows.size { rows[i].id == id and roots[i] == root }
      })
        and (every i in 0..rows.size {
          if roots[i] == root { group.installations.has(rows[i].id) }
        })
        and group.needed == rows.sum(row => if group.installations.has(row.id) {
          row.count - pinned.covered(row.id)
        } else {
          0
        })
    })
}

spec fn has_purchases(
  by_root: Map<Size, Group>,
  rows: [Purchase],
  roots: [Size],
  pinned: Tally,
) -> Bool {
  rows.size <= roots.size
    and (every root, group in by_root {
      (every id in group.purchases {
        any p in 0..rows.size { rows[p].id == id }
      })
        and (every p in 0..rows.size {
          if roots[p] == root { group.purchases.has(rows[p].id) }
        })
        and group.available == rows.sum(row => if group.purchases.has(row.id) {
          row.count - pinned.used(row.id)
        } else {
          0
        })
    })
}

spec fn has_same_installations(a: Map<Size, Group>, b: Map<Size, Group>) -> Bool {
  (every root, _ in b { a.has(root) }) and every root, group in a {
    b.get(root) is some(other)
      and group.installations == other.installations
      and group.needed == other.needed
  }
}

// However the unpinned licenses are assigned, the group is at least as short as it says.
pub proof fn nothing_outside_helps(
  audit: Audit,
  pinned: [Assignment],
  group: Group,
  other: [Assignment],
) {
  require is_true_of(audit, pinned, group), is_lawful(audit, pinned + other)
  claim left_short(audit, group, pinned + other) >= group.needed - group.available

  prove every row in audit.purchases { used(other, row.id) <= row.count - used(pinned, row.id) }

  // Whatever covers one of the group's installations is one of the group's own licenses.
  prove every one in other {
    if one.count > 0 and group.installations.has(one.installation) {
      group.purchases.has(one.purchase)
    }
  }

  comes_from_inside(audit, group, other)
  prove given(audit, group, other) <= group.available
}

spec fn received(audit: Audit, group: Group, assignments: [Assignment]) -> Int {
  audit.installations.sum(row => if group.installations.has(row.id) {
    covered(assignments, row.id)
  } else {
    0
  })
}

spec fn given(audit: Audit, group: Group, assignments: [Assignment]) -> Int {
  audit.purchases.sum(row => if group.purchases.has(row.id) {
    used(assignments, row.id)
  } else {
    0
  })
}

proof fn comes_from_inside(audit: Audit, group: Group, assignments: [Assignment]) {
  require every one in assignments {
    is_allowed(audit, one)
      and if one.count > 0 and group.installations.has(one.installation) {
        group.purchases.has(one.purchase)
      }
  }

  claim received(audit, group, assignments) <= given(audit, group, assignments)

  if assignments.last() is some(last) {
    before = assignments[..assignments.size - 1]
    comes_from_inside(audit, group, before)
    prove received(audit, group, [last]) <= given(audit, group, [last])
    prove received(audit, group, assignments)
      == received(audit, group, before) + received(audit, group, [last])
  }
}

// Filtering and sorting the rows doesn't change a group's total, since its members are all kept.
proof fn sum_of_members<T: Exact>(
  rows: [T],
  kept: [T],
  is_kept: fn(T) -> Bool,
  is_member: fn(T) -> Bool,
  amount: fn(T) -> Int,
) {
  require is_permutation(kept, rows.filter(is_kept))
  require every row in rows {
    if is_member(row) { is_kept(row) }
  }

  claim kept.sum(row => if is_member(row) { amount(row) } else { 0 })
    == rows.sum(row => if is_member(row) { amount(row) } else { 0 })
}

proof fn installations_add_up(
  audit: Audit,
  allocation: Allocation,
  pinned: Tally,
  rows: [Installation],
  roots: [Size],
  by_root: Map<Size, Group>,
) {
  require every id: InstallationId { pinned.covered(id) == covered(allocation.pinned, id) }
  require is_permutation(
    rows,
    audit.installations.filter(row => allocation.cut.installations.has(row.id)),
  )
  require has_installations(by_root, rows, roots, pinned)
  claim every _, group in by_root {
    every row in audit.installations {
      if group.installations.has(row.id) {
        rows.has(row) and allocation.cut.installations.has(row.id)
      }
    }
  }

  claim every _, group in by_root { group.needed == left_short(audit, group, allocation.pinned) }
}

proof fn purchases_add_up(
  audit: Audit,
  allocation: Allocation,
  pinned: Tally,
  rows: [Purchase],
  roots: [Size],
  by_root: Map<Size, Group>,
) {
  require every id: PurchaseId { pinned.used(id) == used(allocation.pinned, id) }
  require is_permutation(
    rows,
    audit.purchases.filter(
      row => allocation.cut.purchases.has(row.id) and row.count > pinned.used(row.id)
    ),
  )
  require has_purchases(by_root, rows, roots, pinned)
  claim every _, group in by_root {
    group.available == left_unused(audit, group, allocation.pinned)
  }

  prove every _, group in by_root {
    group.available == left_unused(audit, group, allocation.pinned)
  } by {
    sum_of_members(
      audit.purchases,
      rows,
      row => allocation.cut.purchases.has(row.id) and row.count > pinned.used(row.id),
      row => group.purchases.has(row.id),
      row => row.count - used(allocation.pinned, row.id),
    )
  }
}

proof fn rivals_share_groups(
  date: Date,
  pinned: Tally,
  installations: [Installation],
  purchases: [Purchase],
  roots: [Size],
  by_root: Map<Size, Group>,
) {
  require roots.size == installations.size + purchases.size
    and installations.all_distinct(row => row.id)
  require every i, installation in installations {
    every p, purchase in purchases {
      if allows(purchase, installation, date) { roots[i] == roots[installations.size + p] }
    }
  }

  require has_installations(by_root, installations, roots[..installations.size], pinned)
  require has_purchases(by_root, purchases, roots[installations.size..], pinned)
  claim every _, group in by_root {
    every row in installations {
      every purchase in purchases {
        if group.installations.has(row.id) and allows(purchase, row, date) {
          group.purchases.has(purchase.id)
        }
      }
    }
  }
}

proof fn groups_are_apart(
  by_root: Map<Size, Group>,
  rows: [Installation],
  roots: [Size],
  pinned: Tally,
) {
  require rows.all_distinct(row => row.id) and has_installations(by_root, rows, roots, pinned)
  claim are_apart(by_root.values())
}

// Splits the shortfall among the groups of installations that compete for the same licenses.
part proofs/groups

import graph
import time { Date }
import ./allocation { Allocation }
import ./audit { Assignment, Audit, Installation, InstallationId, Purchase, PurchaseId, allows }
import ./certificate
import ./rules { covered, is_allowed, is_lawful, used }
import ./tally { Tally }

// Installations that have too few licenses between them. Any of them could be the one that's left
// short, and no unpinned license outside the group allows any of them. The counts leave out what's
// pinned.
pub data Group {
  installations: List<InstallationId> = [],
  purchases: List<PurchaseId> = [],
  needed: Int = 0,
  available: Int = 0,
}

pub fn Group.shortfall(self) -> Int { @needed - @available }

// How many of the group's installations these assignments leave without a license.
pub spec fn left_short(audit: Audit, group: Group, assignments: [Assignment]) -> Int {
  audit.installations.sum(row => {
    if group.installations.has(row.id) { row.count - covered(assignments, row.id) } else { 0 }
  })
}

// How many of the group's licenses these assignments leave unused.
pub spec fn left_unused(audit: Audit, group: Group, assignments: [Assignment]) -> Int {
  audit.purchases.sum(row => {
    if group.purchases.has(row.id) { row.count - used(assignments, row.id) } else { 0 }
  })
}

// No purchase outside the group has an unpinned license that one of its installations could use.
pub spec fn is_isolated(audit: Audit, pinned: [Assignment], group: Group) -> Bool {
  every installation in audit.installations {
    every purchase in audit.purchases {
      if group.installations.has(installation.id)
          and allows(purchase, installation, audit.date)
          and used(pinned, purchase.id) < purchase.count {
        group.purchases.has(purchase.id)
      }
    }
  }
}

pub spec fn is_true_of(audit: Audit, pinned: [Assignment], group: Group) -> Bool {
  group.needed == left_short(audit, group, pinned)
    and group.available == left_unused(audit, group, pinned)
    and is_isolated(audit, pinned, group)
}

// No installation is in two groups.
pub spec fn are_apart(groups: [Group]) -> Bool {
  every i in 0..groups.size {
    every j in 0..groups.size {
      i == j or every id in groups[i].installations { not groups[j].installations.has(id) }
    }
  }
}

// The groups and their members are in order of id, so moving rows doesn't renumber them.
pub fn groups(audit: Audit, allocation: Allocation) -> List<Group> {
  claim if certificate.is_closed(audit, allocation.cut) {
    every group in result { is_true_of(audit, allocation.pinned, group) }
  }

  claim are_apart(result)

  pinned = Tally(allocation.pinned)
  installations = audit.installations
    .filter(row => allocation.cut.installations.has(row.id))
    .sorted_by(row => row.id)

  // Nobody competes for a purchase that has nothing left to give, so it mustn't join two groups.
  purchases = audit.purchases
    .filter(row => allocation.cut.purchases.has(row.id) and row.count > pinned.used(row.id))
    .sorted_by(row => row.id)

  roots = find_roots(installations, purchases, audit.date)
  var by_root = Map<Size, Group>()
  add_installations(edit by_root, installations, roots[..installations.size], pinned)
  add_purchases(edit by_root, purchases, roots[installations.size..], pinned)

  proof installations_add_up(
    audit,
    allocation,
    pinned,
    installations,
    roots[..installations.size],
    by_root,
  )
  proof purchases_add_up(audit, allocation, pinned, purchases, roots[installations.size..], by_root)
  proof rivals_share_groups(audit.date, pinned, installations, purchases, roots, by_root)
  proof groups_are_apart(by_root, installations, roots[..installations.size], pinned)
  prove if certificate.is_closed(audit, allocation.cut) {
    every _, group in by_root { is_isolated(audit, allocation.pinned, group) }
  } by {
    prove every row in audit.purchases {
      if allocation.cut.purchases.has(row.id) and used(allocation.pinned, row.id) < row.count {
        purchases.has(row)
      }
    }
  }

  by_root.values()
}

// Gives each installation and then each purchase a number, which it shares with the rest of its
// group.
fn find_roots(installations: [Installation], purchases: [Purchase], date: Date) -> List<Size> {
  claim result.size == installations.size + purchases.size
  claim every i, installation in installations {
    every p, purchase in purchases {
      if allows(purchase, installation, date) { result[i] == result[installations.size + p] }
    }
  }

  var rivals = graph.UnionFind.new()
  for i, installation in installations {
    for p, purchase in purchases {
      invariant every j in 0..=i {
        every q, other in purchases {
          if (j < i or q < p) and allows(other, installations[j], date) {
            rivals.smallest_in_set(j) == rivals.smallest_in_set(installations.size + q)
          }
        }
      }

      if purchase.objection(installation, date) is none {
        _ = rivals.union(i, installations.size + p)
      }
    }
  }

  spec joined = rivals
  var roots = List<Size>()
  for node in 0..installations.size + purchases.size {
    invariant roots.size == node and rivals.has_same_roots(joined)
    invariant every earlier in 0..node { roots[earlier] == joined.smallest_in_set(earlier) }

    roots.push(rivals.find(node))
  }

  roots
}

fn add_installations(
  edit by_root: Map<Size, Group>,
  rows: [Installation],
  roots: [Size],
  pinned: Tally,
) {
  proved require by_root.is_empty() and rows.size == roots.size and rows.all_distinct(row => row.id)
  claim has_installations(by_root, rows, roots, pinned)
  claim every _, group in by_root { group.purchases.is_empty() and group.available == 0 }

  for i, row in rows {
    invariant has_installations(by_root, rows[..i], roots, pinned)
    invariant every _, group in by_root { group.purchases.is_empty() and group.available == 0 }

    edit group = by_root.get_or_insert(roots[i], Group {})
    group.installations.push(row.id)
    group.needed += row.count - pinned.covered(row.id)
  }
}

fn add_purchases(edit by_root: Map<Size, Group>, rows: [Purchase], roots: [Size], pinned: Tally) {
  proved require rows.size == roots.size and rows.all_distinct(row => row.id)
  proved require every _, group in by_root { group.purchases.is_empty() and group.available == 0 }
  claim has_purchases(by_root, rows, roots, pinned)
  claim has_same_installations(by_root, old by_root)

  for p, row in rows {
    invariant has_purchases(by_root, rows[..p], roots, pinned)
    invariant has_same_installations(by_root, old by_root)

    edit group = by_root.get(roots[p])
      else panic("a purchase is only in the cut if it allows an installation that is")
    group.purchases.push(row.id)
    group.available += row.count - pinned.used(row.id)
  }
}

pub spec fn has_positions(groups: [Group], positions: Map<InstallationId, Size>) -> Bool {
  (every _, position in positions { position < groups.size })
    and (every position, group in groups {
      every id: InstallationId {
        group.installations.has(id) == (positions.get(id) == position)
      }
    })
}

pub fn positions(groups: [Group]) -> Map<InstallationId, Size> {
  claim if are_apart(groups) { has_positions(groups, result) }

  var found = Map<InstallationId, Size>()
  for position, group in groups {
    invariant every at in 0..position {
      every id in groups[at].installations { found.has(id) }
    }

    for done, id in group.installations {
      invariant every other, at in found { at <= position and groups[at].installations.has(other) }

      invariant every other in group.installations[..done] { found.has(other) }

      found[id] = position
    }
  }

  found
}

// Every short row is in a group, and each group is short by just what the allocation leaves its
// rows.
pub spec fn accounts_for(audit: Audit, allocation: Allocation, groups: [Group]) -> Bool {
  assignments = allocation.pinned + allocation.assigned
  groups.sum(group => group.needed - group.available) == allocation.shortfall
    and (every group in groups {
      0 < group.needed - group.available == left_short(audit, group, assignments)
    })
    and (every row in audit.installations {
      covered(assignments, row.id) == row.count
        or groups.any(group => group.installations.has(row.id))
    })
}

// That the groups have the whole shortfall follows from the flow, so it's checked as the flow is.
pub fn check_totals(
  audit: Audit,
  allocation: Allocation,
  groups: [Group],
  positions: Map<InstallationId, Size>,
) -> Bool {
  claim if result and has_positions(groups, positions) { accounts_for(audit, allocation, groups) }

  var shortfalls = List.filled(groups.size, 0)
  for done, row in audit.installations {
    invariant shortfalls.size == groups.size
    invariant every at in 0..groups.size {
      shortfalls[at]
        == audit.installations[..done].sum(earlier => if positions.get(earlier.id) == at {
          earlier.count - allocation.tally.covered(earlier.id)
        } else {
          0
        })
    }

    invariant every earlier in audit.installations[..done] {
      positions.has(earlier.id) or earlier.count == allocation.tally.covered(earlier.id)
    }

    short = row.count - allocation.tally.covered(row.id)
    if positions.get(row.id) is some(position) {
      shortfalls[position] += short
    } else if short != 0 {
      return false
    }
  }

  prove if has_positions(groups, positions) {
    every id, position in positions { groups[position].installations.has(id) }
  }

  shortfalls == groups.map(group => group.shortfall())
    and shortfalls.all(short => short > 0)
    and shortfalls.sum() == allocation.shortfall
}

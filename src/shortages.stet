// Splits the shortfall among the groups of installations that compete for the same licenses.
import graph
import ./allocation { Allocation }
import ./audit { Audit, InstallationId, PurchaseId }
import ./tally { Tally }

// Installations that have too few licenses between them. Any of them could be the one that's left
// short, and no unpinned license outside the group allows any of them. The counts leave out what's
// pinned.
pub data Group {
  installations: List<InstallationId> = [],
  purchases: List<PurchaseId> = [],
  needed: Int = 0,
  available: Int = 0,
}

pub fn Group.shortfall(self) -> Int { @needed - @available }

// The groups and their members are in order of id, so moving rows doesn't renumber them.
pub fn groups(audit: Audit, allocation: Allocation) -> List<Group> {
  pinned = Tally(allocation.pinned)
  installations = audit.installations
    .filter(row => allocation.cut.installations.has(row.id))
    .sorted_by(row => row.id)

  // Nobody competes for a purchase that has nothing left to give, so it mustn't join two groups.
  purchases = audit.purchases
    .filter(row => allocation.cut.purchases.has(row.id) and row.count > pinned.used(row.id))
    .sorted_by(row => row.id)

  var rivals = graph.UnionFind.new()
  for i, installation in installations {
    for p, purchase in purchases {
      if purchase.objection(installation, audit.date) is none {
        _ = rivals.union(i, installations.size + p)
      }
    }
  }

  var by_root = Map<Size, Group>()
  for i, row in installations {
    edit group = by_root.get_or_insert(rivals.find(i), Group {})
    group.installations.push(row.id)
    group.needed += row.count - pinned.covered(row.id)
  }

  for p, row in purchases {
    edit group = by_root.get(rivals.find(installations.size + p))
      else panic("a purchase is only in the cut if it allows an installation that is")
    group.purchases.push(row.id)
    group.available += row.count - pinned.used(row.id)
  }

  by_root.values()
}

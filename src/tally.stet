// Adds up assignments by purchase and by installation.
import ./audit { Assignment, InstallationId, PurchaseId }
import ./rules

pub type Tally {
  by_purchase: Map<PurchaseId, Int> = Map(),
  by_installation: Map<InstallationId, Int> = Map(),
  pub readonly total: Int = 0,
}

pub fn Tally.new(assignments: [Assignment]) -> Tally {
  claim result.total == rules.total(assignments)
  claim every id: PurchaseId { result.used(id) == rules.used(assignments, id) }
  claim every id: InstallationId { result.covered(id) == rules.covered(assignments, id) }

  var tally = Tally {}
  for at, assignment in assignments {
    invariant every id: PurchaseId { tally.used(id) == rules.used(assignments[..at], id) }
    invariant every id: InstallationId { tally.covered(id) == rules.covered(assignments[..at], id) }

    tally.by_purchase.get_or_insert(assignment.purchase, 0) += assignment.count
    tally.by_installation.get_or_insert(assignment.installation, 0) += assignment.count
    tally.total += assignment.count
  }

  tally
}

pub fn Tally.used(self, id: PurchaseId) -> Int { @by_purchase.get(id) else 0 }

pub fn Tally.covered(self, id: InstallationId) -> Int { @by_installation.get(id) else 0 }

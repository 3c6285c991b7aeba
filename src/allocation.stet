// Which licenses cover which installations.
import ./audit { Assignment, Audit }
import ./flow
import ./tally { Tally }

pub type Allocation {
  pub readonly assigned: List<Assignment>,
  pub readonly tally: Tally,
  // How many installations are left without a license.
  pub readonly shortfall: Int,
}

pub fn allocate(audit: Audit) -> Allocation {
  assigned = flow.assign(audit)
  tally = Tally(assigned)
  Allocation { assigned, tally, shortfall: audit.installations.sum(row => row.count) - tally.total }
}

// Which licenses cover which installations.
import ./audit { Assignment, Audit }
import ./flow
import ./pins
import ./tally { Tally }

pub type Allocation {
  // The auditor's pins that hold.
  pub readonly pinned: List<Assignment>,
  // What the flow has added to those.
  pub readonly assigned: List<Assignment>,
  // The totals of both.
  pub readonly tally: Tally,
  // How many installations are left without a license.
  pub readonly shortfall: Int,
}

pub fn allocate(audit: Audit) -> Allocation {
  pinned = pins.in_force(audit)
  assigned = flow.assign(audit, Tally(pinned))
  tally = Tally(pinned + assigned)
  Allocation {
    pinned,
    assigned,
    tally,
    shortfall: audit.installations.sum(row => row.count) - tally.total,
  }
}

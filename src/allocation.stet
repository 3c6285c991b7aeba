// Which licenses cover which installations.
part proofs/reordering

import ./audit { Assignment, Audit, InstallationId, PurchaseId }
import ./certificate { Cut }
import ./flow
import ./pins
import ./rules {
  covered, goes_by_expiry, holding_pins, is_best, is_lawful, leaves_none_idle, total, used,
}
import ./spares { show_best_order }
import ./tally { Tally }

pub type Allocation {
  // The auditor's pins that hold.
  pub readonly pinned: List<Assignment>,
  // What the flow has added to those.
  pub readonly assigned: List<Assignment>,
  // The totals of both.
  pub readonly tally: Tally,
  // Shows why no more can be covered.
  pub readonly cut: Cut,
  // How many installations are left without a license.
  pub readonly shortfall: Int,
}
  claim @tally.total == total(@pinned + @assigned)
  claim every id: PurchaseId { @tally.used(id) == used(@pinned + @assigned, id) }
  claim every id: InstallationId { @tally.covered(id) == covered(@pinned + @assigned, id) }

pub fn allocate(audit: Audit) -> Allocation {
  claim result.pinned == holding_pins(audit)
  claim is_lawful(audit, result.pinned + result.assigned)
  claim is_best(audit, result.pinned, result.assigned)
  claim goes_by_expiry(audit, result.pinned, result.assigned)
  claim leaves_none_idle(audit, result.pinned, result.assigned)
  claim certificate.is_closed(audit, result.cut)
  claim result.shortfall
    == audit.installations.sum(row => row.count) - total(result.pinned + result.assigned)

  pinned = pins.in_force(audit)
  (assigned, cut, reach) = flow.assign(audit, Tally(pinned))
  assignments = pinned + assigned
  if not certificate.obeys_terms(audit, assignments) { panic("the flow broke a license's terms") }
  if not certificate.meets_limit(audit, pinned, assigned, cut) { panic("the flow isn't a maximum") }
  if not show_best_order(audit, pinned, assigned, reach) { panic("a license was used out of turn") }

  tally = Tally(assignments)
  Allocation {
    pinned,
    assigned,
    tally,
    cut,
    shortfall: audit.installations.sum(row => row.count) - tally.total,
  }
}

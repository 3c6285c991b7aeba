// Checks the flow's answer. The flow itself isn't proved, but whatever passes these checks is.
import ./audit { Assignment, Audit, InstallationId, PurchaseId, allows }
import ./pins
import ./rules { covered, is_best, is_lawful, total, used }
import ./tally { Tally }

// Installations that compete for licenses, and every purchase that allows one of them. At best
// those purchases are used up and all the other installations are covered, which limits any
// allocation.
pub data Cut { installations: Set<InstallationId>, purchases: Set<PurchaseId> }

pub fn obeys_terms(audit: Audit, assignments: [Assignment]) -> Bool {
  claim result == is_lawful(audit, assignments)

  tally = Tally(assignments)
  assignments.all(assignment => pins.objection(audit, assignment) is none)
    and audit.purchases.all(row => tally.used(row.id) <= row.count)
    and audit.installations.all(row => tally.covered(row.id) <= row.count)
}

// Returns true if the cut shows that nothing could cover more than `assigned` does.
pub fn meets_limit(audit: Audit, pinned: [Assignment], assigned: [Assignment], cut: Cut) -> Bool {
  claim if result { is_best(audit, pinned, assigned) and is_closed(audit, cut) }

  if not check_closed(audit, cut) { return false }
  tally = Tally(pinned)
  licenses = audit.purchases.sum(row => {
    if cut.purchases.has(row.id) { row.count - tally.used(row.id) } else { 0 }
  })

  others = audit.installations.sum(row => {
    if cut.installations.has(row.id) { 0 } else { row.count - tally.covered(row.id) }
  })

  prove licenses + others == limit(audit, pinned, cut)
  prove every other: List<Assignment> {
    if is_lawful(audit, pinned + other) { total(other) <= limit(audit, pinned, cut) }
  } by {
    nothing_passes_limit(audit, pinned, other, cut)
  }

  Tally(assigned).total == licenses + others
}

fn check_closed(audit: Audit, cut: Cut) -> Bool {
  claim result == is_closed(audit, cut)

  outside = audit.purchases.filter(row => not cut.purchases.has(row.id))
  audit.installations.all(installation => {
    not cut.installations.has(installation.id)
      or outside.all(purchase => purchase.objection(installation, audit.date) is not none)
  })
}

pub spec fn is_closed(audit: Audit, cut: Cut) -> Bool {
  every installation in audit.installations {
    every purchase in audit.purchases {
      if cut.installations.has(installation.id) and allows(purchase, installation, audit.date) {
        cut.purchases.has(purchase.id)
      }
    }
  }
}

spec fn limit(audit: Audit, pinned: [Assignment], cut: Cut) -> Int {
  audit.purchases.sum(row => if cut.purchases.has(row.id) {
    row.count - used(pinned, row.id)
  } else {
    0
  })
    + audit.installations.sum(row => if cut.installations.has(row.id) {
      0
    } else {
      row.count - covered(pinned, row.id)
    })
}

spec fn used_inside(assignments: [Assignment], cut: Cut, id: PurchaseId) -> Int {
  if cut.purchases.has(id) { used(assignments, id) } else { 0 }
}

spec fn covered_outside(assignments: [Assignment], cut: Cut, id: InstallationId) -> Int {
  if cut.installations.has(id) { 0 } else { covered(assignments, id) }
}

// How much of an allocation uses the cut's purchases or covers the installations outside it.
spec fn crossing(audit: Audit, assignments: [Assignment], cut: Cut) -> Int {
  audit.purchases.sum(row => used_inside(assignments, cut, row.id))
    + audit.installations.sum(row => covered_outside(assignments, cut, row.id))
}

proof fn nothing_passes_limit(audit: Audit, pinned: [Assignment], other: [Assignment], cut: Cut) {
  require is_closed(audit, cut), is_lawful(audit, pinned + other)
  claim total(other) <= limit(audit, pinned, cut)

  // Every assignment crosses the cut.
  everything_crosses(audit, other, cut)

  // No purchase can pass more than its pins have left it.
  prove every row in audit.purchases { used(other, row.id) <= row.count - used(pinned, row.id) }

  // The same goes for the installations.
  prove every row in audit.installations {
    covered(other, row.id) <= row.count - covered(pinned, row.id)
  }
}

proof fn everything_crosses(audit: Audit, assignments: [Assignment], cut: Cut) {
  require is_closed(audit, cut), every one in assignments { rules.is_allowed(audit, one) }
  claim total(assignments) <= crossing(audit, assignments, cut)

  if assignments.last() is some(last) {
    before = assignments[..assignments.size - 1]
    everything_crosses(audit, before, cut)
    prove last.count <= crossing(audit, [last], cut)
    crossing_adds_up(audit, before, [last], cut)
  }
}

proof fn crossing_adds_up(audit: Audit, a: [Assignment], b: [Assignment], cut: Cut) {
  claim crossing(audit, a + b, cut) == crossing(audit, a, cut) + crossing(audit, b, cut)

  // The purchases' side adds up row by row.
  sum_of_two(
    audit.purchases,
    row => used_inside(a, cut, row.id),
    row => used_inside(b, cut, row.id),
    row => used_inside(a + b, cut, row.id),
  )

  // The installations' side adds up in the same way.
  sum_of_two(
    audit.installations,
    row => covered_outside(a, cut, row.id),
    row => covered_outside(b, cut, row.id),
    row => covered_outside(a + b, cut, row.id),
  )
}

proof fn sum_of_two<T: Exact>(rows: [T], f: fn(T) -> Int, g: fn(T) -> Int, both: fn(T) -> Int) {
  require every row in rows { both(row) == f(row) + g(row) }
  claim rows.sum(both) == rows.sum(f) + rows.sum(g)
}

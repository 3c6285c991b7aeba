// What the spec asks of an allocation, in terms that only claims use.
import ./audit { Assignment, Audit, InstallationId, PurchaseId, allows }

pub spec fn total(assignments: [Assignment]) -> Int { assignments.sum(one => one.count) }

pub spec fn used(assignments: [Assignment], id: PurchaseId) -> Int {
  assignments.sum(one => if one.purchase == id { one.count } else { 0 })
}

pub spec fn covered(assignments: [Assignment], id: InstallationId) -> Int {
  assignments.sum(one => if one.installation == id { one.count } else { 0 })
}

pub spec fn between(
  assignments: [Assignment],
  purchase: PurchaseId,
  installation: InstallationId,
) -> Int {
  assignments.sum(one => if one.purchase == purchase and one.installation == installation {
    one.count
  } else {
    0
  })
}

// Both rows are in the audit, and the purchase's terms allow the installation on the audit date.
pub spec fn is_allowed(audit: Audit, assignment: Assignment) -> Bool {
  any purchase in audit.purchases {
    any installation in audit.installations {
      purchase.id == assignment.purchase
        and installation.id == assignment.installation
        and allows(purchase, installation, audit.date)
    }
  }
}

// Each license covers at most one installation, which its terms allow, and no installation has two.
pub spec fn is_lawful(audit: Audit, assignments: [Assignment]) -> Bool {
  (every assignment in assignments { is_allowed(audit, assignment) })
    and (every row in audit.purchases { used(assignments, row.id) <= row.count })
    and (every row in audit.installations { covered(assignments, row.id) <= row.count })
}

// No lawful way to assign the licenses that aren't pinned covers more.
pub spec fn is_best(audit: Audit, pinned: [Assignment], assigned: [Assignment]) -> Bool {
  every other: List<Assignment> {
    if is_lawful(audit, pinned + other) { total(other) <= total(assigned) }
  }
}

pub spec fn allowed_pins(audit: Audit) -> [Assignment] {
  audit.pins.filter(pin => is_allowed(audit, pin))
}

// The terms allow the pin, and neither of its rows has more pinned than its count.
pub spec fn pin_holds(audit: Audit, pin: Assignment) -> Bool {
  is_allowed(audit, pin)
    and (every row in audit.purchases {
      if row.id == pin.purchase { used(allowed_pins(audit), row.id) <= row.count }
    })
    and (every row in audit.installations {
      if row.id == pin.installation { covered(allowed_pins(audit), row.id) <= row.count }
    })
}

pub spec fn holding_pins(audit: Audit) -> [Assignment] {
  audit.pins.filter(pin => pin_holds(audit, pin))
}

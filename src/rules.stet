// What the spec asks of an allocation, in terms that only claims use.
import time { Date }
import ./audit { Assignment, Audit, InstallationId, PurchaseId, allows }

pub spec fn total(assignments: [Assignment]) -> Int { assignments.sum(one => one.count) }

pub spec fn used(assignments: [Assignment], id: PurchaseId) -> Int {
  assignments.sum(one => if one.purchase == id { one.count } else { 0 })
}

pub spec fn covered(assignments: [Assignment], id: InstallationId) -> Int {
  assignments.sum(one => if one.installation == id { one.count } else { 0 })
}

pub spec fn between(
  assignments: [Assignment],
  purchase: PurchaseId,
  installation: InstallationId,
) -> Int {
  assignments.sum(one => if one.purchase == purchase and one.installation == installation {
    one.count
  } else {
    0
  })
}

// Both rows are in the audit, and the purchase's terms allow the installation on the audit date.
pub spec fn is_allowed(audit: Audit, assignment: Assignment) -> Bool {
  any purchase in audit.purchases {
    any installation in audit.installations {
      purchase.id == assignment.purchase
        and installation.id == assignment.installation
        and allows(purchase, installation, audit.date)
    }
  }
}

// Each license covers at most one installation, which its terms allow, and no installation has two.
pub spec fn is_lawful(audit: Audit, assignments: [Assignment]) -> Bool {
  (every assignment in assignments { is_allowed(audit, assignment) })
    and (every row in audit.purchases { used(assignments, row.id) <= row.count })
    and (every row in audit.installations { covered(assignments, row.id) <= row.count })
}

// No lawful way to assign the licenses that aren't pinned covers more.
pub spec fn is_best(audit: Audit, pinned: [Assignment], assigned: [Assignment]) -> Bool {
  every other: List<Assignment> {
    if is_lawful(audit, pinned + other) { total(other) <= total(assigned) }
  }
}

// Compares two expiries. None means never, which is the latest.
pub spec fn is_later(a: Date?, b: Date?) -> Bool {
  b is some(sooner) and if a is some(later) { sooner < later } else { true }
}

// How many licenses are used of the purchases that last at least until this expiry.
pub spec fn used_through(audit: Audit, assignments: [Assignment], expiry: Date?) -> Int {
  audit.purchases.sum(row => if is_later(expiry, row.expires) {
    0
  } else {
    used(assignments, row.id)
  })
}

// By the end of each expiry's turn, as many are covered as the purchases so far could cover in any
// lawful way, apart from the pins.
pub spec fn goes_by_expiry(audit: Audit, pinned: [Assignment], assigned: [Assignment]) -> Bool {
  every expiry: Date? {
    every other: List<Assignment> {
      if is_lawful(audit, pinned + other) {
        used_through(audit, other, expiry) <= used_through(audit, assigned, expiry)
      }
    }
  }
}

// Unless it's pinned, no installation takes a license while one that lasts longer, and allows it,
// lies unused.
pub spec fn leaves_none_idle(audit: Audit, pinned: [Assignment], assigned: [Assignment]) -> Bool {
  every one in assigned {
    every taken in audit.purchases {
      every installation in audit.installations {
        every better in audit.purchases {
          if taken.id == one.purchase
              and installation.id == one.installation
              and is_later(better.expires, taken.expires)
              and allows(better, installation, audit.date) {
            used(pinned + assigned, better.id) == better.count
          }
        }
      }
    }
  }
}

pub spec fn allowed_pins(audit: Audit) -> [Assignment] {
  audit.pins.filter(pin => is_allowed(audit, pin))
}

// The terms allow the pin, and neither of its rows has more pinned than its count.
pub spec fn pin_holds(audit: Audit, pin: Assignment) -> Bool {
  is_allowed(audit, pin)
    and (every row in audit.purchases {
      if row.id == pin.purchase { used(allowed_pins(audit), row.id) <= row.count }
    })
    and (every row in audit.installations {
      if row.id == pin.installation { covered(allowed_pins(audit), row.id) <= row.count }
    })
}

pub spec fn holding_pins(audit: Audit) -> [Assignment] {
  audit.pins.filter(pin => pin_holds(audit, pin))
}

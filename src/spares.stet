// Checks that the licenses that last longest were used first. As with the flow, the turns
// themselves aren't proved, but whatever passes this check is.
part proofs/expiry

import time { Date }
import ./audit { Assignment, Audit, InstallationId, Lifetime, PurchaseId, allows, lifetime_of }
import ./rules {
  covered, goes_by_expiry, is_allowed, is_later, is_lawful, leaves_none_idle, used, used_through,
}
import ./tally { Tally }

// For each row, how long the best spare license that could reach it lasts. A license reaches its
// own purchase, the installations that that allows, the purchases that cover those, and so on. It
// could replace a license of any purchase that it reaches, so none of those may expire sooner.
pub data Spares {
  purchases: Map<PurchaseId, Lifetime> = Map(),
  installations: Map<InstallationId, Lifetime> = Map(),
}

// This is shorter than any lifetime.
const no_spare: Lifetime = i32.min_value()

fn Spares.at_purchase(self, id: PurchaseId) -> Lifetime { @purchases.get(id) else no_spare }

fn Spares.at_installation(self, id: InstallationId) -> Lifetime {
  @installations.get(id) else no_spare
}

// Returns true if the spares show that no turn could have covered more.
pub fn show_best_order(
  audit: Audit,
  pinned: [Assignment],
  assigned: [Assignment],
  spares: Spares,
) -> Bool {
  claim if result and is_lawful(audit, pinned + assigned) {
    goes_by_expiry(audit, pinned, assigned) and leaves_none_idle(audit, pinned, assigned)
  }

  if not check_rows(audit, pinned + assigned, spares)
      or not assigned.all(
        one => spares.at_installation(one.installation) <= spares.at_purchase(one.purchase)
      )
      or not check_terms(audit, spares) {
    return false
  }

  prove if is_lawful(audit, pinned + assigned) { goes_by_expiry(audit, pinned, assigned) } by {
    no_turn_covers_more(audit, pinned, assigned, spares)
  }

  true
}

// Each unused license is a spare, and no spare reaches a purchase that expires sooner or a row
// that's short.
spec fn fit_rows(audit: Audit, assignments: [Assignment], spares: Spares) -> Bool {
  (every row in audit.purchases {
    spares.at_purchase(row.id) == row.lifetime()
      or (spares.at_purchase(row.id) < row.lifetime() and used(assignments, row.id) == row.count)
  })
    and (every row in audit.installations {
      spares.at_installation(row.id) == no_spare or covered(assignments, row.id) == row.count
    })
}

fn check_rows(audit: Audit, assignments: [Assignment], spares: Spares) -> Bool {
  claim result == fit_rows(audit, assignments, spares)

  tally = Tally(assignments)
  audit.purchases.all(row => {
    spare = spares.at_purchase(row.id)
    spare == row.lifetime() or (spare < row.lifetime() and tally.used(row.id) == row.count)
  })
    and audit.installations.all(row => {
      spares.at_installation(row.id) == no_spare or tally.covered(row.id) == row.count
    })
}

// A spare that reaches a purchase also reaches each installation that the purchase allows.
spec fn follow_terms(audit: Audit, spares: Spares) -> Bool {
  every installation in audit.installations {
    every purchase in audit.purchases {
      if allows(purchase, installation, audit.date) {
        spares.at_purchase(purchase.id) <= spares.at_installation(installation.id)
      }
    }
  }
}

fn check_terms(audit: Audit, spares: Spares) -> Bool {
  claim if result { follow_terms(audit, spares) }

  // Comparing every pair of rows would slow each edit by half.
  by_product = audit.purchases
    .map(row => (row, spares.at_purchase(row.id)))
    .group_by(((row, _)) => row.product.key)
  audit.installations.all(installation => {
    purchases = by_product.get(installation.product.key) else return true
    best = spares.at_installation(installation.id)
    purchases.all(
      ((purchase, spare)) => spare <= best
        or purchase.objection(installation, audit.date) is not none
    )
  })
}

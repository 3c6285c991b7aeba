// Why an allocation whose spares pass the check has used the licenses that last longest first.
part of spares

spec fn pass_check(
  audit: Audit,
  pinned: [Assignment],
  assigned: [Assignment],
  spares: Spares,
) -> Bool {
  is_lawful(audit, pinned + assigned)
    and fit_rows(audit, pinned + assigned, spares)
    and follow_terms(audit, spares)
    and every one in assigned {
      spares.at_installation(one.installation) <= spares.at_purchase(one.purchase)
    }
}

proof fn no_turn_covers_more(
  audit: Audit,
  pinned: [Assignment],
  assigned: [Assignment],
  spares: Spares,
) {
  require pass_check(audit, pinned, assigned, spares)
  claim goes_by_expiry(audit, pinned, assigned)

  prove every expiry: Date? {
    every other: List<Assignment> {
      if is_lawful(audit, pinned + other) {
        used_through(audit, other, expiry) <= used_through(audit, assigned, expiry)
      }
    }
  } by {
    turn_covers_most(audit, pinned, assigned, spares, other, expiry)
  }
}

// How many licenses come from the purchases that a spare of this lifetime or more reaches.
spec fn given(audit: Audit, assignments: [Assignment], spares: Spares, lifetime: Lifetime) -> Int {
  audit.purchases.sum(row => if spares.at_purchase(row.id) >= lifetime {
    used(assignments, row.id)
  } else {
    0
  })
}

// How many go to the installations that one reaches.
spec fn received(
  audit: Audit,
  assignments: [Assignment],
  spares: Spares,
  lifetime: Lifetime,
) -> Int {
  audit.installations.sum(row => if spares.at_installation(row.id) >= lifetime {
    covered(assignments, row.id)
  } else {
    0
  })
}

proof fn turn_covers_most(
  audit: Audit,
  pinned: [Assignment],
  assigned: [Assignment],
  spares: Spares,
  other: [Assignment],
  expiry: Date?,
) {
  require pass_check(audit, pinned, assigned, spares), is_lawful(audit, pinned + other)
  claim used_through(audit, other, expiry) <= used_through(audit, assigned, expiry)

  lifetime = lifetime_of(expiry)

  // The purchases that last long enough, but that no such spare reaches, are used up already.
  prove every row in audit.purchases {
    if spares.at_purchase(row.id) < lifetime <= row.lifetime() {
      used(other, row.id) <= used(assigned, row.id)
    }
  }

  prove used_through(audit, other, expiry) - given(audit, other, spares, lifetime)
    <= used_through(audit, assigned, expiry) - given(audit, assigned, spares, lifetime)

  // The rest only allow installations that such a spare reaches.
  totals_by_assignment(audit, other, spares, lifetime)
  totals_by_assignment(audit, assigned, spares, lifetime)
  prove every one in other {
    spares.at_purchase(one.purchase) <= spares.at_installation(one.installation)
  }

  // Those are covered in full already, and by no other purchases.
  prove every row in audit.installations {
    if spares.at_installation(row.id) >= lifetime {
      covered(other, row.id) <= covered(assigned, row.id)
    }
  }

  // So no other allocation gives them more than the rest already do.
  prove received(audit, other, spares, lifetime) <= received(audit, assigned, spares, lifetime)
  prove received(audit, assigned, spares, lifetime) <= given(audit, assigned, spares, lifetime)
}

proof fn totals_by_assignment(
  audit: Audit,
  assignments: [Assignment],
  spares: Spares,
  lifetime: Lifetime,
) {
  require every one in assignments { is_allowed(audit, one) }
  claim given(audit, assignments, spares, lifetime)
    == assignments.sum(one => if spares.at_purchase(one.purchase) >= lifetime {
      one.count
    } else {
      0
    })

  claim received(audit, assignments, spares, lifetime)
    == assignments.sum(one => if spares.at_installation(one.installation) >= lifetime {
      one.count
    } else {
      0
    })

  if assignments.last() is some(last) {
    before = assignments[..assignments.size - 1]
    totals_by_assignment(audit, before, spares, lifetime)
    prove given(audit, [last], spares, lifetime)
      == if spares.at_purchase(last.purchase) >= lifetime { last.count } else { 0 }
    prove received(audit, [last], spares, lifetime)
      == if spares.at_installation(last.installation) >= lifetime { last.count } else { 0 }
    prove given(audit, assignments, spares, lifetime)
      == given(audit, before, spares, lifetime) + given(audit, [last], spares, lifetime)
    prove received(audit, assignments, spares, lifetime)
      == received(audit, before, spares, lifetime) + received(audit, [last], spares, lifetime)
  }
}

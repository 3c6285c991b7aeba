import ./allocation { allocate }
import ./model { World }
import ./samples { audit_of, bought, installed, pin }

fn described(audit: Audit) -> List<Text> {
  groups(audit, allocate(audit)).map(group => {
    members = group.installations.map(id => id.label()) + group.purchases.map(id => id.label())
    "{members.join(" ")}: {group.needed} for {group.available}"
  })
}

test "a row that's fully covered is in the group if it holds licenses that a short one could use" {
  audit = audit_of(
    [bought(5, "Std, Ent"), bought(3, "Web, Std"), bought(9, "Dev")],
    [installed(3, "Web"), installed(2, "Std"), installed(6, "Ent"), installed(1, "Dev")],
  )
  expect described(audit) == ["I1 I2 I3 P1 P2: 11 for 8"]
}

test "a row with licenses of its own isn't a rival" {
  audit = audit_of([bought(2), bought(4, "Std")], [installed(4, "Std"), installed(3, "Ent")])
  expect described(audit) == ["I2 P1: 3 for 2"]
}

test "shortages that share no license are separate, even if a pinned purchase allows both" {
  audit = audit_of(
    [bought(1, "Std"), bought(2)],
    [installed(4, "Std"), installed(3, "Ent")],
    [pin(2, 1, 2)],
  )
  expect described(audit) == ["I1 P1: 2 for 1", "I2: 3 for 0"]
}

test "the check refuses groups that leave out a shortage, misplace one or have none" {
  audit = audit_of(
    [bought(1, "Std"), bought(1, "Ent"), bought(1, "Web")],
    [installed(2, "Std"), installed(3, "Ent"), installed(1, "Web")],
  )
  allocation = allocate(audit)
  right = groups(audit, allocation)
  expect check_totals(audit, allocation, right, positions(right))

  wrong: List<Group> = each(
    [right[0]],
    [Group { ..right[0], needed: 3 }, Group { ..right[1], needed: 2 }],
    right + [Group { installations: [InstallationId(3)], needed: 1, available: 1 }],
  )
  expect not check_totals(audit, allocation, wrong, positions(wrong))
}

test "the groups explain the model's shortfall" (drawn: World) {
  world = drawn.each_density()
  audit = world.to_audit()
  found = groups(audit, allocate(audit))
  rest = world.after_pins()
  shortfall = world.least_shortfall()
  expect found.sum(group => group.shortfall()) == shortfall

  for group in found {
    members = group.installations.map(id => rest.installations[Int(id) - 1])
    expect group.needed == members.sum(row => row.count)
    expect group.available == group.purchases.sum(id => rest.purchases[Int(id) - 1].count)

    // With every other installation gone, the group would be just as short.
    expect World { ..rest, installations: members }.least_shortfall() == group.shortfall() > 0
    for p, purchase in rest.purchases {
      could_help = purchase.count > 0 and members.any(row => purchase.fits(row))
      expect group.purchases.has(PurchaseId(u32(p + 1))) == could_help
    }
  }

  // A row is in a group exactly if uninstalling one of its copies would lower the shortfall.
  for i, row in rest.installations {
    var fewer = copy rest
    if row.count > 0 { fewer.installations[i].count -= 1 }
    memberships = found.count(group => group.installations.has(InstallationId(u32(i + 1))))
    expect memberships == shortfall - fewer.least_shortfall()
  }
}

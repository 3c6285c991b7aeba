import ./audit { max_count }
import ./model { World }
import ./samples { audit_of, bought, installed, pin }

fn pairs(assignments: [Assignment]) -> List<Text> {
  assignments.map(each_one => {
    "{each_one.purchase.label()}>{each_one.installation.label()}x{each_one.count}"
  })
}

test "a flexible license moves aside for an installation that nothing else can cover" {
  allocation = allocate(
    audit_of([bought(5, "Std, Ent"), bought(5, "Std")], [installed(5, "Std"), installed(5, "Ent")])
  )
  expect pairs(allocation.assigned) == ["P2>I1x5", "P1>I2x5"] and allocation.shortfall == 0
}

test "licenses move along a whole chain" {
  allocation = allocate(
    audit_of(
      [bought(1, "A, B"), bought(1, "B, C"), bought(1, "C, D"), bought(1, "D")],
      [installed(1, "D"), installed(1, "C"), installed(1, "B"), installed(1, "A")],
    )
  )
  expect allocation.shortfall == 0
}

test "spare licenses on other terms don't hide a shortfall" {
  expect allocate(audit_of([bought(99, "Std"), bought(2, "Ent")], [installed(5, "Ent")])).shortfall
    == 3
}

test "an audit may lack either kind of row" {
  expect allocate(audit_of([], [])).shortfall == 0
  expect allocate(audit_of([bought(3)], [])).shortfall == 0
  expect allocate(audit_of([], [installed(3)])).shortfall == 3
}

test "totals can pass 32 bits" {
  huge = audit_of(List.filled(5, bought(max_count)), List.filled(11, installed(max_count)))
  expect allocate(huge).shortfall == 6 * max_count
}

test "a pin stands even if it costs coverage, and the rest is arranged around it" {
  allocation = allocate(
    audit_of(
      [bought(5, "Std, Ent"), bought(5, "Std")],
      [installed(5, "Std"), installed(5, "Ent")],
      [pin(1, 1, 2)],
    )
  )
  expect pairs(allocation.pinned) == ["P1>I1x2"]
  expect pairs(allocation.assigned) == ["P2>I1x3", "P1>I2x3"] and allocation.shortfall == 2
}

test "a pin can't make an expired license count" {
  expired = audit_of([bought(5, expires: "2027-01-06")], [installed(5)], [pin(1, 1, 5)])
  expect allocate(expired).shortfall == 5
}

test "it covers as many as the model can, and breaks no terms" (drawn: World) {
  world = drawn.each_density()
  allocation = allocate(world.to_audit())
  var licenses = world.purchases.map(row => Int(row.count))
  var uncovered = world.installations.map(row => Int(row.count))
  for assignment in allocation.pinned + allocation.assigned {
    (p, i) = (Int(assignment.purchase) - 1, Int(assignment.installation) - 1)
    expect world.purchases[p].fits(world.installations[i])
    licenses[p] -= assignment.count
    uncovered[i] -= assignment.count
  }

  expect (licenses + uncovered).all(left => left >= 0)
  expect allocation.shortfall == uncovered.sum()
  expect allocation.shortfall == world.least_shortfall()
}

test "reordering the rows doesn't even change the allocation" (
  drawn: World,
  swaps: List<(u8, u8)>,
) {
  original = drawn.each_density().to_audit()
  var moved = copy original
  (purchases, installations) = (moved.purchases.size, moved.installations.size)
  for (a, b) in swaps {
    if purchases > 0 { moved.swap_purchases(a % purchases, b % purchases) }
    if installations > 0 {
      moved.swap_installations(a % installations, b % installations)
    }
  }

  expect allocate(moved) == allocate(original)
}

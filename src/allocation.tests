import random
import ./audit { Installation, Purchase, max_count }
import ./model { World }
import ./samples { audit_of, bought, day, installed, pin }

fn pairs(assignments: [Assignment]) -> List<Text> {
  assignments.map(each_one => {
    "{each_one.purchase.label()}>{each_one.installation.label()}x{each_one.count}"
  })
}

test "a flexible license moves aside for an installation that nothing else can cover" {
  allocation = allocate(
    audit_of([bought(5, "Std, Ent"), bought(5, "Std")], [installed(5, "Std"), installed(5, "Ent")])
  )
  expect pairs(allocation.assigned) == ["P2>I1x5", "P1>I2x5"] and allocation.shortfall == 0
}

test "licenses move along a whole chain" {
  allocation = allocate(
    audit_of(
      [bought(1, "A, B"), bought(1, "B, C"), bought(1, "C, D"), bought(1, "D")],
      [installed(1, "D"), installed(1, "C"), installed(1, "B"), installed(1, "A")],
    )
  )
  expect allocation.shortfall == 0
}

test "spare licenses on other terms don't hide a shortfall" {
  expect allocate(audit_of([bought(99, "Std"), bought(2, "Ent")], [installed(5, "Ent")])).shortfall
    == 3
}

test "an audit may lack either kind of row" {
  expect allocate(audit_of([], [])).shortfall == 0
  expect allocate(audit_of([bought(3)], [])).shortfall == 0
  expect allocate(audit_of([], [installed(3)])).shortfall == 3
}

test "totals can pass 32 bits" {
  huge = audit_of(List.filled(5, bought(max_count)), List.filled(11, installed(max_count)))
  expect allocate(huge).shortfall == 6 * max_count
}

test "a pin stands even if it costs coverage, and the rest is arranged around it" {
  allocation = allocate(
    audit_of(
      [bought(5, "Std, Ent"), bought(5, "Std")],
      [installed(5, "Std"), installed(5, "Ent")],
      [pin(1, 1, 2)],
    )
  )
  expect pairs(allocation.pinned) == ["P1>I1x2"]
  expect pairs(allocation.assigned) == ["P2>I1x3", "P1>I2x3"] and allocation.shortfall == 2
}

test "a pin can't make an expired license count" {
  expired = audit_of([bought(5, expires: "2027-01-06")], [installed(5)], [pin(1, 1, 5)])
  expect allocate(expired).shortfall == 5
}

fn used_figures(audit: Audit) -> List<Int> {
  tally = allocate(audit).tally
  audit.purchases.sorted_by(row => row.id).map(row => tally.used(row.id))
}

test "licenses that never expire make room for each other before a subscription is used" {
  audit = audit_of(
    [bought(20, expires: "2027-06-30"), bought(10, "Standard, Enterprise"), bought(10, "Standard")],
    [installed(10, "Standard"), installed(10, "Enterprise")],
  )
  expect pairs(allocate(audit).assigned) == ["P3>I1x10", "P2>I2x10"]
}

test "a license that lasts longer still only covers what it allows" {
  audit = audit_of(
    [bought(100, expires: "2027-03-31"), bought(80, subsidiaries: "본사")],
    [installed(30), installed(50, subsidiary: "한빛모바일")],
  )
  expect pairs(allocate(audit).assigned) == ["P2>I1x30", "P1>I2x50"]
}

test "purchases with the same expiry share a turn, in any order of the rows" {
  var audit = audit_of(
    [bought(50, expires: "2027-12-31"), bought(50, expires: "2027-12-31"), bought(30)],
    [installed(100)],
  )
  before = used_figures(audit)
  expect before[0] + before[1] == 70 and before[2] == 30
  audit.swap_purchases(0, 1)
  expect used_figures(audit) == before
}

test "only the expiry decides the order, however near or far it is" {
  (sooner, later) =
    each(("2027-01-07", "2027-01-08"), ("2027-12-31", "2028-01-01"), ("9999-12-31", ""))
  first = bought(5, starts: each("", "2020-01-01", "2027-01-07"), expires: sooner)
  second = bought(5, starts: each("", "2020-01-01", "2027-01-07"), expires: later)
  expect used_figures(audit_of([first, second], [installed(7)])) == [2, 5]
  expect used_figures(audit_of([second, first], [installed(7)])) == [5, 2]
}

test "a pin stands even if a license that lasts longer lies unused" {
  audit =
    audit_of([bought(100, expires: "2027-03-31"), bought(80)], [installed(120)], [pin(1, 1, 70)])
  expect used_figures(audit) == [70, 50]
}

test "a subscription is freed along a whole chain" {
  audit = audit_of(
    [bought(9, "A", expires: "2027-03-31"), bought(9, "A, B"), bought(9, "B, C"), bought(5, "C")],
    [installed(9, "A"), installed(9, "B"), installed(9, "C")],
  )
  expect used_figures(audit) == [4, 9, 9, 5]
}

// These audits are too large for the model, and have far more turns and longer paths.
test "each turn covers as many as it would if there were no later ones" (seed: u64) {
  var rng = random.new(seed), purchases = List<Purchase>(), installations = List<Installation>()
  (width, most) = (1 + rng.below(8), 2 + rng.below(20))
  for release in 1..=30 {
    oldest = 1 + rng.below(30)
    purchases.push(Purchase {
      ..bought(rng.below(most), releases: "{oldest}..{oldest + rng.below(width)}"),
      expires: if rng.below(8) == 0 { none } else { day("2027-12-20").plus_days(rng.below(20)) },
    })

    installations.push(installed(rng.below(8), release: "{release}"))
  }

  audit = audit_of(purchases, installations)
  tally = allocate(audit).tally
  for turn in purchases {
    so_far = audit.purchases.filter(row => {
      row.expires is none or (row.expires is some(a) and turn.expires is some(b) and a >= b)
    })

    alone = audit_of(so_far.map(row => Purchase { ..row, expires: none }), installations)
    expect so_far.sum(row => tally.used(row.id)) == allocate(alone).tally.total
  }
}

test "it covers as many as the model can, and breaks no terms" (drawn: World) {
  world = drawn.each_density()
  allocation = allocate(world.to_audit())
  var licenses = world.purchases.map(row => Int(row.count))
  var uncovered = world.installations.map(row => Int(row.count))
  for assignment in allocation.pinned + allocation.assigned {
    (p, i) = (Int(assignment.purchase) - 1, Int(assignment.installation) - 1)
    expect world.purchases[p].fits(world.installations[i])
    licenses[p] -= assignment.count
    uncovered[i] -= assignment.count
  }

  expect (licenses + uncovered).all(left => left >= 0)
  expect allocation.shortfall == uncovered.sum()
  expect allocation.shortfall == world.least_shortfall()
  expect world.outcomes_by_turns().has(licenses)
}

test "reordering the rows doesn't even change the allocation" (
  drawn: World,
  swaps: List<(u8, u8)>,
) {
  original = drawn.each_density().to_audit()
  var moved = copy original
  (purchases, installations) = (moved.purchases.size, moved.installations.size)
  for (a, b) in swaps {
    if purchases > 0 { moved.swap_purchases(a % purchases, b % purchases) }
    if installations > 0 {
      moved.swap_installations(a % installations, b % installations)
    }
  }

  expect allocate(moved) == allocate(original)
}

import ./samples { audit_of, bought, day, installed, pin }

test "a pin is suspended while its license has expired" {
  var pinned = audit_of([bought(5, expires: "2027-01-07")], [installed(5)], [pin(1, 1, 5)])
  expect in_force(pinned) == [pin(1, 1, 5)] and suspended(pinned).is_empty()
  pinned.date = day("2027-01-08")
  expect in_force(pinned).is_empty()
  expect suspended(pinned).map(it => it.fault) == [:not_allowed(:expired(day("2027-01-07")))]
}

test "pins that overdraw a row are all suspended, and other rows' pins hold" {
  pinned = audit_of(
    [bought(3), bought(9), bought(9)],
    [installed(5), installed(5), installed(1)],
    [pin(1, 1, 2), pin(1, 2, 2), pin(2, 3, 2), pin(3, 1, 1)],
  )
  expect in_force(pinned) == [pin(3, 1, 1)]
  expect suspended(pinned).map(it => it.fault)
    == [:too_few_licenses, :too_few_licenses, :too_few_installations]
}

test "a pin that the terms rule out doesn't crowd out one that they allow" {
  pinned = audit_of(
    [bought(3, "Std")],
    [installed(3, "Ent"), installed(3, "Std")],
    [pin(1, 1, 3), pin(1, 2, 3)],
  )
  expect in_force(pinned) == [pin(1, 2, 3)]
}

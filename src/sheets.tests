import ./model { World }
import ./names { Name }
import ./samples { audit_of, bought, installed, pin, pinned_sample, with_saved_pins }

fn lines(sheet: Sheet) -> List<Text> {
  sheet.tabulate(Coverage(pinned_sample(i2_count: 6))).rows.map(row => row.cells.join("|"))
}

test "installations show what's covered and what's short" {
  expect lines(:installations) == ["I1|DB|Std|2019|본사|4|4|0|", "I2|DB|Ent|2016|모바일|6|3|3|G1"]
}

test "purchases show what's used" {
  expect lines(:purchases) == [
    "P1||DB|Std, Ent|..2019|*|||5|5|0|valid",
    "P2||DB|Std|*|*|||4|2|2|valid",
    "P3||DB|*|*|*||2026-12-31|9|0|9|expired",
  ]
}

test "a purchase is valid from its first day through its last, if its terms are clear" {
  purchases = [
    bought(1, starts: "2027-01-07", expires: "2027-01-07"),
    bought(1, starts: "2027-01-08"),
    bought(1, expires: "2027-01-06"),
    bought(1, starts: "2027-01-08", expires: "2027-01-06"),
    bought(1, releases: "2019 이하"),
  ]

  rows = Sheet.purchases.tabulate(Coverage(audit_of(purchases, []))).rows
  expect rows.map(row => row.cells[Int(PurchaseColumn.status)])
    == ["valid", "not started", "expired", "not started", "unclear terms"]
  expect rows.map(row => row.tone) == [:plain, :inactive, :inactive, :inactive, :warning]
}

test "the allocation shows each link, and why a pin is suspended" {
  expect lines(:allocation) == [
    "I1|DB Std 2019 at 본사|P1||2|2|",
    "I1|DB Std 2019 at 본사|P2||2|0|",
    "I2|DB Ent 2016 at 모바일|P1||3|0|",
    "I2|DB Ent 2016 at 모바일|P3||0|1|Pin suspended: it expired on 2026-12-31",
  ]
}

test "a purchase is shown with its own reference and all of its terms" {
  terms = bought(3, "Std", "2016..2019", "본사", starts: "2026-01-02", expires: "2028-03-04")
  purchases = [bought(1, product: "OS"), Purchase { ..terms, reference: Name("PO-7") }]
  coverage = Coverage(audit_of(purchases, [installed(2)]))
  expect Sheet.purchases.tabulate(coverage).rows[1].cells.join("|")
    == "P2|PO-7|DB|Std|2016..2019|본사|2026-01-02|2028-03-04|3|2|1|valid"
  expect Sheet.allocation.tabulate(coverage).rows[0].cells.join("|")
    == "I1|DB Std 2019 at 본사|P2|PO-7|2|0|"
}

test "two pins between the same rows add up" {
  audit = with_saved_pins(audit_of([bought(9)], [installed(7)]), [pin(1, 1, 2), pin(1, 1, 3)])
  expect Sheet.allocation.tabulate(Coverage(audit)).rows.map(row => row.cells.join("|"))
    == ["I1|DB Std 2019 at 본사|P1||7|5|"]
}

fn column_total(table: Table, column: Int) -> Int {
  table.rows.sum(row => row.cells[column].to_int() else panic("it's a number"))
}

test "the tables agree with each other and with the model" (drawn: World) {
  world = drawn.each_density()
  coverage = Coverage(world.to_audit())
  installations = Sheet.installations.tabulate(coverage)
  shortfall = world.least_shortfall()
  covered = world.installations.sum(row => row.count) - shortfall
  expect column_total(installations, Int(InstallationColumn.short)) == shortfall
  expect column_total(installations, Int(InstallationColumn.covered)) == covered
  expect column_total(Sheet.purchases.tabulate(coverage), Int(PurchaseColumn.used)) == covered
  expect column_total(Sheet.allocation.tabulate(coverage), Int(LinkColumn.licenses)) == covered
  expect coverage.cost_of_pins == shortfall - World { ..world, pins: [] }.least_shortfall()
}

import ./samples { audit_of, bought, installed, pin }

test "the evidence has the totals, the allocation, the groups and what they follow from" {
  coverage = Coverage(
    audit_of(
      [bought(5, "Std, Ent", "..2019"), bought(4, "Std"), bought(9, expires: "2026-12-31")],
      [installed(4, "Std"), installed(1200, "Ent", "2016", "모바일")],
      [pin(1, 1, 2), pin(3, 2, 1)],
    )
  )

  text = to_csv(coverage)
  expect text.starts_with("\u{feff}")
  expect csv.rows(text, ',').map(row => row.join("|")).join("\n") == """
    Software license coverage
    Audit date|2027-01-07
    Installed|1204
    Covered|7
    Short|1197
    Short because of pins|2
    Suspended pins|1
    Allocation
    ID|Installation|From|Reference|Licenses|Pinned|Note
    I1|DB Std 2019 at 본사|P1||2|2|
    I1|DB Std 2019 at 본사|P2||2|0|
    I2|DB Ent 2016 at 모바일|P1||3|0|
    I2|DB Ent 2016 at 모바일|P3||0|1|Pin suspended: it expired on 2026-12-31
    Shortage groups (not counting what's pinned)
    Group|Needed|Available|Short|Installations|Purchases
    G1|1200|3|1197|I2|P1
    Installations
    ID|Product|Edition|Release|Subsidiary|Count|Covered|Short|Group
    I1|DB|Std|2019|본사|4|4|0|
    I2|DB|Ent|2016|모바일|1200|3|1197|G1
    Purchases
    ID|Reference|Product|Editions|Releases|Subsidiaries|Starts|Expires|Count|Used|Unused|Status
    P1||DB|Std, Ent|'..2019|*|||5|5|0|valid
    P2||DB|Std|*|*|||4|2|2|valid
    P3||DB|*|*|*||2026-12-31|9|0|9|expired
    """
}

test "a spreadsheet can't run a name or change a release" {
  text = to_csv(Coverage(audit_of([], [installed(1, release: "8.10", product: "=1+1")])))
  expect text.contains("'=1+1") and text.contains("'8.10")
}

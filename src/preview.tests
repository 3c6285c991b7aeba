import ./samples { pin, purchase_file, scan_file, telecom }

fn texts(lines: [Line]) -> List<Text> { lines.map(line => line.text) }

fn Preview.after(self) -> Coverage { Coverage(@audit else panic("the file is refused")) }

fn telecom_with_purchases(lines: [Str]) -> Preview {
  of_purchases(Coverage(telecom()), purchase_file(lines))
}

test "a scan replaces the counts of the pairs that it speaks for, and keeps every pin" {
  var audit = telecom()
  audit.set_pin(pin(2, 1, 40))
  audit.set_pin(pin(1, 3, 24))
  shown = of_scan(
    Coverage(audit),
    scan_file([
      "SQL Server,Standard,2019,본사,30",
      "SQL Server,Enterprise,2022,본사,24",
      "SQL Server,Standard,2019,본사,20",
      `한컴 오피스,,2022,본사,"1,200"`,
    ]),
  )
  expect texts(shown.summary)
    == ["Shortfall: 18 → 80", "Suspended pins: 0 → 1", "Rows: 3 changed, 1 added"]
  expect texts(shown.details) == [
    "I1 SQL Server Standard 2019 at 본사: 45 → 50",
    "I3 SQL Server Enterprise 2019 at 본사: 24 → 0",
    "I8 한컴오피스 2022 at 본사: 1,100 → 1,200",
    "I12 SQL Server Enterprise 2022 at 본사: added with 24",
  ]
  after = shown.after()
  expect after.audit.pins == audit.pins and after.allocation.pinned == [pin(2, 1, 40)]

  restored = of_scan(after, scan_file([
    "SQL Server,Standard,2019,본사,45",
    "SQL Server,Enterprise,2019,본사,24",
  ]))
  expect restored.summary[1].text == "Suspended pins: 1 → 0"
}

test "a purchase list renews one purchase and adds two" {
  shown = telecom_with_purchases([
    "PO-2023-208,SQL Server,Enterprise,'..2022,한빛미디어,,2027.12.31,20",
    "PO-2027-001,Oracle Database,Enterprise,19c,본사,,,4",
    "PO-2027-001,Oracle Database,Standard,19c,본사,,,10",
  ])
  expect texts(shown.summary)
    == ["Shortfall: 18 → 2", "Suspended pins: 0 → 0", "Rows: 1 changed, 2 added"]
  expect texts(shown.details).join("\n") == """
    P3 PO-2023-208 SQL Server (Enterprise): still 20
      Expires: 2026-12-31 → 2027-12-31
    P9 PO-2027-001 Oracle Database (Enterprise): added with 4
      Releases: 19c; Subsidiaries: 본사; Starts: blank; Expires: blank
    P10 PO-2027-001 Oracle Database (Standard): added with 10
      Releases: 19c; Subsidiaries: 본사; Starts: blank; Expires: blank
    """
  expect shown.after().unmatched.map((id, _) => id.label()) == ["P10"]
}

test "each term that changes is given with its old value" {
  shown = telecom_with_purchases(["PO-2025-142,한컴오피스,*,2020~2024,*,,2029-01-01,1400"])
  expect texts(shown.details).join("\n") == """
    P6 PO-2025-142 한컴오피스 (*): 1,500 → 1,400
      Releases: ..2024 → 2020..2024
      Subsidiaries: 본사, 한빛모바일 → *
      Starts: 2025-03-01 → blank
      Expires: 2028-02-29 → 2029-01-01
    """
}

test "editions match in any order" {
  shown = telecom_with_purchases([`PO-2021-114,SQL Server,"enterprise, Standard",..2019,*,,,45`])
  expect texts(shown.details) == ["P1 PO-2021-114 SQL Server (Standard, Enterprise): 40 → 45"]
  expect shown.summary[0].text == "Shortfall: 18 → 13"
}

test "other editions make another purchase, and the old one drops to 0" {
  after = telecom_with_purchases(["PO-2021-114,SQL Server,Enterprise,..2019,*,,,45"]).after()
  expect after.audit.purchases.map(row => row.count) == [0, 60, 20, 120, 200, 1500, 300, 8, 45]
  expect after.allocation.shortfall == 16
}

test "an unclear installation is pointed out" {
  shown = of_scan(Coverage(telecom()), scan_file([`macOS,,Big Sur,"Hanbit Co., Ltd.",5`]))
  expect texts(shown.details) == ["I12 macOS Big Sur at Hanbit Co., Ltd.: added with 5 (unclear)"]
}

test "of several rows that match, the lowest id takes the count" {
  var audit = telecom()
  audit.insert_installation(0, Installation { ..audit.installations[0], count: 5 })
  shown = of_scan(
    Coverage(audit),
    scan_file(["SQL Server,Standard,2019,본사,60", "SQL Server,Enterprise,2019,본사,24"]),
  )
  expect texts(shown.details) == [
    "I12 SQL Server Standard 2019 at 본사: 5 → 0",
    "I1 SQL Server Standard 2019 at 본사: 45 → 60",
  ]
  expect shown.after().allocation.shortfall == 33
}

test "a refused file has its problems, and no audit to apply" {
  shown = telecom_with_purchases(["PO,DB,*,*,*,,,1", "PO,,*,*,*,,,1"])
  expect shown.audit is none
  expect texts(shown.summary + shown.details)
    == ["The file is refused, since it has 1 problem.", "Row 3 (Product): It can't be blank."]
}

// Short ways for tests to write audits.
import time { Date }
import ./audit { Assignment, Audit, Count, Installation, InstallationId, Purchase, PurchaseId }
import ./names { Name, NameTerm }
import ./releases { Release, ReleaseTerm }

pub fn day(text: Str) -> Date { Date.read(text) else panic("{text} isn't a date") }

pub fn bought(
  count: Count,
  editions: Str = "*",
  releases: Str = "*",
  subsidiaries: Str = "*",
  product: Str = "DB",
  starts: Str = "",
  expires: Str = "",
) -> Purchase {
  Purchase {
    id: PurchaseId(0),
    reference: Name(""),
    product: Name(product),
    editions: NameTerm.read(editions) else panic("bad editions"),
    releases: ReleaseTerm.read(releases) else panic("bad releases"),
    subsidiaries: NameTerm.read(subsidiaries) else panic("bad subsidiaries"),
    starts: if starts.is_empty() { none } else { day(starts) },
    expires: if expires.is_empty() { none } else { day(expires) },
    count,
  }
}

pub fn installed(
  count: Count,
  edition: Str = "Std",
  release: Str = "2019",
  subsidiary: Str = "본사",
  product: Str = "DB",
) -> Installation {
  Installation {
    id: InstallationId(0),
    product: Name(product),
    edition: Name(edition),
    release: Release.read(release) else panic("bad release"),
    subsidiary: Name(subsidiary),
    count,
  }
}

pub fn pin(purchase: u32, installation: u32, count: Count) -> Assignment {
  Assignment { purchase: PurchaseId(purchase), installation: InstallationId(installation), count }
}

// The rows get the ids 1, 2 and so on, and the audit date is 2027-01-07.
pub fn audit_of(
  purchases: [Purchase],
  installations: [Installation],
  pins: [Assignment] = [],
) -> Audit {
  var built = Audit(day("2027-01-07"))
  for at, row in purchases { built.insert_purchase(at, row) }
  for at, row in installations { built.insert_installation(at, row) }
  for pinned in pins { built.set_pin(pinned) }
  built
}

// Gives an audit that has no pins these ones, as a file would, with any repeats or counts of 0.
pub fn with_saved_pins(unpinned: Audit, pins: [Assignment]) -> Audit {
  saved = pins.map(one => {
    "\{\"purchase\": {one.purchase}, \"installation\": {one.installation}, \"count\": {one.count}}"
  })

  Audit.from_saved(unpinned.to_saved().replace(`"pins": []`, "\"pins\": [{saved.join(", ")}]"))
}

// P2 covers I1, and P3 has expired. Only P1 allows I2, so with these counts it's 2 short.
pub fn sample(p1_count: Count = 1500, i2_count: Count = 1502, pins: [Assignment] = []) -> Audit {
  audit_of(
    [bought(p1_count, "Std, Ent", "..2019"), bought(4, "Std"), bought(9, expires: "2026-12-31")],
    [installed(4, "Std"), installed(i2_count, "Ent", "2016", "모바일")],
    pins,
  )
}

// The first pin holds, and takes two licenses that I2 needs. The second is suspended.
pub fn pinned_sample(i2_count: Count) -> Audit { sample(5, i2_count, [pin(1, 1, 2), pin(3, 2, 1)]) }

// 100 installations and 100 licenses, where only the release decides whether they're covered.
pub fn windows(term: Str, release: Str) -> Audit {
  audit_of(
    [bought(100, releases: term, product: "Windows")],
    [installed(100, "Pro", release, product: "Windows")],
  )
}

const telecom_file: [u8] = embed "../examples/telecom.json"

// README.md's example, which is 18 short.
pub fn telecom() -> Audit { Audit.from_saved(telecom_file) }

pub fn scan_file(lines: [Str]) -> Text {
  "Product,Edition,Release,Subsidiary,Count\n{lines.join("\n")}\n"
}

pub fn purchase_file(lines: [Str]) -> Text {
  "Reference,Product,Editions,Releases,Subsidiaries,Starts,Expires,Count\n{lines.join("\n")}\n"
}

// Matches the lines of an imported file with an audit's rows, and works out the audit that results.
import ./audit { Audit, Installation, Purchase }
import ./releases { ReleaseKey }

// The keys of two names. A file speaks for every row that has the pair of one of its lines.
type Pair = (Text, Text)

fn installation_pair(row: Installation) -> Pair { (row.product.key, row.subsidiary.key) }

fn purchase_pair(row: Purchase) -> Pair { (row.reference.reference_key(), row.product.key) }

// Lines and rows match if their keys are equal, so here a blank matches a blank.
pub data InstallationKey { pair: Pair, edition: Text, release: ReleaseKey }

pub fn installation_key(row: Installation) -> InstallationKey {
  InstallationKey {
    pair: installation_pair(row),
    edition: row.edition.key,
    release: row.release.key(),
  }
}

// `editions` is sorted, and is empty for *.
pub data PurchaseKey { pair: Pair, editions: List<Text> }

pub fn purchase_key(row: Purchase) -> PurchaseKey {
  var editions = row.editions.names().map(name => name.key).sorted()
  editions.dedup()
  PurchaseKey { pair: purchase_pair(row), editions }
}

// Takes each row's key and id. Returns, for each key, the position of its row with the lowest id.
fn find_matches<K: Key + Copy + Owned>(rows: [(K, u32)]) -> Map<K, Size> {
  claim every key, at in result { at < rows.size and rows[at].0 == key }
  claim every row in rows { result.get(row.0) is some(at) and rows[at].1 <= row.1 }

  var positions = Map<K, Size>()
  for at, (key, id) in rows {
    if positions.get(key) is some(other) and rows[other].1 < id { continue }
    positions[key] = at
  }

  positions
}

spec fn installation_total(rows: [Installation], pair: Pair) -> Int {
  rows.sum(row => if installation_pair(row) == pair { row.count } else { 0 })
}

// Each row keeps its place, its id and its spelling, and one is only changed or added if the file
// speaks for it.
spec fn keeps_installations(
  before: [Installation],
  after: [Installation],
  lines: [Installation],
) -> Bool {
  before.size <= after.size and every at, row in after {
    (at >= before.size or row == Installation { ..before[at], count: row.count })
      and (lines.any(line => installation_pair(line) == installation_pair(row))
        or (at < before.size and row == before[at]))
  }
}

fn empty_installations(audit: Audit, lines: [Installation]) -> Audit {
  claim every line in lines {
    installation_total(result.installations, installation_pair(line)) == 0
  }

  claim keeps_installations(audit.installations, result.installations, lines)

  var emptied = copy audit
  spoken_for = Set.of(lines.map(line => installation_pair(line)))
  for at, row in audit.installations {
    invariant emptied.installations.size == audit.installations.size
    invariant every i, was in audit.installations {
      emptied.installations[i]
        == if i < at and spoken_for.has(installation_pair(was)) {
          Installation { ..was, count: 0 }
        } else {
          was
        }
    }

    if spoken_for.has(installation_pair(row)) {
      emptied.replace_installation(at, Installation { ..row, count: 0 })
    }
  }

  emptied
}

// Matching lines have been added up already. The rows that the file speaks for are emptied, and
// then each line's count goes to one row.
pub fn installations(audit: Audit, lines: [Installation]) -> Audit {
  // The counts for each pair that the file speaks for add up to the file's.
  claim every line in lines {
    installation_total(result.installations, installation_pair(line))
      == installation_total(lines, installation_pair(line))
  }

  claim keeps_installations(audit.installations, result.installations, lines)
  claim result.date == audit.date
    and result.purchases == audit.purchases
    and result.pins == audit.pins

  var merged = empty_installations(audit, lines)
  matches = find_matches(audit.installations.map(row => (installation_key(row), u32(row.id))))
  for done, line in lines {
    invariant keeps_installations(audit.installations, merged.installations, lines)
    invariant every other in lines {
      installation_total(merged.installations, installation_pair(other))
        == installation_total(lines[..done], installation_pair(other))
    }

    if matches.get(installation_key(line)) is some(at) {
      row = merged.installations[at]
      merged.replace_installation(at, Installation { ..row, count: row.count + line.count })
    } else {
      merged.insert_installation(merged.installations.size, line)
    }
  }

  merged
}

spec fn purchase_total(rows: [Purchase], pair: Pair) -> Int {
  rows.sum(row => if purchase_pair(row) == pair { row.count } else { 0 })
}

// As for installations, though only the cells that match have to keep their spelling.
spec fn keeps_purchases(before: [Purchase], after: [Purchase], lines: [Purchase]) -> Bool {
  before.size <= after.size and every at, row in after {
    (at >= before.size
        or (row.id == before[at].id
          and row.reference == before[at].reference
          and row.product == before[at].product
          and row.editions == before[at].editions))
      and (lines.any(line => purchase_pair(line) == purchase_pair(row))
        or (at < before.size and row == before[at]))
  }
}

fn empty_purchases(audit: Audit, lines: [Purchase]) -> Audit {
  claim every line in lines { purchase_total(result.purchases, purchase_pair(line)) == 0 }
  claim keeps_purchases(audit.purchases, result.purchases, lines)

  var emptied = copy audit
  spoken_for = Set.of(lines.map(line => purchase_pair(line)))
  for at, row in audit.purchases {
    invariant emptied.purchases.size == audit.purchases.size
    invariant every i, was in audit.purchases {
      emptied.purchases[i]
        == if i < at and spoken_for.has(purchase_pair(was)) {
          Purchase { ..was, count: 0 }
        } else {
          was
        }
    }

    if spoken_for.has(purchase_pair(row)) {
      emptied.replace_purchase(at, Purchase { ..row, count: 0 })
    }
  }

  emptied
}

// No two of the lines match. This works as for installations, and a row takes its line's terms too.
pub fn purchases(audit: Audit, lines: [Purchase]) -> Audit {
  // The counts for each pair that the file speaks for add up to the file's.
  claim every line in lines {
    purchase_total(result.purchases, purchase_pair(line))
      == purchase_total(lines, purchase_pair(line))
  }

  claim keeps_purchases(audit.purchases, result.purchases, lines)
  claim result.date == audit.date
    and result.installations == audit.installations
    and result.pins == audit.pins

  var merged = empty_purchases(audit, lines)
  matches = find_matches(audit.purchases.map(row => (purchase_key(row), u32(row.id))))
  for done, line in lines {
    invariant keeps_purchases(audit.purchases, merged.purchases, lines)
    invariant every other in lines {
      purchase_total(merged.purchases, purchase_pair(other))
        == purchase_total(lines[..done], purchase_pair(other))
    }

    if matches.get(purchase_key(line)) is some(at) {
      row = merged.purchases[at]
      merged.replace_purchase(at, Purchase {
        ..row,
        releases: line.releases,
        subsidiaries: line.subsidiaries,
        starts: line.starts,
        expires: line.expires,
        count: row.count + line.count,
      })
    } else {
      merged.insert_purchase(merged.purchases.size, line)
    }
  }

  merged
}

// Matches the lines of an imported file with an audit's rows, and works out the audit that results.
import ./audit { Audit, Installation, Purchase }
import ./releases { ReleaseKey }

// The keys of two names. A file speaks for every row that has the pair of one of its lines.
type Pair = (Text, Text)

fn installation_pair(row: Installation) -> Pair { (row.product.key, row.subsidiary.key) }

fn purchase_pair(row: Purchase) -> Pair { (row.reference.key, row.product.key) }

// Lines and rows match if their keys are equal, so here a blank matches a blank.
pub data InstallationKey { pair: Pair, edition: Text, release: ReleaseKey }

pub fn installation_key(row: Installation) -> InstallationKey {
  InstallationKey {
    pair: installation_pair(row),
    edition: row.edition.key,
    release: row.release.key(),
  }
}

// `editions` is sorted, and is empty for *.
pub data PurchaseKey { pair: Pair, editions: List<Text> }

pub fn purchase_key(row: Purchase) -> PurchaseKey {
  var editions = row.editions.names().map(name => name.key).sorted()
  editions.dedup()
  PurchaseKey { pair: purchase_pair(row), editions }
}

// Takes each row's key and id. Returns, for each key, the position of its row with the lowest id.
fn find_matches<K: Key + Copy + Owned>(rows: [(K, u32)]) -> Map<K, Size> {
  var positions = Map<K, Size>()
  for at, (key, id) in rows {
    if positions.get(key) is some(other) and rows[other].1 < id { continue }
    positions[key] = at
  }

  positions
}

// Matching lines have been added up already. The rows that the file speaks for are emptied, and
// then each line's count goes to one row.
pub fn installations(audit: Audit, lines: [Installation]) -> Audit {
  var merged = copy audit
  spoken_for = Set.of(lines.map(line => installation_pair(line)))
  for at, row in audit.installations {
    if spoken_for.has(installation_pair(row)) {
      merged.replace_installation(at, Installation { ..row, count: 0 })
    }
  }

  matches = find_matches(audit.installations.map(row => (installation_key(row), u32(row.id))))
  for line in lines {
    if matches.get(installation_key(line)) is some(at) {
      row = merged.installations[at]
      merged.replace_installation(at, Installation { ..row, count: row.count + line.count })
    } else {
      _ = merged.insert_installation(merged.installations.size, line)
    }
  }

  merged
}

// No two of the lines match. This works as for installations, and a row takes its line's terms too.
pub fn purchases(audit: Audit, lines: [Purchase]) -> Audit {
  var merged = copy audit
  spoken_for = Set.of(lines.map(line => purchase_pair(line)))
  for at, row in audit.purchases {
    if spoken_for.has(purchase_pair(row)) {
      merged.replace_purchase(at, Purchase { ..row, count: 0 })
    }
  }

  matches = find_matches(audit.purchases.map(row => (purchase_key(row), u32(row.id))))
  for line in lines {
    if matches.get(purchase_key(line)) is some(at) {
      row = merged.purchases[at]
      merged.replace_purchase(at, Purchase {
        ..row,
        releases: line.releases,
        subsidiaries: line.subsidiaries,
        starts: line.starts,
        expires: line.expires,
        count: row.count + line.count,
      })
    } else {
      _ = merged.insert_purchase(merged.purchases.size, line)
    }
  }

  merged
}

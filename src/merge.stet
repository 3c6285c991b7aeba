// Matches the lines of an imported file with an audit's rows, and works out the audit that results.
import ./audit { Audit, Installation, Purchase }
import ./releases { ReleaseKey }

// The keys of two names. A file speaks for every row that has the pair of one of its lines.
type Pair = (Text, Text)

fn installation_pair(row: Installation) -> Pair { (row.product.key, row.subsidiary.key) }

fn purchase_pair(row: Purchase) -> Pair { (row.reference.reference_key(), row.product.key) }

// Lines and rows match if their keys are equal, so here a blank matches a blank.
pub data InstallationKey { pair: Pair, edition: Text, release: ReleaseKey }

pub fn installation_key(row: Installation) -> InstallationKey {
  InstallationKey {
    pair: installation_pair(row),
    edition: row.edition.key,
    release: row.release.key(),
  }
}

// `editions` is sorted, and is empty for *.
pub data PurchaseKey { pair: Pair, editions: List<Text> }

pub fn purchase_key(row: Purchase) -> PurchaseKey {
  var editions = row.editions.names().map(name => name.key).sorted()
  editions.dedup()
  PurchaseKey { pair: purchase_pair(row), editions }
}

// A row of either sheet, or a file's line for it. Its members are all that differs between the
// sheets.
trait Row: Copy + Owned + Equal {
  type MatchKey: Key + Copy + Owned

  pair(self) -> Pair
  key_and_id(self) -> (Self.MatchKey, u32)
  emptied(self) -> Self
  with_line(self, line: Self) -> Self

  rows_of(audit: Audit) -> [Self]
  replace_in(self, edit audit: Audit, at: Size)
  append_to(self, edit audit: Audit)

  // These are for the claims. `keeps` says that nothing has changed but what the lines speak for.
  spec total(rows: [Self], pair: Pair) -> Int
  spec keeps(before: Audit, after: Audit, lines: [Self]) -> Bool
}

// A row takes only its line's count.
Installation is Row {
  fn pair(self) -> Pair { installation_pair(self) }
  fn key_and_id(self) -> (InstallationKey, u32) { (installation_key(self), u32(@id)) }
  fn emptied(self) -> Installation { Installation { ..self, count: 0 } }

  fn with_line(self, line: Installation) -> Installation {
    Installation { ..self, count: @count + line.count }
  }

  fn rows_of(audit: Audit) -> [Installation] { audit.installations }
  fn replace_in(self, edit audit: Audit, at: Size) { audit.replace_installation(at, self) }

  fn append_to(self, edit audit: Audit) {
    audit.insert_installation(audit.installations.size, self)
  }

  spec fn total(rows: [Installation], pair: Pair) -> Int { installation_total(rows, pair) }

  spec fn keeps(before: Audit, after: Audit, lines: [Installation]) -> Bool {
    keeps_installations(before.installations, after.installations, lines)
      and after.date == before.date
      and after.purchases == before.purchases
      and after.pins == before.pins
  }
}

// A row takes its line's terms too.
Purchase is Row {
  fn pair(self) -> Pair { purchase_pair(self) }
  fn key_and_id(self) -> (PurchaseKey, u32) { (purchase_key(self), u32(@id)) }
  fn emptied(self) -> Purchase { Purchase { ..self, count: 0 } }

  fn with_line(self, line: Purchase) -> Purchase {
    Purchase {
      ..self,
      releases: line.releases,
      subsidiaries: line.subsidiaries,
      starts: line.starts,
      expires: line.expires,
      count: @count + line.count,
    }
  }

  fn rows_of(audit: Audit) -> [Purchase] { audit.purchases }
  fn replace_in(self, edit audit: Audit, at: Size) { audit.replace_purchase(at, self) }
  fn append_to(self, edit audit: Audit) { audit.insert_purchase(audit.purchases.size, self) }

  spec fn total(rows: [Purchase], pair: Pair) -> Int { purchase_total(rows, pair) }

  spec fn keeps(before: Audit, after: Audit, lines: [Purchase]) -> Bool {
    keeps_purchases(before.purchases, after.purchases, lines)
      and after.date == before.date
      and after.installations == before.installations
      and after.pins == before.pins
  }
}

// Takes each row's key and id. Returns, for each key, the position of its row with the lowest id.
fn find_matches<K: Key + Copy + Owned>(rows: [(K, u32)]) -> Map<K, Size> {
  claim every key, at in result { at < rows.size and rows[at].0 == key }
  claim every row in rows { result.get(row.0) is some(at) and rows[at].1 <= row.1 }

  var positions = Map<K, Size>()
  for at, (key, id) in rows {
    if positions.get(key) is some(other) and rows[other].1 < id { continue }
    positions[key] = at
  }

  positions
}

fn empty_spoken_for<R: Row>(audit: Audit, lines: [R]) -> Audit {
  claim every line in lines { R.total(R.rows_of(result), line.pair()) == 0 }
  claim R.keeps(audit, result, lines)

  var emptied = copy audit
  spoken_for = Set.of(lines.map(line => line.pair()))
  for at, row in R.rows_of(audit) {
    invariant R.rows_of(emptied).size == R.rows_of(audit).size
    invariant every i, was in R.rows_of(audit) {
      R.rows_of(emptied)[i]
        == if i < at and spoken_for.has(was.pair()) { was.emptied() } else { was }
    }

    if spoken_for.has(row.pair()) { row.emptied().replace_in(edit emptied, at) }
  }

  emptied
}

// `at` is the position of the row that the line matches, if any does.
fn add_line<R: Row>(edit audit: Audit, line: R, at: Size?) {
  proved require if at is some(known) { R.rows_of(audit).get(known)?.pair() == line.pair() }
  claim every pair: Pair {
    R.total(R.rows_of(audit), pair) == R.total(R.rows_of(old audit), pair) + R.total([line], pair)
  }

  claim every before: Audit {
    every lines: List<R> {
      if lines.has(line) and R.keeps(before, old audit, lines) { R.keeps(before, audit, lines) }
    }
  }

  if at is some(known) {
    R.rows_of(audit)[known].with_line(line).replace_in(edit audit, known)
  } else {
    line.append_to(edit audit)
  }
}

// The rows that the file speaks for are emptied, and then each line goes to one row.
fn merge_lines<R: Row>(audit: Audit, lines: [R]) -> Audit {
  claim every line in lines {
    R.total(R.rows_of(result), line.pair()) == R.total(lines, line.pair())
  }

  claim R.keeps(audit, result, lines)

  var merged = empty_spoken_for(audit, lines)
  matches = find_matches(R.rows_of(audit).map(row => row.key_and_id()))
  for done, line in lines {
    invariant R.keeps(audit, merged, lines)
    invariant every other in lines {
      R.total(R.rows_of(merged), other.pair()) == R.total(lines[..done], other.pair())
    }

    add_line(edit merged, line, matches.get(line.key_and_id().0))
  }

  merged
}

spec fn installation_total(rows: [Installation], pair: Pair) -> Int {
  rows.sum(row => if installation_pair(row) == pair { row.count } else { 0 })
}

// Each row keeps its place, its id and its spelling, and one is only changed or added if the file
// speaks for it.
spec fn keeps_installations(
  before: [Installation],
  after: [Installation],
  lines: [Installation],
) -> Bool {
  before.size <= after.size and every at, row in after {
    (at >= before.size or row == Installation { ..before[at], count: row.count })
      and (lines.any(line => installation_pair(line) == installation_pair(row))
        or (at < before.size and row == before[at]))
  }
}

// Matching lines have been added up already.
pub fn installations(audit: Audit, lines: [Installation]) -> Audit {
  // The counts for each pair that the file speaks for add up to the file's.
  claim every line in lines {
    installation_total(result.installations, installation_pair(line))
      == installation_total(lines, installation_pair(line))
  }

  claim keeps_installations(audit.installations, result.installations, lines)
  claim result.date == audit.date
    and result.purchases == audit.purchases
    and result.pins == audit.pins

  merge_lines(audit, lines)
}

spec fn purchase_total(rows: [Purchase], pair: Pair) -> Int {
  rows.sum(row => if purchase_pair(row) == pair { row.count } else { 0 })
}

// As for installations, though only the cells that match have to keep their spelling.
spec fn keeps_purchases(before: [Purchase], after: [Purchase], lines: [Purchase]) -> Bool {
  before.size <= after.size and every at, row in after {
    (at >= before.size
        or (row.id == before[at].id
          and row.reference == before[at].reference
          and row.product == before[at].product
          and row.editions == before[at].editions))
      and (lines.any(line => purchase_pair(line) == purchase_pair(row))
        or (at < before.size and row == before[at]))
  }
}

// No two of the lines match.
pub fn purchases(audit: Audit, lines: [Purchase]) -> Audit {
  // The counts for each pair that the file speaks for add up to the file's.
  claim every line in lines {
    purchase_total(result.purchases, purchase_pair(line))
      == purchase_total(lines, purchase_pair(line))
  }

  claim keeps_purchases(audit.purchases, result.purchases, lines)
  claim result.date == audit.date
    and result.installations == audit.installations
    and result.pins == audit.pins

  merge_lines(audit, lines)
}

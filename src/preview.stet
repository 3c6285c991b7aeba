// Says what importing a file would do, or why it's refused.
import time { Date }
import ./allocation { allocate }
import ./audit { Audit, Installation, Purchase }
import ./coverage { Coverage }
import ./explain { Line }
import ./merge
import ./pins
import ./sheets { PurchaseColumn, describe }
import ./spreadsheet { BadFile }

pub data Preview {
  // The audit after the import, or none if the file is refused.
  audit: Audit?,
  // These stay in view while the details scroll.
  summary: List<Line>,
  details: List<Line>,
}

pub fn of_scan(coverage: Coverage, bytes: [u8]) -> Preview {
  claim (result.audit is none) == (spreadsheet.read_scan failed _)
  claim every spreadsheet.read_scan(_) returned scan {
    result.audit == merge.installations(coverage.audit, scan.rows)
  }

  scan = spreadsheet.read_scan(bytes) catch bad { return refused(bad) }
  audit = merge.installations(coverage.audit, scan.rows)
  changes = find_changes(coverage.audit.installations, audit.installations, installation_line)
  var preview = accepted(coverage, audit, changes)
  if not scan.has_counts {
    preview.summary.push(Line {
      text: "There's no Count column, so each line counts as one installation.",
      tone: :warning,
    })
  }

  preview
}

pub fn of_purchases(coverage: Coverage, bytes: [u8]) -> Preview {
  claim (result.audit is none) == (spreadsheet.read_purchases failed _)
  claim every spreadsheet.read_purchases(_) returned lines {
    result.audit == merge.purchases(coverage.audit, lines)
  }

  lines = spreadsheet.read_purchases(bytes) catch bad { return refused(bad) }
  audit = merge.purchases(coverage.audit, lines)
  changes = find_changes(coverage.audit.purchases, audit.purchases, purchase_line)
  accepted(coverage, audit, changes)
}

// There's a line for each row that's changed or added.
data Changes { lines: List<Line>, added: Int }

// An import keeps each row in its place, and adds the new ones at the end.
fn find_changes<Row: Equal>(
  before: [Row],
  after: [Row],
  line_for: fn(read Row?, Row) -> Line,
) -> Changes {
  var lines = List<Line>()
  for at, row in after {
    if before.get(at) != row { lines.push(line_for(before.get(at), row)) }
  }

  Changes { lines, added: after.size - before.size }
}

fn accepted(before: Coverage, take after: Audit, take changes: Changes) -> Preview {
  shortfall = from_to(before.allocation.shortfall, allocate(after).shortfall)
  suspended = from_to(before.suspended.size, pins.suspended(after).size)
  (changed, added) = (changes.lines.size - changes.added, changes.added)
  summary: List<Line> = [
    Line { text: "Shortfall: {shortfall}", is_heading: true },
    Line { text: "Suspended pins: {suspended}" },
    Line { text: "Rows: {changed.with_commas()} changed, {added.with_commas()} added" },
  ]

  Preview { audit: after, summary, details: changes.lines }
}

fn refused(bad: BadFile) -> Preview {
  problems = bad.problems.size.with_noun("problem", "problems")
  Preview {
    audit: none,
    summary: [Line { text: "The file is refused, since it has {problems}.", tone: :short }],
    details: bad.problems.map(text => Line { text }),
  }
}

fn from_to(before: Int, after: Int) -> Text { "{before.with_commas()} → {after.with_commas()}" }

// A row that's added has no `before`.
fn installation_line(before: read Installation?, row: Installation) -> Line {
  change = if before is some(was) {
    from_to(was.count, row.count)
  } else {
    "added with {row.count.with_commas()}"
  }

  text = "{row.id.label()} {describe(row)}: {change}"
  if row.is_clear() { Line { text } } else { Line { text: "{text} (unclear)", tone: :warning } }
}

// Below the count come the terms that change, or all of a new row's.
fn purchase_line(before: read Purchase?, row: Purchase) -> Line {
  var text = "{row.id.label()} {row.reference} {row.product} ({row.editions}): "
  if before is some(was) {
    is_same = was.count == row.count
    text.add(
      if is_same { "still {row.count.with_commas()}" } else { from_to(was.count, row.count) }
    )
    old_terms = terms(was)
    for at, (column, term) in terms(row) {
      old_term = old_terms[at].1
      if term != old_term { text.add("\n  {column.title}: {old_term} → {term}") }
    }
  } else {
    listed = terms(row).map(((column, term)) => "{column.title}: {term}")
    text.add("added with {row.count.with_commas()}\n  {listed.join("; ")}")
  }

  Line { text }
}

// The cells that an import replaces, besides the count.
fn terms(row: Purchase) -> List<(PurchaseColumn, Text)> {
  [
    (:releases, "{row.releases}"),
    (:subsidiaries, "{row.subsidiaries}"),
    (:starts, date_or_blank(row.starts)),
    (:expires, date_or_blank(row.expires)),
  ]
}

fn date_or_blank(date: Date?) -> Text {
  if date is some(known) { "{known}" } else { "blank" }
}

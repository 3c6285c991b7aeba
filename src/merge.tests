// A slow model of how an import matches a file's lines with the rows, as README.md describes it. It
// compares what names mean, and never their spelling.
import ./allocation { allocate }
import ./model { Few }
import ./names { Name }
import ./samples { audit_of, bought, installed, pin }

type Bit = Int where 0 <= it <= 1

// A row or a line of either sheet. `kind` is the rest of what has to match, besides the pair.
data Drawn { pair: (Bit, Bit), kind: Few, spelling: Bit, terms: Bit, count: Few }

type Rows = List<Drawn> where it.size <= 8

fn Drawn.matches(self, other: Drawn) -> Bool { @pair == other.pair and @kind == other.kind }

// `choices` has a / between meanings, and a | between the two spellings of each.
fn Drawn.spell(self, meaning: Int, choices: Str) -> Text {
  choices.split('/').list()[meaning].split('|').list()[@spelling]
}

fn Drawn.installation(self) -> Installation {
  installed(
    @count,
    @spell(@kind, "|/Std|S TD/Std|std/Std|std"),
    @spell(@kind, "|/10|10.0 RTM/10 22H2|10.0_22h2/10 22 H2|10.22.h2"),
    @spell(@pair.1, "본사|본 사/|"),
    @spell(@pair.0, "DB|d b/OS|ＯＳ"),
  )
}

fn Drawn.purchase(self) -> Purchase {
  row = bought(
    @count,
    @spell(@kind, "*|*/Std|std, STD/Ent|E nt/Std, Ent|ent, std"),
    ["..10", "7"][@terms],
    ["*", "본사"][@terms],
    @spell(@pair.1, "DB|d b/OS|ＯＳ"),
    ["", "2026-01-01"][@terms],
    ["2028-01-01", ""][@terms],
  )
  Purchase { ..row, reference: Name(@spell(@pair.0, "PO-1|po - 1/PO-2|''po-2")) }
}

// The rows are in the order of their ids.
fn modeled(rows: [Drawn], lines: [Drawn]) -> List<Drawn> {
  var merged = List<Drawn>()
  for at, row in rows {
    is_lowest = not rows[..at].any(other => other.matches(row))
    if is_lowest and lines.first_where(line => line.matches(row)) is some(line) {
      merged.push(Drawn { ..row, terms: line.terms, count: line.count })
    } else if lines.any(line => line.pair == row.pair) {
      merged.push(Drawn { ..row, count: 0 })
    } else {
      merged.push(row)
    }
  }

  merged + lines.filter(line => not rows.any(row => row.matches(line)))
}

fn without_repeats(drawn: [Drawn]) -> List<Drawn> {
  var lines = List<Drawn>()
  for line in drawn {
    if not lines.any(other => other.matches(line)) { lines.push(line) }
  }

  lines
}

// The first `pinned` rows of the two sheets are pinned to each other. The first `flipped` rows of
// each are in the reverse order of their ids.
fn build(bought_rows: [Drawn], found_rows: [Drawn], pinned: Int, flipped: Int) -> Audit {
  var audit = audit_of(
    bought_rows.map(row => row.purchase()),
    found_rows.map(row => row.installation()),
    List.filled_by(pinned, at => pin(u32(at + 1), u32(at + 1), 1)),
  )
  for at in 0..flipped / 2 {
    audit.swap_purchases(at, flipped - 1 - at)
    audit.swap_installations(at, flipped - 1 - at)
  }

  audit
}

test "merging agrees with the slow model" (bought_rows: Rows, found_rows: Rows, drawn: Rows) {
  lines = without_repeats(drawn)
  pinned = min(bought_rows.size, found_rows.size)
  flipped = each(0, pinned)
  audit = build(bought_rows, found_rows, pinned, flipped)
  expect installations(audit, lines.map(line => line.installation()))
    == build(bought_rows, modeled(found_rows, lines), pinned, flipped)
  expect purchases(audit, lines.map(line => line.purchase()))
    == build(modeled(bought_rows, lines), found_rows, pinned, flipped)
}

fn with_lines(audit: Audit, lines: [Drawn], is_purchases: Bool) -> Audit {
  if is_purchases {
    purchases(audit, lines.map(line => line.purchase()))
  } else {
    installations(audit, lines.map(line => line.installation()))
  }
}

test "merging again changes nothing, even after a save, and nor does the order of the lines" (
  bought_rows: Rows,
  found_rows: Rows,
  drawn: Rows,
) {
  (lines, is_purchases) = (without_repeats(drawn), each(false, true))
  audit = build(bought_rows, found_rows, min(bought_rows.size, found_rows.size), 0)
  merged = with_lines(audit, lines, is_purchases)
  expect with_lines(Audit.from_saved(merged.to_saved()), lines, is_purchases) == merged
  expect allocate(with_lines(audit, lines.reversed(), is_purchases)).shortfall
    == allocate(merged).shortfall
}

test "new rows get free ids in a file that has the highest" {
  saved = audit_of([], [installed(1)]).to_saved().replace(`"id": 1`, `"id": 4294967295`)
  lines = [installed(2, "Ent"), installed(3), installed(4, "Web")]
  merged = installations(Audit.from_saved(saved), lines)
  expect merged.installations.map(row => "{row.id.label()} {row.count}")
    == ["I4294967295 3", "I1 2", "I2 4"]
}

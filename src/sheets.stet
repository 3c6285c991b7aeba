// The three tables, as rows of text for the screen and for the evidence.
import time { Date }
import unicode
import extra/tui
import ./audit { Installation, Purchase }
import ./coverage { Coverage, group_label }
import ./links { Link, licenses_from, licenses_on }

pub table Sheet | title: Str {
  installations | "Installations"
  purchases     | "Purchases"
  allocation    | "Allocation"
}

// A label is a letter and a number, such as P12.
pub type Kind = label | words | number | date

pub fn Kind.display(self, cell: Str) -> Text {
  if self is :number { cell.with_commas() } else { cell }
}

pub table InstallationColumn | title: Str   | kind: Kind | is_editable: Bool {
  id                         | "ID"         | :label     | false
  product                    | "Product"    | :words     | true
  edition                    | "Edition"    | :words     | true
  release                    | "Release"    | :words     | true
  subsidiary                 | "Subsidiary" | :words     | true
  count                      | "Count"      | :number    | true
  covered                    | "Covered"    | :number    | false
  short                      | "Short"      | :number    | false
  group                      | "Group"      | :label     | false
}

pub table PurchaseColumn | title: Str     | kind: Kind | is_editable: Bool {
  id                     | "ID"           | :label     | false
  reference              | "Reference"    | :words     | true
  product                | "Product"      | :words     | true
  editions               | "Editions"     | :words     | true
  releases               | "Releases"     | :words     | true
  subsidiaries           | "Subsidiaries" | :words     | true
  starts                 | "Starts"       | :date      | true
  expires                | "Expires"      | :date      | true
  count                  | "Count"        | :number    | true
  used                   | "Used"         | :number    | false
  unused                 | "Unused"       | :number    | false
  status                 | "Status"       | :words     | false
}

pub table LinkColumn | title: Str     | kind: Kind {
  installation       | "ID"           | :label
  installed          | "Installation" | :words
  purchase           | "From"         | :label
  reference          | "Reference"    | :words
  licenses           | "Licenses"     | :number
  pinned             | "Pinned"       | :number
  note               | "Note"         | :words
}

pub data Heading { title: Text, kind: Kind }

// What a row or a line of explanation should draw the eye to.
pub type Tone = plain | short | warning | inactive

pub data Row { cells: List<Text>, tone: Tone }

pub type Table {
  pub readonly headings: List<Heading>,
  pub readonly rows: List<Row>,
  // How many of the screen's columns each of the table's needs. A Hangul syllable takes two.
  pub readonly widths: List<Size>,
}

fn Table.new(take headings: List<Heading>, take rows: List<Row>) -> Table {
  claim result.rows == rows and result.headings == headings

  var widths = headings.map(heading => tui.display_width(heading.title))
  for row in rows {
    for column, cell in row.cells {
      widths[column] = max(widths[column], tui.display_width(headings[column].kind.display(cell)))
    }
  }

  Table { headings, rows, widths }
}

// Returns the position that each row would have if the table were sorted by this column. Rows that
// tie keep their order.
pub fn Table.ranks(self, column: Size, is_descending: Bool) -> List<Int> {
  keys = @rows.map(row => sort_key(row.cells[column]))
  var order = List.filled_by(keys.size, row => row)
  order.sort_with((a, b) => if is_descending { keys[a] > keys[b] } else { keys[a] < keys[b] })

  var ranks = List.filled(order.size, 0)
  for rank, row in order { ranks[row] = rank }
  ranks
}

// Each run of digits follows its length, so that P9 comes before P10, and 8.9 before 8.10.
fn sort_key(cell: Str) -> List<(Text, Int, Text)> {
  key = unicode.name_key(cell)
  var parts = List<(Text, Int, Text)>(), rest = key[..]
  while not rest.is_empty() {
    (words, after_words) = unicode.split_prefix_where(rest, c => not c.is_digit())
    (digits, after_digits) = unicode.split_prefix_where(after_words, c => c.is_digit())
    parts.push((words, digits.size, digits))
    rest = after_digits
  }

  parts
}

spec fn has_number(cell: Text, number: Int) -> Bool { cell.bytes == signed_decimal(number) }

spec fn has_label(cell: Text, letter: u8, number: Int) -> Bool {
  cell.bytes == [letter] + signed_decimal(number)
}

// The figures are the ones that a reader would get by adding up the allocation sheet.
spec fn shows_installation(cells: [Text], coverage: Coverage, row: Installation) -> Bool {
  covered = licenses_on(coverage.links, row.id)
  cells.size == InstallationColumn.all.size
    and has_label(cells[Int(InstallationColumn.id)], 'I', Int(row.id))
    and has_number(cells[Int(InstallationColumn.count)], row.count)
    and has_number(cells[Int(InstallationColumn.covered)], covered)
    and has_number(cells[Int(InstallationColumn.short)], row.count - covered)
    and (every at, group in coverage.groups {
      if group.installations.has(row.id) {
        has_label(cells[Int(InstallationColumn.group)], 'G', at + 1)
      }
    })
    and (cells[Int(InstallationColumn.group)].is_empty()
      or coverage.groups.any(group => group.installations.has(row.id)))
}

spec fn shows_purchase(cells: [Text], coverage: Coverage, row: Purchase) -> Bool {
  used = licenses_from(coverage.links, row.id)
  date = coverage.audit.date
  is_early = row.starts is some(first_day) and date < first_day
  is_late = row.expires is some(last_day) and last_day < date
  cells.size == PurchaseColumn.all.size
    and has_label(cells[Int(PurchaseColumn.id)], 'P', Int(row.id))
    and has_number(cells[Int(PurchaseColumn.count)], row.count)
    and has_number(cells[Int(PurchaseColumn.used)], used)
    and has_number(cells[Int(PurchaseColumn.unused)], row.count - used)
    and (cells[Int(PurchaseColumn.status)] == "not started") == is_early
    and (cells[Int(PurchaseColumn.status)] == "expired") == (is_late and not is_early)
    and (if cells[Int(PurchaseColumn.status)] == "unmatched" { coverage.unmatched.has(row.id) })
    and (if cells[Int(PurchaseColumn.status)] == "valid" { not coverage.unmatched.has(row.id) })
}

spec fn shows_link(cells: [Text], link: Link) -> Bool {
  cells.size == LinkColumn.all.size
    and has_label(cells[Int(LinkColumn.installation)], 'I', Int(link.installation))
    and has_label(cells[Int(LinkColumn.purchase)], 'P', Int(link.purchase))
    and has_number(cells[Int(LinkColumn.licenses)], link.licenses)
    and has_number(cells[Int(LinkColumn.pinned)], link.pinned)
    and cells[Int(LinkColumn.note)].is_empty() == (link.fault is none)
}

pub fn Sheet.tabulate(self, coverage: Coverage) -> Table {
  // Each sheet has one line for each of its rows, in order.
  claim match self {
    :installations => result.rows.size == coverage.audit.installations.size
      and every at, row in coverage.audit.installations {
        shows_installation(result.rows[at].cells, coverage, row)
      }
    :purchases => result.rows.size == coverage.audit.purchases.size
      and every at, row in coverage.audit.purchases {
        shows_purchase(result.rows[at].cells, coverage, row)
      }
    :allocation => result.rows.size == coverage.links.size
      and every at, link in coverage.links { shows_link(result.rows[at].cells, link) }
  }

  match self {
    :installations => Table(
      InstallationColumn.all.map(column => Heading { title: column.title, kind: column.kind }),
      coverage.audit.installations.map(row => installation_row(coverage, row)),
    )
    :purchases => Table(
      PurchaseColumn.all.map(column => Heading { title: column.title, kind: column.kind }),
      coverage.audit.purchases.map(row => purchase_row(coverage, row)),
    )
    :allocation => Table(
      LinkColumn.all.map(column => Heading { title: column.title, kind: column.kind }),
      coverage.links.map(link => link_row(coverage, link)),
    )
  }
}

fn installation_row(coverage: Coverage, row: Installation) -> Row {
  claim shows_installation(result.cells, coverage, row)

  group = coverage.group_of(row.id)
  cells = InstallationColumn.all.map(column => match column {
    :id => row.id.label()
    :product => "{row.product}"
    :edition => "{row.edition}"
    :release => "{row.release}"
    :subsidiary => "{row.subsidiary}"
    :count => "{row.count}"
    :covered => "{coverage.allocation.tally.covered(row.id)}"
    :short => "{coverage.short(row)}"
    :group => if group is some(position) { group_label(position) } else { "" }
  })

  Row {
    cells,
    tone: if coverage.short(row) > 0 {
      :short
    } else if group is not none {
      :warning
    } else {
      :plain
    },
  }
}

table Status  | title: Str      | tone: Tone {
  valid       | "valid"         | :plain
  unclear     | "unclear terms" | :warning
  unmatched   | "unmatched"     | :warning
  not_started | "not started"   | :inactive
  expired     | "expired"       | :inactive
}

fn status_of(coverage: Coverage, row: Purchase) -> Status {
  match row.date_objection(coverage.audit.date) {
    some(:expired(_)) => :expired
    some(_) => :not_started
    none if not row.has_clear_terms() => :unclear
    none => if coverage.unmatched.has(row.id) { :unmatched } else { :valid }
  }
}

fn purchase_row(coverage: Coverage, row: Purchase) -> Row {
  claim shows_purchase(result.cells, coverage, row)

  status = status_of(coverage, row)
  cells = PurchaseColumn.all.map(column => match column {
    :id => row.id.label()
    :reference => "{row.reference}"
    :product => "{row.product}"
    :editions => "{row.editions}"
    :releases => "{row.releases}"
    :subsidiaries => "{row.subsidiaries}"
    :starts => date_text(row.starts)
    :expires => date_text(row.expires)
    :count => "{row.count}"
    :used => "{coverage.allocation.tally.used(row.id)}"
    :unused => "{coverage.unused(row)}"
    :status => status.title
  })

  Row { cells, tone: status.tone }
}

fn link_row(coverage: Coverage, link: Link) -> Row {
  claim shows_link(result.cells, link)

  cells = LinkColumn.all.map(column => match column {
    :installation => link.installation.label()
    :installed => describe(coverage.installation(link.installation))
    :purchase => link.purchase.label()
    :reference => "{coverage.purchase(link.purchase).reference}"
    :licenses => "{link.licenses}"
    :pinned => "{link.pinned}"
    :note => if link.fault is some(fault) { "Pin suspended: {fault.message()}" } else { "" }
  })

  Row { cells, tone: if link.fault is none { :plain } else { :warning } }
}

fn date_text(date: Date?) -> Text {
  if date is some(known) { "{known}" } else { "" }
}

// Returns a phrase such as "SQL Server Standard 2019 at 본사".
pub fn describe(row: Installation) -> Text {
  product = if row.product.is_blank() { "(no product)" } else { "{row.product}" }
  what = [product, "{row.edition}", "{row.release}"].filter(word => not word.is_empty()).join(" ")
  if row.subsidiary.is_blank() { what } else { "{what} at {row.subsidiary}" }
}

import ./audit { Purchase }
import ./model { World }
import ./names { Name }
import ./samples { audit_of, bought, installed, pinned_sample }

test "the evidence has the totals, the allocation, the groups and what they follow from" {
  text = to_csv(Coverage(pinned_sample(i2_count: 1200)))
  expect text.starts_with("\u{feff}")
  expect csv.rows(text, ',').map(row => row.join("|")).join("\n") == """
    Software license coverage
    Audit date|2027-01-07
    Installed|1204
    Covered|7
    Short|1197
    Short because of pins|2
    Suspended pins|1
    Allocation
    ID|Installation|From|Reference|Licenses|Pinned|Note
    I1|DB Std 2019 at 본사|P1||2|2|
    I1|DB Std 2019 at 본사|P2||2|0|
    I2|DB Ent 2016 at 모바일|P1||3|0|
    I2|DB Ent 2016 at 모바일|P3||0|1|Pin suspended: it expired on 2026-12-31
    Shortage groups (not counting what's pinned)
    Group|Needed|Available|Short|Installations|Purchases
    G1|1200|3|1197|I2|P1
    Installations
    ID|Product|Edition|Release|Subsidiary|Count|Covered|Short|Group
    I1|DB|Std|2019|본사|4|4|0|
    I2|DB|Ent|2016|모바일|1200|3|1197|G1
    Purchases
    ID|Reference|Product|Editions|Releases|Subsidiaries|Starts|Expires|Count|Used|Unused|Status
    P1||DB|Std, Ent|'..2019|*|||5|5|0|valid
    P2||DB|Std|*|*|||4|2|2|valid
    P3||DB|*|*|*||2026-12-31|9|0|9|expired
    """
}

test "a spreadsheet can't run a name or change a release" {
  text = to_csv(Coverage(audit_of([], [installed(1, release: "8.10", product: "=1+1")])))
  expect text.contains("'=1+1") and text.contains("'8.10")
}

test "a spreadsheet can't turn a name into a date" {
  expect to_csv(Coverage(audit_of([bought(1, product: "DEC-21")], []))).contains("'DEC-21")
}

// Returns each cell of the evidence that has this text, when every name in an audit is that.
fn cells_with(text: Str) -> List<Text> {
  purchase = Purchase { ..bought(1, text, "*", text, text), reference: Name(text) }
  audit = audit_of([purchase], [installed(1, text, "", text, text)])
  csv.rows(to_csv(Coverage(audit)), ',')
    .flat_map(row => copy row)
    .filter(cell => cell.trim_prefix("'") == text)
}

test "every name that reads as a date or a time is marked, in every column" {
  name =
    "January February March April May June July August September October November December".words()
      .list()[each(0..12)]
  month = each(name, name[..3], name[..3].upper_ascii())
  text = each("{month}12", "{month}-21", "{month} 2021", "3-{month}-21")
  expect cells_with(text) == List.filled(8, "'{text}")
}

test "so are Korean dates and times of day, and ordinary names aren't" {
  text = each("2021년 3월", "3월 5일", "10 AM", "Sept 21")
  expect cells_with(text) == List.filled(8, "'{text}")
  plain = each("PO-2021-114", "Office 365", "Maya 2024", "May", "3공장")
  expect cells_with(plain) == List<Text>.filled(8, plain)
}

// Returns the rows between two sections' titles, by their headings.
fn section(rows: [List<Text>], title: Str, next_title: Str) -> List<Map<Text, Text>> {
  start = rows.find_where(row => row[0].starts_with(title)) else panic("there's no {title}")
  end = rows.find_where(row => row[0].starts_with(next_title)) else rows.size
  headings = rows[start + 1]
  rows[start + 2..end].map(
    row => Map.of_pairs(List.filled_by(row.size, at => (headings[at], row[at])))
  )
}

fn number(cell: Str) -> Int { cell.to_int() else panic("{cell} isn't a number") }

// Returns the place in the model of a row such as P3.
fn place(label: Str) -> Int { number(label[1..]) - 1 }

fn day_text(day: Int?) -> Text {
  if day is some(known) { "2027-01-0{known}" } else { "" }
}

test "a reader who has only the evidence finds what the model does" (drawn: World) {
  world = drawn.each_density()
  rows = csv.rows(to_csv(Coverage(world.to_audit())), ',')
  (pins, holding) = (world.placed_pins(), world.holding_pins())
  (installed_count, shortfall) =
    (world.installations.sum(row => row.count), world.least_shortfall())
  expect rows[2..7].map(row => number(row[1])) == [
    installed_count,
    installed_count - shortfall,
    shortfall,
    shortfall - World { ..world, pins: [] }.least_shortfall(),
    pins.size - holding.size,
  ]

  var unused = world.purchases.map(row => Int(row.count))
  var short = world.installations.map(row => Int(row.count))
  var pairs = Set<(Int, Int)>()
  for link in section(rows, "Allocation", "Shortage groups") {
    (p, i, licenses) = (place(link["From"]), place(link["ID"]), number(link["Licenses"]))
    here = pins.filter(one => one.0 == p and one.1 == i)
    is_suspended = here.any(one => not holding.has(one))
    expect pairs.add((p, i)) and (licenses == 0 or world.purchases[p].fits(world.installations[i]))
    expect number(link["Pinned"]) == here.sum(one => one.2)
    expect link["Note"].starts_with("Pin suspended") == is_suspended
    expect is_suspended or licenses >= number(link["Pinned"])
    unused[p] -= licenses
    short[i] -= licenses
  }

  expect pins.all(one => pairs.has((one.0, one.1)))
  expect (unused + short).all(left => left >= 0) and short.sum() == shortfall
  expect world.outcomes_by_turns().has(unused)

  rest = world.after_pins()
  var labels = List<Text>.filled(short.size, "")
  for group in section(rows, "Shortage groups", "Installations") {
    members = group["Installations"].words().map(label => place(label))
    shared = group["Purchases"].words().map(label => place(label))
    expect number(group["Needed"]) == members.sum(i => rest.installations[i].count)
    expect number(group["Available"]) == shared.sum(p => rest.purchases[p].count)
    expect number(group["Short"]) == members.sum(i => short[i])
    for i in members { labels[i] = group["Group"] }
  }

  installations = section(rows, "Installations", "Purchases")
  expect installations.size == short.size
  for row in installations {
    i = place(row["ID"])
    count = world.installations[i].count
    expect [row["Count"], row["Covered"], row["Short"]].map(cell => number(cell))
      == [count, count - short[i], short[i]]
    expect row["Group"] == labels[i] and (short[i] == 0 or not labels[i].is_empty())
  }

  purchases = section(rows, "Purchases", "The end")
  expect purchases.size == unused.size
  for row in purchases {
    p = place(row["ID"])
    model = world.purchases[p]
    expect [row["Count"], row["Used"], row["Unused"]].map(cell => number(cell))
      == [model.count, model.count - unused[p], unused[p]]
    expect (row["Starts"], row["Expires"]) == (day_text(model.first_day), day_text(model.last_day))
    expect row["Status"]
      == if model.first_day == 8 {
        "not started"
      } else if model.last_day == 6 {
        "expired"
      } else if not world.unmatched_names(model).is_empty() {
        "unmatched"
      } else {
        "valid"
      }
  }

  unmatched = purchases.filter(row => row["Status"] == "unmatched").map(row => row["ID"])
  listed = rows.filter(row => row[0] == "Unmatched purchases").map(row => row[1])
  expect listed == if unmatched.is_empty() { [] } else { [unmatched.join(" ")] }
}

import ./allocation { allocate }
import ./audit { Audit }
import ./coverage { Coverage }
import ./evidence
import ./samples { audit_of, bought, installed, purchase_file, scan_file, telecom }

fn scan_problems(file: [u8]) -> List<Text> {
  _ = read_scan(file) catch bad { return bad.problems }
  []
}

fn purchase_problems(file: [u8]) -> List<Text> {
  _ = read_purchases(file) catch bad { return bad.problems }
  []
}

// Leaves out the reasons.
fn places(problems: [Text]) -> Text { problems.map(problem => problem.cut(':').0).join(", ") }

test "headings come in any order, case and spacing, and other columns are ignored" {
  lines = [
    `"COUNT",ID,Sub sidiary, release ,ID,,Short,'edition,product`,
    "7,I9,본사,2019,x,y,z,Std,DB",
  ]
  file = "{each("", "\u{feff}", "\u{feff},\n")}{lines.join(each("\n", "\r\n"))}"
  expect read_scan(file) == Scan { rows: [installed(7)], has_counts: true }
}

test "each editable column needs just one heading" {
  expect scan_problems("\nProduct,Edition,Subsidiary,Count,count\nDB,Std,본사,1,1") == [
    "Row 2 (Release): No column has this heading.",
    "Row 2 (Count): 2 columns have this heading.",
  ]
  for title in purchase_file([]).trim().split(',') {
    expect places(purchase_problems(purchase_file([]).replace(title, "X"))) == "Row 1 ({title})"
  }

  expect scan_problems(each("", "\u{feff}", ",,\n\n"))
    == ["The file is empty. Its first line has to name the columns."]
}

test "without a Count column, each line is one installation" {
  expect read_scan("Product,Edition,Release,Subsidiary\nDB,Std,2019,본사\nd b,STD,2019.0,본 사")
    == Scan { rows: [installed(2)], has_counts: false }
}

test "matching lines add up, in the order and spelling of the first" {
  file = scan_file(["OS,,,,1", "DB,Std,2019,본사,0", "DB,Std,2019 SP2,본사,3", `os, , ,,"1,200"`])
  expect read_scan(file).rows
    == [installed(1201, "", "", "", "OS"), installed(0), installed(3, release: "2019 SP2")]
}

test "a sum may reach the largest count, but not pass it" {
  expect read_scan(scan_file(["DB,,,,999999999", "DB,,,,1"])).rows[0].count == max_count
  expect scan_problems(scan_file(["DB,,,,999999999", "DB,Std,,,2", "db,,,,2"]))
    == ["Row 4 (Count): The lines that match row 2 add up to more than 1,000,000,000."]
}

test "a cell loses one leading ', and is read as if typed" {
  expect read_scan(scan_file(["''DB,O'Neil,'８.１０,'본사,' 5"])).rows
    == [installed(5, "O'Neil", "8.10", product: "'DB")]
  expected = bought(5, "Std, Ent", "2016..2019", "*", starts: "2027-01-07")
  expect read_purchases(purchase_file(["'007,DB,Std，Ent,'2016~2019,＊,2027. 1. 7.,,5"]))
    == [Purchase { ..expected, reference: Name("007") }]
}

test "a scan may have what only a saved audit can hold, but a purchase may not" {
  expect read_scan(scan_file([`DB,Std or Ent,Big Sur,"A, B",1`])).rows
    == [installed(1, "Std or Ent", "Big Sur", "A, B")]
  expect places(scan_problems(scan_file(["DB,,{each("..2019", "*", "8+", "X\u{200b}P")},,1"])))
    == "Row 2 (Release)"
  expect places(purchase_problems(purchase_file(["PO,DB,Std or Ent,Big Sur,all,,,1"])))
    == "Row 2 (Editions), Row 2 (Releases), Row 2 (Subsidiaries)"
}

test "every bad line is listed by its row in the spreadsheet" {
  file = scan_file([
    "\"D\nB\",,,,1",
    "",
    " ,',\u{3000}",
    "DB,,,,-3",
    "\u{200b},,,본사,",
    "DB,,,,1,200",
    "DB",
  ])
  expect scan_problems(file) == [
    "Row 5 (Count): A count is a whole number from 0 to 1,000,000,000.",
    "Row 6 (Product): It can't be blank.",
    "Row 6 (Count): A count is a whole number from 0 to 1,000,000,000.",
    "Row 7: It has 6 cells for 5 headings. A cell with a comma needs quotes.",
    "Row 8: It has 1 cell for 5 headings.",
  ]
}

test "a line isn't skipped if only an ignored column is filled in" {
  expect places(scan_problems("Host,Product,Edition,Release,Subsidiary\ndb1,,,,"))
    == "Row 2 (Product)"
}

test "broken quoting ends the list" {
  broken = each(`"DB,,,,1`, `D"B,,,,1`, `"D"B,,,,1`)
  expect places(scan_problems(scan_file(["\"D\nB\",,,,x", "", broken, "DB,,,,x"])))
    == "Row 2 (Count), Row 4"
  expect scan_problems(`"Product`)
    == ["Row 1: It can't be read, since a quote isn't closed. No later row was checked."]
}

test "a repeated purchase is refused, whatever else is wrong with it" {
  file = purchase_file([
    `PO,DB,"Std, Ent",*,*,,soon,1`,
    "PO,DB,*,*,*,,,1",
    `p o,db,"ent, std",7,본사,,,2`,
    "PO,DB,,*,*,,,1",
    ",,*,*,*,,,1",
  ])
  problems = purchase_problems(file)
  expect places(problems)
    == "Row 2 (Expires), Row 4, Row 5 (Editions), Row 6 (Reference), Row 6 (Product)"
  expect problems[1] == "Row 4: It repeats the Reference, Product and Editions of row 2."
}

test "another encoding is refused, with advice" {
  utf16 = scan_file(["DB,,,,1"]).bytes.flat_map(byte => [byte, 0])
  (mark, head_office): (List<u8>, List<u8>) = ([0xff, 0xfe], [0xba, 0xbb, 0xbb, 0xe7])
  cp949 = concat([scan_file([]), "DB,,,", head_office, ",1"])
  for file in [utf16, mark + utf16, cp949] {
    expect each(scan_problems(file), purchase_problems(file))
      == [`The file isn't UTF-8. In the spreadsheet, save it as "CSV UTF-8".`]
  }
}

test "the evidence's own sheets can be imported, and change nothing" {
  audit = audit_of(
    telecom().purchases + [Purchase { ..bought(1, "=A1", "8.10"), reference: Name("DEC-21") }],
    telecom().installations + [installed(1, "007", "8.10", "Hanbit Co., Ltd.", "@Risk")],
  )
  sections = evidence.to_csv(Coverage(audit)).split_text("\r\n\r\n").map(section => "{section}")
  scan = read_scan(sections[3].trim_prefix("Installations"))
  expect merge.installations(audit, scan.rows) == audit and scan.rows.size == 12
  lines = read_purchases(sections[4].trim_prefix("Purchases"))
  expect merge.purchases(audit, lines) == audit and lines.size == 9
}

// What may come before a reference, and make no difference to an import.
const marks: List<Text> = ["", "'", "''", "'''", " '", "' '", "＇", "\u{200b}'"]

test "a purchase's own line changes nothing, whatever its reference" (drawn: Text) {
  // A file with a NUL is refused for its encoding.
  text = drawn.replace("\u{0}", "")
  row = Purchase { ..bought(40), reference: Name("{each(marks)}{text}") }
  audit = audit_of([row], [])
  file = purchase_file(["\"{each(marks)}{text.replace(`"`, `""`)}\",DB,*,*,*,,,40"])
  if row.reference.key.replace("'", "").is_empty() {
    expect places(purchase_problems(file)) == "Row 2 (Reference)"
  } else {
    expect merge.purchases(audit, read_purchases(file)) == audit
  }
}

test "only leading apostrophes are ignored, in a repeat or a pair, and a new row loses one" {
  (first, second) = (each(marks), each(marks))
  twice = purchase_file(["{first}21,DB,*,*,*,,,1", "{second}21,DB,*,*,*,,,1"])
  expect places(purchase_problems(twice)) == "Row 3"

  rows = [first + "21", "2'1", "21'"].map(text => Purchase { ..bought(9), reference: Name(text) })
  lines = read_purchases(purchase_file(["'{second}21,DB,Std,*,*,,,1"]))
  merged = merge.purchases(audit_of(rows, []), lines).purchases
  expect merged.map(row => row.count) == [0, 9, 9, 1] and merged[3].reference == Name("{second}21")
}

const odd_releases: List<Text> = [
  "10",
  "10.0",
  "10 22H2",
  "10 22 H2",
  "10 SP0",
  "10 SP",
  "Big Sur",
  "Big_Sur",
  "-",
  "ＸＰ",

  "\u{1107} \u{1169}",
  "\"10\n1\"",
]

type Choices = List<(Bool, u8, u8)> where it.size <= 12

fn with_scan(audit: Audit, lines: [Text]) -> Audit {
  scan = read_scan(scan_file(lines.map(line => line[..]))) catch _ { return audit }
  merge.installations(audit, scan.rows)
}

test "a scan's counts all arrive, in any order, and just once" (choices: Choices) {
  lines = choices.map(((has_edition, release, count)) => {
    edition = if has_edition { "Std" } else { "" }
    "DB,{edition},{odd_releases[release % odd_releases.size]},본사,{count}"
  })

  audit = audit_of([bought(9999, releases: "10")], [installed(3, "", "10 SP")])
  merged = with_scan(audit, lines)
  total = if lines.is_empty() { 3 } else { choices.sum(choice => Int(choice.2)) }
  expect Coverage(merged).installed() == total
  expect with_scan(Audit.from_saved(merged.to_saved()), lines) == merged
  expect allocate(with_scan(audit, lines.reversed())).shortfall == allocate(merged).shortfall
}

test "any text in a cell is refused, or is saved as it was imported" (text: Text) {
  var line: List<Text> = ["DB", "Std", "2019", "본사", "1"]
  line[each(0..5)] = "\"{text.replace(`"`, `""`)}\""
  merged = with_scan(audit_of([], []), [line.join(",")])
  reopened = Audit.from_saved(merged.to_saved())
  expect Coverage(reopened).audit == merged and with_scan(reopened, [line.join(",")]) == merged
}

import json
import ./coverage { Coverage }
import ./evidence
import ./samples { audit_of, bought, day, installed }
import ./sheets { Sheet }

test "a count is a whole number in range" {
  expect read_count(each("1200", " 1,200 ")) == 1200 and read_count("1,000,000,000") == max_count
  expect read_count(
    each("", "-1", "1.5", "1,5", "ten", "1000000001", "99999999999999999999999")
  ) fails Refusal { .. }
}

test "a date has its year first, and has to exist" {
  expect read_date(each("2027-01-07", "2027. 1. 7.", "2027/1/7", "20270107")) == day("2027-01-07")
  expect read_date(
    each("", "27-01-07", "1/7/2027", "2027-02-29", "2027-1", "2027-1-x-7", "2027년7")
  ) fails Refusal { .. }
}

test "a purchase's date is only cleared by a blank, and not by a slip" {
  var row = bought(1, starts: "2026-01-01", expires: "2026-12-31")
  column: PurchaseColumn = each(:starts, :expires)
  expect set_purchase(edit row, column, "2026-13-01") fails Refusal { .. }
  set_purchase(edit row, column, " ")
  expect (row.starts is none, row.expires is none) == (column is :starts, column is :expires)
}

test "any date that's taken can be saved and read back" {
  dated = audit.Audit(read_date(each("0000-01-01", "0001-01-01", "9999-12-31")))
  expect audit.Audit.from_saved(dated.to_saved()) == dated
}

const ranges_in_words: List<Text> = [
  "2016 to 2019", "2019 and older", "2019 이하", "2019이하", "2016 이상", "2016부터 2019까지",
  "2016 and newer", "2019 only", "2016 or 2019", "2019 or earlier", "up to 2019", "upto2019",
  "before 2019", "2016to2019", "2019-and-older", "2016 2019", "2016-2019", "2016ㅡ2019",
  "2016ㆍ2019", "2016、2019", "2016; 2019", "11g 12c", "2012 R2 2016", "CS5-CS6", "XP 7", "7 XP",
  "XP or Vista", "XP이하", "8.x", "any", "ALL", "any release", "latest", "전체", "모든 버전",
]

test "a range, a list or a wildcard in words is refused, wherever it stands" {
  typed = ranges_in_words[each(0..ranges_in_words.size)]
  var purchase = bought(1), row = installed(1)
  term = each(typed, "7, {typed}", "..{typed}", "{typed}..", "1..{typed}")
  expect set_purchase(edit purchase, :releases, term) fails Refusal { .. }
  expect set_installation(edit row, :release, typed) fails Refusal { .. }
}

test "a range that lacks a dot is refused" {
  expect read_releases(
    each("2019-", "2019 - ", "-XP", ".2019", "7, .2019", "2016.", "2016.2019")
  ) fails Refusal { .. }
}

type Year = Int where 1990 <= it <= 2040

test "a range of years with any one of its dots left out is refused" (first: Year, last: Year) {
  range = each("{first}..{last}", "{first}..", "..{last}")
  slip = range.replace("..", each(".", " .", ". "))
  expect read_releases(each(slip, "XP, {slip}", "{slip}, XP")) fails Refusal { .. }
}

test "a half-year tag doesn't let a range pass for one release" {
  typed = each("21H2-22H2", "10 21H2-22H2", "10 21H2 22H2", "until 22H2", "10 22H2 이하")
  expect read_release(typed) fails Refusal { .. }
}

test "a range that's backward is refused, but one in a file is only unclear" {
  typed = each("2008 R2..2008 SP2", "10..10 RC1", "8.10..8.9", "10.1..10 22H2")
  expect read_releases(typed) fails Refusal { .. }
  expect not bought(1, releases: typed).has_clear_terms()
}

test "the panel's own words for a term are never taken as another term" {
  term = read_releases(each("*", "2019", "XP", "..2019", "2016..", "2016..2019", "XP, 7..10"))
  expect (read_releases(term.in_words()) catch _ { term }) == term
}

test "real releases are taken, and a term that names one permits it" {
  typed = each(
    "2019",
    "8.10",
    "19c",
    "v8",
    "2012 R2",
    "2016 SP2 CU17",
    "22.04 LTS",
    "10 22H2",
    "10.0 22H2",
    "22H2",
    "CC 2019",
    "CS6",
    "11g Release 2",
    "8 Update 202",
    "1.8.0_202",
    "XP",
    "XP SP3",
    "NEO",
    "네오",
    "2014 VP",
    "2023.1",
    "15.0.2000.5",
  )
  expect read_releases(typed).permits(read_release(typed))
}

test "a release with other words can be named by joining them" {
  spaced = each("8 Stream", "Big Sur", "10 1909", "2019 한국어판")
  expect read_releases(spaced) fails Refusal { .. }
  joined = spaced.replace(" ", "_")
  expect read_releases(joined).permits(read_release(joined))

  // That's the same release as one that a file has with spaces.
  expect read_releases(joined).permits(installed(1, release: spaced).release)
}

test "full-width forms in a release are read as the usual ones" {
  expect read_releases("ＸＰ，２０１６～２０１９") == read_releases("XP, 2016..2019")
  expect read_releases("＊") == :unrestricted and read_release("１９ｃ") == read_release("19c")
}

test "an installation's name can't be one that no purchase could list" {
  var row = installed(1)
  expect set_installation(
    edit row,
    :subsidiary,
    each("Hanbit Co., Ltd.", "*", "A，B", "＊"),
  ) fails Refusal { .. }
}

test "a full-width comma or star is read as the usual one" {
  var row = bought(1, "Web", subsidiaries: "본사")
  set_purchase(edit row, :editions, "Standard，Enterprise")
  set_purchase(edit row, :subsidiaries, "＊")
  expect row == bought(1, "Standard, Enterprise", subsidiaries: "*")
}

test "a list or a wildcard that would be taken as one name is refused" {
  typed = each(
    "Std or Ent",
    "any edition",
    "Any Subsidiary",
    "ALL",
    "전체",
    "본사 및 모바일",
    "Ent 이하",
    "Ent이하",
    "Ent and below",
    "모든 계열사",
    "Std; Ent",
    "Std、Ent",
    "Std﹐Ent",
    "Ent＊",
    "﹡",
  )
  var purchase = bought(1), row = installed(1)
  expect set_purchase(
    edit purchase,
    each(:editions, :subsidiaries),
    each(typed, "Web, {typed}"),
  ) fails Refusal { .. }
  expect set_installation(edit row, each(:edition, :subsidiary), typed) fails Refusal { .. }
}

// Ways to write more than one name. The _ is a space that Korean may leave out.
const phrases: List<Text> = [
  "$1 or $2", "$1_또는_$2", "$1_혹은_$2", "$1_및_$2", "$1..$2", "$1~$2", "$1 ~ $2", "..$1",
  "$1_이하", "$1_이상", "$1_제외", "$1 and below", "$1 and lower", "$1 and above", "$1 and higher",
  "$1 and up", "$1 & below", "up to $1", "$1 and older", "$1 and newer", "$1 and earlier",
  "$1 and later", "$1 (and below)", "$1_(이하)", "all except $1", "excluding $1",
]

fn expect_no_name(typed: Str) {
  var purchase = bought(1), row = installed(1)
  expect set_purchase(edit purchase, each(:editions, :subsidiaries), typed) fails Refusal { .. }
  expect set_installation(edit row, each(:edition, :subsidiary), typed) fails Refusal { .. }
}

test "no phrase for several names is taken as one, however it's joined" {
  (a, b) = each(("Std", "Ent"), ("본사", "모바일"), ("Home and Business", "S/4HANA"))
  expect_no_name(
    phrases[each(0..phrases.size)].replace("_", each("", " ")).replace("$1", a).replace("$2", b)
  )
}

test "no phrase for every name or release is taken as one" {
  english = "{each("all", "Any", "every")} {each("edition", "companies", "affiliates", "versions")}"
  korean = "{each("모든", "전체", "전")}{each("", " ")}{each("에디션", "계열사", "자회사", "법인", "버전")}"
  typed = each(english, korean)
  expect read_releases(typed) fails Refusal { .. }
  expect_no_name(typed)
}

test "a word for a range isn't taken as a release's name" {
  typed = "{each("2019, ", "비스타 ")}{each("이하", "이상", "older", "later")}"
  expect read_releases(each(typed, typed.replace(" 이", "이"))) fails Refusal { .. }
}

test "real names are taken" {
  typed = each(
    "Home and Business",
    "All Apps",
    "R&D",
    "S/4HANA",
    "(주)한빛",
    "Oracle",
    "ＳＴＤ",
    "Higher Education",
    "Order to Cash",
    "Start Up",
    "LG U+",
    "이상네트웍스",
    "한빛 상하이",
    "전북법인",
  )
  expect read_names(typed).permits(read_listable_name(typed))
}

test "a purchase can list any name that an installation can have" (typed: Text) {
  name = read_listable_name(typed) catch _ { return }
  if not name.is_blank() { expect read_names("Web, {name}").permits(name) }
}

test "typing what a cell shows changes nothing, and only an editable cell takes it" {
  purchase = bought(1200, "Std, Ent", "XP, ..10", "본사", expires: "2027-06-30")
  coverage = Coverage(audit_of([purchase], [installed(3)]))
  for position, cell in Sheet.purchases.tabulate(coverage).rows[0].cells {
    var row = copy purchase
    column = PurchaseColumn.all[position]
    is_taken = {
      set_purchase(edit row, column, cell)
      true
    } catch _ {
      false
    }

    expect row == purchase and is_taken == column.is_editable
    expect is_taken == (purchase_hint(column) != calculated)
  }

  for position, cell in Sheet.installations.tabulate(coverage).rows[0].cells {
    var row = installed(3)
    column = InstallationColumn.all[position]
    is_taken = {
      set_installation(edit row, column, cell)
      true
    } catch _ {
      false
    }

    expect row == installed(3) and is_taken == column.is_editable
    expect is_taken == (installation_hint(column) != calculated)
  }
}

test "whatever a cell takes can be saved and read back" (column: PurchaseColumn, typed: Text) {
  var row = bought(1)
  set_purchase(edit row, column, typed) catch _ { return }
  edited = audit_of([row], [])
  expect audit.Audit.from_saved(edited.to_saved()) == edited
}

const release_pieces: List<Text> = [
  "", "7", "19", "XP", "ＡＮＹ", "x", ".", "..", "-", " ", ",", "~",
]

// Tries the text in a cell, and in the same field of a file.
fn expect_file_to_agree(field: Str, typed: Str) {
  var purchase = bought(1, "Old", "Old", "Old"), row = installed(1, "Old", "Old", "Old")
  saved = audit_of([purchase], [row])
    .to_saved()
    .replace("\"{field}\": \"Old\"", "\"{field}\": {json.encode(typed)}")

  is_refused = {
    if PurchaseColumn.from_name(field) is some(column) {
      set_purchase(edit purchase, column, typed)
    }

    if InstallationColumn.from_name(field) is some(column) {
      set_installation(edit row, column, typed)
    }

    false
  } catch _ {
    true
  }

  opened = audit.Audit.from_saved(saved) catch _ { return }
  if is_refused {
    expect evidence.to_csv(Coverage(opened)).contains("Unclear rows")
  }
}

test "any text that a cell refuses is refused in a file too, or is pointed out" (typed: Text) {
  field = each("editions", "releases", "subsidiaries", "edition", "release", "subsidiary")
  expect_file_to_agree(field, typed)
}

test "a release that a cell refuses is refused in a file too, or is pointed out" {
  pieces = release_pieces
  typed = [each(0..pieces.size), each(0..pieces.size), each(0..pieces.size)].map(at => pieces[at])
  expect_file_to_agree(each("releases", "release"), typed.join(""))
}

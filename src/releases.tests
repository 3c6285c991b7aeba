fn permits(term: Str, release: Str) -> Bool {
  permitted = ReleaseTerm.read(term) else panic("{term} isn't a term")
  permitted.permits(Release.read(release) else panic("{release} isn't a release"))
}

test "one release permits itself and no other, however it's spelled" {
  expect permits("8", each("8", "8.0", "08", " 8.0.0 "))
  expect not permits("8", each("7", "8.1", "80", "8i", ""))
  expect permits("2012 R2", "2012r2") and permits("8 SP1", "8.0 sp1")
}

test "a range includes its ends" {
  expect permits(each("2016..2019", "2016 ~ 2019"), each("2016", "2017", "2019"))
  expect not permits("2016..2019", each("2014", "2019 R2", "2022"))
  expect permits("..2019", "2008 R2") and permits("2016..", "2025")
}

test "releases are ordered by their numbers" {
  in_order = ["0.9", "8", "8i", "8.9", "8.10", "11g", "2012", "2012 R2", "99999999999999999999999"]
  for i, bound in in_order {
    for j, release in in_order {
      expect permits("..{bound}", release) == (j <= i)
      expect permits("{bound}..", release) == (j >= i)
    }
  }
}

test "a service pack of 2008 is older than 2008 R2" {
  expect permits("..2008 R2", "2008 SP2")
  expect not permits("2008 R2..", "2008 SP2") and not permits("..2008 SP2", "2008 R2")
}

test "an update isn't made older by how it's spelled" {
  expect not permits("..8 Update 202", "8u391") and not permits("..11g Release 1", "11g R2")
}

test "a release that a term names also permits its updates" {
  expect permits(each("2016", "..2016", "2012..2016"), "2016 SP2")
  expect permits(each("2016", "2016 SP2"), "2016 SP2 CU17")
  expect permits("..2008 R2", "2008 R2 SP1") and permits("..22.04", "22.04 LTS")
  expect permits("10", "10 22H2") and permits("8", "8u391")
  expect permits("7", "7.0 U3c") and permits("XP", "XP SP3")
}

test "a term that names an update stops there, and other releases aren't updates" {
  expect not permits("2016 SP2", each("2016", "2016 SP3"))
  expect not permits("2016 SP2..2019", "2016 SP1") and not permits("2016", "2016 RC1")
  expect not permits("..2008", each("2008 R2", "2008 R2 SP1"))
  expect not permits("..8 Update 202", "8u391")
  expect not permits("..8", "8.4") and not permits("10", "10 21H2 LTSC")
}

test "releases go by their numbers, so it takes a range to permit all of release 8" {
  expect permits("5.1", "5.01") and not permits("..19c", "19.3")
  expect permits("8..8.999", each("8", "8u391", "8.4", "8.10.2 SP1"))
  expect not permits("8..8.999", each("7.9", "9", "9 RC1"))
}

test "a letter on its own is in alphabetical order, even r or u" {
  in_order = ["1.1.1", "1.1.1q", "1.1.1r", "1.1.1s", "1.1.1u", "1.1.1v", "1.1.2"]
  for i, bound in in_order {
    for j, release in in_order { expect permits("..{bound}", release) == (j <= i) }
  }
}

test "a release that's blank or has no number is in no range" {
  expect not permits(each("..10", "1.."), each("", "XP"))
  expect permits("XP, 7..10", "xp") and permits("*", each("", "XP"))
}

test "a term that could be misread is refused" {
  expect ReleaseTerm.read(each("", "..", "2019,", "2019..2016", "XP..10", "1..2..3")) is none
  expect ReleaseTerm.read(each("<=2019", "2019+", "8.*", "2016-2019", "2016 - 2019")) is none
}

test "a term is spelled out as it was understood" {
  expect ReleaseTerm.read("XP, ..7, 8..10, 12..")?.in_words()
    == "XP and its updates or 7 and older (and updates of 7)"
      + " or 8 to 10 (and updates of 10) or 12 and newer"
}

test "dotted releases are ordered as their numbers are" (a: (u16, u8), b: (u16, u8)) {
  expect permits("..{b.0}.{b.1}", "{a.0}.{a.1}") == (a <= b)
  expect permits("{b.0}.{b.1}..", "0{a.0}.{a.1}.0") == (a >= b)
  expect permits("{b.0}.{b.1}", "{a.0}.0{a.1}") == (a == b)
}

type Small = Int where 1 <= it <= 12
type Reissue = Int where 1 <= it <= 3

// The stages of a release's life, in order.
table Stage | spellings: Str {
  alpha     | " alpha #, Alpha#"
  beta      | " Beta #,-beta#"
  preview   | " Preview #"
  candidate | " RC#,-rc.#"
  shipped   | ", RTM, GA"
  serviced  | ""
}

// A vendor has one way to name its fixes.
table Fixes | spellings: Str {
  packs     | " SP#, sp #"
  updates   | " Update #, U#,u#"
  rollups   | " CU#, RTM CU#"
  patches   | " Patch #"
}

// A release such as 2008 R2 SP1. Its first issue has no R.
data Dated { year: Reissue, issue: Reissue, stage: Stage, step: Small, spelling: u8 }

fn Dated.age(self) -> (Int, Int, Int, Int) {
  (@year, @issue, Int(@stage), if @stage is :shipped { 0 } else { @step })
}

fn Dated.written(self, fixes: Fixes) -> Text {
  word = if @spelling >= 128 { "R" } else { "Release " }
  issue = if @issue == 1 { "" } else { " {word}{@issue}" }
  forms = (if @stage is :serviced { fixes.spellings } else { @stage.spellings }).split(',').list()
  "{2007 + @year}{issue}{forms[@spelling % forms.size].replace("#", "{@step}")}"
}

test "releases are ordered by age, whatever their words" (a: Dated, b: Dated, fixes: Fixes) {
  // Each is also tried with more in common, so that the later words decide.
  other = each(b, Dated { ..b, year: a.year }, Dated { ..b, year: a.year, issue: a.issue })
  (found, bound) = (a.written(fixes), other.written(fixes))
  is_update = a.stage is :serviced and Dated { ..a, stage: :shipped }.age() == other.age()
  expect permits("..{bound}", found) == (a.age() <= other.age() or is_update)
  expect permits("{bound}..", found) == (a.age() >= other.age())
  expect permits(bound, found) == (a.age() == other.age() or is_update)
}

// What can follow a release. A # is a number, and a space is any separator.
table Suffix | spellings: Str                            | is_update: Bool {
  fix        | " SP#, cu #, Update #, U#, u #"           | true
  build      | " Patch #, FP#, SR #, Build #"            | true
  shipped    | " RTM CU#, SP# GA"                        | true
  support    | " LTS, lts"                               | true
  half_year  | " 22H2, 19h1, 09H2"                       | true
  reissue    | " R2, Release 3"                          | false
  variant    | " LTSC, LTSB, ESR, SE, N, x64, b13, SPX#" | false
  number     | "_4,_1909,_22H3,_2H2,_122H2,_14-h2"       | false
  preview    | " RC#, beta #"                            | false
}

data Added { suffix: Suffix, spelling: u8, number: u8, separator: u8 }

type Additions = List<Added> where it.size <= 4

fn pick(choices: Str, choice: u8) -> Text {
  items = choices.split(',').list()
  items[choice % items.size]
}

fn with_additions(release: Str, additions: [Added]) -> Text {
  suffixes = additions.map(added => {
    pick(added.suffix.spellings, added.spelling)
      .replace("#", pick("2,391,1.1,3c,0,1.0,19045.3803", added.number))
      .replace(" ", pick(" ,_", added.separator))
  })

  "{release}{suffixes.join("")}"
}

test "a named release permits itself with updates added, and with nothing else" (
  additions: Additions,
) {
  base = each("2016", "8.0", "22.04", "19c", "2008 R2", "XP", "CS6")
  cut = each(0..=additions.size)
  (named, found) = (with_additions(base, additions[..cut]), with_additions(base, additions))
  added = additions[cut..].map(one => one.suffix)
  is_updated = added.all(suffix => suffix.is_update)
  expect permits(named, found) == is_updated
  expect permits(found, named) == added.is_empty()
  expect not permits("2017, ..7, Vista", found)
  if base[0].is_digit() {
    is_preview = added is [:preview, ..]
    expect permits(each("..{named}", "1..{named}"), found) == (is_updated or is_preview)
    expect permits("{named}..", found) == not is_preview
  }
}

test "an update needs its number, and a further number isn't one" {
  expect not permits(
    each("8", "..8"),
    each("8 SP", "8u", "8 Update", "8 SP2 CU", "8 SP2x", "8.4 SP1"),
  )
  expect not permits(each("8 U3", "..8 U3"), each("8 U3.1", "8 U3c", "8 U31"))
  expect not permits("10.22", "10 22H2") and not permits("10.1", "10.1.14-h2")
}

test "a half-year tag is read before other words too" {
  expect permits("10 21H2 LTSC", "10.0 21H2 LTSC") and not permits("..10 20H2", "10.0 21H2 LTSC")
}

test "a tag alone goes by its number, and so does what only looks like a tag" {
  expect permits(each("22..23", "..1909"), "22H2") and not permits("..22", "22H2")
  expect permits("10.21..10.23", each("10 22 H2", "10.22-h2", "10 22H3", "10 22H20", "10 022H2"))
  expect permits("8u11..8u13", "8 Update 12H2") and permits("8 R11..8 R13", "8 R12H2")
}

test "an update has to be as new as a range's oldest end" {
  expect permits("8 SP2..8", "8 SP3") and not permits("8 SP2..8", each("8", "8 SP1"))
}

fn key_of(release: Str) -> ReleaseKey {
  (Release.read(release) else panic("{release} isn't a release")).key()
}

test "the spellings of a release have one key, and an update has its own" {
  expect key_of("2016") == key_of(each("2016.0", "02016", "2016 RTM", "2016 ga"))
  expect key_of("8 Update 2") == key_of(each("8u2", "8.0_UPDATE_2", "8 GA u2", "8u2 RTM"))
  expect key_of("2016") != key_of(each("2016 SP2", "2016 R2", "2016.1", ""))
  expect key_of("10 22H2") != key_of("10 22 H2") and key_of("15 SP0") != key_of("15 SP")
}

// The updates that can follow any release, oldest first. A space is any separator.
table Update      | spellings: Str {
  build           | " Build 19045, build 019045.0"
  support         | " LTS, lts"
  first_pack      | " SP1, sp 1.0"
  later_pack      | " SP30, SP030"
  update          | " Update 2, u2.0"
  early_half_year | " 09H2, 09h2"
  first_half      | " 22H1, 22h1"
  second_half     | " 22H2, 22h2"
}

type Updates = List<Update> where it.size <= 3

// What a release means, such as 10.1 R2 22H2 SP1. A minor number of 0 is left out.
data Meaning { major: Reissue, minor: u8, issue: Reissue, updates: Updates }

fn Meaning.base(self) -> (Int, Int, Int) { (@major, @minor, @issue) }

fn Meaning.age(self) -> ((Int, Int, Int), List<Int>) {
  (@base(), @updates.map(update => Int(update)))
}

// Each choice picks the spelling of one part.
fn Meaning.spelled(self, choices: [u8; 8]) -> Text {
  var text = "{pick(",0", choices[0])}{@major + 8}"
  if @minor > 0 { text.add(".{@minor}") }
  text.add(pick(",.0,.0.0", choices[1]))
  if @issue > 1 {
    text.add(pick(" R#, Release #, r#.0", choices[2]).replace("#", "{@issue}"))
  }

  text.add(pick(",, RTM, GA", choices[3]))
  for at, update in @updates { text.add(pick(update.spellings, choices[4 + at])) }
  text.replace(" ", pick(" ,_", choices[7]))
}

test "what a term permits goes by what the releases mean, and never by their spelling" (
  a: Meaning,
  b: Meaning,
  choices: ([u8; 8], [u8; 8]),
) {
  // Each is also tried with more in common, so that the later parts decide.
  named = each(
    b,
    Meaning { ..b, major: a.major },
    Meaning { ..b, major: a.major, minor: a.minor },
    Meaning { ..a, minor: b.minor, updates: [] },
    Meaning { ..a, issue: b.issue, updates: [] },
    Meaning { ..a, updates: b.updates },
    Meaning { ..a, updates: copy a.updates.first_items(1) },
    a,
  )
  (meant, other) = each((a, named), (named, a))
  (found, bound) = (meant.spelled(choices.0), other.spelled(choices.1))
  is_updated = meant.base() == other.base() and meant.updates.starts_with(other.updates)
  expect permits(bound, found) == is_updated
  expect permits("..{bound}", found) == (meant.age() <= other.age() or is_updated)
  expect permits("{bound}..", found) == (meant.age() >= other.age())
  expect (key_of(found) == key_of(bound)) == (meant == other)
}

test "a term permits all the releases with one key, or none of them" {
  pieces = ["", " SP", "0", "1", " 22", "H2", " H2", " RTM", "c", " c"].map(piece => "{piece}")
  terms = pieces.flat_map(piece => ["10{piece}", "..10{piece}"].map(term => "{term}"))
  var answers = Map<ReleaseKey, List<Bool>>()
  for start in pieces.flat_map(first => pieces.map(second => "10{first}{second}")) {
    for release in pieces.map(last => "{start}{last}") {
      answer = terms.map(term => permits(term, release))
      expect answers.get_or_insert(key_of(release), answer) == answer
    }
  }
}

test "an installation has one release, not a range or a list" {
  expect Release.read(each("..2019", "2016~2019", "7, 8", "*")) is none
}

table Piece | text: Str {
  one       | "1"
  zero      | "0"
  letter    | "R"
  dot       | "."
  dots      | ".."
  tilde     | "~"
  hyphen    | "-"
  comma     | ","
  space     | " "
  wide      | "\u{3000}"
}

test "a term reads back from its text" {
  typed = [each(Piece.all), each(Piece.all), each(Piece.all), each(Piece.all)].map(p => p.text)
  if ReleaseTerm.read(typed.join("")) is some(term) { expect ReleaseTerm.read("{term}") == term }
}

test "a stray dot doesn't change a range when it's saved" {
  expect "{ReleaseTerm.read("1. ..") else panic("that's a term")}" == "1.."
}

// Nobody writes these on purpose, but a saved audit may have them.
test "an update is found from the end, so an odd spelling has just one meaning" {
  expect permits("8", each("8 SP.2", "8 SP1U", "8 SP1U2", "8 SP1R 22H2", "8.22H2", "8 0 RTM"))
  expect not permits("8", each("8 SP1_2", "8 SP1.N", "8 SP1한", "8 U 22H2", "8 RTM 2", "8 SP12H2"))
  expect permits("8 SP", "8 SP12H2") and key_of("8 U0") == key_of("8 U0.0")
}

test "anything with the shape of a half-year tag may follow a number" {
  expect Release.read(each("10 22H2", "10 22H3", "10 1.H2", "XP 0"))?.is_clear() == true
  expect Release.read(each("10 22G2", "10 122H2", "10 22 H2", "XP 22H2"))?.is_clear() == false
}

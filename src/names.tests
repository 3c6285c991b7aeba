fn permits(term: Str, name: Str) -> Bool {
  (NameTerm.read(term) else panic("{term} isn't a term")).permits(Name(name))
}

test "case and spacing don't count" {
  expect Name(" SQL  Server").matches(Name("sql server\u{3000}"))
  expect Name("SQL Server").matches(Name("SQLServer"))
}

// No letter starts another. The _ is a place for a space inside one.
const letters: List<Text> = ["a", "B", "7", "-", ".", "빛", "\u{1112}_\u{1161}", "e_\u{301}"]
const spaces: List<Text> = ["", " ", "  ", "\t", "\u{a0}", "\u{2009}", "\u{3000}", "\u{3164}"]

type Letters = List<u8> where 1 <= it.size <= 6

fn spaced_name(choices: [u8], gaps: [u8; 6]) -> Name {
  var typed = ""
  for at, choice in choices {
    typed.add("{letters[choice % letters.size]}_".replace("_", spaces[gaps[at] % spaces.size]))
  }

  Name(typed)
}

test "names match just when their letters do, wherever their spaces are" (
  a: Letters,
  b: Letters,
  a_gaps: [u8; 6],
  b_gaps: [u8; 6],
) {
  other = each(a, b)
  is_same = a.map(at => at % letters.size) == other.map(at => at % letters.size)
  expect spaced_name(a, a_gaps).matches(spaced_name(other, b_gaps)) == is_same
}

test "a space in any text doesn't make another name" (start: Text, end: Text) {
  expect Name("{start} {end}").key == Name("{start}{end}").key
}

test "spaces still say where a name's words are" {
  expect not Name(each("Standard or Web", "up to Web", "Web and up", "Web below")).is_clear()
  expect Name(each("StandardorWeb", "A ll", "전 사", "한 빛이 하", "a. .b")).is_clear()
}

test "Hangul matches whether it's in syllables or in separate letters" {
  expect Name("한").matches(Name("\u{1112}\u{1161}\u{11ab}"))
}

test "full-width letters and invisible characters don't keep names apart" {
  expect Name(each("ＳＱＬ", "S\u{200b}QL", "\u{feff}SQL")).matches(Name("SQL"))
}

test "a blank matches nothing, and only * permits it" {
  expect not Name("").matches(Name(" "))
  expect permits("*", "") and not permits("Standard", "")
}

test "a term permits just the names that it lists" {
  expect permits("Standard, Enterprise", each("standard", "ENTERPRISE"))
  expect not permits("Standard, Enterprise", each("Web", "Stand", "Standard, Enterprise"))
}

test "a term that's empty or only partly a wildcard is refused" {
  expect NameTerm.read(each("", " ", "a,", "a,,b", "a, *", "Ent*")) is none
}

test "a term reads back from its text" (typed: Text) {
  if NameTerm.read(typed) is some(term) { expect NameTerm.read("{term}") == term }
}

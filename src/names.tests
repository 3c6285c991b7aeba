fn permits(term: Str, name: Str) -> Bool {
  (NameTerm.read(term) else panic("{term} isn't a term")).permits(Name(name))
}

test "case and spacing don't count" {
  expect Name(" SQL  Server").matches(Name("sql server\u{3000}"))
  expect not Name("SQL Server").matches(Name("SQLServer"))
}

test "Hangul matches whether it's in syllables or in separate letters" {
  expect Name("한").matches(Name("\u{1112}\u{1161}\u{11ab}"))
}

test "full-width letters and invisible characters don't keep names apart" {
  expect Name(each("ＳＱＬ", "S\u{200b}QL", "\u{feff}SQL")).matches(Name("SQL"))
}

test "a blank matches nothing, and only * permits it" {
  expect not Name("").matches(Name(" "))
  expect permits("*", "") and not permits("Standard", "")
}

test "a term permits just the names that it lists" {
  expect permits("Standard, Enterprise", each("standard", "ENTERPRISE"))
  expect not permits("Standard, Enterprise", each("Web", "Stand", "Standard, Enterprise"))
}

test "a term that's empty or only partly a wildcard is refused" {
  expect NameTerm.read(each("", " ", "a,", "a,,b", "a, *", "Ent*")) is none
}

test "a term reads back from its text" (typed: Text) {
  if NameTerm.read(typed) is some(term) { expect NameTerm.read("{term}") == term }
}

// The names of products, editions and subsidiaries, and the lists of them that a purchase permits.
import unicode

// A name as it was typed. Case, spaces, full-width forms, invisible characters and the way that
// Hangul was composed don't count when two are compared, since names are pasted from many systems.
pub type Name { spelling: Text, pub readonly key: Text }

pub fn Name.new(typed: Str) -> Name {
  visible = unicode.split_where(typed, c => unicode.is_default_ignorable(c)).join("")
  spelling = unicode.words(visible).join(" ")

  // Letters that a space kept apart may now compose.
  Name { spelling, key: unicode.name_key(fold(spelling).replace(" ", "")) }
}

fn fold(spelling: Str) -> Text { unicode.name_key(unicode.nfkc(spelling)) }

pub Name is Shown, FromText {
  fn text(self) -> Text { @spelling }
  fn read(text: Str) -> Name? { Name(text) }
}

pub fn Name.is_blank(self) -> Bool { @key.is_empty() }

// What an import compares references by. An apostrophe at the start may be a spreadsheet's mark or
// part of a year, as in '21년, and a file doesn't say which.
pub fn Name.reference_key(self) -> Text { unicode.split_prefix_where(@key, c => c == '\'').1 }

// A blank is something that hasn't been filled in, so it doesn't even match another blank.
pub spec fn is_same_name(a: Name, b: Name) -> Bool { a.key.size > 0 and a.key == b.key }

pub fn Name.matches(self, other: Name) -> Bool {
  claim result == is_same_name(self, other)

  @key == other.key and not @is_blank()
}

fn is_one_of(word: Str, words: [Text]) -> Bool { words.any(listed => listed == word) }

// What someone might write where a term needs *, by itself or before one of `kinds`.
const words_for_any: List<Text> = [
  "any", "all", "every", "unlimited", "모든", "전", "전체", "전부", "모두", "무관", "전사",
  "제한없음", "제한 없음",
]

const kinds: List<Text> = [
  "edition", "editions", "subsidiary", "subsidiaries", "company", "companies", "affiliate",
  "affiliates", "release", "releases", "version", "versions", "에디션", "계열사", "자회사", "법인",
  "버전",
]

fn means_any(folded: Str) -> Bool {
  words_for_any.any(word => {
    folded.strip_prefix(word) is some(rest) and (rest.is_empty() or is_one_of(rest.trim(), kinds))
  })
}

// "And" isn't here, since it's in names such as Home and Business.
const words_for_several: List<Text> = ["or", "except", "excluding"]

// These only count as the last word, since Higher Education is a name.
const words_for_range: List<Text> = [
  "below", "lower", "above", "higher", "older", "newer", "earlier", "later",
]

// Korean may join any of its words to the names beside them.
const signs_of_several: List<Text> = [",", "*", ";", "、", "..", "~", "또는", "혹은", "및"]
const endings_for_range: List<Text> = ["이하", "이상", "제외"]

// Returns true if this may have been meant as a list, a range or a wildcard. It takes folded text,
// which still has its spaces, and where every width of comma and star is the usual one.
pub fn means_several(folded: Str) -> Bool {
  words = unicode.split_where(folded, c => c is ' ' | '(' | ')').filter(word => not word.is_empty())
  means_any(folded)
    or signs_of_several.any(sign => folded.contains(sign))
    or words.any(word => is_one_of(word, words_for_several))
    or words.any(word => endings_for_range.any(ending => word.ends_with(ending)))
    or (words.last() is some(last) and is_one_of(last, words_for_range))
    or folded.starts_with("up to ")
    or folded.ends_with(" and up")
}

pub fn Name.is_clear(self) -> Bool { not means_several(fold(@spelling)) }

// The editions or the subsidiaries that a purchase permits, written as "*" or "Standard, Web".
pub type NameTerm = unrestricted | only(List<Name>)

pub NameTerm is Shown, FromText {
  misfit = "must be names with commas between them, or * for any"

  fn text(self) -> Text {
    match self {
      :unrestricted => "*"
      :only(names) => names.map(name => "{name}").join(", ")
    }
  }

  fn read(text: Str) -> NameTerm? {
    if unicode.trim(text) == "*" { return :unrestricted }
    if text.contains("*") { return none }
    names = text.split(',').map(item => Name(item))
    if names.any(name => name.is_blank()) { none } else { :only(names) }
  }
}

pub spec fn is_listed(name: Name, term: NameTerm) -> Bool {
  match term {
    :unrestricted => true
    :only(names) => any listed in names { is_same_name(listed, name) }
  }
}

pub fn NameTerm.permits(self, name: Name) -> Bool {
  claim result == is_listed(name, self)

  match self {
    :unrestricted => true
    :only(names) => names.any(listed => listed.matches(name))
  }
}

// * lists none.
pub fn NameTerm.names(self) -> [Name] {
  :only(names) = self else return []
  names
}

pub fn NameTerm.is_clear(self) -> Bool {
  :only(names) = self else return true
  names.all(name => name.is_clear())
}

// Releases, their order and their updates.
part releases/clarity, releases/terms

import unicode
import ./names

// A run of digits or of letters in a release. A number is its count of digits and then those
// digits, so that numbers of any length sort by value. A word, or the year of a half-year tag, has
// a rank of 0 or less in its place.
type Part = (Int, Text)

const zero: Part = (1, "0")

// A release, such as 2019, 8.10, 19c, 2012 R2 or XP. It's blank if it isn't known. Its parts
// sort by age.
pub type Release {
  spelling: Text,
  parts: List<Part>,
  // The positions in `parts` that only updates follow, such as those of SP and CU in 2016 SP2 CU17.
  update_starts: List<Size>,
}

pub Release is Shown, FromText {
  misfit = "must be one release, such as 2019, 8.10 or 2012 R2"

  fn text(self) -> Text { @spelling }

  fn read(text: Str) -> Release? {
    if text.contains("..") { return none }

    // A dot at either end would run into the dots of a range.
    spaced = unicode.words(text).join(" ")
    spelling = unicode.trim_where(spaced, is_separator)
    key = unicode.name_key(spelling)
    Release { spelling, parts: by_age(try split_parts(key)), update_starts: find_updates(key) }
  }
}

pub fn Release.unknown() -> Release { Release { spelling: "", parts: [], update_starts: [] } }

fn is_separator(c: Char) -> Bool { c is ' ' | '.' | '-' | '_' }

// Gives each word a rank of 0. Returns none for a symbol such as < or +, which would mean something
// that isn't understood here.
fn split_parts(key: Str) -> List<Part>? {
  var parts = List<Part>(), rest = key
  while not rest.is_empty() {
    (digits, after_digits) = unicode.split_prefix_where(rest, c => c.is_digit())
    (word, after_word) = unicode.split_prefix_where(after_digits, c => unicode.is_letter(c))
    (gap, after_gap) = unicode.split_prefix_where(after_word, is_separator)
    if digits.is_empty() and word.is_empty() and gap.is_empty() { return none }

    // A tag's year doesn't go on from the number before it. A tag alone is numbered by its year.
    if parts.last() is some((_, last)) and not needs_number(last) and starts_with_half_year(rest) {
      drop_trailing_zeros(edit parts)
      parts.push((half_year_rank, digits))
    } else if not digits.is_empty() {
      parts.push(number_part(digits))
    }

    if not word.is_empty() {
      drop_trailing_zeros(edit parts)
      parts.push((0, word))
    }

    rest = after_gap
  }

  drop_trailing_zeros(edit parts)
  parts
}

// The digits after these words are their own, even in SP12H2.
fn needs_number(word: Text) -> Bool { update_words.has(word) or word is "r" | "release" }

fn starts_with_half_year(key: Str) -> Bool {
  (year, after_year) = unicode.split_prefix_where(key, c => c.is_digit())
  after_h = after_year.strip_prefix("h") else return false
  (half, _) = unicode.split_prefix_where(after_h, c => c.is_digit())
  year.size == 2 and half is "1" | "2"
}

fn number_part(digits: Str) -> Part {
  (_, significant) = unicode.split_prefix_where(digits, c => c == '0')
  if significant.is_empty() { zero } else { (significant.size, significant) }
}

// This makes 8.0 the same release as 8.
fn drop_trailing_zeros(edit parts: List<Part>) {
  while parts.size > 1 and parts[parts.size - 1] == zero { parts.truncate(parts.size - 1) }
}

// The ranks of what can follow a number, oldest first: 10 RC1, 10, 10 SP2, 10 22H2 and 10 R2. Words
// of one rank are in alphabetical order.
const preview_rank = -4
const end_rank = -3
const word_rank = -2
const half_year_rank = -1
const reissue_rank = 0

// Returns none for a word that says nothing of a release's age.
table rank_word(word: Str, is_before_number: Bool) -> Part? {
  "alpha" or "beta" or "preview" or "rc" | _     => (preview_rank, word)
  "rtm" or "ga"                          | false => none
  "u"                                    | true  => (word_rank, "update")
  "r" or "release"                       | true  => (reissue_rank, "r")
  _                                      | _     => (word_rank, word)
}

// Ranks the words after the first part, and marks the end, since a preview comes before that.
fn by_age(spelled: [Part]) -> List<Part> {
  if spelled.is_empty() { return [] }
  var parts = copy spelled[..1]
  for at in 1..spelled.size {
    if not is_word_at(spelled, at) {
      parts.push(spelled[at])
    } else if rank_word(spelled[at].1, is_number_at(spelled, at + 1)) is some(part) {
      parts.push(part)
    }
  }

  parts.push((end_rank, ""))
  parts
}

fn is_number_at(parts: [Part], at: Int) -> Bool {
  parts.get(at) is some((digits, _)) and digits > 0
}

// This is for parts whose words haven't been ranked yet.
fn is_word_at(spelled: [Part], at: Int) -> Bool { spelled.get(at) is some((0, _)) }

const update_words: List<Text> = ["build", "cu", "fp", "patch", "sp", "sr", "u", "update"]

// This goes by the spelling, since the parts don't tell SP0 from SP, or U3c from U3 c.
fn find_updates(key: Str) -> List<Size> {
  var starts = List<Size>(), rest = key
  while strip_update(rest) is some(before) {
    rest = unicode.trim_where(before, is_separator)
    parts = by_age(split_parts(rest) else panic("the whole release has been read before"))

    // The update stands where these parts have the mark of their end.
    if not parts.is_empty() { starts.push(parts.size - 1) }
  }

  starts
}

// Returns what comes before the update at the end, or none if something else is there. RTM and GA
// are stripped too, since they don't make another release.
fn strip_update(key: Str) -> Str? {
  (before, word) = split_last_word(key)
  if word is "lts" | "rtm" | "ga" { return before }
  strip_half_year(key) else strip_numbered_update(key)
}

fn strip_half_year(key: Str) -> Str? {
  with_year = try (key.strip_suffix("h1") else key.strip_suffix("h2"))
  (before, year) = unicode.split_suffix_where(with_year, c => c.is_digit())
  if year.size == 2 { before } else { none }
}

// The number may have dots, and then a letter, as in SP2, FP 1.1 or U3c.
fn strip_numbered_update(key: Str) -> Str? {
  (numbered, letter) = split_last_word(key)
  if letter.size > 1 or letter == "x" { return none }
  (named, number) = unicode.split_suffix_where(numbered, c => c.is_digit() or c == '.')
  if number.is_empty() or number.ends_with(".") { return none }
  (before, word) = split_last_word(unicode.trim_where(named, is_separator))
  if update_words.any(listed => listed == word) { before } else { none }
}

fn split_last_word(key: Str) -> (Str, Str) {
  unicode.split_suffix_where(key, c => unicode.is_letter(c))
}

fn Release.updates(self, base: Release) -> Bool {
  claim result == is_update_of(self, base)

  end = base.parts.size - 1
  end > 0 and @update_starts.has(end) and @parts.starts_with(base.parts[..end])
}

// What all the spellings of one release have in common. It tells 15 SP0 from 15 SP, which sorts
// the same but isn't an update, so that a term permits all the releases with one key or none.
pub data ReleaseKey { parts: List<Part>, update_starts: List<Size> }

pub fn Release.key(self) -> ReleaseKey {
  // RTM and GA have a start but no part, so theirs is the end's or the next update's.
  var update_starts = @update_starts.filter(start => start < @parts.size - 1)
  update_starts.dedup()
  ReleaseKey { parts: @parts, update_starts }
}

// Nothing says whether XP is older than 10, so only releases that start with a number have an
// order.
fn Release.is_numbered(self) -> Bool { @parts.first() is some((digits, _)) and digits > 0 }

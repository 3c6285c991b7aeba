// Releases, their order and their updates, and the ranges of them that a purchase permits.
import unicode
import ./names

// A run of digits or of letters in a release. A number is its count of digits and then those
// digits, so that numbers of any length sort by value. A word, or the year of a half-year tag, has
// a rank of 0 or less in its place.
type Part = (Int, Text)

const zero: Part = (1, "0")

// A release, such as 2019, 8.10, 19c, 2012 R2 or XP. It's blank if it isn't known. Its parts
// sort by age.
pub type Release {
  spelling: Text,
  parts: List<Part>,
  // The positions in `parts` that only updates follow, such as those of SP and CU in 2016 SP2 CU17.
  update_starts: List<Size>,
}

pub Release is Shown, FromText {
  misfit = "must be one release, such as 2019, 8.10 or 2012 R2"

  fn text(self) -> Text { @spelling }

  fn read(text: Str) -> Release? {
    if text.contains("..") { return none }

    // A dot at either end would run into the dots of a range.
    spaced = unicode.words(text).join(" ")
    spelling = unicode.trim_where(spaced, is_separator)
    key = unicode.name_key(spelling)
    Release { spelling, parts: by_age(try split_parts(key)), update_starts: find_updates(key) }
  }
}

pub fn Release.unknown() -> Release { Release { spelling: "", parts: [], update_starts: [] } }

fn is_separator(c: Char) -> Bool { c is ' ' | '.' | '-' | '_' }

// Gives each word a rank of 0. Returns none for a symbol such as < or +, which would mean something
// that isn't understood here.
fn split_parts(key: Str) -> List<Part>? {
  var parts = List<Part>(), rest = key
  while not rest.is_empty() {
    (digits, after_digits) = unicode.split_prefix_where(rest, c => c.is_digit())
    (word, after_word) = unicode.split_prefix_where(after_digits, c => unicode.is_letter(c))
    (gap, after_gap) = unicode.split_prefix_where(after_word, is_separator)
    if digits.is_empty() and word.is_empty() and gap.is_empty() { return none }

    // A tag's year doesn't go on from the number before it. A tag alone is numbered by its year.
    if parts.last() is some((_, last)) and not needs_number(last) and starts_with_half_year(rest) {
      drop_trailing_zeros(edit parts)
      parts.push((half_year_rank, digits))
    } else if not digits.is_empty() {
      parts.push(number_part(digits))
    }

    if not word.is_empty() {
      drop_trailing_zeros(edit parts)
      parts.push((0, word))
    }

    rest = after_gap
  }

  drop_trailing_zeros(edit parts)
  parts
}

// The digits after these words are their own, even in SP12H2.
fn needs_number(word: Text) -> Bool { update_words.has(word) or word is "r" | "release" }

fn starts_with_half_year(key: Str) -> Bool {
  (year, after_year) = unicode.split_prefix_where(key, c => c.is_digit())
  after_h = after_year.strip_prefix("h") else return false
  (half, _) = unicode.split_prefix_where(after_h, c => c.is_digit())
  year.size == 2 and half is "1" | "2"
}

fn number_part(digits: Str) -> Part {
  (_, significant) = unicode.split_prefix_where(digits, c => c == '0')
  if significant.is_empty() { zero } else { (significant.size, significant) }
}

// This makes 8.0 the same release as 8.
fn drop_trailing_zeros(edit parts: List<Part>) {
  while parts.size > 1 and parts[parts.size - 1] == zero { parts.truncate(parts.size - 1) }
}

// The ranks of what can follow a number, oldest first: 10 RC1, 10, 10 SP2, 10 22H2 and 10 R2. Words
// of one rank are in alphabetical order.
const preview_rank = -4
const end_rank = -3
const word_rank = -2
const half_year_rank = -1
const reissue_rank = 0

// Returns none for a word that says nothing of a release's age.
table rank_word(word: Str, is_before_number: Bool) -> Part? {
  "alpha" or "beta" or "preview" or "rc" | _     => (preview_rank, word)
  "rtm" or "ga"                          | false => none
  "u"                                    | true  => (word_rank, "update")
  "r" or "release"                       | true  => (reissue_rank, "r")
  _                                      | _     => (word_rank, word)
}

// Ranks the words after the first part, and marks the end, since a preview comes before that.
fn by_age(spelled: [Part]) -> List<Part> {
  if spelled.is_empty() { return [] }
  var parts = copy spelled[..1]
  for at in 1..spelled.size {
    if not is_word_at(spelled, at) {
      parts.push(spelled[at])
    } else if rank_word(spelled[at].1, is_number_at(spelled, at + 1)) is some(part) {
      parts.push(part)
    }
  }

  parts.push((end_rank, ""))
  parts
}

fn is_number_at(parts: [Part], at: Int) -> Bool {
  parts.get(at) is some((digits, _)) and digits > 0
}

// This is for parts whose words haven't been ranked yet.
fn is_word_at(spelled: [Part], at: Int) -> Bool { spelled.get(at) is some((0, _)) }

const update_words: List<Text> = ["build", "cu", "fp", "patch", "sp", "sr", "u", "update"]

// This goes by the spelling, since the parts don't tell SP0 from SP, or U3c from U3 c.
fn find_updates(key: Str) -> List<Size> {
  var starts = List<Size>(), rest = key
  while strip_update(rest) is some(before) {
    rest = unicode.trim_where(before, is_separator)
    parts = by_age(split_parts(rest) else panic("the whole release has been read before"))

    // The update stands where these parts have the mark of their end.
    if not parts.is_empty() { starts.push(parts.size - 1) }
  }

  starts
}

// Returns what comes before the update at the end, or none if something else is there. RTM and GA
// are stripped too, since they don't make another release.
fn strip_update(key: Str) -> Str? {
  (before, word) = split_last_word(key)
  if word is "lts" | "rtm" | "ga" { return before }
  strip_half_year(key) else strip_numbered_update(key)
}

fn strip_half_year(key: Str) -> Str? {
  with_year = try (key.strip_suffix("h1") else key.strip_suffix("h2"))
  (before, year) = unicode.split_suffix_where(with_year, c => c.is_digit())
  if year.size == 2 { before } else { none }
}

// The number may have dots, and then a letter, as in SP2, FP 1.1 or U3c.
fn strip_numbered_update(key: Str) -> Str? {
  (numbered, letter) = split_last_word(key)
  if letter.size > 1 or letter == "x" { return none }
  (named, number) = unicode.split_suffix_where(numbered, c => c.is_digit() or c == '.')
  if number.is_empty() or number.ends_with(".") { return none }
  (before, word) = split_last_word(unicode.trim_where(named, is_separator))
  if update_words.any(listed => listed == word) { before } else { none }
}

fn split_last_word(key: Str) -> (Str, Str) {
  unicode.split_suffix_where(key, c => unicode.is_letter(c))
}

fn Release.updates(self, base: Release) -> Bool {
  claim result == is_update_of(self, base)

  end = base.parts.size - 1
  end > 0 and @update_starts.has(end) and @parts.starts_with(base.parts[..end])
}

// What all the spellings of one release have in common. It tells 15 SP0 from 15 SP, which sorts
// the same but isn't an update, so that a term permits all the releases with one key or none.
pub data ReleaseKey { parts: List<Part>, update_starts: List<Size> }

pub fn Release.key(self) -> ReleaseKey {
  // RTM and GA have a start but no part, so theirs is the end's or the next update's.
  var update_starts = @update_starts.filter(start => start < @parts.size - 1)
  update_starts.dedup()
  ReleaseKey { parts: @parts, update_starts }
}

// Nothing says whether XP is older than 10, so only releases that start with a number have an
// order.
fn Release.is_numbered(self) -> Bool { @parts.first() is some((digits, _)) and digits > 0 }

// The words that vendors put beside a release's number, apart from single letters. Any other word
// might be "older" or 이하, so this lists what's safe and not what isn't.
const tags: List<Text> = [
  "alpha", "beta", "build", "cc", "cs", "cu", "esr", "fp", "ga", "lts", "ltsb", "ltsc", "patch",
  "preview", "rc", "release", "rtm", "se", "sp", "sr", "update", "vp",
]

// The x of 8.x is a wildcard.
fn is_tag(word: Str) -> Bool {
  (word.size == 1 and word != "x") or tags.any(tag => tag == word)
}

// A name such as XP or 네오. Korean joins its words for a range to the name, as in XP이하. A
// full-width name wouldn't match the one that a cell makes of it.
fn is_name(word: Str) -> Bool {
  (word.is_ascii() or word.bytes.all(byte => byte >= 0x80))
    and word == unicode.nfkc(word)
    and not names.means_several(word)
    and word != "latest"
    and word != "최신"
}

// Returns true if a second number starts after a gap, as in "2016 2019" but not in "Update 2".
fn has_second_number(key: Str) -> Bool {
  chunks = unicode.split_where(key, c => c is ' ' | '-').filter(chunk => not chunk.is_empty())
  for at in 1..chunks.size {
    (before, chunk) = (chunks[at - 1], chunks[at])
    is_half_year = chunk.size == 4 and chunk[2] == 'h'  // as in 10 22H2
    if chunk[0].is_digit() and not is_half_year and before.bytes.any(byte => byte.is_digit()) {
      return true
    }
  }

  false
}

fn is_year(part: Part) -> Bool {
  part.0 == 4 and (part.1.starts_with("19") or part.1.starts_with("20"))
}

// Returns false if this may have been meant as a range, a list or a wildcard. Words that are joined
// by _ are taken as they stand, so every release has a spelling that's clear.
pub fn Release.is_clear(self) -> Bool {
  if @spelling.has('_') and not @spelling.has(' ') { return true }
  key = unicode.name_key(@spelling)
  spelled = split_parts(key) else panic("a release's spelling has been read before")

  // 2016.2019 is a range that lacks a dot.
  if spelled is [first, second, ..] and is_year(first) and is_year(second) { return false }
  for at, (_, word) in spelled {
    if not is_word_at(spelled, at) { continue }
    is_named = at == 0 and (spelled.size == 1 or is_word_at(spelled, 1))
    is_known = if is_named { is_name(word) } else { is_tag(word) }

    // A word that's repeated, as in CS5-CS6, starts another release.
    if not is_known or spelled[..at].has(spelled[at]) { return false }
  }

  not has_second_number(key)
}

// One item of a term. A range includes its ends, and a missing end is open. A single release and a
// range's newest end include their updates.
pub type Span = exactly(Release) | range(oldest: Release?, newest: Release?)

fn read_span(text: Str) -> Span? {
  (first, rest) = text.cut_text("..")
  start = try Release.read(first)
  if rest is none {
    return if start.parts.is_empty() { none } else { :exactly(start) }
  }

  end = try Release.read(try rest)
  match (start.is_numbered(), end.is_numbered()) {
    // If it's backward within one leading number, it's read, but isn't clear.
    (true, true) if start.parts[0] <= end.parts[0] => :range(start, end)
    (true, false) if end.spelling.is_empty() => :range(start, none)
    (false, true) if start.spelling.is_empty() => :range(none, end)
    else => none
  }
}

fn Span.written(self) -> Text {
  match self {
    :exactly(release) => "{release}"
    :range(oldest, newest) => "{oldest?.spelling else ""}..{newest?.spelling else ""}"
  }
}

// Returns true if a term that names just this release permits the other.
pub fn Release.permits(self, other: Release) -> Bool {
  claim result == is_in_span(other, :exactly(self))

  @parts == other.parts or other.updates(self)
}

fn Span.includes(self, release: Release) -> Bool {
  claim result == is_in_span(release, self)

  // A license for older releases never covers one whose leading number is higher.
  claim if result and self is :range(_, some(newest)) {
    newest.parts.size > 0 and release.parts[0] <= newest.parts[0]
  }

  // Nor does one for a single release cover another leading number or name.
  claim if result and self is :exactly(named) { release.parts.first() == named.parts.first() }

  match self {
    :exactly(named) => named.permits(release)
    :range(oldest, newest) => release.is_numbered()
      and not (oldest is some(bound) and release.parts < bound.parts)
      and not (newest is some(bound) and release.parts > bound.parts and not release.updates(bound))
  }
}

// Reading a release drops the marks at its ends, but 2019-, 2019. or .2019 was meant as a range.
fn has_open_end(text: Str) -> Bool {
  text.split(',').map(item => unicode.trim(item)).any(item => {
    item.starts_with("-")
      or item.ends_with("-")
      or (item.starts_with(".") and not item.starts_with(".."))
      or (item.ends_with(".") and not item.ends_with(".."))
  })
}

// The releases that a purchase permits, written as "*", "2019", "..2019" or "XP, 7..10".
pub type ReleaseTerm = unrestricted | only(List<Span>)

pub ReleaseTerm is Shown, FromText {
  misfit = "must be like 2019, ..2019 (and older) or 2016..2019, with commas, or * for any"

  fn text(self) -> Text {
    match self {
      :unrestricted => "*"
      :only(spans) => spans.map(span => span.written()).join(", ")
    }
  }

  fn read(text: Str) -> ReleaseTerm? {
    if unicode.trim(text) == "*" { return :unrestricted }

    // 2016-2019 is surely meant as a range, but would be read as one release and permit nothing.
    if text.split('-').list()[1..].any(after => unicode.trim(after).get(0) is some('0'..='9')) {
      return none
    }

    if has_open_end(text) { return none }

    // Korean writes a range with a tilde.
    ranges = text.replace("~", "..")
    var spans = List<Span>()
    for item in ranges.split(',') { spans.push(try read_span(item)) }
    :only(spans)
  }
}

// The first part that differs decides.
spec fn is_older(a: [Part], b: [Part]) -> Bool {
  any at in 0..b.size {
    at <= a.size and a[..at] == b[..at] and (at == a.size or a[at] < b[at])
  }
}

// The release has all of the base's parts but the mark of its end, and then only updates.
spec fn is_update_of(release: Release, base: Release) -> Bool {
  any start in release.update_starts {
    0 < start <= release.parts.size
      and base.parts.size == start + 1
      and release.parts[..start] == base.parts[..start]
  }
}

pub spec fn is_in_span(release: Release, span: Span) -> Bool {
  parts = release.parts
  match span {
    :exactly(named) => parts == named.parts or is_update_of(release, named)
    :range(oldest, newest) => parts.size > 0
      and parts[0].0 > 0
      and (if oldest is some(bound) {
        parts == bound.parts or is_older(bound.parts, parts)
      } else {
        true
      })
      and (if newest is some(bound) {
        parts == bound.parts or is_older(parts, bound.parts) or is_update_of(release, bound)
      } else {
        true
      })
  }
}

pub spec fn is_within(release: Release, term: ReleaseTerm) -> Bool {
  match term {
    :unrestricted => true
    :only(spans) => any span in spans { is_in_span(release, span) }
  }
}

pub fn ReleaseTerm.permits(self, release: Release) -> Bool {
  claim result == is_within(release, self)

  match self {
    :unrestricted => true
    :only(spans) => spans.any(span => span.includes(release))
  }
}

// Returns the releases that it names alone, and not as the end of a range.
pub fn ReleaseTerm.singles(self) -> List<Release> {
  claim every release: Release {
    result.has(release) == (self is :only(listed) and listed.has(:exactly(release)))
  }

  :only(spans) = self else return []
  spans.filter_map(span => if span is :exactly(release) { release } else { none })
}

pub fn ReleaseTerm.is_clear(self) -> Bool {
  :only(spans) = self else return true
  spans.all(span => match span {
    :exactly(release) => release.is_clear()
    :range(some(oldest), some(newest)) if oldest.parts > newest.parts => false
    :range(oldest, newest) => (oldest?.is_clear() else true) and (newest?.is_clear() else true)
  })
}

// Spells the term out, so that the auditor can see how it was understood.
pub fn ReleaseTerm.in_words(self) -> Text {
  :only(spans) = self else return "any release"
  spans
    .map(span => match span {
      :exactly(release) => "{release} and its updates"
      :range(some(oldest), some(newest)) => "{oldest} to {newest} (and updates of {newest})"
      :range(none, some(newest)) => "{newest} and older (and updates of {newest})"
      :range(some(oldest), none) => "{oldest} and newer"
      :range(none, none) => "any numbered release"
    })
    .join(" or ")
}

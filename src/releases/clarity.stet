// Whether a release may have been meant as several. A cell refuses one that isn't clear, but a
// saved audit may have it.
part of releases

// The words that vendors put beside a release's number, apart from single letters. Any other word
// might be "older" or 이하, so this lists what's safe and not what isn't.
const tags: List<Text> = [
  "alpha", "beta", "build", "cc", "cs", "cu", "esr", "fp", "ga", "lts", "ltsb", "ltsc", "patch",
  "preview", "rc", "release", "rtm", "se", "sp", "sr", "update", "vp",
]

// The x of 8.x is a wildcard.
fn is_tag(word: Str) -> Bool {
  (word.size == 1 and word != "x") or tags.any(tag => tag == word)
}

// A name such as XP or 네오. Korean joins its words for a range to the name, as in XP이하. A
// full-width name wouldn't match the one that a cell makes of it.
fn is_name(word: Str) -> Bool {
  (word.is_ascii() or word.bytes.all(byte => byte >= 0x80))
    and word == unicode.nfkc(word)
    and not names.means_several(word)
    and word != "latest"
    and word != "최신"
}

// Returns true if a second number starts after a gap, as in "2016 2019" but not in "Update 2".
fn has_second_number(key: Str) -> Bool {
  chunks = unicode.split_where(key, c => c is ' ' | '-').filter(chunk => not chunk.is_empty())
  for at in 1..chunks.size {
    (before, chunk) = (chunks[at - 1], chunks[at])
    is_half_year = chunk.size == 4 and chunk[2] == 'h'  // as in 10 22H2
    if chunk[0].is_digit() and not is_half_year and before.bytes.any(byte => byte.is_digit()) {
      return true
    }
  }

  false
}

fn is_year(part: Part) -> Bool {
  part.0 == 4 and (part.1.starts_with("19") or part.1.starts_with("20"))
}

// Returns false if this may have been meant as a range, a list or a wildcard. Words that are joined
// by _ are taken as they stand, so every release has a spelling that's clear.
pub fn Release.is_clear(self) -> Bool {
  if @spelling.has('_') and not @spelling.has(' ') { return true }
  key = unicode.name_key(@spelling)
  spelled = split_parts(key) else panic("a release's spelling has been read before")

  // 2016.2019 is a range that lacks a dot.
  if spelled is [first, second, ..] and is_year(first) and is_year(second) { return false }
  for at, (_, word) in spelled {
    if not is_word_at(spelled, at) { continue }
    is_named = at == 0 and (spelled.size == 1 or is_word_at(spelled, 1))
    is_known = if is_named { is_name(word) } else { is_tag(word) }

    // A word that's repeated, as in CS5-CS6, starts another release.
    if not is_known or spelled[..at].has(spelled[at]) { return false }
  }

  not has_second_number(key)
}

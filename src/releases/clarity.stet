// Whether a release may have been meant as several. A cell refuses one that isn't clear, but a
// saved audit may have it.
part of releases

// Any other word beside a number might be "older" or 이하, so this takes only what's known to be
// safe.
fn may_stand_beside_number(word: Str) -> Bool {
  is_lone_letter(word) or role_of(word) is not :unknown
}

// A name such as XP or 네오. Korean joins its words for a range to the name, as in XP이하. A
// full-width name wouldn't match the one that a cell makes of it.
fn is_name(word: Str) -> Bool {
  (word.is_ascii() or word.bytes.all(byte => byte >= 0x80))
    and word == unicode.nfkc(word)
    and not names.means_several(word)
    and word != "latest"
    and word != "최신"
}

// Returns true if a second number starts after a gap, as in "2016 2019" but not in "Update 2".
// Anything with the shape of a half-year tag is let through.
fn has_second_number(folded: Str) -> Bool {
  chunks = unicode.split_where(folded, c => c is ' ' | '-').filter(chunk => not chunk.is_empty())
  for at in 1..chunks.size {
    (before, chunk) = (chunks[at - 1], chunks[at])
    is_number = chunk[0].is_digit() and not has_half_year_shape(chunk)
    if is_number and before.bytes.any(byte => byte.is_digit()) { return true }
  }

  false
}

fn Token.is_year(self) -> Bool {
  digits = @significant_digits()
  @kind is :number and digits.size == 4 and (digits.starts_with("19") or digits.starts_with("20"))
}

// The first word is a name unless it has a number, as in CS6.
fn starts_with_name(tokens: [Token]) -> Bool {
  next = tokens[1..].first_where(token => not token.is_zero()) else return true
  next.kind is :word
}

// Returns false if this may have been meant as a range, a list or a wildcard. Words that are joined
// by _ are taken as they stand, so every release has a spelling that's clear.
pub fn Release.is_clear(self) -> Bool {
  if @spelling.has('_') and not @spelling.has(' ') { return true }
  folded = unicode.name_key(@spelling)
  tokens = tokenize(folded) else panic("a release's spelling has been read before")

  // 2016.2019 is a range that lacks a dot.
  if tokens is [first, second, ..] and first.is_year() and second.is_year() { return false }
  for at, token in tokens {
    if token.kind is not :word { continue }
    word = token.text
    is_named = at == 0 and starts_with_name(tokens)
    is_known = if is_named { is_name(word) } else { may_stand_beside_number(word) }

    // A word that's repeated, as in CS5-CS6, starts another release.
    if not is_known or tokens[..at].any(earlier => earlier.text == word) { return false }
  }

  not has_second_number(folded)
}

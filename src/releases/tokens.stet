// Cuts a release's text into words and numbers. Its age, its updates and whether it's clear are all
// worked out from these.
part of releases

// The digits that start a half-year tag are a `tag_year`, unless they're needed as a number: at the
// start of a release, as in 22H2 alone, or after a word that takes one, as in SP12H2.
type TokenKind = word | number | tag_year

// A run of letters or of digits. So 10.0 22H2 has five: 10, 0, 22, h and 2.
type Token {
  // The separators that come before it.
  gap: Str,
  text: Str,
  kind: TokenKind,
  // It and the next two spell a half-year tag, whatever its kind.
  starts_half_year: Bool = false,
}

fn is_separator(c: Char) -> Bool { c is ' ' | '.' | '-' | '_' }

// It takes folded text. Returns none for a symbol such as < or +, which would mean something that
// isn't understood here.
fn tokenize(folded: Str) -> List<Token>? {
  var tokens = List<Token>(), rest = folded
  loop {
    (gap, start) = unicode.split_prefix_where(rest, is_separator)
    if start.is_empty() { return tokens }
    if start[0].is_digit() {
      (text, after) = unicode.split_prefix_where(start, c => c.is_digit())
      starts_half_year = starts_with_half_year(start)
      is_tag = starts_half_year and tokens.last() is some(last) and not takes_number(last.text)
      tokens.push(Token {
        gap,
        text,
        kind: if is_tag { :tag_year } else { :number },
        starts_half_year,
      })

      rest = after
    } else {
      (text, after) = unicode.split_prefix_where(start, c => unicode.is_letter(c))
      if text.is_empty() { return none }
      tokens.push(Token { gap, text, kind: :word })
      rest = after
    }
  }
}

// A half-year tag is two digits and then H1 or H2, with no further digit.
fn starts_with_half_year(text: Str) -> Bool {
  tag = text.first_bytes(4)
  has_half_year_shape(tag)
    and tag[0].is_digit()
    and tag[1].is_digit()
    and tag[3] is '1' | '2'
    and text.get(4) is not some('0'..='9')
}

// This is true of 22H2, but also of 22H3, which isn't a tag.
fn has_half_year_shape(text: Str) -> Bool { text.size == 4 and text[2] == 'h' }

// This is empty for 0.
fn Token.significant_digits(self) -> Str { unicode.split_prefix_where(@text, c => c == '0').1 }

fn Token.is_zero(self) -> Bool { @kind is :number and @significant_digits().is_empty() }

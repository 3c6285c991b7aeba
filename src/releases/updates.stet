// Which releases are updates of which, as 2016 SP2 CU17 is of 2016 SP2 and of 2016.
part of releases

// This goes by the tokens, since the parts don't tell SP0 from SP, or U3c from U3 c.
fn find_update_starts(tokens: [Token], parts: [Part?]) -> List<Size> {
  var starts = List<Size>(), rest = tokens
  while last_update(rest) is some(at) and at > 0 {
    // RTM and GA may stand among the updates, but don't start one.
    if role_of(rest[at].text) is not :shipped {
      starts.push(parts[..at].count(part => part is not none))
    }

    rest = rest[..at]
  }

  starts
}

// Returns the position of the update that the tokens end with, or none if something else is there.
fn last_update(tokens: [Token]) -> Size? {
  last = try tokens.last()
  if role_of(last.text) is :plain_update | :shipped { return tokens.size - 1 }
  if tokens is [.., year, _, _] and year.starts_half_year { return tokens.size - 3 }

  // The number may have dots, and then a letter, as in SP2, FP 1.1 or U3c.
  has_letter = last.kind is :word and is_lone_letter(last.text) and last.gap.is_empty()
  numbered = if has_letter { tokens[..tokens.size - 1] } else { tokens }
  at = try numbered.find_last_where(token => token.kind is :word)
  numbers = numbered[at + 1..]
  is_one_number = numbers.size > 0 and numbers[1..].all(token => token.gap == ".")
  if is_one_number and role_of(numbered[at].text) is :numbered_update { at } else { none }
}

fn Release.updates(self, base: Release) -> Bool {
  claim result == is_update_of(self, base)

  end = base.parts.size - 1
  end > 0 and @update_starts.has(end) and @parts.starts_with(base.parts[..end])
}

// A product's releases. The text of one is cut into tokens, and its age and its updates are worked
// out from those.
part releases/age
part releases/clarity
part releases/terms
part releases/tokens
part releases/updates
part releases/words

import unicode
import ./names

// A release, such as 2019, 8.10, 19c, 2012 R2 or XP. It's blank if it isn't known. Its parts
// sort by age.
pub type Release {
  spelling: Text,
  parts: List<Part>,
  // The positions in `parts` that only updates follow, such as those of SP and CU in 2016 SP2 CU17.
  update_starts: List<Size>,
}

pub Release is Shown, FromText {
  misfit = "must be one release, such as 2019, 8.10 or 2012 R2"

  fn text(self) -> Text { @spelling }

  fn read(text: Str) -> Release? {
    if text.contains("..") { return none }

    // A dot at either end would run into the dots of a range.
    spaced = unicode.words(text).join(" ")
    spelling = unicode.trim_where(spaced, is_separator)
    folded = unicode.name_key(spelling)
    tokens = try tokenize(folded)
    token_parts = parts_of(tokens)
    var parts = token_parts.filter_map(part => part)
    if not parts.is_empty() { parts.push(end_mark) }
    Release { spelling, parts, update_starts: find_update_starts(tokens, token_parts) }
  }
}

pub fn Release.unknown() -> Release { Release { spelling: "", parts: [], update_starts: [] } }

// What all the spellings of one release have in common. It tells 15 SP0 from 15 SP, which sorts
// the same but isn't an update, so that a term permits all the releases with one key or none.
pub data ReleaseKey { parts: List<Part>, update_starts: List<Size> }

pub fn Release.key(self) -> ReleaseKey {
  ReleaseKey { parts: @parts, update_starts: @update_starts }
}

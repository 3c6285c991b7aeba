// The order of releases. Each is a list of parts, and the first part that differs decides.
part of releases

// Parts go by their rank, and then by their text.
type Part { rank: Int, text: Text }

Part is Ordered

// What can come next in a release, oldest first: 10 RC1, 10, 10 SP2, 10 22H2, 10 R2 and 10.1.
const preview_rank = 0
const end_rank = 1
const word_rank = 2
const half_year_rank = 3
const reissue_rank = 4
const lowest_number_rank = 5

// A release's last part marks its end, since a preview comes before that.
const end_mark = Part { rank: end_rank, text: "" }

// Returns each token's part, or none for a token that says nothing of the release's age.
fn parts_of(tokens: [Token]) -> List<Part?> {
  var parts = List<Part?>.filled(tokens.size, none), is_before_number = false
  for at, token in reverse tokens {
    // Zeros at the end of a number don't count, so 8.0 is 8.
    if token.is_zero() and at > 0 and not is_before_number { continue }
    parts[at] = match token.kind {
      :number => number_part(token.significant_digits())
      :tag_year => Part { rank: half_year_rank, text: token.text }
      :word if at == 0 => Part { rank: word_rank, text: token.text }
      :word => word_part(token.text, is_before_number)
    }

    is_before_number = token.kind is :number
  }

  parts
}

// Each digit raises a number's rank, so that 10 comes after 9, however long they are.
fn number_part(digits: Str) -> Part {
  Part { rank: lowest_number_rank + digits.size, text: digits }
}

fn word_part(word: Str, is_before_number: Bool) -> Part? {
  match (role_of(word), is_before_number) {
    (:preview, _) => Part { rank: preview_rank, text: word }
    (:shipped, false) => none
    (:numbered_update, true) => Part { rank: word_rank, text: usual_spelling(word) }
    (:reissue, true) => Part { rank: reissue_rank, text: usual_spelling(word) }
    else => Part { rank: word_rank, text: word }
  }
}

// Nothing says whether XP is older than 10, so only releases that start with a number have an
// order.
fn Release.is_numbered(self) -> Bool {
  @parts.first() is some(first) and first.rank >= lowest_number_rank
}

// The releases that a purchase permits.
part of releases

// One item of a term. A range includes its ends, and a missing end is open. A single release and a
// range's newest end include their updates.
pub type Span = exactly(Release) | range(oldest: Release?, newest: Release?)

fn read_span(text: Str) -> Span? {
  (first, rest) = text.cut_text("..")
  start = try Release.read(first)
  if rest is none {
    return if start.parts.is_empty() { none } else { :exactly(start) }
  }

  end = try Release.read(try rest)
  match (start.is_numbered(), end.is_numbered()) {
    // If it's backward within one leading number, it's read, but isn't clear.
    (true, true) if start.parts[0] <= end.parts[0] => :range(start, end)
    (true, false) if end.spelling.is_empty() => :range(start, none)
    (false, true) if start.spelling.is_empty() => :range(none, end)
    else => none
  }
}

fn Span.written(self) -> Text {
  match self {
    :exactly(release) => "{release}"
    :range(oldest, newest) => "{oldest?.spelling else ""}..{newest?.spelling else ""}"
  }
}

// Returns true if a term that names just this release permits the other.
pub fn Release.permits(self, other: Release) -> Bool {
  claim result == is_in_span(other, :exactly(self))

  @parts == other.parts or other.updates(self)
}

fn Span.includes(self, release: Release) -> Bool {
  claim result == is_in_span(release, self)

  // A license for older releases never covers one whose leading number is higher.
  claim if result and self is :range(_, some(newest)) {
    newest.parts.size > 0 and release.parts[0] <= newest.parts[0]
  }

  // Nor does one for a single release cover another leading number or name.
  claim if result and self is :exactly(named) { release.parts.first() == named.parts.first() }

  match self {
    :exactly(named) => named.permits(release)
    :range(oldest, newest) => release.is_numbered()
      and not (oldest is some(bound) and release.parts < bound.parts)
      and not (newest is some(bound) and release.parts > bound.parts and not release.updates(bound))
  }
}

// Reading a release drops the marks at its ends, but 2019-, 2019. or .2019 was meant as a range.
fn has_open_end(text: Str) -> Bool {
  text.split(',').map(item => unicode.trim(item)).any(item => {
    item.starts_with("-")
      or item.ends_with("-")
      or (item.starts_with(".") and not item.starts_with(".."))
      or (item.ends_with(".") and not item.ends_with(".."))
  })
}

// The releases that a purchase permits, written as "*", "2019", "..2019" or "XP, 7..10".
pub type ReleaseTerm = unrestricted | only(List<Span>)

pub ReleaseTerm is Shown, FromText {
  misfit = "must be like 2019, ..2019 (and older) or 2016..2019, with commas, or * for any"

  fn text(self) -> Text {
    match self {
      :unrestricted => "*"
      :only(spans) => spans.map(span => span.written()).join(", ")
    }
  }

  fn read(text: Str) -> ReleaseTerm? {
    if unicode.trim(text) == "*" { return :unrestricted }

    // 2016-2019 is surely meant as a range, but would be read as one release and permit nothing.
    if text.split('-').list()[1..].any(after => unicode.trim(after).get(0) is some('0'..='9')) {
      return none
    }

    if has_open_end(text) { return none }

    // Korean writes a range with a tilde.
    ranges = text.replace("~", "..")
    var spans = List<Span>()
    for item in ranges.split(',') { spans.push(try read_span(item)) }
    :only(spans)
  }
}

// The first part that differs decides.
spec fn is_older(a: [Part], b: [Part]) -> Bool {
  any at in 0..b.size {
    at <= a.size and a[..at] == b[..at] and (at == a.size or a[at] < b[at])
  }
}

// The release has all of the base's parts but the mark of its end, and then only updates.
spec fn is_update_of(release: Release, base: Release) -> Bool {
  any start in release.update_starts {
    0 < start <= release.parts.size
      and base.parts.size == start + 1
      and release.parts[..start] == base.parts[..start]
  }
}

pub spec fn is_in_span(release: Release, span: Span) -> Bool {
  parts = release.parts
  match span {
    :exactly(named) => parts == named.parts or is_update_of(release, named)
    :range(oldest, newest) => parts.size > 0
      and parts[0].rank >= lowest_number_rank
      and (if oldest is some(bound) {
        parts == bound.parts or is_older(bound.parts, parts)
      } else {
        true
      })
      and (if newest is some(bound) {
        parts == bound.parts or is_older(parts, bound.parts) or is_update_of(release, bound)
      } else {
        true
      })
  }
}

pub spec fn is_within(release: Release, term: ReleaseTerm) -> Bool {
  match term {
    :unrestricted => true
    :only(spans) => any span in spans { is_in_span(release, span) }
  }
}

pub fn ReleaseTerm.permits(self, release: Release) -> Bool {
  claim result == is_within(release, self)

  match self {
    :unrestricted => true
    :only(spans) => spans.any(span => span.includes(release))
  }
}

// Returns the releases that it names alone, and not as the end of a range.
pub fn ReleaseTerm.singles(self) -> List<Release> {
  claim every release: Release {
    result.has(release) == (self is :only(listed) and listed.has(:exactly(release)))
  }

  :only(spans) = self else return []
  spans.filter_map(span => if span is :exactly(release) { release } else { none })
}

pub fn ReleaseTerm.is_clear(self) -> Bool {
  :only(spans) = self else return true
  spans.all(span => match span {
    :exactly(release) => release.is_clear()
    :range(some(oldest), some(newest)) if oldest.parts > newest.parts => false
    :range(oldest, newest) => (oldest?.is_clear() else true) and (newest?.is_clear() else true)
  })
}

// Spells the term out, so that the auditor can see how it was understood.
pub fn ReleaseTerm.in_words(self) -> Text {
  :only(spans) = self else return "any release"
  spans
    .map(span => match span {
      :exactly(release) => "{release} and its updates"
      :range(some(oldest), some(newest)) => "{oldest} to {newest} (and updates of {newest})"
      :range(none, some(newest)) => "{newest} and older (and updates of {newest})"
      :range(some(oldest), none) => "{oldest} and newer"
      :range(none, none) => "any numbered release"
    })
    .join(" or ")
}

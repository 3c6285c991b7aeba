// Reads what the auditor types into a cell, or imports into one.
import time { Date }
import unicode
import ./audit { Count, Installation, Purchase, max_count }
import ./names { Name, NameTerm }
import ./releases { Release, ReleaseTerm }
import ./sheets { InstallationColumn, PurchaseColumn }

// Why a change wasn't made, in words for the auditor.
pub data Refusal { message: Text }

pub fn refuse(message: Str) -> never { fail Refusal { message } }

pub const calculated = "That column is filled in for you."

// Commas have to be in the right places, since 1,5 is more likely a slip than 15.
pub fn read_count(typed: Str) -> Count {
  text = unicode.trim(typed)
  digits = text.replace(",", "")
  if (text == digits or text == digits.with_commas())
      and digits.parse_digits(10) is some(number)
      and Count.of(number) is some(count) {
    return count
  }

  refuse("A count is a whole number from 0 to {max_count.with_commas()}.")
}

// Takes 2027-01-07, and the forms that are usual in Korea: 2027. 1. 7., 2027/1/7 and 20270107.
pub fn read_date(typed: Str) -> Date {
  text = unicode.trim(typed).trim_suffix(".")
  parts = if text.size == 8 and text.bytes.all(byte => byte.is_digit()) {
    [text[..4], text[4..6], text[6..]].map(part => part[..])
  } else {
    unicode.split_where(text, c => c is '-' | '.' | '/')
  }

  numbers = parts.filter_map(part => Int.of(try part.trim().parse_digits(10)))
  if parts.size == 3
      and parts[0].trim().size == 4
      and numbers is [year, month, day]
      and Date.of(year, month, day) is some(date) {
    return date
  }

  refuse("That isn't a date. Write one as 2027-01-07.")
}

fn read_optional_date(typed: Str) -> Date? {
  if unicode.trim(typed).is_empty() { none } else { read_date(typed) }
}

// An input method may give full-width forms, which are read as the usual ones.
fn narrowed(typed: Str) -> Text {
  var text = ""
  for c in typed.chars {
    if c is '\u{ff01}'..='\u{ff5e}' { text.push(u8(Int(c) - 0xfee0)) } else { text.push_char(c) }
  }

  text
}

const joining_advice = "If that's one release, join its words with _."

fn read_releases(typed: Str) -> ReleaseTerm {
  advice = "Write 2019, or ..2019 for that and older, or 2016..2019, or * for any."
  term = ReleaseTerm.read(narrowed(typed)) else refuse(advice)
  if not term.is_clear() { refuse("{advice} {joining_advice}") }
  term
}

const release_advice = "Write one release, such as 2019, 8.10 or 2012 R2."

fn read_any_release(typed: Str) -> Release {
  Release.read(narrowed(typed)) else refuse(release_advice)
}

fn read_release(typed: Str) -> Release {
  release = read_any_release(typed)
  if not release.is_clear() { refuse("{release_advice} {joining_advice}") }
  release
}

fn read_names(typed: Str) -> NameTerm {
  if NameTerm.read(narrowed(typed)) is some(term) and term.is_clear() { return term }
  refuse("Write names with commas between them, or * for any.")
}

// No purchase could list a name that looks like a list or a wildcard.
fn read_listable_name(typed: Str) -> Name {
  name = Name(typed)
  if not name.is_clear() {
    refuse("Write one name, with no comma, * or word such as 'or' or 'all'.")
  }

  name
}

pub fn set_purchase(edit row: Purchase, column: PurchaseColumn, typed: Str) {
  match column {
    :reference => row.reference = Name(typed)
    :product => row.product = Name(typed)
    :editions => row.editions = read_names(typed)
    :releases => row.releases = read_releases(typed)
    :subsidiaries => row.subsidiaries = read_names(typed)
    :starts => row.starts = read_optional_date(typed)
    :expires => row.expires = read_optional_date(typed)
    :count => row.count = read_count(typed)
    :id | :used | :unused | :status => refuse(calculated)
  }
}

pub fn set_installation(edit row: Installation, column: InstallationColumn, typed: Str) {
  match column {
    :product => row.product = Name(typed)
    :edition => row.edition = read_listable_name(typed)
    :release => row.release = read_release(typed)
    :subsidiary => row.subsidiary = read_listable_name(typed)
    :count => row.count = read_count(typed)
    :id | :covered | :short | :group => refuse(calculated)
  }
}

const blank_refusal = "It can't be blank."

fn read_required_name(text: Str) -> Name {
  name = Name(text)
  if name.is_blank() { refuse(blank_refusal) }
  name
}

fn read_reference(text: Str) -> Name {
  name = Name(text)
  if name.reference_key().is_empty() { refuse(blank_refusal) }
  name
}

pub fn import_purchase(edit row: Purchase, column: PurchaseColumn, text: Str) {
  match column {
    :reference => row.reference = read_reference(text)
    :product => row.product = read_required_name(text)
    else => set_purchase(edit row, column, text)
  }
}

// A scan says what's installed, so it may have a value that's unclear, as a saved audit may.
pub fn import_installation(edit row: Installation, column: InstallationColumn, text: Str) {
  match column {
    :product => row.product = read_required_name(text)
    :edition => row.edition = Name(text)
    :release => row.release = read_any_release(text)
    :subsidiary => row.subsidiary = Name(text)
    else => set_installation(edit row, column, text)
  }
}

// Says what to type in a column.
pub table purchase_hint(column: PurchaseColumn) -> Str {
  :reference                         => "The contract, order or invoice that proves this purchase"
  :product                           => "The product, as the installations name it"
  :editions                          => "The editions that it permits, with commas, or * for any"
  :releases                          => "2019, ..2019 (and older), 2016..2019, a list, or * for any"
  :subsidiaries                      => "The subsidiaries that may use it, with commas, or * for any"
  :starts                            => "Its first valid day, as 2027-01-07, or blank"
  :expires                           => "Its last valid day, as 2027-01-07, or blank if it's perpetual"
  :count                             => "How many licenses were bought"
  :id or :used or :unused or :status => calculated
}

pub table installation_hint(column: InstallationColumn) -> Str {
  :product                            => "The product, as the purchases name it"
  :edition                            => "One edition, such as Standard"
  :release                            => "One release, such as 2019, 8.10 or 2012 R2"
  :subsidiary                         => "The company where it's installed"
  :count                              => "How many are installed"
  :id or :covered or :short or :group => calculated
}

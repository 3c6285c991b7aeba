// What the auditor has entered: the audit date, the purchases, the installations and the pins.
import json { Json }
import time { Date }
import ./names { Name, NameTerm, is_listed, is_same_name }
import ./releases { Release, ReleaseTerm, is_within }

// The flow network counts in 32 bits, and this is the largest round number that fits.
pub const max_count = 1_000_000_000

pub type Count = Int where 0 <= it <= max_count

// A row keeps its id wherever it's moved to.
pub type PurchaseId = distinct u32
pub type InstallationId = distinct u32

pub fn PurchaseId.label(self) -> Text { "P{self}" }
pub fn InstallationId.label(self) -> Text { "I{self}" }

// Some licenses that were bought on the same terms. They're valid on both of their dates.
pub data Purchase {
  id: PurchaseId,
  reference: Name,
  product: Name,
  editions: NameTerm,
  releases: ReleaseTerm,
  subsidiaries: NameTerm,
  starts: Date? = none,
  expires: Date? = none,
  count: Count,
}

pub fn Purchase.blank() -> Purchase {
  Purchase {
    id: PurchaseId(0),
    reference: Name(""),
    product: Name(""),
    editions: :unrestricted,
    releases: :unrestricted,
    subsidiaries: :unrestricted,
    count: 0,
  }
}

// The number of a license's last day, which is the highest of all if it never expires.
pub type Lifetime = i32

pub fn lifetime_of(expires: Date?) -> Lifetime {
  if expires is some(last_day) { i32(last_day.day_number()) } else { i32.max_value() }
}

pub fn Purchase.lifetime(self) -> Lifetime { lifetime_of(@expires) }

// A cell refuses a term that would be misread, but a file may have one.
pub fn Purchase.has_clear_terms(self) -> Bool {
  @editions.is_clear() and @releases.is_clear() and @subsidiaries.is_clear()
}

// Some installations that are alike.
pub data Installation {
  id: InstallationId,
  product: Name,
  edition: Name,
  release: Release,
  subsidiary: Name,
  count: Count,
}

pub fn Installation.blank() -> Installation {
  Installation {
    id: InstallationId(0),
    product: Name(""),
    edition: Name(""),
    release: Release.unknown(),
    subsidiary: Name(""),
    count: 0,
  }
}

// As for a purchase's terms, a file may have a value that looks like several.
pub fn Installation.is_clear(self) -> Bool {
  @edition.is_clear() and @release.is_clear() and @subsidiary.is_clear()
}

// So many of a purchase's licenses, each covering one of a row's installations.
pub data Assignment { purchase: PurchaseId, installation: InstallationId, count: Count }

// The spec's rule, which `objection` and every allocation are held to.
pub spec fn allows(purchase: Purchase, installation: Installation, date: Date) -> Bool {
  is_same_name(purchase.product, installation.product)
    and is_listed(installation.edition, purchase.editions)
    and is_within(installation.release, purchase.releases)
    and is_listed(installation.subsidiary, purchase.subsidiaries)
    and (if purchase.starts is some(first_day) { first_day <= date } else { true })
    and (if purchase.expires is some(last_day) { date <= last_day } else { true })
}

pub type Objection = product | edition | release | subsidiary | not_started(Date) | expired(Date)

pub fn Objection.message(self) -> Text {
  match self {
    :product => "it's for another product"
    :edition => "it doesn't permit this edition"
    :release => "it doesn't permit this release"
    :subsidiary => "it doesn't permit this subsidiary"
    :not_started(date) => "it doesn't start until {date}"
    :expired(date) => "it expired on {date}"
  }
}

// Returns the first of the purchase's terms that rules this installation out, if any does. The
// dates come last, so `expired` means that a renewal would be enough.
pub fn Purchase.objection(self, installation: Installation, date: Date) -> Objection? {
  claim (result is none) == allows(self, installation, date)

  // The reason that the auditor is given is a true one.
  claim match result {
    none => true
    some(:product) => not is_same_name(@product, installation.product)
    some(:edition) => not is_listed(installation.edition, @editions)
    some(:release) => not is_within(installation.release, @releases)
    some(:subsidiary) => not is_listed(installation.subsidiary, @subsidiaries)
    some(:not_started(first_day)) => @starts == first_day and date < first_day
    some(:expired(last_day)) => @expires == last_day and last_day < date
  }

  if not @product.matches(installation.product) { return :product }
  if not @editions.permits(installation.edition) { return :edition }
  if not @releases.permits(installation.release) { return :release }
  if not @subsidiaries.permits(installation.subsidiary) { return :subsidiary }
  @date_objection(date)
}

pub fn Purchase.date_objection(self, date: Date) -> Objection? {
  if @starts is some(first_day) and date < first_day { return :not_started(first_day) }
  if @expires is some(last_day) and date > last_day { return :expired(last_day) }
  none
}

pub type Audit {
  pub date: Date,
  pub readonly purchases: List<Purchase> = [],
  pub readonly installations: List<Installation> = [],
  // The assignments that the auditor has fixed by hand. An edit may leave one that can't hold.
  pub readonly pins: List<Assignment> = [],
}
  // allow(slow-guard): an allocation compares every pair of rows anyway.
  claim every i in 0..@purchases.size {
    every j in 0..i { @purchases[i].id != @purchases[j].id }
  },
    "two purchases have the same id"
  // allow(slow-guard): as above.
  claim every i in 0..@installations.size {
    every j in 0..i { @installations[i].id != @installations[j].id }
  },
    "two installations have the same id"
  // allow(slow-guard): as above.
  claim every pin in @pins {
    @purchases.any(row => row.id == pin.purchase)
      and @installations.any(row => row.id == pin.installation)
  },
    "a pin names a row that isn't there"

pub Audit is Json { is_saved = true }

pub fn Audit.new(date: Date) -> Audit { Audit { date } }

pub fn Audit.from_saved(bytes: [u8]) -> Audit { json.decode_saved<Audit>(bytes) }

pub fn Audit.to_saved(self) -> Text { json.pretty(json.encode(self)) + "\n" }

// This is the next id after the highest. A file may have the highest that there is, and then it's
// the lowest that's free.
fn new_id(ids: [u32]) -> u32 {
  claim not ids.has(result)

  if u32.of(Int(ids.max() else 0) + 1) is some(next) { return next }
  taken = Set.of(ids)
  var id: u32 = 1
  while taken.has(id) { id += 1 }
  id
}

// Inserts a row like this one, under a new id.
pub fn Audit.insert_purchase(edit self, at: Size, row: Purchase) {
  id = PurchaseId(new_id(@purchases.map(other => u32(other.id))))
  @purchases.insert(at, Purchase { ..row, id })
}

pub fn Audit.insert_installation(edit self, at: Size, row: Installation) {
  id = InstallationId(new_id(@installations.map(other => u32(other.id))))
  @installations.insert(at, Installation { ..row, id })
}

// The row that's replaced keeps its id.
pub fn Audit.replace_purchase(edit self, at: Size, row: Purchase) {
  @purchases[at] = Purchase { ..row, id: @purchases[at].id }
}

pub fn Audit.replace_installation(edit self, at: Size, row: Installation) {
  @installations[at] = Installation { ..row, id: @installations[at].id }
}

// A row's pins go with it.
pub fn Audit.remove_purchase(edit self, at: Size) {
  removed = @purchases.remove(at)
  @pins.retain(pin => pin.purchase != removed.id)
}

pub fn Audit.remove_installation(edit self, at: Size) {
  removed = @installations.remove(at)
  @pins.retain(pin => pin.installation != removed.id)
}

// Replaces any pin between the same two rows. A count of 0 just removes it.
pub fn Audit.set_pin(edit self, pin: Assignment) {
  require @purchases.any(row => row.id == pin.purchase)
  require @installations.any(row => row.id == pin.installation)

  @pins.retain(other => other.purchase != pin.purchase or other.installation != pin.installation)
  if pin.count > 0 { @pins.push(pin) }
}

pub fn Audit.without_pins(self) -> Audit { Audit { ..self, pins: [] } }

// Each row's position, by its id.
pub fn Audit.purchase_positions(self) -> Map<PurchaseId, Size> {
  positions_of(@purchases.map(row => row.id))
}

pub fn Audit.installation_positions(self) -> Map<InstallationId, Size> {
  positions_of(@installations.map(row => row.id))
}

fn positions_of<Id: Key + Copy + Owned>(ids: [Id]) -> Map<Id, Size> {
  claim every id, at in result { at < ids.size and ids[at] == id }

  var positions = Map<Id, Size>()
  for at, id in ids { positions[id] = at }
  positions
}

// The two audits have the same rows and pins, in any order.
pub spec fn is_reordering(a: Audit, b: Audit) -> Bool {
  a.date == b.date
    and is_permutation(a.purchases, b.purchases)
    and is_permutation(a.installations, b.installations)
    and is_permutation(a.pins, b.pins)
}

pub fn Audit.swap_purchases(edit self, a: Size, b: Size) {
  claim is_reordering(self, old self)

  @purchases.swap(a, b)
}

pub fn Audit.swap_installations(edit self, a: Size, b: Size) {
  claim is_reordering(self, old self)

  @installations.swap(a, b)
}

// `ranks` has a number for each row, and the lowest goes first.
pub fn Audit.sort_purchases(edit self, ranks: [Int]) {
  claim is_reordering(self, old self)

  positions = @purchase_positions()
  @purchases.sort_by_int(row => ranks[positions[row.id]])
}

pub fn Audit.sort_installations(edit self, ranks: [Int]) {
  claim is_reordering(self, old self)

  positions = @installation_positions()
  @installations.sort_by_int(row => ranks[positions[row.id]])
}

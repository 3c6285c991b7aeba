// Small audits for tests to generate, and a slow model of the spec that works on single licenses
// and single installations. It shares no logic with the program.
import ./audit { Audit, Installation, Purchase }
import ./samples { audit_of, bought, installed, pin, with_saved_pins }

pub type Few = Int where 0 <= it <= 3

// The audit date is 7 January.
pub type Day = Int where 6 <= it <= 8

// A purchase and an installation spell each name in different ways.
pub table Product | listed: Str  | found: Str {
  db              | "SQL Server" | " sql  SERVER"
  os              | "SQL"        | "Ｓ ＱＬ"
}

pub table Edition | listed: Str | found: Str {
  standard        | "Std"       | "STD"
  enterprise      | "Std Plus"  | "stdplus"
  web             | "Web"       | "W\u{200b}eb"
}

pub table Company | listed: Str | found: Str {
  head            | "본사"      | "\u{1107}\u{1169}\u{11ab}사"
  mobile          | "모바일"    | "모 바일 "
}

// These are in order of age.
pub table Version | listed: Str | found: Str {
  first           | "8.9"       | "08.9.0"
  second          | "8.10"      | "8.10"
  third           | "2012"      | "2012.0"
  fourth          | "2012 R2"   | "2012r2"
}

pub type Versions =
  | just(Version)
  | up_to(Version)
  | onward(Version)
  | between(Version, Version)
  | xp

// Each is permitted wherever its version is.
pub table Update | found: Str {
  pack           | " SP2"
  rollup         | " sp1 CU17"
  support        | " LTS"
}

// An installation's field may be blank, or have a release that has no number.
pub type Found = version(Version, Update?) | xp(Update?) | unknown

type Editions = List<Edition> where it.size <= 2
type Companies = List<Company> where it.size <= 2
type Releases = List<Versions> where it.size <= 2

// A term that's empty permits anything.
pub data Bought {
  count: Few,
  product: Product?,
  editions: Editions,
  releases: Releases,
  companies: Companies,
  first_day: Day?,
  last_day: Day?,
}

pub data Installed {
  count: Few,
  product: Product?,
  edition: Edition?,
  release: Found,
  company: Company?,
}

type Purchases = List<Bought> where it.size <= 6
type Installations = List<Installed> where it.size <= 6

// The rows are positions, which wrap around. As in a file, two pins may join the same rows.
pub data Pinned { purchase: u8, installation: u8, count: Few }

type Pins = List<Pinned> where it.size <= 4

// With `is_reversed`, the audit's rows aren't in the order of their ids.
pub data World { purchases: Purchases, installations: Installations, pins: Pins, is_reversed: Bool }

// With every term in play, few purchases fit. So a test also runs on the same world with fewer of
// them, where rows compete and pins hold.
pub fn World.each_density(self) -> World {
  var world = copy self
  level = each(0..4)
  if level == 0 { return world }
  for edit row in world.purchases {
    (row.product, row.first_day, row.companies) = (:db, none, [])
    if level >= 2 { row.releases = [] }
    if level == 3 { row.last_day = none }
  }

  for edit row in world.installations {
    (row.product, row.edition) = (:db, row.edition else :standard)
  }

  world
}

// Each pin's purchase, installation and count, with the rows as positions.
pub fn World.placed_pins(self) -> List<(Int, Int, Few)> {
  if @purchases.is_empty() or @installations.is_empty() { return [] }
  @pins.map(
    row => (row.purchase % @purchases.size, row.installation % @installations.size, row.count)
  )
}

fn Versions.written(self) -> Text {
  match self {
    :just(version) => version.listed
    :up_to(newest) => "..{newest.listed}"
    :onward(oldest) => "{oldest.listed}.."
    :between(a, b) if Int(a) <= Int(b) => "{a.listed}..{b.listed}"
    :between(a, b) => "{b.listed}~{a.listed}"
    :xp => "XP"
  }
}

fn term(items: [Text]) -> Text {
  if items.is_empty() { "*" } else { items.join(", ") }
}

fn date(day: Day?) -> Text {
  if day is some(known) { "2027-01-0{known}" } else { "" }
}

pub fn Bought.to_row(self) -> Purchase {
  bought(
    @count,
    term(@editions.map(edition => "{edition.listed}")),
    term(@releases.map(versions => versions.written())),
    term(@companies.map(company => "{company.listed}")),
    @product?.listed else "",
    date(@first_day),
    date(@last_day),
  )
}

pub fn Installed.to_row(self) -> Installation {
  release = match @release {
    :version(version, update) => "{version.found}{update?.found else ""}"
    :xp(update) => "xp{update?.found else ""}"
    :unknown => ""
  }

  installed(
    @count,
    @edition?.found else "",
    release,
    @company?.found else "",
    @product?.found else "",
  )
}

// The row at position n of the world has the id n + 1.
pub fn World.to_audit(self) -> Audit {
  var built = audit_of(@purchases.map(row => row.to_row()), @installations.map(row => row.to_row()))
  if @is_reversed {
    built.sort_purchases(built.purchases.map(row => -Int(row.id)))
    built.sort_installations(built.installations.map(row => -Int(row.id)))
  }

  with_saved_pins(built, @placed_pins().map(((p, i, count)) => pin(u32(p + 1), u32(i + 1), count)))
}

fn Versions.has(self, found: Found) -> Bool {
  :version(version, _) = found else return found is :xp(_) and self is :xp
  age = Int(version)
  match self {
    :just(named) => age == Int(named)
    :up_to(newest) => age <= Int(newest)
    :onward(oldest) => age >= Int(oldest)
    :between(a, b) => min(Int(a), Int(b)) <= age <= max(Int(a), Int(b))
    :xp => false
  }
}

pub fn Bought.fits(self, row: Installed) -> Bool {
  @product is not none
    and @product == row.product
    and (@editions.is_empty() or @editions.any(edition => row.edition == edition))
    and (@companies.is_empty() or @companies.any(company => row.company == company))
    and (@releases.is_empty() or @releases.any(versions => versions.has(row.release)))
    and (@first_day else 1) <= 7 <= (@last_day else 31)
}

pub fn World.holding_pins(self) -> List<(Int, Int, Few)> {
  fitting = @placed_pins().filter(((p, i, _)) => @purchases[p].fits(@installations[i]))
  fitting.filter(((p, i, _)) => {
    fitting.sum(other => if other.0 == p { other.2 } else { 0 }) <= @purchases[p].count
      and fitting.sum(other => if other.1 == i { other.2 } else { 0 }) <= @installations[i].count
  })
}

// Returns what's left once the pins that hold have taken their licenses and installations.
pub fn World.after_pins(self) -> World {
  var rest = World { ..self, pins: [] }
  for (p, i, count) in @holding_pins() {
    rest.purchases[p].count -= count
    rest.installations[i].count -= count
  }

  rest
}

pub fn World.least_shortfall(self) -> Int {
  rest = @after_pins()
  rest.installations.sum(row => row.count) - rest.most_covered()
}

// Tries every way to give each installation one license or none, without regard to pins. Each
// outcome is the number of licenses that every purchase has left.
fn World.outcomes(self) -> List<List<Int>> {
  var outcomes = Set.of([@purchases.map(row => Int(row.count))])
  for installation in @installations {
    for _ in 0..installation.count {
      for left in outcomes.keys() {
        for p, purchase in @purchases {
          if left[p] == 0 or not purchase.fits(installation) { continue }
          var fewer = copy left
          fewer[p] -= 1
          outcomes.add(fewer)
        }
      }
    }
  }

  outcomes.keys()
}

fn World.most_covered(self) -> Int {
  fewest_left = @outcomes().map(left => left.sum()).min() else panic("there's an outcome")
  @purchases.sum(row => row.count) - fewest_left
}

// Returns the outcomes in which each turn covers as many as it can, once the pins have theirs.
pub fn World.outcomes_by_turns(self) -> List<List<Int>> {
  var outcomes = @after_pins().outcomes()
  turns: List<Day?> = [none, 8, 7, 6]
  for last_day in turns {
    fewest_left = outcomes.map(left => @left_in_turn(left, last_day)).min()
    outcomes.retain(left => @left_in_turn(left, last_day) == fewest_left)
  }

  outcomes
}

fn World.left_in_turn(self, left: [Int], last_day: Day?) -> Int {
  List.filled_by(left.size, p => if @purchases[p].last_day == last_day { left[p] } else { 0 }).sum()
}

// Returns each name that makes the purchase unmatched, such as "edition Web".
pub fn World.unmatched_names(self, purchase: Bought) -> List<Text> {
  if purchase.count == 0 or purchase.first_day == 8 or purchase.last_day == 6 { return [] }
  rows = @installations.filter(row => row.product is not none and row.product == purchase.product)
  if rows.is_empty() {
    return if @least_shortfall() > 0 { ["product {purchase.product?.listed else ""}"] } else { [] }
  }

  rest = @after_pins()
  uncovered = rest.installations.filter(row => row.product == purchase.product)
  if (World { ..rest, installations: uncovered }).least_shortfall() == 0 { return [] }

  var names = List<Text>()
  for edition in purchase.editions {
    if rows.all(row => row.edition != edition) { names.push("edition {edition.listed}") }
  }

  for versions in purchase.releases {
    if versions is :just(_) | :xp and rows.all(row => not versions.has(row.release)) {
      names.push("release {versions.written()}")
    }
  }

  for company in purchase.companies {
    if @installations.all(row => row.company != company) {
      names.push("subsidiary {company.listed}")
    }
  }

  names
}

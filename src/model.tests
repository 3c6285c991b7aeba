// Small audits for tests to generate, and a slow model of the spec that works on single licenses
// and single installations. It shares no logic with the program.
import ./audit { Audit }
import ./samples { audit_of, bought, installed, pin }

pub type Few = Int where 0 <= it <= 3
type Year = Int where 2017 <= it <= 2019

// The audit date is 7 January.
type Day = Int where 6 <= it <= 8

type Edition = standard | enterprise
type Company = head | mobile

// A term that's none permits anything.
pub data Bought { count: Few, edition: Edition?, newest: Year?, company: Company?, last_day: Day? }

pub data Installed { count: Few, edition: Edition, year: Year, company: Company }

type Purchases = List<Bought> where it.size <= 6
type Installations = List<Installed> where it.size <= 6

// The rows are positions, which wrap around.
pub data Pinned { purchase: u8, installation: u8, count: Few }

type Pins = List<Pinned> where it.size <= 4

pub data World { purchases: Purchases, installations: Installations, pins: Pins }

// The count that's pinned between each purchase and installation, by their positions.
fn World.pin_counts(self) -> Map<(Int, Int), Few> {
  var counts = Map<(Int, Int), Few>()
  if @purchases.is_empty() or @installations.is_empty() { return counts }
  for row in @pins {
    counts[(row.purchase % @purchases.size, row.installation % @installations.size)] = row.count
  }

  counts
}

// The row at position n has the id n + 1.
pub fn World.to_audit(self) -> Audit {
  audit_of(
    @purchases.map(
      row => bought(
        row.count,
        if row.edition is some(edition) { edition.name } else { "*" },
        if row.newest is some(year) { "..{year}" } else { "*" },
        if row.company is some(company) { company.name } else { "*" },
        expires: if row.last_day is some(day) { "2027-01-0{day}" } else { "" },
      )
    ),
    @installations.map(
      row => installed(row.count, row.edition.name, "{row.year}", row.company.name)
    ),
    @pin_counts().map(((p, i), count) => pin(u32(p + 1), u32(i + 1), count)),
  )
}

pub fn Bought.fits(self, row: Installed) -> Bool {
  (@edition else row.edition) == row.edition
    and (@company else row.company) == row.company
    and (@newest else 9999) >= row.year
    and (@last_day else 31) >= 7
}

// Returns what's left once the pins that hold have taken their licenses and installations.
pub fn World.after_pins(self) -> World {
  fitting = @pin_counts().filter(((p, i), _) => @purchases[p].fits(@installations[i]))
  var rest = World { ..self, pins: [] }
  for (p, i), count in fitting {
    var on_purchase = 0, on_installation = 0
    for (other_p, other_i), other_count in fitting {
      if other_p == p { on_purchase += other_count }
      if other_i == i { on_installation += other_count }
    }

    if on_purchase <= @purchases[p].count and on_installation <= @installations[i].count {
      rest.purchases[p].count -= count
      rest.installations[i].count -= count
    }
  }

  rest
}

pub fn World.least_shortfall(self) -> Int {
  rest = @after_pins()
  rest.installations.sum(row => row.count) - rest.most_covered()
}

// Tries every way to give each installation one license or none, without regard to pins.
fn World.most_covered(self) -> Int {
  // Each is the number of licenses that every purchase has left, after some choice so far.
  var outcomes = Set.of([@purchases.map(row => Int(row.count))])
  for installation in @installations {
    for _ in 0..installation.count {
      for left in outcomes.keys() {
        for p, purchase in @purchases {
          if left[p] == 0 or not purchase.fits(installation) { continue }
          var fewer = copy left
          fewer[p] -= 1
          outcomes.add(fewer)
        }
      }
    }
  }

  fewest_left = outcomes.keys().map(left => left.sum()).min() else panic("there's an outcome")
  @purchases.sum(row => row.count) - fewest_left
}

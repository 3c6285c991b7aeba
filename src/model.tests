// Small audits for tests to generate, and a slow model of the spec that works on single licenses
// and single installations. It shares no logic with the program.
import ./audit { Audit }
import ./samples { audit_of, bought, installed }

pub type Few = Int where 0 <= it <= 3
type Year = Int where 2017 <= it <= 2019

// The audit date is 7 January.
type Day = Int where 6 <= it <= 8

type Edition = standard | enterprise
type Company = head | mobile

// A term that's none permits anything.
pub data Bought { count: Few, edition: Edition?, newest: Year?, company: Company?, last_day: Day? }

pub data Installed { count: Few, edition: Edition, year: Year, company: Company }

type Purchases = List<Bought> where it.size <= 6
type Installations = List<Installed> where it.size <= 6

pub data World { purchases: Purchases, installations: Installations }

// The row at position n has the id n + 1.
pub fn World.to_audit(self) -> Audit {
  audit_of(
    @purchases.map(
      row => bought(
        row.count,
        if row.edition is some(edition) { edition.name } else { "*" },
        if row.newest is some(year) { "..{year}" } else { "*" },
        if row.company is some(company) { company.name } else { "*" },
        expires: if row.last_day is some(day) { "2027-01-0{day}" } else { "" },
      )
    ),
    @installations.map(
      row => installed(row.count, row.edition.name, "{row.year}", row.company.name)
    ),
  )
}

pub fn Bought.fits(self, row: Installed) -> Bool {
  (@edition else row.edition) == row.edition
    and (@company else row.company) == row.company
    and (@newest else 9999) >= row.year
    and (@last_day else 31) >= 7
}

// Tries every way to give each installation one license or none.
pub fn World.most_covered(self) -> Int {
  // Each is the number of licenses that every purchase has left, after some choice so far.
  var outcomes = Set.of([@purchases.map(row => Int(row.count))])
  for installation in @installations {
    for _ in 0..installation.count {
      for left in outcomes.keys() {
        for p, purchase in @purchases {
          if left[p] == 0 or not purchase.fits(installation) { continue }
          var fewer = copy left
          fewer[p] -= 1
          outcomes.add(fewer)
        }
      }
    }
  }

  fewest_left = outcomes.keys().map(left => left.sum()).min() else panic("there's an outcome")
  @purchases.sum(row => row.count) - fewest_left
}

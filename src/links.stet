// The allocation as the auditor reads it, with one line for each pair of rows.
import ./audit { Assignment, Audit, InstallationId, PurchaseId }
import ./pins { Fault, Suspended }
import ./rules { between, covered, total, used }

// A purchase and an installation that have licenses or a pin between them. `licenses` includes the
// pinned ones, unless the pin has a fault.
pub data Link {
  installation: InstallationId,
  purchase: PurchaseId,
  licenses: Int = 0,
  pinned: Int = 0,
  fault: Fault? = none,
}

pub spec fn joins(link: Link, one: Assignment) -> Bool {
  link.purchase == one.purchase and link.installation == one.installation
}

pub spec fn licenses_from(links: [Link], id: PurchaseId) -> Int {
  links.sum(link => if link.purchase == id { link.licenses } else { 0 })
}

pub spec fn licenses_on(links: [Link], id: InstallationId) -> Int {
  links.sum(link => if link.installation == id { link.licenses } else { 0 })
}

// The links have each of these licenses once, and no others.
pub spec fn add_up_to(links: [Link], assignments: [Assignment]) -> Bool {
  links.sum(link => link.licenses) == total(assignments)
    and (every id: PurchaseId { licenses_from(links, id) == used(assignments, id) })
    and (every id: InstallationId { licenses_on(links, id) == covered(assignments, id) })
}

type Pair = (InstallationId, PurchaseId)

// Returns the links in the order of the installations' rows.
pub fn find(
  audit: Audit,
  installation_positions: Map<InstallationId, Size>,
  assignments: [Assignment],
  suspended: [Suspended],
) -> List<Link> {
  claim add_up_to(result, assignments)
  claim every link in result {
    link.licenses == between(assignments, link.purchase, link.installation)
      and link.pinned == between(audit.pins, link.purchase, link.installation)
      and (link.fault is not none) == suspended.any(one => joins(link, one.pin))
  }

  claim every pin in audit.pins { result.any(link => joins(link, pin)) }

  var links = with_licenses(assignments)
  add_pins(edit links, audit.pins)
  add_faults(edit links, suspended)
  links.values().sorted_by(link => (installation_positions[link.installation], link.purchase))
}

spec fn is_keyed(links: Map<Pair, Link>) -> Bool {
  every pair, link in links { pair == (link.installation, link.purchase) }
}

spec fn at(links: Map<Pair, Link>, pair: Pair) -> Link {
  links.get(pair) else Link { installation: pair.0, purchase: pair.1 }
}

fn with_licenses(assignments: [Assignment]) -> Map<Pair, Link> {
  claim is_keyed(result) and add_up_to(result.values(), assignments)
  claim every pair: Pair {
    at(result, pair).licenses == between(assignments, pair.1, pair.0)
      and at(result, pair).pinned == 0
      and at(result, pair).fault is none
  }

  var links = Map<Pair, Link>()
  for done, one in assignments {
    invariant is_keyed(links)
    invariant links.values().sum(link => link.licenses) == total(assignments[..done])
    invariant every id: PurchaseId {
      licenses_from(links.values(), id) == used(assignments[..done], id)
    }

    invariant every id: InstallationId {
      licenses_on(links.values(), id) == covered(assignments[..done], id)
    }

    invariant every pair: Pair {
      at(links, pair).licenses == between(assignments[..done], pair.1, pair.0)
        and at(links, pair).pinned == 0
        and at(links, pair).fault is none
    }

    link_between(edit links, one).licenses += one.count
  }

  links
}

spec fn has_same_licenses(a: Map<Pair, Link>, b: Map<Pair, Link>) -> Bool {
  a.values().sum(link => link.licenses) == b.values().sum(link => link.licenses)
    and (every id: PurchaseId {
      licenses_from(a.values(), id) == licenses_from(b.values(), id)
    })
    and (every id: InstallationId { licenses_on(a.values(), id) == licenses_on(b.values(), id) })
    and (every pair: Pair { at(a, pair).licenses == at(b, pair).licenses })
}

fn add_pins(edit links: Map<Pair, Link>, pins: [Assignment]) {
  proved require is_keyed(links)
  claim is_keyed(links) and has_same_licenses(links, old links)
  claim every pin in pins { links.has((pin.installation, pin.purchase)) }
  claim every pair: Pair {
    at(links, pair).pinned == at(old links, pair).pinned + between(pins, pair.1, pair.0)
      and at(links, pair).fault == at(old links, pair).fault
  }

  for done, pin in pins {
    invariant is_keyed(links) and has_same_licenses(links, old links)
    invariant every earlier in pins[..done] { links.has((earlier.installation, earlier.purchase)) }
    invariant every pair: Pair {
      at(links, pair).pinned == at(old links, pair).pinned + between(pins[..done], pair.1, pair.0)
        and at(links, pair).fault == at(old links, pair).fault
    }

    link_between(edit links, pin).pinned += pin.count
  }
}

fn add_faults(edit links: Map<Pair, Link>, suspended: [Suspended]) {
  proved require is_keyed(links)
  claim is_keyed(links) and has_same_licenses(links, old links)
  claim every pair, _ in old links { links.has(pair) }
  claim every pair: Pair {
    at(links, pair).pinned == at(old links, pair).pinned
      and (at(links, pair).fault is not none)
        == (at(old links, pair).fault is not none
          or suspended.any(one => (one.pin.installation, one.pin.purchase) == pair))
  }

  for done, one in suspended {
    invariant is_keyed(links) and has_same_licenses(links, old links)
    invariant every pair, _ in old links { links.has(pair) }
    invariant every pair: Pair {
      at(links, pair).pinned == at(old links, pair).pinned
        and (at(links, pair).fault is not none)
          == (at(old links, pair).fault is not none
            or suspended[..done].any(
              earlier => (earlier.pin.installation, earlier.pin.purchase) == pair
            ))
    }

    link_between(edit links, one.pin).fault = one.fault
  }
}

fn link_between(edit links: Map<Pair, Link>, rows: Assignment) -> edit Link {
  (installation, purchase) = (rows.installation, rows.purchase)
  links.get_or_insert((installation, purchase), Link { installation, purchase })
}

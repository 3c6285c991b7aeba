// Assigns licenses by a maximum flow, which runs from a source to the installations, on to the
// purchases that allow them, and from those to a sink. That settles how many of each row are
// covered, and then the purchases take turns to settle which licenses cover them.
part proofs/by_id

import graph
import time { Date }
import ./audit { Assignment, Audit, Count, Installation, Purchase }
import ./certificate { Cut }
import ./spares { Spares }
import ./tally { Tally }
import ./turns { Holdings, Offer }

const source = 0
const sink = 1

// More than any row's count, so only the rows limit the flow.
const unlimited: u32 = 0xffff_ffff

// The purchases that allow an installation. These are positions in lists of rows.
data Options { installation: Size, purchases: List<Size> }

// The flow tries its edges in order, so this puts the installations that have the fewest options
// first, and for each the least flexible purchases. Any order gives a maximum, but this one leaves
// far fewer licenses to move aside, which is the slow part.
fn find_options(installations: [Installation], purchases: [Purchase], date: Date) -> List<Options> {
  var options = List<Options>(), flexibility = List.filled(purchases.size, 0)
  for i, installation in installations {
    var allowing = List<Size>()
    for p, purchase in purchases {
      if purchase.objection(installation, date) is none {
        allowing.push(p)
        flexibility[p] += 1
      }
    }

    options.push(Options { installation: i, purchases: allowing })
  }

  for edit option in options { option.purchases.sort_by_int(p => flexibility[p]) }
  options.sort_by_int(option => option.purchases.size)
  options
}

// Assigns the licenses that aren't pinned to the installations that aren't. The cut is the
// smallest that limits the flow, so its installations are those that some best allocation leaves
// short.
pub fn assign(audit: Audit, pinned: Tally) -> (List<Assignment>, Cut, Spares) {
  // Where several allocations are equally good, the order of the edges picks one. Going by id means
  // that moving a row doesn't move a shortage to another row, or change a Used figure.
  assign_in_order(
    unpinned_installations(installations_by_id(audit), pinned),
    unpinned_purchases(purchases_by_id(audit), pinned),
    audit.date,
  )
}

fn installations_by_id(audit: Audit) -> List<Installation> {
  audit.installations.sorted_by(row => row.id)
}

fn purchases_by_id(audit: Audit) -> List<Purchase> { audit.purchases.sorted_by(row => row.id) }

fn unpinned_installations(rows: [Installation], pinned: Tally) -> List<Installation> {
  rows.map(row => Installation { ..row, count: Count(row.count - pinned.covered(row.id)) })
}

fn unpinned_purchases(rows: [Purchase], pinned: Tally) -> List<Purchase> {
  rows.map(row => Purchase { ..row, count: Count(row.count - pinned.used(row.id)) })
}

fn assign_in_order(
  installations: [Installation],
  purchases: [Purchase],
  date: Date,
) -> (List<Assignment>, Cut, Spares) {
  first_installation = 2
  first_purchase = first_installation + installations.size

  options = find_options(installations, purchases, date)
  var edges = List<(Int, Int)>()
  for option in options {
    from = first_installation + option.installation
    for p in option.purchases { edges.push((from, first_purchase + p)) }
  }

  pair_count = edges.size
  var capacities = List.filled(pair_count, unlimited)
  for option in options {
    edges.push((source, first_installation + option.installation))
    capacities.push(u32(installations[option.installation].count))
  }

  for p, row in purchases {
    edges.push((first_purchase + p, sink))
    capacities.push(u32(row.count))
  }

  network = graph.Network.from_edges(first_purchase + purchases.size, edges)
    else panic("every edge joins two of the nodes")
  flow = network.max_flow(source, sink, capacities)

  var offers =
    purchases.map(row => Offer { lifetime: row.lifetime(), unused: row.count, options: [] })

  var holdings = Holdings()
  for edge, (from, to) in edges[..pair_count] {
    (p, i, count) = (to - first_purchase, from - first_installation, flow.edge_flows[edge])
    offers[p].options.push(i)
    offers[p].unused -= count
    if count > 0 { holdings[(p, i)] = count }
  }

  outcome = turns.take_turns(offers, installations.size, holdings)
  var assignments = List<Assignment>()
  for (p, i), count in outcome.holdings {
    assignments.push(Assignment {
      purchase: purchases[p].id,
      installation: installations[i].id,
      count,
    })
  }

  assignments.sort_by(one => (one.installation, one.purchase))

  var cut = Cut { installations: Set(), purchases: Set() }, spares = Spares {}
  for i, row in installations {
    if flow.is_source_side[first_installation + i] { cut.installations.add(row.id) }
    if outcome.spares[purchases.size + i] is some(spare) { spares.installations[row.id] = spare }
  }

  for p, row in purchases {
    if flow.is_source_side[first_purchase + p] { cut.purchases.add(row.id) }
    if outcome.spares[p] is some(spare) { spares.purchases[row.id] = spare }
  }

  (assignments, cut, spares)
}

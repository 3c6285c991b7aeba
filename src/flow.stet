// Assigns licenses by a maximum flow, which runs from a source to the installations, on to the
// purchases that allow them, and from those to a sink.
import graph
import ./audit { Assignment, Audit }
import ./certificate { Cut }
import ./tally { Tally }

const source = 0
const sink = 1

// More than any row's count, so only the rows limit the flow.
const unlimited: u32 = 0xffff_ffff

// Assigns the licenses that aren't pinned to the installations that aren't. The cut is the
// smallest that limits the flow, so its installations are those that some best allocation leaves
// short.
pub fn assign(audit: Audit, pinned: Tally) -> (List<Assignment>, Cut) {
  // Where several allocations are equally good, the order of the edges picks one. Going by id means
  // that moving a row doesn't move a shortage to another row.
  installations = audit.installations.sorted_by(row => row.id)
  purchases = audit.purchases.sorted_by(row => row.id)
  first_installation = 2
  first_purchase = first_installation + installations.size

  var edges = List<(Int, Int)>()
  for i, installation in installations {
    for p, purchase in purchases {
      if purchase.objection(installation, audit.date) is none {
        edges.push((first_installation + i, first_purchase + p))
      }
    }
  }

  pair_count = edges.size
  var capacities = List.filled(pair_count, unlimited)
  for i, row in installations {
    edges.push((source, first_installation + i))
    capacities.push(u32(row.count - pinned.covered(row.id)))
  }

  for p, row in purchases {
    edges.push((first_purchase + p, sink))
    capacities.push(u32(row.count - pinned.used(row.id)))
  }

  network = graph.Network.from_edges(first_purchase + purchases.size, edges)
    else panic("every edge joins two of the nodes")
  flow = network.max_flow(source, sink, capacities)

  var assignments = List<Assignment>()
  for edge, (from, to) in edges[..pair_count] {
    if flow.edge_flows[edge] == 0 { continue }
    assignments.push(Assignment {
      purchase: purchases[to - first_purchase].id,
      installation: installations[from - first_installation].id,
      count: flow.edge_flows[edge],
    })
  }

  var cut = Cut { installations: Set(), purchases: Set() }
  for i, row in installations {
    if flow.is_source_side[first_installation + i] { cut.installations.add(row.id) }
  }

  for p, row in purchases {
    if flow.is_source_side[first_purchase + p] { cut.purchases.add(row.id) }
  }

  (assignments, cut)
}

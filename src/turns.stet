// Moves an allocation onto the licenses that last longest. Each purchase takes its turn, from the
// longest lasting, and takes over all that it can from the purchases that expire sooner.
//
// It does that along paths. A purchase takes an installation from a second purchase, which takes
// another from a third, and so on, until one that expires sooner gives its licenses up. So only the
// two ends' figures change, and every row stays as covered as it was.
import ./audit { Lifetime }

// A purchase. Its options are positions in a list of installations.
pub data Offer { lifetime: Lifetime, unused: Int, options: List<Size> }

// How many licenses there are between a purchase and an installation, by their positions.
pub type Holdings = Map<(Size, Size), Int>

type Node {
  // A purchase leads to the installations that it allows, and an installation to the purchases that
  // cover it.
  successors: List<Size> = [],
  // No path from here can end in fewer steps. A turn never makes a path shorter, so levels are kept
  // from one to the next. That's why many turns cost little more than one.
  level: Size,
  // How many successors are known not to lead one level down.
  tried: Size = 0,
  // The lifetime of the first purchase that led here and found no path. No later turn could either.
  spare: Lifetime? = none,
}

// The spares are each purchase's and then each installation's, as spares.stet describes them.
pub data Outcome { holdings: Holdings, spares: List<Lifetime?> }

type Exchange {
  // The purchases, and then the installations.
  nodes: List<Node>,
  // One for each purchase.
  lifetimes: List<Lifetime>,
  unused: List<Int>,
  holdings: Holdings,
  // How many nodes each level has.
  level_sizes: List<Int>,
}

// The holdings have to cover as many installations as any could.
pub fn take_turns(
  take offers: List<Offer>,
  installation_count: Size,
  take holdings: Holdings,
) -> Outcome {
  var turns = List.filled_by(offers.size, p => Size(p))
  turns.sort_by_int(p => -offers[p].lifetime)
  var exchange = Exchange(offers, installation_count, holdings)
  for p in turns { exchange.take_turn(p) }
  Outcome { holdings: exchange.holdings, spares: exchange.nodes.map(node => node.spare) }
}

fn Exchange.new(
  take offers: List<Offer>,
  installation_count: Size,
  take holdings: Holdings,
) -> Exchange {
  purchase_count = offers.size
  var nodes = offers.map(offer => Node {
    successors: offer.options.map(i => Size(purchase_count + i)),
    level: 0,
  })

  nodes.grow_by(installation_count, Node { level: 1 })
  for (p, i), _ in holdings { nodes[purchase_count + i].successors.push(p) }
  Exchange {
    nodes,
    lifetimes: offers.map(offer => offer.lifetime),
    unused: offers.map(offer => offer.unused),
    holdings,
    level_sizes: [purchase_count, installation_count],
  }
}

fn Exchange.take_turn(edit self, purchase: Size) {
  while @unused[purchase] > 0 and @nodes[purchase].spare is none {
    if @find_path(purchase) is some(path) { @move_along(path) } else { @settle(purchase) }
  }
}

// Returns a shortest path from this purchase to one that expires sooner.
fn Exchange.find_path(edit self, start: Size) -> List<Size>? {
  var path: List<Size> = [start]
  loop {
    last = path[path.size - 1]
    if last < @lifetimes.size and @lifetimes[last] < @lifetimes[start] { return path }
    if @step_down(last) is some(next) {
      path.push(next)
      continue
    }

    // A path passes through every level below its start, so none can cross one that's empty.
    level = @nodes[last].level
    @raise(last)
    if @level_sizes[level] == 0 { return none }
    if last != start { _ = path.pop() }
  }
}

fn Exchange.step_down(edit self, from: Size) -> Size? {
  node = @nodes[from]
  skipped = try node.successors[node.tried..].find_where(to => {
    @nodes[to].level + 1 == node.level and @nodes[to].spare is none
  })

  edit found = @nodes[from]
  found.tried += skipped
  found.successors[found.tried]
}

// Purchases and installations alternate on a path, so a level goes up by two.
fn Exchange.raise(edit self, at: Size) {
  edit node = @nodes[at]
  @level_sizes[node.level] -= 1
  node.level += 2
  node.tried = 0
  @level_sizes.grow_to(node.level + 1, 0)
  @level_sizes[node.level] += 1
}

fn Exchange.move_along(edit self, path: [Size]) {
  first_installation = @lifetimes.size
  var count = @unused[path[0]]
  for at in 1..path.size by 2 {
    count = min(count, @holdings[(path[at + 1], path[at] - first_installation)])
  }

  @unused[path[0]] -= count
  @unused[path[path.size - 1]] += count
  for at in 1..path.size by 2 {
    (taker, i, giver) = (path[at - 1], Size(path[at] - first_installation), path[at + 1])
    edit node = @nodes[path[at]]
    if not @holdings.has((taker, i)) { node.successors.push(taker) }
    @holdings.get_or_insert((taker, i), 0) += count
    @holdings[(giver, i)] -= count
    if @holdings[(giver, i)] == 0 {
      _ = @holdings.swap_remove((giver, i))
      _ = node.successors.swap_remove(node.tried)
    }
  }
}

// The purchase has found no path, so nor would any node that it leads to.
fn Exchange.settle(edit self, purchase: Size) {
  var waiting: List<Size> = [purchase]
  @nodes[purchase].spare = @lifetimes[purchase]
  while waiting.pop() is some(from) {
    @level_sizes[@nodes[from].level] -= 1
    for to in @nodes[from].successors.filter(to => @nodes[to].spare is none) {
      @nodes[to].spare = @lifetimes[purchase]
      waiting.push(to)
    }
  }
}

// Divides a round's bytes among the nodes, so as to remove as much garbage as it can.
//
// The bytes go out in small steps, each to the node where it should remove the most for its cost.
// Up to one bit for each marked piece, a filter is partial, and each byte of it removes as much as
// the last. So a node's first step is a whole bit, or as much of that as is left. On a tight
// budget, only some nodes then get a filter, where an even split would spend it on headers.
import ./bloom { TableSize, max_table_bytes }
import ./message { overhead }

// A filter stops growing once it's expected to leave less than this many pieces.
const negligible_garbage = 0.01

// How many pieces a node's filter has to keep, and how many it could remove.
pub data Census { marked: Size, garbage: Size }

// A bid to grow a node's table to `size`. Its worth is the garbage that each byte should remove.
data Bid { node: Size, size: TableSize, worth: F64 }

// Returns the size of each node's table, or none if it gets no message. The node whose turn it is
// takes its first step before any bids.
pub fn divide(budget: Size, nodes: [Census], turn: Size? = none) -> List<TableSize?> {
  claim result.size == nodes.size
  claim result.sum(size => message_size(size)) <= budget
  claim if turn is some(node) and budget > overhead { result[node] is not none }

  var sizes: List<TableSize?> = List.filled(nodes.size, none)
  var left: Size = budget
  if turn is some(node) {
    sizes[node] = next_size(nodes[node], none, left)
    left -= message_size(sizes[node])
  }

  var bids = Heap<Bid>()
  for node, census in nodes {
    if next_bid(node, census, sizes[node], left) is some(bid) { bids.push(bid, is_better) }
  }

  while bids.pop(is_better) is some(bid) {
    // Other nodes may have taken the bytes since this bid was made. Then it bids again, for less.
    cost = message_size(bid.size) - message_size(sizes[bid.node])
    if cost <= left {
      sizes[bid.node] = bid.size
      left -= cost
    }

    if next_bid(bid.node, nodes[bid.node], sizes[bid.node], left) is some(next) {
      bids.push(next, is_better)
    }
  }

  sizes
}

pub fn message_size(table: TableSize?) -> Size {
  if table is some(size) { overhead + size } else { 0 }
}

fn is_better(a: Bid, b: Bid) -> Bool { a.worth > b.worth }

// Returns none if the node needs nothing more, or if `left` can't buy it anything.
fn next_bid(node: Size, census: Census, has: TableSize?, left: Size) -> Bid? {
  leftovers = expected_leftovers(census, has)
  if leftovers < negligible_garbage { return none }

  size = try next_size(census, has, left)
  cost = message_size(size) - message_size(has)
  if cost <= 0 { return none }
  Bid { node, size, worth: (leftovers - expected_leftovers(census, size)) / F64(cost) }
}

// The first step gives each marked piece a bit, and each later one a quarter of a bit more.
fn next_size(census: Census, has: TableSize?, left: Size) -> TableSize? {
  step = max(census.marked.ceil_div(if has is none { 8 } else { 32 }), 1)
  affordable = message_size(has) + left - overhead
  TableSize.of(min((has else 0) + step, min(affordable, max_table_bytes)))
}

fn expected_leftovers(census: Census, table: TableSize?) -> F64 {
  size = table else return F64(census.garbage)
  F64(census.garbage) * bloom.false_keep_rate(census.marked, size)
}

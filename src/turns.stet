// Gives the nodes turns at the budget. Garbage that's reattached every round is counted every
// round, so without turns it could draw all the bytes to its own node for ever.
import ./budget { Census }
import ./message { Round }

const rounds_per_turn = 10

pub type Turns { search_from: Size = 0 }  // just after the last node that had a turn

pub fn Turns.new() -> Turns { Turns {} }

// Returns the node whose turn it is, if the round has one. That uses the turn up.
pub fn Turns.next(edit self, round: Round, nodes: [Census]) -> Size? {
  if round % rounds_per_turn != 0 { return none }
  later = nodes[@search_from..].find_where(census => census.garbage > 0)
  node = if later is some(at) {
    @search_from + at
  } else {
    try nodes.find_where(census => census.garbage > 0)
  }

  @search_from = node + 1
  node
}

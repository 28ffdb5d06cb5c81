// Gives the nodes turns at the budget. Garbage that's reattached every round is counted every
// round, so without turns it could draw all the bytes to its own node for ever.
import ./budget { Census }
import ./message { Round }

const rounds_per_turn = 10

pub type Turns { search_from: Size = 0 }  // just after the last node that had a turn

pub fn Turns.new() -> Turns { Turns {} }

// Returns the node whose turn it is, if the round has one. That uses the turn up.
pub fn Turns.next(edit self, round: Round, nodes: [Census]) -> Size? {
  claim every node, census in nodes {
    if census.garbage > 0 and result != node {
      @deadline(node, nodes.size, round) <= (old self).deadline(node, nodes.size, round - 1)
    }
  }

  if round % rounds_per_turn != 0 { return none }
  later = nodes[@search_from..].find_where(census => census.garbage > 0)
  node = if later is some(at) {
    @search_from + at
  } else {
    try nodes.find_where(census => census.garbage > 0)
  }

  @search_from = node + 1
  node
}

// The round by which a node will have had a turn after `round`, if it keeps having garbage.
pub spec fn Turns.deadline(self, node: Int, node_count: Int, round: Int) -> Int {
  nodes_ahead = if node >= @search_from {
    node - @search_from
  } else {
    node + max(node_count - @search_from, 0)
  }

  rounds_per_turn * (round.floor_div(rounds_per_turn) + 1 + nodes_ahead)
}

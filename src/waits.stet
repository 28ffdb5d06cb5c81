// Records how long each node has waited for a filter, so that `Simulation.run_round` can claim a
// limit on that. Only proofs read it. It goes by the messages, and not by the turns that it judges.
import ./catalog { Catalog }
import ./city { NodeCount }
import ./marking { Marking }
import ./message { Round }
import ./office

pub type Waits {
  // For each node, the last round in which it was sent a filter, or had no garbage counted on it.
  pub readonly last_served: ProofOnly<List<Round>>,
}

pub fn Waits.new(nodes: NodeCount) -> Waits {
  Waits { last_served: proof_only(List.filled(nodes, 0)) }
}

// Takes a round's messages, and what the office wrote them from.
pub fn Waits.record(
  edit self,
  round: Round,
  messages: [List<u8>],
  catalog: Catalog,
  marking: Marking,
  stored: [Size],
) {
  @last_served = proof_only(
    range_list(0, @last_served.size).map(node => {
      is_passed_over =
        office.counts_garbage(catalog, marking, stored, node) and messages.get(node)?.size == 0
      if is_passed_over and @last_served.get(node) is some(last) { last } else { round }
    })
  )
}

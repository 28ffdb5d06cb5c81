// Writes the round's messages from a finished marking.
import parallel
import splitmix
import ./bloom { PieceId, TableSize }
import ./budget { Census }
import ./catalog { Catalog }
import ./marking { Marking }
import ./message { KeepList, NodeId, Round, Terms }
import ./node { may_discard }
import ./turns { Turns }

pub data Plan {
  round: Round,
  began: Moment,          // when marking began, by the office's clock
  next_begins: Moment,    // when the next round's marking will
  clock_error: Duration,  // the most that a node's clock may differ from the office's
  budget: Size,
  seed: u64,  // the same in every round
} where began <= next_begins

// Returns the message for each node, which is empty if it gets none. `stored` says how many pieces
// each node holds.
pub fn messages(
  plan: Plan,
  catalog: Catalog,
  marking: Marking,
  stored: [Size],
  edit turns: Turns,
) -> List<List<u8>> {
  require marking.untraced == 0
  claim result.size == stored.size
  claim result.sum(bytes => bytes.size) <= plan.budget
  claim every node, bytes in result {
    bytes.is_empty() or is_good_message(bytes, plan, node, marking.marked_on(catalog, node))
  }

  // A node with garbage that gets no message is no further from its turn.
  claim every node, bytes in result {
    if plan.budget > message.overhead
        and bytes.is_empty()
        and counts_garbage(catalog, marking, stored, node) {
      turns.deadline(node, stored.size, plan.round)
        <= (old turns).deadline(node, stored.size, plan.round - 1)
    }
  }

  marked = marking.by_node(catalog, stored.size)

  // Pieces that were uploaded during marking aren't garbage, even if they're unmarked.
  spared = marking.unmarked_uploads(catalog, stored.size)
  census = List.filled_by(stored.size, node => {
    Census { marked: marked[node].size, garbage: stored[node] - marked[node].size - spared[node] }
  })

  sizes = budget.divide(plan.budget, census, turns.next(plan.round, census))
  parallel.filled_by(stored.size, node => message_for(plan, u32(node), marked[node], sizes[node]))
}

// Whether a message reads back as this round's keep list for the node, and keeps its marked pieces.
pub spec fn is_good_message(bytes: [u8], plan: Plan, node: Int, marked: [PieceId]) -> Bool {
  message.decode(bytes) is some(list)
    and list.node == node
    and list.terms == plan.terms()
    and list.filter.seed == plan.hash_seed()
    and list.filter.is_partial() == (8 * list.filter.bits.size < marked.size)
    and every piece in marked { list.filter.keeps(piece) }
}

// Whether a node holds more pieces than were marked, or uploaded during marking.
pub spec fn counts_garbage(catalog: Catalog, marking: Marking, stored: [Size], node: Int) -> Bool {
  stored.get(node) is some(held)
    and held > marking.marked_on(catalog, node).size + marking.unmarked_uploads_on(catalog, node)
}

fn message_for(plan: Plan, node: NodeId, marked: [PieceId], table: TableSize?) -> List<u8> {
  claim result.size == budget.message_size(table)
  claim result.is_empty() or is_good_message(result, plan, node, marked)

  size = table else return []
  filter = bloom.build(marked, size, plan.hash_seed())
  message.encode(KeepList { node, terms: plan.terms(), filter })
}

// Both times are moved earlier, to suit a node whose clock is as slow as it may be.
pub fn Plan.terms(self) -> Terms {
  Terms { round: @round, spare_from: @began - @clock_error, expires: @next_begins - @clock_error }
}

pub fn Plan.hash_seed(self) -> u64 { hash_base(@seed) +% u64(@round) }

// A run's rounds count their hashing from this. A round has 32 bits, so neighboring seeds' bases
// are 2^32 apart. The seed's top half doesn't fit above that, and is mixed in.
pub fn hash_base(seed: u64) -> u64 { (seed <<% 32) +% splitmix.mix(seed >> 32) -% base_offset }

// This gives the default seed, 1, the base 1. Any offset would hash as well, but the reports that
// users already have, such as README.md's, were made with this one and have to stay the same.
const base_offset: u64 = 0xffff_ffff

pub proof fn hashing_changes(a: Plan, b: Plan) {
  require a.seed == b.seed, a.round != b.round
  claim a.hash_seed() != b.hash_seed()
}

// Two runs whose seeds differ only in their low 32 bits share no hashing, in any of their rounds.
pub proof fn seeds_share_no_hashing(a: Plan, b: Plan) {
  require a.seed != b.seed, a.seed >> 32 == b.seed >> 32
  claim a.hash_seed() != b.hash_seed()
}

// Whether a node's clock may show `clock` when the office's shows `time`.
spec fn may_show(plan: Plan, time: Moment, clock: Moment) -> Bool {
  (clock.micros() - time.micros()).abs() <= plan.clock_error.micros()
}

// A piece that's stored once marking has begun is spared, whatever the filter says of it.
pub proof fn recent_piece_is_spared(
  plan: Plan,
  list: KeepList,
  piece: PieceId,
  time: Moment,
  stored: Moment,
  clock: Moment,
) {
  require list.terms == plan.terms(), time >= plan.began, may_show(plan, time, stored)
  claim not may_discard(list, piece, stored, clock)
}

// Once the next round has begun, this round's keep list can't discard anything.
pub proof fn outdated_keep_list_discards_nothing(
  plan: Plan,
  list: KeepList,
  piece: PieceId,
  time: Moment,
  stored: Moment,
  clock: Moment,
) {
  require list.terms == plan.terms(), time >= plan.next_begins, may_show(plan, time, clock)
  claim not may_discard(list, piece, stored, clock)
}

// A storage node. It knows nothing of submissions: it holds pieces, notes when each was last
// stored, and sweeps against the keep lists that it's sent. Every time here is by its own clock.
import ./bloom { PieceId }
import ./message { KeepList, NodeId, Round }

pub type Node {
  pub readonly id: NodeId,
  pub readonly pieces: Map<PieceId, Moment> = Map(),
  pub readonly latest_round: Round = 0,      // the round of the last list that was accepted
  pub readonly keep_list: KeepList? = none,  // the list that's being swept against

  // A sweep visits the positions below this, from the top down. An upload goes at the end, and a
  // removal fills its gap from the end, so neither disturbs the pieces that are still to visit.
  pub readonly unswept: Size = 0,
} where unswept <= pieces.size
  // It only ever sweeps against the last list that it accepted, which was addressed to it.
  claim if @keep_list is some(list) { list.node == @id and list.terms.round == @latest_round }

  // It never forgets a round, so it can't accept a repeated or earlier list, however late.
  claim every method { @id == old @id and @latest_round >= old @latest_round }

  // A list only comes from `receive`, and a piece only leaves by `sweep`.
  claim every method except [receive] {
    @latest_round == old @latest_round and (@keep_list is none or @keep_list == old @keep_list)
  }

  claim every method except [sweep] {
    every piece, _ in old @pieces { @pieces.has(piece) }
  }

pub type Verdict = accepted | damaged | misaddressed | outdated

pub fn Node.new(id: NodeId) -> Node { Node { id } }

// Takes an upload, or notes that a piece has been reattached. If that piece has already been
// discarded, the resident uploads it again, so it's here afterward either way.
pub fn Node.store(edit self, piece: PieceId, clock: Moment) {
  claim @pieces.get(piece) == clock
  claim every other: PieceId {
    other == piece or @pieces.get(other) == (old @pieces).get(other)
  }

  claim @keep_list == old @keep_list

  @pieces[piece] = clock
}

// Starts a sweep against the message's list, in place of any that's under way, or says why not.
pub fn Node.receive(edit self, bytes: [u8], clock: Moment) -> Verdict {
  claim (result is :accepted)
    == (message.decode(bytes) is some(list)
      and list.node == @id
      and list.terms.round > old @latest_round
      and clock < list.terms.expires)
  claim if result is :accepted {
    @keep_list == message.decode(bytes) and @unswept == @pieces.size
  }

  claim result is :accepted or identical(self, old self)
  claim identical(@pieces, old @pieces)

  list = message.decode(bytes) else return :damaged
  if list.node != @id { return :misaddressed }
  if list.terms.round <= @latest_round or clock >= list.terms.expires { return :outdated }

  @latest_round = list.terms.round
  @keep_list = list
  @unswept = @pieces.size
  :accepted
}

// Carries the sweep on over at most `count` pieces, and returns those that it discarded.
pub fn Node.sweep(edit self, count: Size, clock: Moment) -> List<PieceId> {
  claim every piece, stored in old @pieces {
    @pieces.get(piece) == stored
      or (result.has(piece) and may_discard(old @keep_list, piece, stored, clock))
  }

  claim every piece, _ in @pieces { (old @pieces).has(piece) }
  claim every piece: PieceId {
    has_left = (old @pieces).has(piece) and not @pieces.has(piece)
    result.count(listed => listed == piece) == if has_left { 1 } else { 0 }
  }

  claim if count >= old @unswept { @keep_list is none }

  var discarded = List<PieceId>()
  if @keep_list is some(list) and clock < list.terms.expires {
    end = max(@unswept - count, 0)
    while @unswept > end {
      @unswept -= 1
      piece = @pieces.key_at(@unswept)
      if @pieces.value_at(@unswept) < list.terms.spare_from and not list.filter.keeps(piece) {
        @pieces.swap_remove(piece)
        discarded.push(piece)
      }
    }
  } else {
    @unswept = 0
  }

  // An expired list is dropped, so that it can't come back to life if the clock is set back.
  if @unswept == 0 { @keep_list = none }
  discarded
}

pub spec fn may_discard(
  keep_list: KeepList?,
  piece: PieceId,
  stored: Moment,
  clock: Moment,
) -> Bool {
  keep_list is some(list)
    and clock < list.terms.expires
    and stored < list.terms.spare_from
    and list.filter.covers(piece)
    and not list.filter.keeps(piece)
}

// A node as the simulation sees it, with its clock and the log of its moves. Times here are the
// office's, and the node is told what its own clock shows.
import ./bloom { PieceId }
import ./catalog { Catalog }
import ./message { NodeId }
import ./moves { Move, MoveLog }
import ./node { Node, Verdict, may_discard }

pub type Site {
  pub readonly node: Node,
  pub readonly clock_offset: Duration = 0s,
  pub readonly log: MoveLog,
}

// How a piece comes to be stored.
pub type Arrival = first_upload | reattachment

pub fn Site.new(id: NodeId, notes_moves: Bool) -> Site {
  Site { node: Node(id), log: MoveLog(notes_moves) }
}

pub fn Site.set_clock(edit self, offset: Duration) { @clock_offset = offset }

pub fn Site.clock(self, time: Moment) -> Moment { time + @clock_offset }

pub fn Site.store(edit self, piece: Size, arrival: Arrival, time: Moment) {
  if arrival is :reattachment { @log.note_reattachment(piece, @node.pieces) }
  @node.store(u64(piece), @clock(time))
}

pub fn Site.receive(edit self, bytes: [u8], time: Moment) -> Verdict {
  @node.receive(bytes, @clock(time))
}

// Does a share of the sweep, so as to finish in `steps_left` such steps, and returns the discards.
pub fn Site.sweep(edit self, steps_left: Size, time: Moment) -> List<PieceId> {
  require steps_left > 0

  discarded = @node.sweep(@node.unswept.ceil_div(steps_left), @clock(time))
  @log.note_discards(discarded)
  discarded
}

pub fn Site.take_moves(edit self) -> List<Move> { @log.take_moves() }

// Whether the node has gained just those of the pieces from `first` to `end` that belong on it.
pub spec fn Site.has_gained(self, before: Site, catalog: Catalog, first: Size, end: Size) -> Bool {
  every piece: Size {
    @node.pieces.has(u64(piece))
      == (before.node.pieces.has(u64(piece))
        or (first <= piece < end and catalog.homes.get(piece) == @node.id))
  }
}

// Whether the node still has every piece that it had.
pub spec fn Site.has_all_of(self, before: Site) -> Bool {
  every piece: Size {
    if before.node.pieces.has(u64(piece)) { @node.pieces.has(u64(piece)) }
  }
}

// Whether the node has only lost pieces that it may discard, and has finished if no step is left.
pub spec fn Site.has_swept(self, before: Site, steps_left: Size, time: Moment) -> Bool {
  @node.id == before.node.id
    and @clock_offset == before.clock_offset
    and (@node.keep_list is none or (steps_left > 1 and @node.keep_list == before.node.keep_list))
    and every piece: PieceId {
      @node.pieces.get(piece) == before.node.pieces.get(piece)
        or (before.node.pieces.get(piece) is some(stored)
          and may_discard(before.node.keep_list, piece, stored, before.clock(time)))
    }
}

// Whether the log, if it's on, has gained just the moves that the node's pieces have made. Those
// below `uploaded` had been uploaded before, so they're the ones that can come back.
pub spec fn Site.has_noted(self, before: Site, uploaded: Size) -> Bool {
  @log.is_on == before.log.is_on
    and if @log.is_on {
      every piece: Size {
        (had, has) = (before.node.pieces.has(u64(piece)), @node.pieces.has(u64(piece)))
        @log.times(piece, :discarded)
            == before.log.times(piece, :discarded) + if had and not has { 1 } else { 0 }
          and @log.times(piece, :uploaded_again)
            == before.log.times(piece, :uploaded_again)
              + if piece < uploaded and has and not had { 1 } else { 0 }
      }
    }
}

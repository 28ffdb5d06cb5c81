// A node as the simulation sees it, with its clock and the log of its moves. Times here are the
// office's, and the node is told what its own clock shows.
import ./bloom { PieceId }
import ./catalog { Catalog }
import ./message { NodeId }
import ./moves { Move, MoveLog }
import ./node { Node, Verdict, may_discard }

pub type Site {
  pub readonly node: Node,
  pub readonly clock_offset: Duration = 0s,
  pub readonly log: MoveLog = MoveLog(),
}

pub fn Site.new(id: NodeId) -> Site { Site { node: Node(id) } }

pub fn Site.set_clock(edit self, offset: Duration) { @clock_offset = offset }

pub fn Site.clock(self, time: Moment) -> Moment { time + @clock_offset }

pub fn Site.store(edit self, piece: Size, time: Moment) { @node.store(u64(piece), @clock(time)) }

pub fn Site.receive(edit self, bytes: [u8], time: Moment) -> Verdict {
  @node.receive(bytes, @clock(time))
}

// Does a share of the sweep, so as to finish in `steps_left` such steps, and returns the discards.
pub fn Site.sweep(edit self, steps_left: Size, time: Moment) -> List<PieceId> {
  require steps_left > 0

  @node.sweep(@node.unswept.ceil_div(steps_left), @clock(time))
}

pub fn Site.note_discards(edit self, pieces: [PieceId]) { @log.note_discards(pieces) }

pub fn Site.note_reupload(edit self, piece: Size) { @log.note_reupload(piece) }

pub fn Site.take_moves(edit self) -> List<Move> { @log.take_moves() }

// Whether the node has gained just those of the pieces from `first` to `end` that belong on it.
pub spec fn Site.has_gained(self, before: Site, catalog: Catalog, first: Size, end: Size) -> Bool {
  @log == before.log and every piece: Size {
    @node.pieces.has(u64(piece))
      == (before.node.pieces.has(u64(piece))
        or (first <= piece < end and catalog.homes.get(piece) == @node.id))
  }
}

// Whether the node has only lost pieces that it may discard, and has finished if no step is left.
pub spec fn Site.has_swept(self, before: Site, steps_left: Size, time: Moment) -> Bool {
  @node.id == before.node.id
    and @clock_offset == before.clock_offset
    and (@node.keep_list is none or (steps_left > 1 and @node.keep_list == before.node.keep_list))
    and every piece: PieceId {
      @node.pieces.get(piece) == before.node.pieces.get(piece)
        or (before.node.pieces.get(piece) is some(stored)
          and may_discard(before.node.keep_list, piece, stored, before.clock(time)))
    }
}

// Whether the log has gained just the moves that the node's pieces have made. Those below
// `uploaded` had been uploaded before, so they're the ones that can come back.
pub spec fn Site.has_noted(self, before: Site, uploaded: Size) -> Bool {
  every piece: Size {
    (had, has) = (before.node.pieces.has(u64(piece)), @node.pieces.has(u64(piece)))
    @log.times(piece, :discarded)
        == before.log.times(piece, :discarded) + if had and not has { 1 } else { 0 }
      and @log.times(piece, :uploaded_again)
        == before.log.times(piece, :uploaded_again)
          + if piece < uploaded and has and not had { 1 } else { 0 }
  }
}

// Whether the only change is a re-upload in the log for each of the pieces from `first` to `end`
// that belongs on the node and isn't there.
pub spec fn Site.has_noted_reuploads(
  self,
  before: Site,
  catalog: Catalog,
  first: Size,
  end: Size,
) -> Bool {
  identical(self, Site { ..before, log: @log }) and every piece: Size {
    is_swept = first <= piece < end
      and catalog.homes.get(piece) == @node.id
      and not @node.pieces.has(u64(piece))
    @log.times(piece, :discarded) == before.log.times(piece, :discarded)
      and @log.times(piece, :uploaded_again)
        == before.log.times(piece, :uploaded_again) + if is_swept { 1 } else { 0 }
  }
}

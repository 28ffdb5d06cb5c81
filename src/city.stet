// The simulated city. It keeps the office's catalog, the nodes' sites and the reference counts in
// step, as residents act and the nodes sweep. Times here are the office's.
import parallel
import ./bloom { PieceId }
import ./catalog { Attachment, Catalog, SubmissionId, times_in }
import ./message { KeepList, NodeId }
import ./moves { Move, MoveKind, times_moved }
import ./node { Verdict, may_discard }
import ./references { Discards, Holdings, References }
import ./site { Site }

pub type NodeCount = Int where 1 <= it <= 0xffff_ffff  // A message names its node in 32 bits.
pub type ClockError = Duration where it >= 0s, "can't be negative"

pub type City {
  pub readonly catalog: Catalog = Catalog(),
  pub readonly clock_error: ClockError,  // the most that a node's clock differs from the office's
  pub readonly notes_moves: Bool,  // It takes time and memory, so it's only done if it's asked for.
  sites: List<Site>,
  references: References = References(),
}
  // No piece of a published submission or an open draft is ever missing from its node.
  claim every piece: Size {
    if @catalog.is_live(piece) { @stored_at(piece) is not none }
  }

  // The counts that judge the sweeps agree with the catalog.
  claim @references.piece_count() == @catalog.homes.size
  claim every piece, _ in @catalog.homes { @references.counts(piece, @catalog.holders(piece)) }

  // Each node is in its own place, and its clock is within the stated error.
  claim every id, site in @sites {
    site.node.id == id and -@clock_error <= site.clock_offset <= @clock_error
  }

  // Each time a piece leaves a node or comes back, exactly one move is noted, and at no other time.
  // `note_reuploads` and `store` are only ever parts of the methods that this covers.
  claim every method except [note_reuploads, store, take_moves] {
    @notes_moves == old @notes_moves
      and @sites.size == (old @sites).size
      and if @notes_moves {
        every id, site in @sites { site.has_noted((old @sites)[id], (old @catalog).homes.size) }
      }
  }

pub fn City.new(nodes: NodeCount, clock_error: ClockError, notes_moves: Bool = false) -> City {
  City { clock_error, notes_moves, sites: List.filled_by(nodes, id => Site(u32(id))) }
}

pub fn City.node_count(self) -> Size { @sites.size }

pub fn City.set_clock(edit self, node: NodeId, offset: Duration) {
  proved require -@clock_error <= offset <= @clock_error

  @sites[node].set_clock(offset)
}

// Returns what a node's clock shows when the office's shows `time`.
pub fn City.clock(self, node: NodeId, time: Moment) -> Moment { @sites[node].clock(time) }

pub fn City.open_draft(edit self) -> SubmissionId {
  claim every since: Moment { @follows(old self, since) }

  @catalog.open_draft()
}

// Attaches a new file, with a piece on each of `homes`.
pub fn City.upload(edit self, draft: SubmissionId, homes: [NodeId], time: Moment) {
  claim @follows(old self, time)

  attachment = @catalog.register(homes)
  @references.register(attachment, time)
  @store(attachment, time)
  @catalog.attach(draft, attachment)
  @references.add_holder(attachment)
}

// Attaches a file that was uploaded earlier. Any pieces that have been swept are uploaded again.
pub fn City.attach(edit self, draft: SubmissionId, attachment: Attachment, time: Moment) {
  claim every piece in attachment.first..attachment.end {
    @stored_at(piece) == @clock(@catalog.homes[piece], time)
  }

  claim @follows(old self, time)

  @note_reuploads(attachment)
  @store(attachment, time)
  @catalog.attach(draft, attachment)
  @references.add_holder(attachment)
}

// Stores each of a file's pieces on its node, at that node's time. Every way of attaching comes
// through here, since marking relies on the pieces being stored anew.
fn City.store(edit self, attachment: Attachment, time: Moment) {
  claim @has_stored_only(old self, attachment.first, attachment.end, time)
  claim every id, site in @sites {
    site.has_gained((old @sites)[id], @catalog, attachment.first, attachment.end)
  }

  for piece in attachment.first..attachment.end {
    invariant @has_stored_only(old self, attachment.first, piece, time)

    @sites[@catalog.homes[piece]].store(piece, time)
  }
}

// Notes which of an earlier file's pieces `store` is about to bring back. It's a pass of its own,
// since even a test for each piece in `store` slows the runs that note nothing.
fn City.note_reuploads(edit self, attachment: Attachment) {
  claim if @notes_moves {
    every id, site in @sites {
      site.has_noted_reuploads((old @sites)[id], @catalog, attachment.first, attachment.end)
    }
  } else {
    identical(self, old self)
  }

  if not @notes_moves { return }
  for piece in attachment.first..attachment.end {
    invariant every id, site in @sites {
      site.has_noted_reuploads((old @sites)[id], @catalog, attachment.first, piece)
    }

    // The lookup is only inlined if it's in this loop, and not in a method of Site.
    edit site = @sites[@catalog.homes[piece]]
    if not site.node.pieces.has(u64(piece)) { site.note_reupload(piece) }
  }
}

pub fn City.publish(edit self, draft: SubmissionId) {
  claim every since: Moment { @follows(old self, since) }

  @catalog.publish(draft)
}

pub fn City.withdraw(edit self, draft: SubmissionId, time: Moment) {
  claim @follows(old self, time)

  @catalog.withdraw(draft)
  attachments = @catalog.submissions[draft].attachments
  for at, attachment in attachments {
    invariant every piece in 0..@references.piece_count() {
      @references.counts(piece, (old @catalog).holders(piece) - times_in(attachments[..at], piece))
    }

    @references.remove_holder(attachment, time)
  }
}

// Gives a withdrawn draft back. Its files are stored anew, just as if each were reattached.
pub fn City.reopen(edit self, draft: SubmissionId, time: Moment) {
  claim @catalog.has_reopened(old @catalog, draft)
  claim @follows(old self, time)

  attachments = @catalog.submissions[draft].attachments
  for at, attachment in attachments {
    invariant every piece: Size {
      if times_in(attachments[..at], piece) > 0 {
        @is_recent(piece, time)
      } else {
        @stored_at(piece) == (old self).stored_at(piece)
      }
    }

    invariant if @notes_moves {
      every id, site in @sites { site.has_noted((old @sites)[id], @catalog.homes.size) }
    }

    @note_reuploads(attachment)
    @store(attachment, time)
  }

  @catalog.reopen(draft)
  for at, attachment in attachments {
    invariant every piece in 0..@references.piece_count() {
      @references.counts(piece, (old @catalog).holders(piece) + times_in(attachments[..at], piece))
    }

    @references.add_holder(attachment)
  }
}

// Returns how many pieces each node has, which is all that the office learns from the nodes.
pub fn City.stored_counts(self) -> List<Size> { @sites.map(site => site.node.pieces.size) }

pub fn City.deliver(edit self, node: NodeId, bytes: [u8], time: Moment) -> Verdict {
  claim every piece: Size { @stored_at(piece) == (old self).stored_at(piece) }

  // A keep list is only taken up if it's undamaged, at its own node, and unexpired by its clock.
  claim every id: Size {
    @keep_list(id) == (old self).keep_list(id)
      or (id == node
        and message.decode(bytes) is some(list)
        and @keep_list(id) == list
        and list.node == node
        and @clock(node, time) < list.terms.expires)
  }

  @sites[node].receive(bytes, time)
}

// Has each node do a share of its sweep, so as to finish in `steps_left` such steps.
pub fn City.sweep(edit self, steps_left: Size, time: Moment) -> List<Discards> {
  require steps_left > 0
  proved require every piece: Size {
    if @catalog.is_live(piece) { not @is_condemned(piece, time) }
  }

  claim every piece: Size {
    @stored_at(piece) == (old self).stored_at(piece) or (old self).is_condemned(piece, time)
  }

  claim every node: Size {
    @keep_list(node) is none or (steps_left > 1 and @keep_list(node) == (old self).keep_list(node))
  }

  one_each = List.filled_by(@sites.size + 1, bound => bound)
  parallel.map_parts(edit @sites, one_each, (at, edit part) => {
    invariant every id in at..@sites.size { identical(@sites[id], (old @sites)[id]) }
    invariant every id in 0..at { @sites[id].has_swept((old @sites)[id], steps_left, time) }
    invariant if @notes_moves {
      every id in 0..at { @sites[id].has_noted((old @sites)[id], @catalog.homes.size) }
    }

    edit site = part[0]
    discarded = site.sweep(steps_left, time)
    if @notes_moves { site.note_discards(discarded) }
    @references.judge_discards(discarded)
  })
}

// Returns the moves that have been noted since the last call, by piece and then as they happened.
pub fn City.take_moves(edit self) -> List<Move> {
  claim every piece: Size {
    every kind: MoveKind {
      times_moved(result, piece, kind) == (old @sites).sum(site => site.log.times(piece, kind))
    }
  }

  claim every at in 1..result.size { result[at - 1].piece <= result[at].piece }
  claim every id, site in @sites {
    site.log.moves.is_empty() and identical(site.node, (old @sites)[id].node)
  }

  var moves = List<Move>()
  for edit site in @sites { moves.append(site.take_moves()) }
  moves.sort_by_int(move => move.piece)
  moves
}

// Lists the pieces that are still on their nodes though nothing needs them, in order.
pub fn City.garbage(self) -> List<Size> {
  claim every piece: Size {
    result.has(piece) == (@stored_at(piece) is not none and not @catalog.is_live(piece))
  }

  claim every at in 1..result.size { result[at - 1] < result[at] }

  var garbage = List<Size>()
  for piece, home in @catalog.homes {
    if not @references.is_live(piece) and @holds(home, u64(piece)) { garbage.push(piece) }
  }

  garbage
}

// Looks at every piece on every node.
pub fn City.audit(self, round_began: Moment) -> List<Holdings> {
  claim result.size == @sites.size
  claim every node, holdings in result { @is_described_by(node, holdings) }

  parallel.map(@sites, site => @references.judge_holdings(site.node.pieces, round_began))
}

pub fn City.holds(self, node: NodeId, piece: PieceId) -> Bool {
  @sites[node].node.pieces.has(piece)
}

// When a piece was last stored, by its node's clock. It's none if the node doesn't have the piece.
pub spec fn City.stored_at(self, piece: Size) -> Moment? {
  if piece < @catalog.homes.size and @catalog.homes[piece] < @sites.size {
    @sites[@catalog.homes[piece]].node.pieces.get(u64(piece))
  } else {
    none
  }
}

// Whether a piece is on its node, and may have been stored at the office's time `since` or later.
pub spec fn City.is_recent(self, piece: Size, since: Moment) -> Bool {
  @stored_at(piece) is some(stored) and stored >= since - @clock_error
}

pub spec fn City.keep_list(self, node: Size) -> KeepList? {
  if node < @sites.size { @sites[node].node.keep_list } else { none }
}

// Whether a piece's node may discard it when the office's clock shows `time`.
pub spec fn City.is_condemned(self, piece: Size, time: Moment) -> Bool {
  stored = @stored_at(piece) else return false
  home = @catalog.homes[piece]
  may_discard(@keep_list(home), u64(piece), stored, @clock(home, time))
}

// Whether the pieces from `first` to `end` were stored at the office's time `time`, and no others.
spec fn City.has_stored_only(self, earlier: City, first: Size, end: Size, time: Moment) -> Bool {
  every piece: Size {
    if first <= piece < end {
      piece < @catalog.homes.size
        and @catalog.homes[piece] < @sites.size
        and @stored_at(piece) == @clock(@catalog.homes[piece], time)
    } else {
      @stored_at(piece) == earlier.stored_at(piece)
    }
  }
}

// What residents may do from `since` on. Above all, a piece that they attach is stored anew.
pub spec fn City.follows(self, earlier: City, since: Moment) -> Bool {
  @clock_error == earlier.clock_error
    and earlier.catalog.homes.is_prefix_of(@catalog.homes)
    and every node: Size { @keep_list(node) == earlier.keep_list(node) }
    and every piece: Size {
      @is_recent(piece, since)
        or (@stored_at(piece) == earlier.stored_at(piece)
          and @catalog.has_no_new_use(earlier.catalog, piece))
    }
}

// Whether `holdings` says how many of a node's pieces are live, and how many are garbage.
pub spec fn City.is_described_by(self, node: Size, holdings: Holdings) -> Bool {
  node < @sites.size and holdings.describes(@sites[node].node.pieces.entry_list(), @catalog)
}

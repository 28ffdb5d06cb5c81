// The record that `--list` prints from: each time that a piece left its node, or came back to it. A
// piece's first upload isn't a move.
import ./bloom { PieceId }

pub data Move { piece: Size, kind: MoveKind }
pub type MoveKind = discarded | uploaded_again

// One node's moves, as they happened.
pub type MoveLog {
  pub readonly is_on: Bool,  // It takes time and memory, so it's only on if it's asked for.
  pub readonly moves: List<Move> = [],
}

pub fn MoveLog.new(is_on: Bool) -> MoveLog { MoveLog { is_on } }

pub fn MoveLog.note_discards(edit self, pieces: [PieceId]) {
  claim if @is_on {
    every piece: Size {
      @times(piece, :discarded)
          == (old self).times(piece, :discarded) + pieces.count(other => other == u64(piece))
        and @times(piece, :uploaded_again) == (old self).times(piece, :uploaded_again)
    }
  }

  if not @is_on { return }
  for piece in pieces { @moves.push(Move { piece: Int(piece), kind: :discarded }) }
}

// Takes a piece that's about to be reattached, and those that its node holds. If it isn't among
// them, it has to be uploaded again.
pub fn MoveLog.note_reattachment(edit self, piece: Size, held: Map<PieceId, Moment>) {
  if @is_on and not held.has(u64(piece)) { @moves.push(Move { piece, kind: :uploaded_again }) }
}

pub fn MoveLog.take_moves(edit self) -> List<Move> { replace(edit @moves, []) }

pub spec fn MoveLog.times(self, piece: Size, kind: MoveKind) -> Int {
  times_moved(@moves, piece, kind)
}

pub spec fn times_moved(moves: [Move], piece: Size, kind: MoveKind) -> Int {
  moves.count(move => move.piece == piece and move.kind == kind)
}

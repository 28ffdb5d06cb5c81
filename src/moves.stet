// The record that `--list` prints from: each time that a piece left its node, or came back to it. A
// piece's first upload isn't a move.
import ./bloom { PieceId }

pub data Move { piece: Size, kind: MoveKind }
pub type MoveKind = discarded | uploaded_again

// One node's moves, as they happened.
pub type MoveLog { pub readonly moves: List<Move> = [] }

pub fn MoveLog.new() -> MoveLog { MoveLog {} }

pub fn MoveLog.note_discards(edit self, pieces: [PieceId]) {
  claim every piece: Size {
    @times(piece, :discarded)
        == (old self).times(piece, :discarded) + pieces.count(other => other == u64(piece))
      and @times(piece, :uploaded_again) == (old self).times(piece, :uploaded_again)
  }

  for piece in pieces { @moves.push(Move { piece: Int(piece), kind: :discarded }) }
}

pub fn MoveLog.note_reupload(edit self, piece: Size) {
  @moves.push(Move { piece, kind: :uploaded_again })
}

pub fn MoveLog.take_moves(edit self) -> List<Move> { replace(edit @moves, []) }

pub spec fn MoveLog.times(self, piece: Size, kind: MoveKind) -> Int {
  times_moved(@moves, piece, kind)
}

pub spec fn times_moved(moves: [Move], piece: Size, kind: MoveKind) -> Int {
  moves.count(move => move.piece == piece and move.kind == kind)
}

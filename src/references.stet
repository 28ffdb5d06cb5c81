// The truth about which pieces are live. It's kept by counting references, apart from marking, so
// that it can judge the sweeps. Neither the office nor a node ever reads it.
import ./bloom { PieceId }
import ./catalog { Attachment, Catalog }

type Usage = live(holders: Size) | orphaned(since: Moment)

pub type References { usage: List<Usage> = [] }  // for each piece id

// What a node holds. Garbage is `missed` if it dates from before a round, and otherwise `fresh`.
pub data Holdings { live: Size = 0, missed: Size = 0, fresh: Size = 0 }

pub fn Holdings.garbage(self) -> Size { @missed + @fresh }

// What a node discarded. The `lost` ones were live, which must never happen.
pub data Discards { garbage: Size = 0, lost: Size = 0 }

pub fn References.new() -> References { References {} }

// Starts counting a new file's pieces, which have no holder yet.
pub fn References.register(edit self, attachment: Attachment, time: Moment) {
  @usage.grow_to(attachment.end, :orphaned(time))
}

pub fn References.add_holder(edit self, attachment: Attachment) {
  claim @has_changed_by(old self, attachment, 1)

  for edit usage in @usage[attachment.first..attachment.end] {
    if edit usage is :live(holders) { holders += 1 } else { usage = :live(1) }
  }
}

pub fn References.remove_holder(edit self, attachment: Attachment, time: Moment) {
  claim @has_changed_by(old self, attachment, -1)

  for edit usage in @usage[attachment.first..attachment.end] {
    :live(holders) = usage else panic("a draft's pieces are live")
    usage = if holders > 1 { :live(holders - 1) } else { :orphaned(time) }
  }
}

pub fn References.is_live(self, piece: Size) -> Bool { @usage[piece] is :live(_) }

pub fn References.judge_discards(self, pieces: [PieceId]) -> Discards {
  lost = pieces.count(piece => @is_live(Int(piece)))
  Discards { garbage: pieces.size - lost, lost }
}

pub fn References.judge_holdings(
  self,
  pieces: Map<PieceId, Moment>,
  round_began: Moment,
) -> Holdings {
  claim every catalog: Catalog {
    if @agrees_with(catalog) { result.describes(pieces.entry_list(), catalog) }
  }

  var holdings = Holdings {}
  for piece, _ in pieces {
    match @usage[Int(piece)] {
      :live(_) => holdings.live += 1
      :orphaned(since) if since < round_began => holdings.missed += 1
      :orphaned(_) => holdings.fresh += 1
    }
  }

  holdings
}

pub spec fn References.piece_count(self) -> Int { @usage.size }

// Whether a piece has just this many holders, and so is live if that's more than none.
pub spec fn References.counts(self, piece: Int, expected: Int) -> Bool {
  match @usage.get(piece) {
    some(:live(holders)) => holders == expected and expected > 0
    some(:orphaned(_)) => expected == 0
    none => false
  }
}

pub spec fn References.agrees_with(self, catalog: Catalog) -> Bool {
  @usage.size == catalog.homes.size
    and every piece in 0..@usage.size { @counts(piece, catalog.holders(piece)) }
}

// Whether each of an attachment's pieces has `change` more holders, and the rest have as many.
pub spec fn References.has_changed_by(
  self,
  before: References,
  attachment: Attachment,
  change: Int,
) -> Bool {
  @usage.size == before.usage.size and every piece, usage in before.usage {
    if attachment.has(piece) {
      if change > 0 or before.counts(piece, usage.holders()) {
        @counts(piece, usage.holders() + change)
      }
    } else {
      @usage[piece] == usage
    }
  }
}

spec fn Usage.holders(self) -> Int {
  if self is :live(holders) { holders } else { 0 }
}

pub spec fn Holdings.describes(
  self,
  pieces: [MapEntry<PieceId, Moment>],
  catalog: Catalog,
) -> Bool {
  live = pieces.count(entry => entry.key < catalog.homes.size and catalog.is_live(Int(entry.key)))
  @live == live and @missed + @fresh == pieces.size - live
}

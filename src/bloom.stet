// A Bloom filter over piece ids: a table of bits that may wrongly say keep, but never wrongly says
// discard.
//
// Each id has a few bits, which are chosen by its hash. Bit n of the table is bit n % 8 of byte
// n / 8. The bits are spread over the whole table and not one cache line, because bytes are what's
// scarce here, and that makes fewer mistakes for a given size.
//
// A filter may cover only a part of the ids, and then keeps all the others. The hash chooses the
// part too, so each seed gives a new one, with no cycle for a node's filters to fall in step with.
import splitmix

must not panic

pub type PieceId = u64

// A message gives the table's size in 32 bits.
pub const max_table_bytes = 0xffff_ffff

pub type TableSize = Int where 1 <= it <= max_table_bytes
pub type Table = List<u8> where 1 <= it.size <= max_table_bytes

// How many bits each id has. More than 32 would only pay at over 46 bits for each piece.
const max_probes = 32
pub type Probes = Int where 1 <= it <= max_probes

// A filter covers an id if the top 32 bits of its hash are at most this.
pub type Coverage = u32
pub const full_coverage: Coverage = 0xffff_ffff

pub data Filter { seed: u64, probes: Probes, coverage: Coverage, bits: Table }

// Returns a filter of `size` bytes that keeps all of `ids`. The seed chooses the hashing, and so
// the part, if the table is too small to cover every id.
pub fn build(ids: [PieceId], size: TableSize, seed: u64) -> Filter {
  claim every id in ids { result.keeps(id) }
  claim result.bits.size == size and result.seed == seed
  claim result.is_partial() == (8 * size < ids.size)

  probes = best_probes(ids.size, size)
  coverage = best_coverage(ids.size, size)
  var bits = List.filled(size, u8(0))
  for id in ids {
    hash = hash_of(id, seed)
    if not is_covered(hash, coverage) { continue }
    for probe in 0..probes { set_bit(edit bits, position(hash, probe, size)) }
  }

  Filter { seed, probes, coverage, bits }
}

pub fn Filter.is_partial(self) -> Bool { @coverage != full_coverage }

pub fn Filter.covers(self, id: PieceId) -> Bool {
  claim result or @is_partial()

  is_covered(hash_of(id, @seed), @coverage)
}

pub fn Filter.keeps(self, id: PieceId) -> Bool {
  hash = hash_of(id, @seed)
  if not is_covered(hash, @coverage) { return true }
  for probe in 0..@probes {
    if not is_set(@bits, position(hash, probe, @bits.size)) { return false }
  }

  true
}

// Estimates the share of other ids that a filter of `size` bytes keeps, if it's built from `count`.
// It keeps all those outside its part. Inside, this is the textbook's formula, which runs low for a
// table of only a few bytes.
pub fn false_keep_rate(count: Size, size: TableSize) -> F64 {
  probes = best_probes(count, size)
  share_covered = (F64(best_coverage(count, size)) + 1.0) / (F64(full_coverage) + 1.0)
  share_set = 1.0 - (-F64(probes) * F64(count) * share_covered / F64(8 * size)).exp()
  (1.0 - share_covered) + share_covered * share_set.powi(probes)
}

// A table discards the most when each id in it has one bit, and one probe. So if it has fewer bits
// than there are ids, it covers only as many as it has bits.
fn best_coverage(count: Size, size: TableSize) -> Coverage {
  if count <= 8 * size { return full_coverage }
  u32(i128(full_coverage) * i128(8 * size) / i128(count))
}

// Mistakes are rarest with ln 2 probes, or about 0.693, for each bit that a piece has to itself.
fn best_probes(count: Size, size: TableSize) -> Probes {
  thousandths = 8 * size * 693 / max(count, 1)
  ((thousandths + 500) / 1000).clamp(1, max_probes)
}

// The seed is mixed first, so that nearby seeds don't merely swap the hashes of nearby ids.
fn hash_of(id: PieceId, seed: u64) -> u64 { splitmix.mix(id ^ splitmix.mix(seed)) }

fn is_covered(hash: u64, coverage: Coverage) -> Bool { hash >> 32 <= coverage }

// Returns one of a hash's bit positions. Each is mixed afresh, because evenly spaced ones, as in
// double hashing, sometimes fall on the same few bits, and that makes many times the mistakes. A
// multiplication scales it to the table, so any size will do, with no division.
fn position(hash: u64, probe: Size, size: TableSize) -> Size {
  claim result < 8 * size

  point = splitmix.mix(hash +% (u64(probe) +% 1) *% splitmix.increment)
  Int(point.mul_high(u64(8 * size)))
}

fn is_set(bits: [u8], at: Size) -> Bool {
  require at < 8 * bits.size

  bits[at / 8] & (u8(1) << (at % 8)) != 0
}

fn set_bit(edit bits: [u8], at: Size) {
  require at < 8 * bits.size

  bits[at / 8] |= u8(1) << (at % 8)
}

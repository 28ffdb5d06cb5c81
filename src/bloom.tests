// The filter as it's described, with a Bool for each bit and exact arithmetic.
fn plain_positions(id: PieceId, filter: Filter) -> List<Int> {
  var state = splitmix.mix(id ^ splitmix.mix(filter.seed)), positions = List<Int>()
  for _ in 0..filter.probes {
    point = i128(splitmix.next(edit state))
    positions.push(Int(point * i128(8 * filter.bits.size) / (i128(1) << 64)))
  }

  positions
}

// The part is the lowest hashes, in proportion to how many of the ids could have a bit each.
fn is_in_plain_part(id: PieceId, seed: u64, count: Size, size: Size) -> Bool {
  rank = Int(splitmix.mix(id ^ splitmix.mix(seed)) / (u64(1) << 32))
  8 * size >= count or rank * count <= 0xffff_ffff * 8 * size
}

type SmallSize = Int where 1 <= it <= 40
type ManyIds = Int where 0 <= it <= 700

test "matches a plain version" (
  any_ids: List<PieceId>,
  more: ManyIds,
  other: PieceId,
  size: SmallSize,
  seed: u64,
) {
  ids = any_ids + ids_between(0, each(0, more))
  filter = build(ids, size, seed)
  var expected = List.filled(8 * size, false)
  for id in ids {
    if not is_in_plain_part(id, seed, ids.size, size) { continue }
    for at in plain_positions(id, filter) { expected[at] = true }
  }

  expect List.filled_by(8 * size, at => (filter.bits[at / 8] >> (at % 8)) & 1 == 1) == expected
  is_inside = is_in_plain_part(other, seed, ids.size, size)
  expect filter.covers(other) == is_inside
  expect filter.keeps(other)
    == (not is_inside or plain_positions(other, filter).all(at => expected[at]))
}

fn ids_between(first: Size, end: Size) -> List<PieceId> {
  List.filled_by(end - first, i => u64(first + i))
}

test "every id is kept, however small the filter" {
  ids = ids_between(0, 1000)
  filter = build(ids, each(1, 2, 7, 125, 4000), 5)
  expect ids.all(id => filter.keeps(id))
}

test "a filter of no ids keeps nothing" (id: PieceId, seed: u64) {
  expect not build([], 1, seed).keeps(id)
}

test "mistakes are about as common as the estimate says" {
  size = each(125, 250, 500, 1000, 2000)  // These give a piece from half a bit to eight.
  filter = build(ids_between(0, 2000), size, 1)
  measured = F64(ids_between(2000, 22_000).count(id => filter.keeps(id))) / 20_000.0
  expect (measured / false_keep_rate(2000, size) - 1.0).abs() < 0.15
}

test "a filter is partial exactly when it has fewer bits than ids" (size: SmallSize, seed: u64) {
  expect not build(ids_between(0, 8 * size), size, seed).is_partial()
  expect build(ids_between(0, 8 * size + 1), size, seed).is_partial()
}

test "a partial filter discards about as much as the estimate says, even with one byte" {
  size = each(1, 10, 60, 124)
  var discarded = 0
  for seed in 0..400 {
    filter = build(ids_between(0, 1000), size, u64(seed))
    discarded += ids_between(1000, 6000).count(id => not filter.keeps(id))
  }

  expected = 400.0 * 5000.0 * (1.0 - false_keep_rate(1000, size))
  expect (F64(discarded) / expected - 1.0).abs() < 0.1
}

test "a partial filter discards 1 in e of the ids in its part, which is the most that it can" {
  expect (1.0 - false_keep_rate(80_000, 1000)).to_fixed(4) == "0.0368"
}

// Each filter covers an eighth, so parts that came in rotation would fail at some of these gaps.
test "every id is covered in the end, whichever rounds' filters arrive" (first_seed: u64) {
  gaps = each([1, 1, 1], [2, 2, 2], [7, 7, 7], [8, 8, 8], [9, 9, 9], [1, 15, 64])
  var waiting = ids_between(64, 264), seed = first_seed
  for arrival in 0..240 {  // Chance alone would leave one waiting in fewer than one run in 10^11.
    filter = build(ids_between(0, 64), 1, seed)
    waiting.retain(id => not filter.covers(id))
    seed = seed +% u64(gaps[arrival % 3])
  }

  expect waiting.is_empty()
}

type FewIds = Int where 1 <= it <= 100
type BytesEach = Int where 1 <= it <= 6

// The estimate assumes that each probe lands by itself, wherever an id's other probes did.
test "a filter of any shape keeps another id only as often as chance sets all its bits" (
  count: FewIds,
  bytes_each: BytesEach,
  seed: u64,
) {
  filter = build(ids_between(0, count), count * bytes_each, seed)
  bits_set = filter.bits.sum(byte => Int(byte.count_ones()))
  expected = 20_000.0 * (F64(bits_set) / F64(8 * filter.bits.size)).powi(filter.probes)
  kept = ids_between(count, count + 20_000).count(id => filter.keeps(id))

  // Chance alone would stray this far in fewer than one run in 10^10.
  expect (F64(kept) - expected).abs() < 7.0 * expected.sqrt() + 10.0
}

test "the estimate is the textbook's: 1% at 9.6 bits for each piece" {
  expect best_probes(1000, 1200) == 7
  expect false_keep_rate(1000, 1200).to_fixed(3) == "0.010"
}

test "another seed makes its mistakes on other ids" {
  marked = ids_between(0, 2000)
  var garbage = ids_between(2000, 22_000)
  for seed in 0..3 {
    before = garbage.size
    filter = build(marked, 750, u64(seed))
    garbage.retain(id => filter.keeps(id))
    expect before / 5 < garbage.size < before * 3 / 10  // Three bits for each piece keep 24%.
  }
}

import ./bloom
import ./helpers { at }
import ./message { Terms }

// A list for node 7 that spares what's stored from second 100 on, and expires at second 200.
fn list_of(marked: [PieceId], round: Round = 1) -> KeepList {
  terms = Terms { round, spare_from: at(100), expires: at(200) }
  KeepList { node: 7, terms, filter: bloom.build(marked, 64, u64(round)) }
}

fn node_with(pieces: [PieceId]) -> Node {
  var node = Node(7)
  for piece in pieces { node.store(piece, at(0)) }
  node
}

fn Node.held(self) -> List<PieceId> { @pieces.keys().sorted() }

test "a sweep discards the old pieces that aren't listed" {
  var node = node_with([1, 2, 3, 4])
  expect node.receive(message.encode(list_of([2, 4])), at(150)) == :accepted
  expect node.sweep(10, at(150)).sorted() == [1, 3]
  expect node.held() == [2, 4]
}

// The table is blank, so it would discard any piece that it was asked about.
fn blank_list(coverage: bloom.Coverage) -> KeepList {
  list = list_of([])
  KeepList { ..list, filter: bloom.Filter { ..list.filter, coverage } }
}

test "a sweep discards the garbage in its filter's part, and none outside it" (
  held: List<PieceId>,
  coverage: bloom.Coverage,
) {
  var node = node_with(held)
  list = blank_list(coverage)
  outside = node.held().filter(piece => not list.filter.covers(piece))
  expect node.receive(message.encode(list), at(150)) == :accepted
  _ = node.sweep(held.size, at(150))
  expect node.held() == outside
}

test "a partial list with any bit flipped deletes nothing, even if that would widen its part" {
  good = message.encode(blank_list(0x3fff_ffff))
  var node = node_with(List.filled_by(100, piece => u64(piece)))
  for bit in 0..8 * good.size {
    var damaged = copy good
    damaged[bit / 8] ^= u8(1) << (bit % 8)
    expect node.receive(damaged, at(150)) == :damaged
    expect node.sweep(100, at(150)).is_empty()
  }

  expect node.receive(good, at(150)) == :accepted
  expect 10 < node.sweep(100, at(150)).size < 40
}

test "a piece is spared from exactly the list's time" {
  var node = Node(7)
  node.store(1, at(100) - 1us)
  node.store(2, at(100))
  expect node.receive(message.encode(list_of([])), at(150)) == :accepted
  expect node.sweep(10, at(150)) == [1]
}

test "a piece that's reattached during a sweep is spared, or else uploaded again" {
  var node = node_with([1, 2, 3, 4])
  expect node.receive(message.encode(list_of([])), at(150)) == :accepted
  expect node.sweep(1, at(150)) == [4]
  node.store(1, at(151))
  node.store(4, at(151))
  expect node.sweep(10, at(152)) == [3, 2]
  expect node.held() == [1, 4]
}

test "a list that's refused deletes nothing" {
  list = blank_list(each(bloom.full_coverage, bloom.full_coverage - 1))
  good = message.encode(list)
  for_another = message.encode(KeepList { ..list, node: 8 })
  var node = node_with([1, 2])
  expect node.receive(good[1..], at(150)) == :damaged
  expect node.receive(for_another, at(150)) == :misaddressed
  expect node.receive(good, at(200)) == :outdated
  expect node.sweep(10, at(150)).is_empty() and node.held() == [1, 2]
}

test "a repeated or earlier round is outdated, whatever the clock says" {
  var node = node_with([1, 2])
  expect node.receive(message.encode(list_of([1, 2], round: 2)), at(150)) == :accepted
  expect node.receive(message.encode(list_of([], round: each(1, 2))), at(150)) == :outdated
  expect node.sweep(10, at(150)).is_empty()
}

test "a repeated or earlier round is still outdated once the sweep has finished or expired" {
  var node = node_with([1, 2])
  expect node.receive(message.encode(list_of([1, 2], round: 2)), at(150)) == :accepted
  expect node.sweep(10, at(each(150, 200))).is_empty() and node.keep_list is none
  expect node.receive(message.encode(list_of([], round: each(1, 2))), at(150)) == :outdated
  expect node.sweep(10, at(150)).is_empty()
  expect node.receive(message.encode(list_of([], round: 3)), at(150)) == :accepted
}

test "a sweep ends for good when its list expires" {
  var node = node_with([1, 2, 3])
  expect node.receive(message.encode(list_of([])), at(150)) == :accepted
  expect node.sweep(1, at(200) - 1us) == [3]
  expect node.sweep(1, at(200)).is_empty()
  expect node.sweep(10, at(150)).is_empty() and node.held() == [1, 2]
}

type LowId = u64 where it < 12
type ShortStep = Int where 0 <= it <= 3
type Step = store(LowId) | sweep(ShortStep)

test "uploads between a sweep's steps make it skip nothing" (
  held: List<LowId>,
  marked: List<LowId>,
  steps: List<Step>,
) {
  var node = node_with(held.map(id => u64(id)))
  list = list_of(marked.map(id => u64(id)))
  var expected = Set.of(node.held().filter(id => list.filter.keeps(id)))
  expect node.receive(message.encode(list), at(150)) == :accepted

  for step in steps {
    match step {
      :store(id) => {
        node.store(id, at(150))
        expected.add(id)
      }
      :sweep(count) => expect node.sweep(count, at(150)).size <= count
    }
  }

  _ = node.sweep(node.unswept, at(150))
  expect node.held() == expected.keys().sorted()
}

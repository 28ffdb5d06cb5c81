fn with_garbage(counts: [Size]) -> List<Census> {
  counts.map(garbage => Census { marked: 5, garbage })
}

test "only every tenth round has a turn" {
  var turns = Turns()
  for round in 1..=40 {
    expect turns.next(u32(round), with_garbage([1]))
      == if round is 10 | 20 | 30 | 40 { 0 } else { none }
  }
}

test "the turn goes to the next node with garbage, and wraps round, even to the same node" {
  var turns = Turns()
  expect turns.next(10, with_garbage([0, 1, 900, 1])) == 1
  expect turns.next(20, with_garbage([900, 1, 0, 1])) == 3
  expect turns.next(30, with_garbage([1, 1, 1, 1])) == 0
  expect turns.next(40, with_garbage([1, 0, 0, 0])) == 0
}

test "with no garbage there's no turn, and the search keeps its place" {
  var turns = Turns()
  expect turns.next(10, with_garbage([1, 1, 1])) == 0
  expect turns.next(20, with_garbage([0, 0, 0])) is none
  expect turns.next(30, with_garbage([1, 1, 1])) == 1
}

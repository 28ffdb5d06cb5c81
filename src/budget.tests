fn census(marked: Size, garbage: Size) -> Census { Census { marked, garbage } }

fn spent(sizes: [TableSize?]) -> Int { sizes.sum(size => message_size(size)) }

test "the budget is never exceeded" (budget: Size, nodes: List<Census>) {
  expect spent(divide(budget, nodes)) <= budget
}

test "a message needs room for its header, its checksum and one byte" {
  expect divide(each(0, 1, 49), [census(100, 100)]) == [none]
  expect divide(50, [census(100, 100)]) == [1]
}

test "equal nodes get equal shares" {
  expect divide(2098, [census(3200, 500), census(3200, 500)]) == [1000, 1000]
}

test "a node with no garbage gets nothing, and one with nothing marked needs one byte" {
  expect divide(1000, [census(100, 0), census(0, 100), census(0, 0)]) == [none, 1, none]
}

test "a node with more garbage gets more" {
  [some(cleaner), some(dirtier)] =
    divide(2098, [census(1600, 500), census(1600, 5000)]) else panic("both have room")
  expect cleaner + dirtier == 2000 and dirtier > cleaner + 800
}

test "a tight budget buys one useful filter, for the dirtiest node" {
  expect divide(1049, [census(8000, 900), census(8000, 1000), census(8000, 800)])
    == [none, 1000, none]
}

test "a partial filter competes by the garbage in its part, however large its node" {
  expect divide(204, [census(1_000_000, 9_000_000), census(800, 100)]) == [155, none]
  expect divide(204, [census(1_000_000, 50_000), census(800, 100)]) == [none, 155]
}

// Past 106 bytes, the small node's table removes less than the large one's 0.28 pieces a byte.
test "what a whole filter leaves can buy a partial one" {
  expect divide(1000, [census(1_000_000, 100_000), census(80, 1000)]) == [796, 106]
}

test "a huge budget isn't spent for nothing" {
  expect 3000 < spent(divide(1 << 50, [census(1000, 1000)])) < 3200
}

test "it's within 2% of the best split between two nodes" {
  budget = each(150, 400, 1000)
  nodes = [census(each(200, 1000), 300), census(600, each(30, 300, 3000))]
  removed = List.filled_by(budget + 1, first => {
    garbage_removed(nodes, [first, budget - first].map(bytes => TableSize.of(bytes - overhead)))
  })

  best = removed.max_by(amount => amount) else panic("there's a split")
  expect garbage_removed(nodes, divide(budget, nodes)) >= 0.98 * best
}

fn garbage_removed(nodes: [Census], sizes: [TableSize?]) -> F64 {
  var total = 0.0
  for i, node in nodes {
    total += F64(node.garbage) - expected_leftovers(node, sizes[i])
  }

  total
}

test "a turn buys a bit for each marked piece, in whole bytes, or what the budget allows" {
  (marked, size, rest) =
    each((8000, 1000, some(951)), (8001, 1001, some(950)), (50_000, 2000, none))
  expect divide(2049, [census(80_000, 9_000_000), census(marked, 1)], 1) == [rest, size]
}

test "a turn needs room for a message, and gets a byte even if nothing is marked" {
  expect divide(each(0, 49), [census(100, 100), census(0, 1)], 1) == [none, none]
  expect divide(100, [census(100, 100), census(0, 1)], 1) == [1, 1]
}

test "what a turn leaves is divided as usual, so its node may get more" {
  nodes = [census(8000, 1_000_000), census(801, 1)]
  expect divide(1000, nodes) == [951, none] and divide(1000, nodes, 1) == [801, 101]
  expect divide(2098, [census(3200, 500), census(3200, 500)], each(0, 1)) == [1000, 1000]
}

import ./helpers { SmallBudget, at }

fn plan(round: Round, budget: Size) -> Plan {
  Plan { round, began: at(1000), next_begins: at(2000), clock_error: 30s, budget, seed: 9 }
}

// Three nodes hold 30 pieces each. Pieces 0 to 39 are live, and 40 to 89 are garbage.
fn sample_messages(plan: Plan) -> List<List<u8>> {
  var catalog = Catalog()
  draft = catalog.open_draft()
  live = catalog.register(List.filled_by(40, piece => u32(piece % 3)))
  _ = catalog.register(List.filled_by(50, i => u32((40 + i) % 3)))
  catalog.attach(draft, live)
  var marking = Marking(catalog)
  marking.trace(catalog, 1)
  var turns = Turns()
  messages(plan, catalog, marking, [30, 30, 30], edit turns)
}

fn decoded(bytes: [u8]) -> KeepList { message.decode(bytes) else panic("it's undamaged") }

test "each node gets a keep list of its own pieces, with times that allow for its clock" {
  for id, bytes in sample_messages(plan(4, 1000)) {
    list = decoded(bytes)
    expect list.node == id
    expect list.terms == Terms { round: 4, spare_from: at(970), expires: at(1970) }

    for piece in id..90 by 3 { expect list.filter.keeps(u64(piece)) == (piece < 40) }
  }
}

test "small budgets are kept to, and used" {
  budget = each(0..200)
  spent = sample_messages(plan(1, budget)).sum(bytes => bytes.size)
  expect budget - 50 < spent <= budget
}

type OneOfThreeNodes = u32 where it < 3
type OneOfThreeDrafts = Int where 0 <= it < 3
type Step = trace_one | upload(draft: OneOfThreeDrafts, home: OneOfThreeNodes)

test "the budget is divided by the real garbage, whatever is uploaded during marking" (
  live: List<OneOfThreeNodes>,
  garbage: List<OneOfThreeNodes>,
  before_the_last_trace: List<Step>,
  after_it: List<Step>,
  bytes: SmallBudget,
) {
  var catalog = Catalog()
  for _ in 0..3 { _ = catalog.open_draft() }
  for home in live { catalog.attach(0, catalog.register([home])) }
  for home in garbage { _ = catalog.register([home]) }

  var marking = Marking(catalog)
  for step in before_the_last_trace + List.filled(3, Step.trace_one) + after_it {
    match step {
      :trace_one => marking.trace(catalog, 1)
      :upload(draft, home) => catalog.attach(draft, catalog.register([home]))
    }
  }

  marked = marking.by_node(catalog, 3)
  truth = List.filled_by(3, id => {
    Census { marked: marked[id].size, garbage: garbage.count(home => home == id) }
  })

  stored: List<Size> = List.filled_by(3, id => catalog.homes.count(home => home == id))
  var turns = Turns()
  expect messages(plan(1, bytes), catalog, marking, stored, edit turns).map(sent => sent.size)
    == budget.divide(bytes, truth).map(size => budget.message_size(size))
}

test "the same pieces get other bits in the next round" {
  first = decoded(sample_messages(plan(1, 1000))[0]).filter
  second = decoded(sample_messages(plan(2, 1000))[0]).filter
  expect first.bits.size == second.bits.size and first.bits != second.bits
}

test "seeds that are a bit or a step apart share no hashing in a year of rounds" (seed: u64) {
  var seeds = Set.of([seed, seed +% 1, seed -% 1, ~seed])
  for bit in 0..64 { seeds.add(seed ^ (u64(1) << bit)) }

  var hashings = Set<u64>()
  for other in seeds {
    for round in 1..=365 {
      hashings.add(Plan { ..plan(u32(round), 0), seed: other }.hash_seed())
    }
  }

  expect hashings.size == 365 * seeds.size
}

test "the default seed counts its hashing from 1, and the next seed from 2^32 more" {
  expect hash_base(1) == 1 and hash_base(2) == 0x1_0000_0001
}

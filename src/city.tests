import ./catalog { Status }
import ./helpers { at }
import ./marking { Marking }
import ./office { Plan }
import ./turns { Turns }

// Marking begins at second 1,000, and clocks are said to be within a minute.
const plan = Plan {
  round: 1,
  began: at(1000),
  next_begins: at(2000),
  clock_error: 1m,
  budget: 1000,
  seed: 0,
}

// One node, which has the pieces 0 and 1 of a withdrawn draft, and piece 2 of an open one.
fn small_city(notes_moves: Bool = false) -> City {
  var city = City(1, plan.clock_error, notes_moves)
  for homes in [[u32(0), 0][..], [u32(0)][..]] {
    draft = city.open_draft()
    city.upload(draft, homes, at(0))
  }

  city.withdraw(0, at(0))
  city
}

fn City.mark(self) -> List<u8> {
  var marking = Marking(@catalog)
  marking.trace(@catalog, marking.untraced)
  var turns = Turns()
  office.messages(plan, @catalog, marking, @stored_counts(), edit turns)[0]
}

fn City.sweep_against(edit self, bytes: [u8]) -> Discards {
  expect @deliver(0, bytes, at(1100)) == :accepted
  @sweep(1, at(1100))[0]
}

// A Submission has no `==`, since one of its fields is only for proofs. These are the others.
pub fn records(catalog: Catalog) -> List<(Status, List<Attachment>)> {
  catalog.submissions.map(submission => (submission.status, submission.attachments))
}

test "a withdrawn draft's pieces are garbage until they're swept" {
  var city = small_city()
  expect city.audit(at(1000)) == [Holdings { live: 1, missed: 2 }]
  expect city.sweep_against(city.mark()) == Discards { garbage: 2 }
  expect city.audit(at(1000)) == [Holdings { live: 1 }]

  city.withdraw(1, at(1200))
  expect city.audit(at(1000)) == [Holdings { fresh: 1 }]
}

test "a shared attachment is live until its last holder is withdrawn" {
  var city = small_city()
  other = city.open_draft()
  city.attach(other, city.catalog.submissions[1].attachments[0], at(1))
  city.withdraw(1, at(2))
  expect city.audit(at(1000))[0].live == 1
  city.withdraw(other, at(3))
  expect city.audit(at(1000))[0].live == 0
}

// Marking has passed the open draft when it gets the withdrawn draft's attachment and a new one.
fn race_with_marking(clock_offset: Duration) -> Discards {
  var city = small_city()
  city.set_clock(0, clock_offset)
  bytes = city.mark()
  city.attach(1, city.catalog.submissions[0].attachments[0], plan.began)
  city.upload(1, [0], plan.began)
  city.sweep_against(bytes)
}

test "what's attached as marking begins is spared, at either limit of the clock error" {
  expect race_with_marking(each(-1m, 0s, 1m)) == Discards {}
}

test "a clock that's slower than stated loses pieces, and that's noticed" {
  expect race_with_marking(-1m - 1us) == Discards { lost: 3 }
}

test "a keep list is outdated when the next round begins, even on the slowest clock" {
  var city = small_city()
  city.set_clock(0, -1m)
  bytes = city.mark()
  expect city.deliver(0, bytes, plan.next_begins) == :outdated
  expect city.sweep(1, plan.next_begins) == [Discards {}]
}

// The keep list expires at second 1,940 by the node's clock. This is when that is by the office's.
table Skew | offset: Duration | expiry: Moment {
  slow     | -1m              | at(2000)
  right    | 0s               | at(1940)
  fast     | 1m               | at(1880)
}

test "a node judges an arriving keep list by its own clock" {
  skew = each(Skew.all)
  var city = small_city()
  city.set_clock(0, skew.offset)
  expect city.deliver(0, city.mark(), skew.expiry) == :outdated
  expect city.deliver(0, city.mark(), skew.expiry - 1us) == :accepted
}

test "a node sweeps by its own clock" {
  skew = each(Skew.all)
  (early, garbage) = each((1us, 2), (0s, 0))
  var city = small_city()
  expect city.deliver(0, city.mark(), at(1100)) == :accepted
  city.set_clock(0, skew.offset)
  expect city.sweep(1, skew.expiry - early) == [Discards { garbage }]
}

test "reattaching a swept attachment uploads it again" {
  var city = small_city()
  expect city.sweep_against(city.mark()).garbage == 2 and not city.holds(0, 0)
  city.attach(1, city.catalog.submissions[0].attachments[0], at(1200))
  expect city.holds(0, 0) and city.audit(at(1000)) == [Holdings { live: 3 }]
}

test "each discard and each upload of a swept piece is noted once, if that's asked for" {
  notes_moves = each(false, true)
  var city = small_city(notes_moves)
  swept = city.catalog.submissions[0].attachments[0]
  expect city.sweep_against(city.mark()).garbage == 2
  for _ in 0..2 { city.attach(1, swept, at(1200)) }
  city.upload(1, [0], at(1200))

  moves: List<Move> = [
    Move { piece: 0, kind: :discarded },
    Move { piece: 0, kind: :uploaded_again },
    Move { piece: 1, kind: :discarded },
    Move { piece: 1, kind: :uploaded_again },
  ]
  expect city.take_moves() == if notes_moves { moves } else { [] }
  expect city.take_moves().is_empty()
}

test "reattaching garbage that's still there isn't a move" {
  var city = small_city(notes_moves: true)
  city.attach(1, city.catalog.submissions[0].attachments[0], at(1))
  expect city.take_moves().is_empty()
}

test "garbage is listed until it's swept" {
  var city = small_city()
  expect city.garbage() == [0, 1]
  _ = city.sweep_against(city.mark())
  expect city.garbage().is_empty()
  city.withdraw(1, at(1200))
  expect city.garbage() == [2]
}

test "a reopened draft has the files that it had, and the draft that shares one is unchanged" {
  var city = small_city()
  other = city.open_draft()
  shared_file = city.catalog.submissions[1].attachments[0]
  city.attach(other, shared_file, at(1))
  city.upload(other, [0], at(1))
  city.attach(other, shared_file, at(1))
  before = records(city.catalog)
  for _ in 0..3 {
    city.withdraw(other, at(2))
    expect city.garbage() == [0, 1, 3]
    city.reopen(other, at(2))
    expect records(city.catalog) == before and city.garbage() == [0, 1]
  }

  city.withdraw(1, at(3))
  expect city.garbage() == [0, 1]
  city.withdraw(other, at(3))
  expect city.garbage() == [0, 1, 2, 3]
}

test "a draft that's reopened behind marking is spared, at either limit of the clock error" {
  var city = small_city(notes_moves: true)
  city.set_clock(0, each(-1m, 0s, 1m))
  bytes = city.mark()
  city.reopen(0, plan.began)
  if each(false, true) { city.withdraw(0, plan.began) }
  expect city.sweep_against(bytes) == Discards {}
  expect city.take_moves().is_empty()
}

test "a draft that's reopened halfway through its sweep gets back what's gone, and keeps the rest" {
  var city = small_city(notes_moves: true)
  expect city.deliver(0, city.mark(), at(1100)) == :accepted
  expect city.sweep(2, at(1100)) == [Discards { garbage: 1 }]
  city.reopen(0, at(1150))
  expect city.sweep(1, at(1200)) == [Discards {}]
  expect city.audit(at(1000)) == [Holdings { live: 3 }]
  expect city.take_moves()
    == [Move { piece: 1, kind: :discarded }, Move { piece: 1, kind: :uploaded_again }]
}
